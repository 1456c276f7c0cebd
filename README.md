# Judging Panel Scorer

This is an HTTP service that scores figure skating. It stores what each skater performed and how the
judges graded it, and works out the skater's total. Three kinds of people use it.

- The **organizer** sets up a competition, with its officials, its skaters and the values of each
  jump and spin.
- The technical **caller** confirms each **element** of a skater's **program**, by saying which jump or
  spin it was. They use a code, such as `3A` for a triple Axel. If in doubt, they put the element under
  review, and may then rename it or strike it out.
- The **judges** each give every element a grade from -5 to 5. A grade is **sealed**, so that only its
  author can see it, until the whole panel has graded that element.

Each grade is worth some points. An element earns its base value plus the mean of those points, leaving
out one highest and one lowest. A jump may have a **cap**, which is how many times it can score in one
program, and later attempts earn nothing. The total appears once the caller has finished the program,
no element is under review and every grade is in.

[SPEC.md](SPEC.md) is the owner's brief. [NOTES.md](NOTES.md) has the rules that must always hold, and the finer
ones that this page leaves out.

## Scoring a skater

Build the server and start it, with a secret token for the organizer:

    stet build
    export ORGANIZER_TOKEN=$(python3 -c 'import secrets; print(secrets.token_hex(24))')
    tmp/main > server.log 2>&1 &

Then run this in the same shell, which should be bash or sh. It scores Mia's one triple Axel.

```sh
url=127.0.0.1:${PORT:-8080}
api() { curl -fsS -X "$2" "$url$3" -H "Authorization: Bearer $1" ${4:+--json "$4"}; }
field() { python3 -c "import json, sys; print(json.load(sys.stdin)['$1'])"; }
curl -s --retry 5 --retry-connrefused "$url/healthz" > /dev/null  # Wait for the server.

# The organizer adds four officials. Each swaps the token that they're handed for one of their own.
add_official() {  # This sets $id and $token.
  added=$(api $ORGANIZER_TOKEN POST /officials '{"name": "'$1'"}')
  id=$(echo "$added" | field id)
  token=$(api $(echo "$added" | field token) POST /me/token | field token)
  api $token POST /me/token/confirm
}
add_official Tess; tess=$token tess_id=$id
add_official Ann; ann=$token ann_id=$id
add_official Bo; bo=$token bo_id=$id
add_official Cy; cy=$token cy_id=$id

# The organizer adds the competition, the values of a triple Axel, and Mia's program.
cup=/competitions/$(api $ORGANIZER_TOKEN POST /competitions '{"name": "Winter Cup",
  "caller": "'$tess_id'", "judges": ["'$ann_id'", "'$bo_id'", "'$cy_id'"]}' | field id)
api $ORGANIZER_TOKEN PUT $cup/element-types/3A '{"kind": "jump", "base_value": 8, "cap": 2,
  "grade_points": [-4, -3.2, -2.4, -1.6, -0.8, 0, 0.8, 1.6, 2.4, 3.2, 4]}' > /dev/null
mia=/programs/$(api $ORGANIZER_TOKEN POST $cup/programs '{"skater": "Mia"}' | field id)

# Tess confirms the jump, and says that the skate is over.
axel=$mia/elements/$(api $tess POST $mia/elements '{"code": "3A"}' | field id)
echo "The total waits for: $(api $tess POST $mia/finish | field held_by)"

# The judges grade it.
api $ann PUT $axel/grade '{"grade": 1}' > /dev/null
api $bo PUT $axel/grade '{"grade": 2}' > /dev/null
api $cy PUT $axel/grade '{"grade": 5}' > /dev/null
echo "Mia's total: $(api $ORGANIZER_TOKEN GET $mia | field total)"
```

It prints:

```text
The total waits for: ['missing_grades']
Mia's total: 9.6
```

The three grades are worth 0.8, 1.6 and 4 points. Leaving out the highest and the lowest leaves 1.6,
which is added to the base value of 8. Stop the server with `kill $!`.

## Routes

Requests carry `Authorization: Bearer TOKEN`, and bodies are JSON. Below, `C` is
`/competitions/ID`, `P` is `/programs/ID` and `E` is `P/elements/ID`. "Assigned" means the organizer,
and that competition's caller and judges.

| Route | Who | What it does |
|-|-|-|
| `POST /officials` | organizer | Adds `{name}`, and shows their token once |
| `GET /officials` | organizer | Lists them, with `is_renewed` and `is_revoked` |
| `DELETE /officials/ID/token` | organizer | Revokes their token for good, and any pending one |
| `POST /me/token` | any official | Returns a pending token, and cancels any earlier one |
| `POST /me/token/confirm` | any official | Makes the pending token that it's sent with current. With a current token it changes nothing, and gets 403 if that's a first token |
| `POST /competitions` | organizer | Adds `{name, caller, judges}`, by officials' ids |
| `GET /competitions` | assigned | Lists competitions and their officials |
| `GET C` | assigned | Shows one, with each judge's figures |
| `POST C/replacements` | organizer | Replaces a judge or the caller: `{absent, substitute}` |
| `PUT C/element-types/CODE` | organizer | Sets `{kind, base_value, grade_points, cap?, counts_as?}` |
| `GET C/element-types` | assigned | Lists those values |
| `POST C/programs` | organizer | Adds `{skater}` |
| `GET C/programs` | assigned | Lists programs and their totals |
| `GET P` | assigned | Shows the score sheet |
| `POST P/elements` | caller | Confirms `{code, position?}`, at the end unless a position is given |
| `POST P/finish` | caller | Says that the skate is over |
| `DELETE P/finish` | caller | Makes the program unfinished again, and keeps its calls and grades |
| `PUT E/grade` | judge | Gives `{grade}`, a whole number from -5 to 5 |
| `POST E/review` | caller | Puts the element under review |
| `POST E/review/close` | caller | Ends the review with `{code}`, the same or a new one |
| `DELETE E` | caller | Ends the review by striking an element that wasn't performed |
| `GET /healthz` | anyone | Says whether the server is up |

A refusal is `{"error": CODE, "message": …}`. A list has `items` and `next`. Pass `?from=NEXT` for the
next page, and a `limit` of 1 to 200 for its size.

Send an `Idempotency-Key` header with a write that you may retry. Without one, confirming an element
again adds a second element. Finishing ignores the key, and always shows the current sheet. Both steps
of renewing a token ignore it too.

### For the organizer
**To add an official,** hand them the first token from the reply to `POST /officials`, and tell them
to renew it. It's shown only once, so if that reply is lost, add the official again.

**To set up a competition,** name its caller, and a panel of 3 to 15 other officials to judge it. Then
enter its values and add its programs. It can have 500 programs, each of up to 50 elements.

**To enter values,** give each code a `kind`, which is `jump`, `spin` or `other`. Its `grade_points` are
the points for the 11 grades from -5 to 5. Only a jump can have a `cap`.
- A jump with `counts_as`, such as `3Lz<` with `"counts_as": "3Lz"`, is a **variant**. It earns by its own
  values, under the cap of the jump that it names, and has no `cap` itself. Naming anything but
  another of the competition's jumps that isn't a variant gets 400 `bad_variant`. Nothing checks that
  it names the right one, so `3Lz<` may count as `2T`.
- Enter each jump by itself. A jump whose code has a `+` gets 400 `bad_code`, unless it's a variant
  whose only `+` begins the ending `+REP` or `+COMBO`. So does a jump whose code has `<` or `!`, and that
  has no `counts_as`. That refusal comes before `bad_variant` and `in_use`.
- Some slips are accepted, and escape the caps. Marks such as `q` and `e` can't be told from other
  letters, so `3Lzq` without `counts_as` escapes the cap on `3Lz`. Spins and other elements may have any
  code, so if `3Lz+3T` is entered as one, the caps on `3Lz` and `3T` neither count it nor limit it.

**To correct values,** send them again. If an element uses the code, that gets 409 `in_use`. The caller
then has to rename each such element by a review, and rename it back once you've corrected the values.
Totals follow the temporary codes meanwhile, and an element that's unsealed then is `graded_as` its
temporary code.

**To replace an absent official,** name a substitute. An absent judge's unsealed grades stand. Their
sealed ones are withdrawn unseen and for good, even if they come back, and the substitute grades every
element that's still sealed. The reply's `grades_withdrawn` is how many went, in all of that competition's
programs. Replacing the caller changes no program, so then it's 0.

### For the caller and the judges
**To get a token of your own,** renew the one that you're handed. The organizer has seen your first
token, so it may only read and renew. A call or a grade that's sent with it gets 403 `token_not_renewed`.

Renewing has two steps, and either can be repeated if its reply is lost. `POST /me/token` returns a
pending token, which can do nothing but `POST /me/token/confirm`. The old token works until then.

**Renew whichever token you're handed, even one that already works.** The organizer can renew a first
token themselves, and hand over the renewed one. It works as usual, and `is_renewed` is true, so you
can't tell. The organizer's copy then reads your sealed grades, and can call or grade as you. Once you
have renewed, that copy stops working, and so does any pending token that the organizer asked for. What
was done with it stands. A renewal that gets 401 is a sign that someone else has used the token.

### For the caller
**To call a combination,** join two or three jumps' codes with `+`, as in `3Lz<+3T`. It's one element, with
one grade from each judge. A part that's empty or has no values gets 400 `unknown_code`. Otherwise, a
fourth part or one that isn't a jump gets 400 `bad_combination`. A code that has values of its own is never
split, and any other is split at every `+`. So a variant such as `3Lz+REP` is one jump, even if a jump has
the code `REP`, and it can't be combined.

**To rename an element,** open a review, and close it with the new code. Its grades stand, and are worth
the new code's points. That can change the total, and whether a later jump is within its cap.

**To strike an element,** open a review, and delete the element. If it's still sealed, it goes altogether,
with its grades unseen. Otherwise it moves to the sheet's `struck`. There it earns nothing, counts toward
no cap and holds no total, and its routes answer 404. It does count toward a program's 50 elements.

### For a judge
**To grade an element,** find it on the sheet, and send your grade. You may change it until the panel's
last one is in. Then the grades are final, and everyone assigned sees each one with its judge.

**To see how you're marking,** read `GET C`. Each of the current `judges` has two **figures** for that
competition: `grades_given`, and `average_grade`, which is null if there are none. A sealed grade counts
only when its author is the reader, since the average would give it away. For everyone else, it joins
both figures once the whole panel has graded that element.

### For anyone who reads a score sheet
`GET P` shows the program's total, and a line for each element.
- A `total` that has to wait is null, and `held_by` says why: `unfinished`, `under_review` or
  `missing_grades`.
- While an element is sealed, its `grades`, `mean`, `points` and `graded_as` are null. `waiting_for` names
  the judges who haven't graded, and a judge sees their `own_grade`.
- A line's `jumps` lists each jump's `code`, `base_value` and `is_over_cap`, and is empty for a spin
  or other element. The line's own `base_value` leaves out the jumps that are over their caps, unless
  all of them are. Only then is its own `is_over_cap` true.
- A line's `graded_as` is the code that the element had when its grades were unsealed. It stays the same
  if a review renames the element. It affects no score or cap, and keeps no code in use.
- `struck` lists the elements that were struck after unsealing, in the order struck, each with its `id`,
  `grades` and last `code`. They have no `graded_as`.

## Running the server

The server listens on `HOST` and `PORT` (127.0.0.1:8080), and keeps its data in the folder `DATA` (data/).

The organizer signs in with `ORGANIZER_TOKEN`, which needs at least 16 bytes. It mustn't begin or end
with white space, such as the newline at the end of a file. If it does, the server starts, and the
organizer gets 401.

Restoring a backup brings back the tokens that were revoked since it was made, so revoke them again.
The store refuses most damaged files at startup. But if a file is cut short after a crash, as by a bad
copy, it can open without the latest calls and grades.

### Older data
Data from an older build opens with its calls, grades and totals unchanged, within these limits.
- **Back up before upgrading,** since an older build may refuse the data afterward. One from before
  renewals can't open it once anyone has begun to renew.
- Data from before renewals doesn't say who has renewed, so all of its tokens count as first tokens.
  Every official has to renew before they next call or grade. Until a judge does, their token still
  shows their sealed grades.
- An older jump can still escape the caps. One such as `3Lz+3T`, or `3Lz<` with no `counts_as`, keeps its
  values and can be called. It scores as one jump under any cap of its own, and the caps on `3Lz` and `3T`
  neither count it nor limit it. Its values can be sent again unchanged, or changed to ones that could be
  entered for that code today.
- An element that was unsealed before there was `graded_as` takes the code that it had at the upgrade.
- A retry of a write that an older build accepted gets its first reply, if it has the same idempotency
  key and comes within a day. That's so even with a first token, and it changes nothing.
- Nothing checks the rules below against older data. The proofs about every route hold for data that
  today's routes can build from an empty store.

## What's proved

`stet prove` checks these statements for every input.

**Sealed grades.** An element is sealed until each of its 3 to 15 different judges has graded. Until then,
its line shows no grade but the reader's own, and no mean or points. Whichever sealed grades other judges
gave, a reader gets the same figures, and the same reply to `GET P`, even a refusal. For other routes,
that's only tested. Who has graded isn't secret. No route can act as any judge but the signed-in user, and
giving a grade succeeds only if that's then its author's grade.

**Scores.** `GET P` shows the stored program's sheet, and its lines add up to its total.
- An element earns its base value plus the mean of its grades' points, without one highest and one
  lowest. The mean is rounded to the nearest hundredth, and lies between the second lowest and the
  second highest.
- Just the earliest attempts at a jump score, as many as its cap allows, whether they're alone, combined
  or variants. Nothing but a jump is ever beyond a cap, and one that is adds nothing to the total.
  Neither what's skated later nor setting values changes what an element earns.
- An element's base value is the sum of its parts that are within their caps, and its grades go by the
  highest of those, the earliest on a tie. If there are none, both go by all of its jumps, and it earns
  nothing.
- There's a total exactly when the program is finished and no element is under review or missing
  grades. Otherwise `held_by` has just the reasons that apply.

**Judges' figures.** They count each of that judge's grades that the reader may see, once, struck or not,
from that competition alone. The average is rounded to the nearest hundredth, and lies between the lowest
and the highest of those grades.

**Calls and replacements.** The check of a called code accepts just one that has values, or two or three
jumps that do. Confirming and striking keep the other elements' calls, grades and order, and finishing
changes nothing else. A substitute takes just the absent official's place. Replacing a judge withdraws
just their sealed grades, throughout that competition, counts them exactly, and unseals nothing.

**Access.** The access check lets just the organizer and a competition's officials read, just its caller
call, and just its judges grade. `GET P` and `GET C` answer nobody without a role there.

**Stored data.** No route can break these rules, which are also checked before each save.
- Only the organizer adds, revokes and assigns officials, supplies values and adds programs. An official
  renews only their own token, never a revoked one, and changes no program until they've renewed.
- Only the caller changes a program's calls, and only a review renames or strikes an element. A program
  keeps its skater, its competition and the order of its elements.
- An element has its competition's values, which can't change while it uses them. A variant counts as a
  jump that isn't a variant, and no jump is given new values against the rules on `+`, `<` and `!`.
- Only its author gives or changes a grade, though a replacement or a strike can remove a sealed one. An
  unsealed grade stays on the sheet unchanged, and so does `graded_as` while the element has a line.
- A sealed element waits for the competition's whole current panel, whose size never changes.

### Where the proofs stop
- They take Stet's store and HTTP library on trust, and say nothing of timing or of a call that panics.
- To them, whoever signs in as a judge is that judge, even an organizer who has kept the judge's first
  token, or renewed it.
- They take the organizer's codes as entered, so they don't rule out the slips above that escape a cap.

## What's only tested

Some things are checked as the server runs. Every confirmation checks that the new element's id isn't
already in its program. Reading a request checks the limits on names, codes, grades and values, and that
a variant is a jump with no cap.

The rest is only tested, by `stet test --scripts`:
- **Tokens.** Sign-in works, and a token stops working once it's replaced or revoked, even while its
  request is arriving. A pending token is confirmed only by a request that's sent with it, and can do
  nothing else. A renewal can be completed whichever reply is lost.
- **Access and secrecy on other routes.** Routes other than `GET P` and `GET C` make the access check before
  they show anything. The lists, the replies to writes and the rest of `GET C` give away no sealed grade,
  which is tested by comparing two runs that differ in one.
- **Requests and replies.** A route accepts a valid request, saves what was asked for, and replies in JSON
  from what it saved. That includes `grades_withdrawn`, the judges' names, paging and the limit of 500
  programs. Bad values and bad called codes get the right refusal. Unchanged values are accepted, and a
  code that's no longer in use can be corrected.
- **The rules on stored data.** They do refuse a bad change, which is tested by making such changes.
- **Crashes and crowds.** Officials can act at the same time, and what's acknowledged survives a crash. No
  request by a caller or a judge adds more than 4 KB to the stored data.
- **Older data.** Three older stores open with their scores. One is also tested for its judges' figures,
  and one for `graded_as`. A retry across an upgrade is tested only on the store from before combinations,
  and not with a first token.

The tests also compare two programs' sheets and the judges' figures, field by field, with a plain model,
on panels of every size and with combinations and variants. test/readme_example.py runs the example
above, and test/largest.py runs the largest competition through the built program. slow/fully_graded.sh
also gives all of its 375,000 grades before it reads the figures. That takes about ten minutes, so run it
by hand.
