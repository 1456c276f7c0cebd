# Judging Panel Scorer

An HTTP service that scores figure skating. The technical caller confirms and reviews each element,
the judges give sealed grades, and a skater's total appears once all of that is complete.
[NOTES.md](NOTES.md) has the rules, and what was decided where [SPEC.md](SPEC.md) is silent.

## Running it

    stet build
    export ORGANIZER_TOKEN=$(python3 -c 'import secrets; print(secrets.token_hex(24))')
    tmp/main &

The organizer signs in with `ORGANIZER_TOKEN`, which needs at least 16 bytes. The server listens on
`HOST` and `PORT` (127.0.0.1:8080), and keeps its data in the folder `DATA` (data/).

The organizer sees each official's first token, so it may only read and renew. A call or a grade
that's sent with it gets 403 `token_not_renewed`. `GET /officials` shows each one's `is_renewed`.

Renewing has two steps, and either can be repeated if its reply is lost. `POST /me/token` returns a
pending token, which can do nothing but `POST /me/token/confirm`. The old token works until then.

- **Every official should renew whichever token they're handed, even one that already works.** The
  organizer can renew a first token themselves, and hand over the renewed one. It works as usual, and
  `is_renewed` is true, so the official can't tell. The organizer's copy then reads their sealed grades,
  and can call or grade as them. Once the official has renewed, that copy stops working, and so does
  any pending token that the organizer asked for. What was done with it stands. A renewal that gets 401
  is a sign that someone else has used the token.
- **Older data doesn't say who has renewed,** so all of its tokens count as first tokens, and every
  official has to renew before they next call or grade. Its calls and grades stand, and read as
  before. So until a judge renews, their token still shows their sealed grades. An older build can't
  open the data once anyone has begun to renew.
- **A jump in older data can still escape the caps.** One such as `3Lz+3T`, or `3Lz<` with no
  `counts_as`, keeps its values, can be called, and scores as it did, as one jump under any cap of its
  own. Its values can be sent again unchanged.
- **Back up before upgrading,** since an older build may refuse the data afterward.

This scores one triple Axel:

```sh
api() { curl -s -X "$2" "127.0.0.1:8080$3" -H "Authorization: Bearer $1" ${4:+--json "$4"}; }
field() { python3 -c "import json, sys; print(json.load(sys.stdin)['$1'])"; }
official() {  # Adds an official, renews their token, and prints ID:TOKEN.
  added=$(api $ORGANIZER_TOKEN POST /officials "{\"name\": \"$1\"}")
  token=$(api $(echo "$added" | field token) POST /me/token | field token)
  api $token POST /me/token/confirm
  echo "$(echo "$added" | field id):$token"
}
id_of() { echo "${1%:*}"; }
token_of() { echo "${1#*:}"; }

tess=$(official Tess) ann=$(official Ann) bo=$(official Bo) cy=$(official Cy)
cup=/competitions/$(api $ORGANIZER_TOKEN POST /competitions '{"name": "Winter Cup",
  "caller": "'$(id_of "$tess")'",
  "judges": ["'$(id_of "$ann")'", "'$(id_of "$bo")'", "'$(id_of "$cy")'"]}' | field id)
api $ORGANIZER_TOKEN PUT $cup/element-types/3A '{"kind": "jump", "base_value": 8, "cap": 2,
  "grade_points": [-4, -3.2, -2.4, -1.6, -0.8, 0, 0.8, 1.6, 2.4, 3.2, 4]}'
mia=/programs/$(api $ORGANIZER_TOKEN POST $cup/programs '{"skater": "Mia"}' | field id)

axel=$mia/elements/$(api $(token_of "$tess") POST $mia/elements '{"code": "3A"}' | field id)
api $(token_of "$tess") POST $mia/finish
api $(token_of "$ann") PUT $axel/grade '{"grade": 1}'
api $(token_of "$bo") PUT $axel/grade '{"grade": 2}'
api $(token_of "$cy") PUT $axel/grade '{"grade": 5}'
echo; api $ORGANIZER_TOKEN GET $mia | field total   # 9.6
```

## Routes

Requests carry `Authorization: Bearer TOKEN`, and bodies are JSON. Below, `C` is
`/competitions/ID`, `P` is `/programs/ID` and `E` is `P/elements/ID`. "Assigned" means the organizer,
and that competition's caller and judges.

| Route | Who | What it does |
|-|-|-|
| `POST /officials` | organizer | Adds `{name}`, and shows their token once |
| `GET /officials` | organizer | Lists them, with `is_renewed` and `is_revoked` |
| `DELETE /officials/ID/token` | organizer | Revokes their token for good |
| `POST /me/token` | any official | Returns a pending token, and cancels any earlier one |
| `POST /me/token/confirm` | any official | Makes the pending token that it's sent with current. With a current token it changes nothing, and gets 403 if that's a first token |
| `POST /competitions` | organizer | Adds `{name, caller, judges}`, by officials' ids |
| `GET /competitions` | assigned | Lists competitions and their officials |
| `GET C` | assigned | Shows one, with each judge's figures |
| `POST C/replacements` | organizer | Replaces a judge or the caller: `{absent, substitute}` |
| `PUT C/element-types/CODE` | organizer | Sets `{kind, base_value, grade_points, cap?, counts_as?}` |
| `GET C/element-types` | assigned | Lists those values |
| `POST C/programs` | organizer | Adds `{skater}` |
| `GET C/programs` | assigned | Lists programs and their totals |
| `GET P` | assigned | Shows the score sheet |
| `POST P/elements` | caller | Confirms `{code, position?}`, at the end unless a position is given |
| `POST P/finish` | caller | Says that the skate is over |
| `DELETE P/finish` | caller | Makes the program unfinished again, and keeps its calls and grades |
| `PUT E/grade` | judge | Gives `{grade}`, a whole number from -5 to 5 |
| `POST E/review` | caller | Puts the element under review |
| `POST E/review/close` | caller | Ends the review with `{code}`, the same or a new one |
| `DELETE E` | caller | Ends the review by striking an element that wasn't performed |
| `GET /healthz` | anyone | Says whether the server is up |

- `kind` is `jump`, `spin` or `other`. `grade_points` has the points for the 11 grades from -5 to 5.
  `cap` is how many times a jump can score in one program.
- A jump with `counts_as`, such as `3Lz<` with `"counts_as": "3Lz"`, is a variant. It earns by its own
  values, under the cap of the jump that it names, and has no `cap` itself. Naming anything but
  another of the competition's jumps that isn't a variant gets 400 `bad_variant`. Changing a code
  that's in use gets 409 `in_use`.
- **Enter each jump by itself.** A jump whose code has a `+` gets 400 `bad_code`, unless it's a variant
  whose only `+` begins the ending `+REP` or `+COMBO`. So does a jump whose code has `<` or `!`, and that
  has no `counts_as`. That comes before `bad_variant` and `in_use`. Spins and other elements may have
  any code.
- **Marks such as `q` and `e` can't be told from other letters.** So `3Lzq` is accepted without
  `counts_as`, and then escapes the cap on `3Lz`.
- **To mend a slip in values that are in use,** the caller renames each element that uses them, by a
  review. The organizer then corrects the values, and the caller renames those elements back. Totals
  follow the temporary codes meanwhile, and an element that's unsealed then is `graded_as` its
  temporary code.
- A call's `code` may be a combination of two or three jumps, such as `3Lz<+3T`. A part that's empty
  or has no values gets 400 `unknown_code`. Otherwise, a fourth part or one that isn't a jump gets
  400 `bad_combination`. A code that has values of its own is never split.
- A line's `jumps` lists each jump's `code`, `base_value` and `is_over_cap`, and is empty for a spin
  or other element. The line's own `base_value` leaves out the jumps that are over their caps, unless
  all of them are. Only then is its own `is_over_cap` true.
- A held `total` is null, and `held_by` says why: `unfinished`, `under_review` or `missing_grades`.
- While an element is sealed, its `grades`, `mean` and `points` are null. `waiting_for` names the
  judges who haven't graded, and a judge sees their `own_grade`.
- A line's `graded_as` is the code that the element had when its grades were unsealed, and is null until
  then. A review may still rename it, and so change the total, but `graded_as` stays. It affects no
  score or cap, and keeps no code in use. An element that's unsealed in older data takes the code that
  it had at the upgrade. `struck` has no `graded_as`, and shows only an element's last code.
- A sheet's `struck` lists the elements that were struck after unsealing, in the order struck, each
  with its `id`, `code` and `grades`. They earn nothing, count toward no cap and hold no total, and
  their routes answer 404. They do count toward a program's 50 elements. An element that's struck
  while sealed goes altogether, with its grades unseen.
- In `GET C`, each of the current `judges` has two figures for that competition: `grades_given`, and
  `average_grade`, which is null if there are none. **A sealed grade counts only when its author is
  the reader,** since the average would give it away. For everyone else, it joins both figures once
  the whole panel has graded that element.
- A replacement withdraws the absent judge's sealed grades for good, even if they come back. Its reply
  has `grades_withdrawn`, which is how many there were in all of that competition's programs. That's 0
  for replacing the caller.
- A list has `items` and `next`. Pass `?from=NEXT` for the next page, and `limit` for up to 200.
- A refusal is `{"error": CODE, "message": …}`.
- Send an `Idempotency-Key` header with a write that you may retry. Without one, confirming an
  element again adds a second element. Finishing ignores the key, and always shows the current sheet.
  Both steps of a renewal ignore it too. A first token is shown only once, so if the reply to
  `POST /officials` is lost, add the official again.

## What's proved

**Sealed grades**
- A reader gets the same reply to `GET P`, even a refusal, whichever sealed grades other judges gave.
  For other routes, that's only tested. Who has graded isn't secret.
- An element is sealed until every judge on it has graded, and shows no grades, mean or points until
  then, apart from the reader's own grade.
- An element has 3 to 15 judges, and none twice. Giving a grade changes only its author's, and
  nothing once the grades are unsealed. It succeeds only if that's then the author's grade. No route
  can act as any judge but the signed-in user.
- A substitute takes the absent official's place, and everyone else keeps theirs. Replacing the
  caller changes no program.
- Replacing a judge withdraws only that judge's sealed grades, and never unseals an element. It
  reaches every program in that competition, and none in another.
- A replacement counts exactly as many grades as that competition's programs lose by it. That its reply
  has this number, as `grades_withdrawn`, is only tested.

**Scores**
- The mean of the grades' points leaves out one highest and one lowest, is rounded to the nearest
  hundredth, and lies between the second lowest and the second highest. An element earns its base value
  plus that mean.
- Just the earliest attempts at a jump score, as many as the organizer's cap allows, whether they're
  alone, combined or variants. A first attempt is never beyond a cap, and nor is anything but a jump.
  What's skated later never changes what an element earns.
- An element's base value is the sum of its parts that are within their caps, and its grades go by
  the highest of those, the earliest on a tie. If there are none, both go by all of its jumps, and it
  earns nothing.
- The base value and the points for grades of a jump beyond its cap make no difference to the total.
- Setting values changes no program or score.
- There's a total exactly when the program is finished and no element is under review or missing
  grades. Otherwise `held_by` has just the reasons that apply.
- A sheet shows the scores that these rules give, and its lines add up to its total.
- `GET P` shows the stored program's sheet, and only to someone with a role in its competition.

**Judges' figures**
- `GET C` answers only someone with a role there, and lists the current panel's ids in order, each with
  that judge's figures. The name beside each id is only tested.
- A judge's figures count each of their unsealed grades once, struck or not, from all of that
  competition's programs and from no other's. Their sealed grades count too when they're the reader.
- A reader gets the same figures, whichever sealed grades other judges gave.
- An average is null exactly when no grade counts. It's rounded to the nearest hundredth, with halves
  going away from zero, and lies between the lowest and the highest grade that it counts.

**Calls and access**
- The access check lets just the organizer and a competition's officials read, just its caller call,
  and just its judges grade. To call or grade, they also have to have renewed their token.
- The check of a called code accepts just one that has values, or two or three jumps that do, joined
  by `+`. Which of the two refusals any other gets is only tested.
- Once those checks pass, confirming puts the element at its position, unless the position is bad or
  the program is full. Striking works exactly when the element is under review, and adds it to
  `struck` exactly when it's unsealed. Both keep the other elements' calls, grades and order.
- A line's `graded_as` is null exactly while its grades are sealed.
- Replacing a judge changes no call, and moves no element.
- Finishing a program, or taking that back, changes nothing else in it.

**Every route's changes.** No route can break these rules, which are also checked before each save.
- Only the organizer adds and revokes officials, assigns them, supplies values and adds programs. An
  official renews only their own token, and never a revoked one.
- An official starts out not renewed, and changes no program until they are. They become renewed
  only when their pending token becomes current.
- Nothing but their pending token replaces an official's current one. Revoking removes both.
- Only the caller changes a program's calls, and only a review renames or strikes an element.
- A program keeps its skater and its competition, and its elements stay in the order skated.
- An element has its competition's values for its code, or else for each part that its code lists, and
  a variant has its jump's cap. None of those can change while it uses them, and its code can't be
  given values while it's a combination.
- A variant counts as a jump of its own competition that isn't a variant.
- No jump is given new values if its code has a `+`, unless it's a variant whose only `+` begins the
  ending `+REP` or `+COMBO`. Nor is one whose code has `<` or `!`, unless it's a variant.
- Only its author gives or changes a grade, and nobody changes an unsealed one. But a replacement
  withdraws sealed grades, and striking a sealed element removes all of its own.
- Unsealed grades stay on the sheet, in their element's line or in `struck`. That list only
  grows, at its end, and only by unsealed elements.
- When an element is unsealed, its `graded_as` is its code. It's the same from then on, for as long as
  the element has a line.
- A sealed element waits for the competition's current panel, whose size never changes. It's unsealed
  only when all of those judges have graded.

### Where the proofs stop
- They take Stet's store and HTTP library on trust, and say nothing of timing or of a call that
  panics.
- To them, whoever signs in as a judge is that judge, even an organizer who has kept the judge's first
  token, or renewed it. It's only tested that a token stops working once it's replaced or revoked.
- They show that routes pass the rules in src/state_rules.stet. That those rules refuse a bad change is
  tested, by making such changes.
- The caps see a combination's jumps only if its code has no values of its own. If `3Lz+3T` is a jump
  in older data, or is entered as a spin or other element, the caps on `3Lz` and `3T` neither count it
  nor limit it. A variant such as `3Lz+REP` is one jump, even if a jump has the code `REP`.
- Nothing checks that a variant names the right jump, so `3Lz<` may count as `2T`.
- The proofs about every route hold for any data that these routes can build from an empty store.
  Nothing checks the stored rules against older data.
- The store refuses most damaged files at startup. But if a file is cut short after a crash, as by a
  bad copy, it can open without the latest calls and grades.

## What's checked at run time, or only tested

That a new element's id isn't already in its program is checked on every confirmation. The limits on
names, codes, grades and values are checked as a request is read, as is that a variant is a jump with
no cap.

The rest is only tested:
- Sign-in, and that the routes other than `GET P` and `GET C` make the access check before they show anything.
- That every route refuses a token that stopped working while the request was arriving.
- That a pending token is confirmed only by a request that's sent with it, and can do nothing else.
- That a renewal can be completed whichever reply is lost, and that older data opens with its scores.
- That grades in older data count toward the judges' figures, and that its lines have their `graded_as`.
- That a retry of a write that the previous build accepted gets its first reply. That's not tested
  with a first token.
- Which refusal bad values get, that unchanged values are accepted, and that a code that's no longer
  in use can be corrected.
- That a route accepts a valid request, saves what was asked for, and replies from what it saved.
- That nothing else gives away a sealed grade: the lists, the replies to writes, and the rest of
  `GET C`. Two runs that differ in one grade are compared on every route.
- Writing the replies as JSON, paging, and the limit of 500 programs.
- Officials acting at the same time, and surviving a crash.
- That no request by a caller or a judge adds more than 4 KB to the stored data.

The tests compare two programs' sheets and the judges' figures, field by field, with a plain model, on
panels of every size and with combinations and variants.
test/largest.py runs the largest competition through the built program. slow/fully_graded.sh also gives
all of its 375,000 grades before it reads the figures. That takes about ten minutes, so the gate doesn't
run it.
