# Judging Panel Scorer

An HTTP service that scores figure skating. The technical caller confirms and reviews each element,
the judges give sealed grades, and a skater's total appears once all of that is complete.
[NOTES.md](NOTES.md) has the rules, and what was decided where [SPEC.md](SPEC.md) is silent.

## Running it

    stet build
    export ORGANIZER_TOKEN=$(python3 -c 'import secrets; print(secrets.token_hex(24))')
    tmp/main &

The organizer signs in with `ORGANIZER_TOKEN`, which needs at least 16 bytes. The server listens on
`HOST` and `PORT` (127.0.0.1:8080), and keeps its data in the folder `DATA` (data/).

This scores one triple Axel:

```sh
api() { curl -s -X "$2" "127.0.0.1:8080$3" -H "Authorization: Bearer $1" ${4:+--json "$4"}; }
field() { python3 -c "import json, sys; print(json.load(sys.stdin)['$1'])"; }
official() { api $ORGANIZER_TOKEN POST /officials "{\"name\": \"$1\"}"; }
id_of() { echo "$1" | field id; }
token_of() { echo "$1" | field token; }

tess=$(official Tess) ann=$(official Ann) bo=$(official Bo) cy=$(official Cy)
cup=/competitions/$(api $ORGANIZER_TOKEN POST /competitions '{"name": "Winter Cup",
  "caller": "'$(id_of "$tess")'",
  "judges": ["'$(id_of "$ann")'", "'$(id_of "$bo")'", "'$(id_of "$cy")'"]}' | field id)
api $ORGANIZER_TOKEN PUT $cup/element-types/3A '{"kind": "jump", "base_value": 8, "cap": 2,
  "grade_points": [-4, -3.2, -2.4, -1.6, -0.8, 0, 0.8, 1.6, 2.4, 3.2, 4]}'
mia=/programs/$(api $ORGANIZER_TOKEN POST $cup/programs '{"skater": "Mia"}' | field id)

axel=$mia/elements/$(api $(token_of "$tess") POST $mia/elements '{"code": "3A"}' | field id)
api $(token_of "$tess") POST $mia/finish
api $(token_of "$ann") PUT $axel/grade '{"grade": 1}'
api $(token_of "$bo") PUT $axel/grade '{"grade": 2}'
api $(token_of "$cy") PUT $axel/grade '{"grade": 5}'
echo; api $ORGANIZER_TOKEN GET $mia | field total   # 9.6
```

## Routes

Requests carry `Authorization: Bearer TOKEN`, and bodies are JSON. Below, `C` is
`/competitions/ID`, `P` is `/programs/ID` and `E` is `P/elements/ID`. "Assigned" means the organizer,
and that competition's caller and judges.

| Route | Who | What it does |
|-|-|-|
| `POST /officials` | organizer | Adds `{name}`, and shows their token once |
| `GET /officials` | organizer | Lists them |
| `DELETE /officials/ID/token` | organizer | Revokes their token for good |
| `POST /me/token` | any official | Swaps their token for a new one |
| `POST /competitions` | organizer | Adds `{name, caller, judges}`, by officials' ids |
| `GET /competitions`, `GET C` | assigned | Shows competitions and their officials |
| `POST C/replacements` | organizer | Replaces a judge or the caller: `{absent, substitute}` |
| `PUT C/element-types/CODE` | organizer | Sets `{kind, base_value, grade_points, cap?}` |
| `GET C/element-types` | assigned | Lists those values |
| `POST C/programs` | organizer | Adds `{skater}` |
| `GET C/programs` | assigned | Lists programs and their totals |
| `GET P` | assigned | Shows the score sheet |
| `POST P/elements` | caller | Confirms `{code, position?}`, at the end unless a position is given |
| `POST P/finish` | caller | Says that the skate is over |
| `PUT E/grade` | judge | Gives `{grade}`, a whole number from -5 to 5 |
| `POST E/review` | caller | Puts the element under review |
| `POST E/review/close` | caller | Ends the review with `{code}`, the same or a new one |
| `DELETE E` | caller | Ends the review by striking an element that wasn't performed |
| `GET /healthz` | anyone | Says whether the server is up |

- `kind` is `jump`, `spin` or `other`. `grade_points` has the points for the 11 grades from -5 to 5.
  `cap` is how many times a jump can score in one program.
- A held `total` is null, and `held_by` says why: `unfinished`, `under_review` or `missing_grades`.
- While an element is sealed, its `grades`, `mean` and `points` are null. `waiting_for` names the
  judges who haven't graded, and a judge sees their `own_grade`.
- A list has `items` and `next`. Pass `?from=NEXT` for the next page, and `limit` for up to 200.
- A refusal is `{"error": CODE, "message": …}`.
- Send an `Idempotency-Key` header with a write that you may retry. Without one, confirming an
  element again adds a second element.

## What's proved

- Which grade a judge gave makes no difference to any element's line on another reader's score
  sheet, or to the total, while that element is sealed. It's sealed until every judge on it has
  graded, and has no mean until then.
- An element has 3 to 15 judges, and none twice. Giving a grade changes only its author's, and
  nothing once the grades are unsealed. No route can act as any judge but the signed-in user.
- Replacing a judge on an element withdraws only that judge's sealed grade, and never unseals it.
- The mean leaves out one highest and one lowest value, is rounded to the nearest hundredth, and lies
  between the second lowest and the second highest. An element earns its base value plus that mean.
- A jump earns nothing in place of that exactly when it's beyond its cap in the program's order.
  That never happens to a first attempt, or to anything but a jump.
- There's a total exactly when the program is finished and no element is under review or missing
  grades. It's the sum of what the elements earn.

## What's checked at run time, or only tested

Every change is checked before it's saved: who may make it, that nobody changes another's grade or
an unsealed one, that a call changes only in a review, that values in use stay fixed, and that a
sealed element waits for the current panel.

The rest is only tested: sign-in, who may read a competition, the order in which elements are kept,
looking up a code's values, putting the results into replies, officials acting at the same time,
and surviving a crash. The tests compare the server with a plain model, and test/largest.py runs the
largest competition through the built program.
