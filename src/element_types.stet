// The routes for a competition's base values, points for each grade, caps and variants.
import error
import format
import json { Json }
import server/http { Request, Response, SignedIn, Staff }
import server/verbs { Verbs }
import ./access { User }
import ./codes { check_entered_code }
import ./paging { Listed, Wanted }
import ./scoring { Code, Values }
import ./state { database, State }

pub fn add_routes(edit router: http.Router<Text>) {
  // allow(mass-assignment): The organizer supplies every one of an element's values.
  router.write("PUT /competitions/:competition/element-types/:code", put)
  router.read("GET /competitions/:competition/element-types", list)
}

data ElementType is Json { code: Text, values: format.Flat<Values> }

fn put(
  organizer: Staff<Text>,
  request: Request,
  competition: Str,
  code: Code,
  values: Values,
) -> Response {
  database.write(request, organizer, (state, tx) => {
    access.check_organizer(tx)
    if not state.competitions.has(competition) { fail error.not_found() }

    set_values(edit state, competition, code, values)
    http.json_of(200, ElementType { code, values: format.Flat(values) })
  })
}

fn set_values(edit state: State, competition: Str, code: Code, values: Values) {
  // Scores are worked out from a program's row alone, so no values can change one.
  claim identical(state.programs, (old state).programs)
  claim if succeeds { state.element_types.row((competition, code)) == values }

  // A jump that's entered with a mark counts toward the cap of another, which isn't a variant.
  spec is_entered = succeeds and (old state).element_types.row((competition, code)) != values
  claim if is_entered and values.kind is :jump and code.bytes.any(byte => byte is '<' | '!') {
    values.counts_as is some(jump)
      and jump != code
      and state.element_types.row((competition, jump)) is some(named)
      and named.kind is :jump
      and named.counts_as is none
  }

  // An older jump's code may no longer be allowed, but its values can still be sent unchanged.
  key = (Text(competition), Text(code))
  is_changed = state.element_types.get(key) != values
  if is_changed { check_entered_code(code, values) }

  if values.counts_as is some(jump) {
    if jump == code or state.element_types.get((competition, jump))?.is_plain_jump() != true {
      fail error.bad_request(
        "A variant has to count as another jump of this competition, which isn't a variant.",
        code: "bad_variant",
      )
    }
  }

  if is_changed and state.programs.count_by(it => it.code, key) > 0 {
    fail error.conflict("An element that has been confirmed uses this code.", code: "in_use")
  }

  if not values.is_plain_jump() and state.element_types.count_by(it => it.counts_as, key) > 0 {
    fail error.conflict("This jump has variants.", code: "in_use")
  }

  state.element_types.put(key, values)
}

fn list(
  user: SignedIn<Text>,
  request: Request,
  competition: Str,
  wanted: Wanted,
) -> Listed<ElementType> {
  database.read(request, state => {
    _ = access.enter(state, User.reading(state, user), competition)
    rows = state.element_types.all().under(competition)
    page = rows.page(wanted.from, wanted.limit, ((_, code), values) => {
      ElementType { code, values: format.Flat(values) }
    })

    Listed { items: page.items, next: page.next }
  })
}
