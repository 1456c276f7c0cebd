// The routes for a competition's base values, points for each grade and caps.
import error
import format
import json { Json }
import server/http { Request, Response, SignedIn, Staff }
import server/verbs { Verbs }
import ./access { User }
import ./paging { Listed, Wanted }
import ./scoring { Code, Values }
import ./state { database }

pub fn add_routes(edit router: http.Router<Text>) {
  // allow(mass-assignment): The organizer supplies every one of an element's values.
  router.write("PUT /competitions/:competition/element-types/:code", put)
  router.read("GET /competitions/:competition/element-types", list)
}

data ElementType is Json { code: Text, values: format.Flat<Values> }

fn put(
  organizer: Staff<Text>,
  request: Request,
  competition: Str,
  code: Code,
  values: Values,
) -> Response {
  database.write(request, organizer, (state, tx) => {
    access.check_organizer(tx)
    if not state.competitions.has(competition) { fail error.not_found() }

    key = (Text(competition), Text(code))
    is_used = state.programs.count_by(it => it.code, key) > 0
    if is_used and state.element_types.get(key) != values {
      fail error.conflict("An element that has been confirmed uses this code.", code: "in_use")
    }

    state.element_types.put(key, values)
    http.json_of(200, ElementType { code, values: format.Flat(values) })
  })
}

fn list(
  user: SignedIn<Text>,
  request: Request,
  competition: Str,
  wanted: Wanted,
) -> Listed<ElementType> {
  database.read(request, state => {
    _ = access.enter(state, User.reading(state, user), competition)
    rows = state.element_types.all().under(competition)
    page = rows.page(wanted.from, wanted.limit, ((_, code), values) => {
      ElementType { code, values: format.Flat(values) }
    })

    Listed { items: page.items, next: page.next }
  })
}
