// Helpers for the scenes, which run the real server on a simulated network, disk and clock.
import json
import server/scenarios { Reply, TestClient, as_user, move_clock, served_routes, start, write_file }
import ./main
import ./scoring { Kind, Points }

const organizer_token = "the-organizer-token-for-tests"

pub fn with_server(scene: fn()) {
  scenarios.run(main.main, settings: ["ORGANIZER_TOKEN={organizer_token}"], scene)
}

// The server starts with these files in its data folder, and its clock at `now` if that's given.
pub fn with_data(files: [(Str, [u8])], now: Moment? = none, scene: fn()) {
  scenarios.run(
    main.main,
    autostart: false,
    settings: ["ORGANIZER_TOKEN={organizer_token}"],
    () => {
      for (name, contents) in files { write_file("data/{name}", contents) }
      if now is some(moment) { move_clock(moment - Clock.now()) }
      start([])
      scene()
    },
  )
}

pub fn signed_in(name: Str, token: Str) -> TestClient {
  as_user(name).with_header("authorization", "Bearer {token}")
}

pub fn organizer() -> TestClient { signed_in("organizer", organizer_token) }

pub data Person { id: Text, client: TestClient }

// An official who's already in the data that a scene starts with.
pub fn stored_official(id: Str, token: Str) -> Person {
  Person { id, client: signed_in(id, token) }
}

// Returns the same person, who now sends this idempotency key with every request.
pub fn Person.with_key(self, key: Str) -> Person {
  Person { id: @id, client: @client.with_header("idempotency-key", key) }
}

// An official who has only their first token.
pub fn invite(name: Str) -> Person {
  reply = organizer().post("/officials", json.object().put("name", name).finish())
  Person { id: reply.text_at("id"), client: signed_in(name, reply.text_at("token")) }
}

// Returns the same official, with a pending token.
pub fn Person.ask_for_token(self) -> Person {
  token = @client.post("/me/token", "").text_at("token")
  Person { id: @id, client: signed_in(@client.name, token) }
}

pub fn Person.confirm_token(self) -> Reply { @client.post("/me/token/confirm", "") }

// Returns the same official, with their new token.
pub fn Person.renew(self) -> Person {
  renewed = @ask_for_token()
  expect renewed.confirm_token().status() == 204
  renewed
}

// An official who is ready to call or grade.
pub fn add_official(name: Str) -> Person { invite(name).renew() }

pub fn post_competition(name: Str, caller: Str, judges: List<Text>) -> Reply {
  body = json.object().put("name", name).put("caller", caller).put("judges", judges).finish()
  organizer().post("/competitions", body)
}

pub data Rink { path: Text, caller: Person, judges: List<Person> }

// Unlike the server's `Values`, this can hold what the server has to refuse.
data SentValues is json.Json {
  kind: Kind,
  base_value: Points,
  grade_points: List<Points>,
  cap: Int?,
  counts_as: Text?,
}

// The body that sets an element's values, where each grade is worth `step` more than the last.
pub fn values_json(
  kind: Kind,
  base_value: Points,
  step: Points,
  cap: Int? = none,
  counts_as: Str? = none,
) -> Text {
  grade_points = List.filled_by(11, i => step * (i - 5))
  json.encode(SentValues { kind, base_value, grade_points, cap, counts_as })
}

pub fn Rink.set_values(self, code: Str, body: Str) -> Reply {
  organizer().put("{@path}/element-types/{code.replace("<", "%3C")}", body)
}

// The codes that a rink can open with. Each step of grade is worth a tenth of the base value.
fn usual_values(code: Str) -> Text {
  match code {
    "3A" => values_json(:jump, 8, 0.8, cap: 1)
    "2A" => values_json(:jump, 3.3, 0.33, cap: 2)
    "3Lz" => values_json(:jump, 5.9, 0.59, cap: 2)
    "3Lz<" => values_json(:jump, 4.7, 0.47, counts_as: "3Lz")
    "3F" => values_json(:jump, 5.3, 0.53, cap: 2)
    "3T" => values_json(:jump, 4.2, 0.42, cap: 2)
    "2T" => values_json(:jump, 1.3, 0.13)
    "CSp" => values_json(:spin, 2, 0.2)
    "CCoSp4" => values_json(:spin, 3.5, 0.35)
    else => panic("{code} has no usual values")
  }
}

const axel_codes: [Str] = ["3A", "2A", "CSp"]
pub const lutz_codes: [Str] = ["3Lz", "3T", "2T"]

// A competition with officials of its own, and the usual values for just these codes.
pub fn open_rink(name: Str = "Nationals", panel_size: Size = 3, codes: [Str] = axel_codes) -> Rink {
  caller = add_official("{name} caller")
  rink_with(caller, List.filled_by(panel_size, i => add_official("{name} judge {i}")), name, codes)
}

pub fn rink_with(
  caller: Person,
  judges: List<Person>,
  name: Str = "Nationals",
  codes: [Str] = axel_codes,
) -> Rink {
  id = post_competition(name, caller.id, judges.map(judge => judge.id)).text_at("id")
  rink = Rink { path: "/competitions/{id}", caller, judges }
  for code in codes {
    expect rink.set_values(code, usual_values(code)).status() == 200
  }

  rink
}

// The status and the code of a refusal, as in "409 unsealed".
pub fn refusal(reply: Reply) -> Text { "{reply.status()} {reply.text_at("error")}" }

// Returns the new program's path.
pub fn Rink.add_program(self, skater: Str = "Mia") -> Text {
  reply = organizer().post("{@path}/programs", json.object().put("skater", skater).finish())
  "/programs/{reply.text_at("id")}"
}

pub fn code_json(code: Str) -> Text { json.object().put("code", code).finish() }

// Returns the new element's path.
pub fn Rink.confirm(self, program: Str, code: Str) -> Text {
  reply = @caller.client.post("{program}/elements", code_json(code))
  "{program}/elements/{reply.text_at("id")}"
}

pub fn Rink.finish(self, program: Str) {
  expect @caller.client.post("{program}/finish", "").status() == 200
}

pub fn Person.grade(self, element: Str, grade: Int) -> Reply {
  @client.put("{element}/grade", json.object().put("grade", grade).finish())
}

// The first judges give these grades, one each.
pub fn Rink.grade(self, element: Str, grades: [Int]) {
  for seat, grade in grades { expect @judges[seat].grade(element, grade).status() == 200 }
}

// Returns the paths of a finished program and of its elements, which all get these grades.
pub fn Rink.skate(self, codes: [Str], grades: [Int]) -> (Text, List<Text>) {
  program = @add_program()
  elements = codes.map(code => @confirm(program, code))
  for element in elements { @grade(element, grades) }
  @finish(program)
  (program, elements)
}

pub fn Rink.open_review(self, element: Str) -> Reply { @caller.client.post("{element}/review", "") }

pub fn Rink.close_review(self, element: Str, code: Str) -> Reply {
  @caller.client.post("{element}/review/close", code_json(code))
}

pub fn Rink.rename(self, element: Str, code: Str) {
  expect @open_review(element).status() == 200
  expect @close_review(element, code).status() == 200
}

pub fn Rink.review_and_strike(self, element: Str) {
  expect @open_review(element).status() == 200
  expect @caller.client.delete(element).status() == 204
}

// Everyone who may read the competition.
pub fn Rink.readers(self) -> List<TestClient> {
  [organizer(), @caller.client] + @judges.map(judge => judge.client)
}

// The total as JSON, which is "null" while it's held.
pub fn total(program: Str) -> Text { organizer().get(program).json_at("total") }

// One field of every line, as JSON, as in "11.28 6.34".
pub fn column(program: Str, field: Str) -> Text {
  sheet = organizer().get(program)
  List
    .filled_by(sheet.int_at("elements.size"), at => sheet.json_at("elements.{at}.{field}"))
    .join(" ")
}

// Each judge's `grades_given` and `average_grade`, as in "2 0.50, 0 null, 2 -1.00".
pub fn Rink.figures(self, reader: TestClient) -> Text {
  reply = reader.get(@path)
  List
    .filled_by(reply.int_at("judges.size"), seat => {
      "{reply.int_at("judges.{seat}.grades_given")} {reply.json_at("judges.{seat}.average_grade")}"
    })
    .join(", ")
}

pub fn Rink.replace(self, absent: Person, substitute: Person) -> Reply {
  body = json.object().put("absent", absent.id).put("substitute", substitute.id).finish()
  organizer().post("{@path}/replacements", body)
}

pub data Sample { method: Text, path: Text, body: Text }

const not_for_officials: List<Text> = [
  "GET /healthz",
  "GET /officials",
  "POST /officials",
  "DELETE /officials/:official/token",
  "POST /competitions",
  "POST /competitions/:competition/programs",
  "POST /competitions/:competition/replacements",
  "PUT /competitions/:competition/element-types/:code",
]

// A request for each route that a caller or a judge may use, including any that's added later.
pub fn Rink.official_requests(self, program: Str, element: Str) -> List<Sample> {
  routes =
    served_routes().filter(((method, pattern)) => not not_for_officials.has("{method} {pattern}"))
  expect routes.size >= 12
  routes.map(((method, pattern)) => {
    path = pattern
      .replace("/programs/:program/elements/:element", element)
      .replace("/programs/:program", program)
      .replace("/competitions/:competition", @path)
    Sample { method, path, body: body_for(pattern) }
  })
}

fn body_for(pattern: Str) -> Text {
  if pattern.ends_with("/grade") { return `{"grade":1}` }
  if pattern.ends_with("/elements") or pattern.ends_with("/close") { return code_json("3A") }
  `{}`
}
