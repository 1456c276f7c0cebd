// The routes for skaters' programs and their elements.
import error
import json { Json }
import server/http { Created, Reply, Request, Response, SignedIn, Staff }
import server/verbs { Verbs }
import ./access { Action, Viewer }
import ./paging { Listed, Wanted }
import ./program { Call, Element, Program }
import ./scoring { Code }
import ./sheet { Line, line_of, Sheet, sheet_of, Summary, summary_of }
import ./state { database, Name, State }

pub fn add_routes(edit router: http.Router<Text>) {
  router.write("POST /competitions/:competition/programs", create)
  router.read("GET /competitions/:competition/programs", list)
  router.read("GET /programs/:program", show)
  router.write("POST /programs/:program/elements", confirm)
  router.write("POST /programs/:program/finish", finish)
}

const max_programs = 500

data NewProgram is Json { skater: Name }

fn create(organizer: Staff<Text>, request: Request, competition: Str, new: NewProgram) -> Response {
  database.write(request, organizer, (state, tx) => {
    if not state.competitions.has(competition) { fail error.not_found() }
    if state.programs.count_by(it => it.competition, competition) >= max_programs {
      fail error.conflict(
        "A competition has at most {max_programs} programs.",
        code: "too_many_programs",
      )
    }

    id = tx.new_id()
    program = Program { competition, skater: new.skater }
    state.programs.insert(id, program)
    Created(summary_of(id, program)).respond()
  })
}

fn list(
  user: SignedIn<Text>,
  request: Request,
  competition: Str,
  wanted: Wanted,
) -> Listed<Summary> {
  database.read(request, state => {
    _ = access.enter(state, user, competition)
    rows = state.programs.all_with_key(it => it.competition, competition)
    page = rows.page(wanted.from, wanted.limit, (id, program) => summary_of(id, program))
    Listed { items: page.items, next: page.next }
  })
}

fn show(user: SignedIn<Text>, request: Request, program: Str) -> Sheet {
  database.read(request, state => {
    (_, row) = access.open_program(state, user, program, :read)
    sheet_of(program, row)
  })
}

fn call_of(state: State, program: Program, code: Code) -> Call {
  values = state.element_types.get((program.competition, code)) else fail error.bad_request(
    "The competition has no values for that code.",
    code: "unknown_code",
  )
  Call { code, values }
}

data Confirmation is Json { code: Code, position: Int? }

fn confirm(user: SignedIn<Text>, request: Request, program: Str, sent: Confirmation) -> Response {
  database.write(request, user, (state, tx) => {
    (_, opened) = access.open_program(state, user, program, :call)
    var row = opened
    id = tx.new_id()
    row.confirm(Element { id, call: call_of(state, row, sent.code) }, sent.position)
    state.programs.put(program, row)
    Created(line_of(row, row.index_of(id))).respond()
  })
}

fn finish(user: SignedIn<Text>, request: Request, program: Str) -> Response {
  database.write(request, user, (state, _) => {
    (_, opened) = access.open_program(state, user, program, :call)
    row = Program { ..opened, is_finished: true }
    state.programs.put(program, row)
    http.json_of(200, sheet_of(program, row))
  })
}
