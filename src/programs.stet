// The routes for skaters' programs and their elements.
import error
import json { Json }
import server/http { Created, Reply, Request, Response, SignedIn, Staff }
import server/private_rows { read_as }
import server/rules
import server/saved_state { Tx }
import server/verbs { Verbs }
import ./access { Action, User, Viewer }
import ./ballot { Ballot }
import ./codes { call_of }
import ./paging { Listed, Wanted }
import ./program { Element, Program }
import ./scoring { Code, Grade }
import ./sheet { Line, line_of, Sheet, sheet_of, Summary, summary_of }
import ./state { database, Name, organizer_role, State }

pub fn add_routes(edit router: http.Router<Text>) {
  router.write("POST /competitions/:competition/programs", create)
  router.read("GET /competitions/:competition/programs", list)
  router.read("GET /programs/:program", show)
  router.write("POST /programs/:program/elements", confirm)
  router.write("POST /programs/:program/finish", finish)
  router.write("DELETE /programs/:program/finish", unfinish)
  router.write("PUT /programs/:program/elements/:element/grade", grade)
  router.write("POST /programs/:program/elements/:element/review", open_review)
  router.write("POST /programs/:program/elements/:element/review/close", close_review)
  router.write("DELETE /programs/:program/elements/:element", strike)
}

const max_programs = 500

data NewProgram is Json { skater: Name }

fn create(organizer: Staff<Text>, request: Request, competition: Str, new: NewProgram) -> Response {
  database.write(request, organizer, (state, tx) => {
    access.check_organizer(tx)
    if not state.competitions.has(competition) { fail error.not_found() }
    if state.programs.count_by(it => it.competition, competition) >= max_programs {
      fail error.conflict(
        "A competition has at most {max_programs} programs.",
        code: "too_many_programs",
      )
    }

    id = tx.new_id()
    program = Program { competition, skater: new.skater }
    state.programs.insert(id, program)
    Created(summary_of(id, program)).respond()
  })
}

fn list(
  user: SignedIn<Text>,
  request: Request,
  competition: Str,
  wanted: Wanted,
) -> Listed<Summary> {
  database.read(request, state => {
    _ = access.enter(state, User.reading(state, user), competition)
    rows = state.programs.all_with_key(it => it.competition, competition)
    page = rows.page(wanted.from, wanted.limit, (id, program) => summary_of(id, program))
    Listed { items: page.items, next: page.next }
  })
}

fn show(user: SignedIn<Text>, request: Request, program: Str) -> Sheet {
  claim if succeeds { read_sheet(_, user, program) returned result }

  database.read(request, state => read_sheet(state, user, program))
}

// This is the whole reply to `GET /programs/ID`. Put any new logic here, where secrecy.stet's
// proof covers it.
pub fn read_sheet(state: State, user: SignedIn<Text>, id: Str) -> Sheet {
  claim if succeeds {
    state.programs.row(id) is some(stored)
      and state.competitions.row(stored.competition) is some(competition)
      and (user.role == organizer_role
        or competition.caller == user.id
        or competition.judges.has(user.id))
      and result == sheet_of(id, stored, read_as(user.id))
  }

  (viewer, row) = access.open_program(state, User.reading(state, user), id, :read)
  sheet_of(id, row, viewer.reader)
}

// Opens a program, if the user may do `action`, and saves it once `change` has edited it and made
// the reply.
fn change_program(
  edit state: State,
  user: User,
  program_id: Str,
  action: Action,
  change: fn(edit Program, Viewer, State) -> Response fails error.Error,
) -> Response {
  (viewer, opened) = access.open_program(state, user, program_id, action)
  var row = opened
  reply = change(edit row, viewer, state)
  state.programs.put(program_id, row)
  reply
}

data Confirmation is Json { code: Code, position: Int? }

fn confirm(user: SignedIn<Text>, request: Request, program: Str, sent: Confirmation) -> Response {
  database.write(request, user, (state, tx) => {
    change_program(edit state, User.writing(tx), program, :call, (row, viewer, current) => {
      id = tx.new_id()
      call = call_of(current, viewer.competition_id, sent.code)
      row.confirm(Element { id, call, ballot: Ballot(viewer.competition.judges) }, sent.position)
      Created(line_of(row, row.index_of(id), viewer.reader)).respond()
    })
  })
}

// Finishing twice does no harm, and a key would keep a copy of the whole sheet for a day.
fn finish(user: SignedIn<Text>, request: Request, program: Str) -> Response {
  database.write(request, rules.caller(user).ignore_idempotency_key(), (state, tx) => {
    change_program(edit state, User.writing(tx), program, :call, (row, viewer, _) => {
      row.finish()
      http.json_of(200, sheet_of(program, row, viewer.reader))
    })
  })
}

fn unfinish(user: SignedIn<Text>, request: Request, program: Str) -> Response {
  database.write(request, user, (state, tx) => {
    change_program(edit state, User.writing(tx), program, :call, (row, _, _) => {
      row.unfinish()
      http.empty(204)
    })
  })
}

// Edits one element, if the user may do `action`, and replies with its line of the sheet.
fn change_element(
  edit state: State,
  tx: Tx,
  program_id: Str,
  element_id: Str,
  action: Action,
  change: fn(edit Element, Viewer, State) fails error.Error,
) -> Response {
  change_program(edit state, User.writing(tx), program_id, action, (row, viewer, current) => {
    at = row.index_of(element_id)
    spec earlier = row
    change(edit row.elements[at], viewer, current)
    proof row.edits_one(earlier, at, tx.user_id)
    http.json_of(200, line_of(row, at, viewer.reader))
  })
}

data NewGrade is Json { grade: Grade }

fn grade(
  user: SignedIn<Text>,
  request: Request,
  program: Str,
  element: Str,
  new: NewGrade,
) -> Response {
  database.write(request, user, (state, tx) => {
    change_element(edit state, tx, program, element, :grade, (graded, viewer, _) => {
      graded.ballot.give(viewer.reader, new.grade)
    })
  })
}

fn open_review(user: SignedIn<Text>, request: Request, program: Str, element: Str) -> Response {
  database.write(request, user, (state, tx) => {
    change_element(edit state, tx, program, element, :call, (reviewed, _, _) => {
      reviewed.is_under_review = true
    })
  })
}

// The code is required even if it stays the same, so that a review never ends by an omission.
data Ruling is Json { code: Code }

fn close_review(
  user: SignedIn<Text>,
  request: Request,
  program: Str,
  element: Str,
  ruling: Ruling,
) -> Response {
  database.write(request, user, (state, tx) => {
    change_element(edit state, tx, program, element, :call, (reviewed, viewer, current) => {
      reviewed.close_review(call_of(current, viewer.competition_id, ruling.code))
    })
  })
}

fn strike(user: SignedIn<Text>, request: Request, program: Str, element: Str) -> Response {
  database.write(request, user, (state, tx) => {
    change_program(edit state, User.writing(tx), program, :call, (row, _, _) => {
      row.strike(element)
      http.empty(204)
    })
  })
}
