// The routes by which the organizer sets up a competition.
import error
import format
import json { Json }
import server/http { Created, Reply, Request, Response, SignedIn, Staff }
import server/private_rows { read_as, Reader }
import server/verbs { Verbs }
import ./access { User }
import ./figures { Average, average_of, grades_in }
import ./paging { Listed, Wanted }
import ./panel { Panel, substituted }
import ./program { Program }
import ./scoring { Grade }
import ./state { Competition, database, Name, organizer_role, State }

pub fn add_routes(edit router: http.Router<Text>) {
  router.write("POST /competitions", create)
  router.read("GET /competitions", list)

  // These go through every program in the competition, in one read or one change.
  router.with(http.Options { cpu: 5s }, group => {
    group.read("GET /competitions/:competition", show)
    group.write("POST /competitions/:competition/replacements", replace_official)
  })
}

data Assigned is Json { id: Text, name: Text }
data CompetitionView is Json { id: Text, name: Text, caller: Assigned, judges: List<Assigned> }

fn assigned(state: State, id: Str) -> Assigned {
  official = state.officials.get(id) else panic("an official is never removed")
  Assigned { id, name: official.name }
}

fn view(state: State, id: Str, competition: Competition) -> CompetitionView {
  CompetitionView {
    id,
    name: competition.name,
    caller: assigned(state, competition.caller),
    judges: competition.judges.map(judge => assigned(state, judge)),
  }
}

fn check_assignable(state: State, id: Str) {
  official = state.officials.get(id)
    else fail error.bad_request("There's no such official.", code: "unknown_official")
  if official.token_hash is none {
    fail error.conflict("That official's token has been revoked.", code: "revoked_official")
  }
}

data NewCompetition is Json { name: Name, caller: Text, judges: Panel }
  where not judges.has(caller), "can't have its technical caller on the panel"

fn create(organizer: Staff<Text>, request: Request, new: NewCompetition) -> Response {
  database.write(request, organizer, (state, tx) => {
    access.check_organizer(tx)
    check_assignable(state, new.caller)
    for judge in new.judges { check_assignable(state, judge) }

    id = tx.new_id()
    competition = Competition { name: new.name, caller: new.caller, judges: new.judges }
    state.competitions.insert(id, competition)
    Created(view(state, id, competition)).respond()
  })
}

fn list(user: SignedIn<Text>, request: Request, wanted: Wanted) -> Listed<CompetitionView> {
  database.read(request, state => {
    page = if access.is_organizer(User.reading(state, user)) {
      state.competitions.all().page(wanted.from, wanted.limit, (id, row) => view(state, id, row))
    } else {
      own = state.competitions.all_with_key(it => it.official, user.id)
      own.page(wanted.from, wanted.limit, (id, row) => view(state, id, row))
    }

    Listed { items: page.items, next: page.next }
  })
}

data JudgeView { id: Text, name: Text, grades_given: Int, average_grade: Average? }
JudgeView is Json { writes_null = true }

data Overview is Json { id: Text, name: Text, caller: Assigned, judges: List<JudgeView> }

fn show(user: SignedIn<Text>, request: Request, competition: Str) -> Overview {
  claim if succeeds { read_overview(_, user, competition) returned result }

  database.read(request, state => read_overview(state, user, competition))
}

// This is the whole reply to `GET /competitions/ID`.
fn read_overview(state: State, user: SignedIn<Text>, id: Str) -> Overview {
  claim if succeeds {
    state.competitions.row(id) is some(stored)
      and (user.role == organizer_role or stored.has_official(user.id))
      and result.judges.size == stored.judges.size
      and every seat, shown in result.judges {
        grades = grades_by(state, id, stored.judges[seat], read_as(user.id))
        shown.id == stored.judges[seat]
          and shown.grades_given == grades.size
          and shown.average_grade == average_of(grades)
      }
  }

  viewer = access.enter(state, User.reading(state, user), id)
  Overview {
    id,
    name: viewer.competition.name,
    caller: assigned(state, viewer.competition.caller),
    judges: viewer.competition.judges.map(judge => {
      grades = grades_by(state, id, judge, viewer.reader)
      JudgeView {
        id: judge,
        name: assigned(state, judge).name,
        grades_given: grades.size,
        average_grade: average_of(grades),
      }
    }),
  }
}

// The judge's grades in all of a competition's programs, which are too large to copy.
pub fn grades_by(state: State, competition: Str, judge: Str, reader: Reader) -> List<Grade> {
  // They come from each of its programs once, and from no other.
  spec ids = program_ids(state, competition)
  claim result == ids.flat_map(id => match state.programs.row(id) {
    some(program) => grades_in(program, judge, reader)
    none => []
  })

  program_ids(state, competition).flat_map(id => {
    state.programs.read(id, program => grades_in(program, judge, reader))
      else panic("the index has just listed it")
  })
}

pub fn program_ids(state: State, competition: Str) -> List<Text> {
  claim every id: Text {
    result.has(id) == (state.programs.row(id)?.competition == competition)
  }

  claim every i in 0..result.size {
    every j in 0..i { result[j] < result[i] }
  }

  state.programs.all_with_key(it => it.competition, competition).keys()
}

data Replacement is Json { absent: Text, substitute: Text }
data Replaced is Json { competition: format.Flat<CompetitionView>, grades_withdrawn: Int }

// Replaces a judge or the technical caller.
fn replace_official(
  organizer: Staff<Text>,
  request: Request,
  competition: Str,
  sent: Replacement,
) -> Response {
  database.write(request, organizer, (state, tx) => {
    access.check_organizer(tx)
    (row, grades_withdrawn) = reassign(edit state, competition, sent)
    tx.withhold_stored_responses(sent.absent)
    shown = format.Flat(view(state, competition, row))
    http.json_of(200, Replaced { competition: shown, grades_withdrawn })
  })
}

// Returns the competition with its new official, and how many sealed grades were withdrawn.
fn reassign(edit state: State, competition: Str, replacement: Replacement) -> (Competition, Int) {
  claim if (old state).is_valid() { state.is_valid() }

  // The substitute takes the absent official's place, and everyone else keeps theirs.
  spec before = old state
  claim if succeeds {
    before.competitions.row(competition) is some(earlier)
      and state.competitions.row(competition) == result.0
      and state.competitions.differs_only_at(before.competitions, competition)
      and result.0.name == earlier.name
      and result.0.judges == substituted(earlier.judges, replacement.absent, replacement.substitute)
      and result.0.caller
        == if earlier.caller == replacement.absent {
          replacement.substitute
        } else {
          earlier.caller
        }
  }

  // A judge's sealed elements are handed over. Replacing the caller changes no program.
  claim if succeeds and before.competitions.row(competition) is some(earlier) {
    if earlier.judges.has(replacement.absent) {
      every id: Text {
        is_handed_over(before.programs.row(id), state.programs.row(id), competition, replacement)
      }
    } else {
      identical(state.programs, before.programs)
    }
  }

  // No grade goes without being counted, and none is counted that stays.
  claim if succeeds {
    result.1 == program_ids(before, competition).sum(id => grades_lost(before, state, id))
  }

  Replacement { absent, substitute } = replacement
  var row = error.found(state.competitions.get(competition))
  if not row.has_official(absent) {
    fail error.conflict("The absent official has no role here.", code: "not_assigned")
  }

  check_assignable(state, substitute)
  if row.has_official(substitute) {
    fail error.conflict("The substitute already has a role here.", code: "already_assigned")
  }

  var withdrawn = 0
  if row.judges.find(absent) is some(seat) {
    row.judges[seat] = substitute
    withdrawn = hand_over_grading(edit state, competition, replacement)
  } else {
    row.caller = substitute
  }

  state.competitions.put(competition, row)
  proof replacing_keeps_valid(old state, state, competition, replacement)
  (row, withdrawn)
}

spec fn grades_lost(before: State, after: State, id: Text) -> Int {
  (before.programs.row(id)?.grade_count() else 0) - (after.programs.row(id)?.grade_count() else 0)
}

// What a replacement does to one row of the programs. Other competitions' stay as they were.
spec fn is_handed_over(
  was: Program?,
  now: Program?,
  competition: Str,
  replacement: Replacement,
) -> Bool {
  if was is some(earlier) and earlier.competition == competition and earlier.is_missing_grades() {
    now is some(program)
      and program.is_handed_over(earlier, replacement.absent, replacement.substitute)
      and program.has_same_calls(earlier)
      and earlier.grade_count() - program.grade_count()
        == earlier.sealed_grade_count(replacement.absent)
      and (not earlier.has_distinct_ids() or program.keeps_order_and_grades(earlier))
      and every judges: Panel {
        if earlier.is_graded_by(judges) {
          program.is_graded_by(substituted(judges, replacement.absent, replacement.substitute))
        }
      }
  } else {
    now == was
  }
}

// Returns how many sealed grades were withdrawn.
fn hand_over_grading(edit state: State, competition: Str, replacement: Replacement) -> Int {
  claim every id: Text {
    is_handed_over((old state).programs.row(id), state.programs.row(id), competition, replacement)
  }

  claim result == program_ids(old state, competition).sum(id => grades_lost(old state, state, id))

  spec before = state.programs
  ids = program_ids(state, competition)
  var withdrawn = 0
  for done, id in ids {
    invariant every other: Text {
      if ids[..done].has(other) {
        is_handed_over(before.row(other), state.programs.row(other), competition, replacement)
      } else {
        state.programs.row(other) == before.row(other)
      }
    }

    invariant withdrawn
      == ids[..done].sum(other => before.row(other)?.sealed_grade_count(replacement.absent) else 0)

    var program = state.programs.get(id) else panic("the index has just listed it")
    if not program.is_missing_grades() { continue }

    withdrawn += program.sealed_grade_count(replacement.absent)
    program.replace_judge(replacement.absent, replacement.substitute)
    state.programs.put(id, program)
  }

  withdrawn
}

proof fn replacing_keeps_valid(before: State, after: State, competition: Str, sent: Replacement) {
  spec (was, now) = (before.competitions.row(competition), after.competitions.row(competition))

  require was is some(earlier)
    and now is some(row)
    and (row.judges == earlier.judges and identical(after.programs, before.programs)
      or row.judges == substituted(earlier.judges, sent.absent, sent.substitute)
        and every id: Text {
          is_handed_over(before.programs.row(id), after.programs.row(id), competition, sent)
        })

  require after.competitions.differs_only_at(before.competitions, competition)
  require identical(after.element_types, before.element_types)

  claim if before.is_valid() { after.is_valid() }
}
