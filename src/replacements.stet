// The route that replaces an absent official, and hands over a judge's sealed elements.
import error
import format
import json { Json }
import server/http { Request, Response, Staff }
import server/verbs { Verbs }
import ./access
import ./competitions { check_assignable, CompetitionView }
import ./panel { Panel, substituted }
import ./program { Program }
import ./state { Competition, database, State }

pub fn add_routes(edit router: http.Router<Text>) {
  // This goes through every program in the competition, in one change.
  router.with(http.Options { cpu: 5s }, group => {
    group.write("POST /competitions/:competition/replacements", replace_official)
  })
}

data Replacement is Json { absent: Text, substitute: Text }
data Replaced is Json { competition: format.Flat<CompetitionView>, grades_withdrawn: Int }

// Replaces a judge or the technical caller.
fn replace_official(
  organizer: Staff<Text>,
  request: Request,
  competition: Str,
  sent: Replacement,
) -> Response {
  database.write(request, organizer, (state, tx) => {
    access.check_organizer(tx)
    (row, grades_withdrawn) = reassign(edit state, competition, sent)
    tx.withhold_stored_responses(sent.absent)
    shown = format.Flat(competitions.view(state, competition, row))
    http.json_of(200, Replaced { competition: shown, grades_withdrawn })
  })
}

// Returns the competition with its new official, and how many sealed grades were withdrawn.
fn reassign(edit state: State, competition: Str, replacement: Replacement) -> (Competition, Int) {
  claim if (old state).is_valid() { state.is_valid() }

  // The substitute takes the absent official's place, and everyone else keeps theirs.
  spec before = old state
  claim if succeeds {
    before.competitions.row(competition) is some(earlier)
      and state.competitions.row(competition) == result.0
      and state.competitions.differs_only_at(before.competitions, competition)
      and result.0.name == earlier.name
      and result.0.judges == substituted(earlier.judges, replacement.absent, replacement.substitute)
      and result.0.caller
        == if earlier.caller == replacement.absent {
          replacement.substitute
        } else {
          earlier.caller
        }
  }

  // A judge's sealed elements are handed over. Replacing the caller changes no program.
  claim if succeeds and before.competitions.row(competition) is some(earlier) {
    if earlier.judges.has(replacement.absent) {
      every id: Text {
        is_handed_over(before.programs.row(id), state.programs.row(id), competition, replacement)
      }
    } else {
      identical(state.programs, before.programs)
    }
  }

  // No grade goes without being counted, and none is counted that stays.
  claim if succeeds {
    result.1 == before.program_ids(competition).sum(id => grades_lost(before, state, id))
  }

  Replacement { absent, substitute } = replacement
  var row = error.found(state.competitions.get(competition))
  if not row.has_official(absent) {
    fail error.conflict("The absent official has no role here.", code: "not_assigned")
  }

  check_assignable(state, substitute)
  if row.has_official(substitute) {
    fail error.conflict("The substitute already has a role here.", code: "already_assigned")
  }

  var withdrawn = 0
  if row.judges.find(absent) is some(seat) {
    row.judges[seat] = substitute
    withdrawn = hand_over_grading(edit state, competition, replacement)
  } else {
    row.caller = substitute
  }

  state.competitions.put(competition, row)
  proof replacing_keeps_valid(old state, state, competition, replacement)
  (row, withdrawn)
}

spec fn grades_lost(before: State, after: State, id: Text) -> Int {
  (before.programs.row(id)?.grade_count() else 0) - (after.programs.row(id)?.grade_count() else 0)
}

// What a replacement does to one row of the programs. Other competitions' stay as they were.
spec fn is_handed_over(
  was: Program?,
  now: Program?,
  competition: Str,
  replacement: Replacement,
) -> Bool {
  if was is some(earlier) and earlier.competition == competition and earlier.is_missing_grades() {
    now is some(program)
      and program.is_handed_over(earlier, replacement.absent, replacement.substitute)
      and program.has_same_calls(earlier)
      and earlier.grade_count() - program.grade_count()
        == earlier.sealed_grade_count(replacement.absent)
      and (not earlier.has_distinct_ids() or program.keeps_element_history(earlier))
      and every judges: Panel {
        if earlier.sealed_elements_wait_for(judges) {
          program.sealed_elements_wait_for(
            substituted(judges, replacement.absent, replacement.substitute)
          )
        }
      }
  } else {
    now == was
  }
}

// Returns how many sealed grades were withdrawn.
fn hand_over_grading(edit state: State, competition: Str, replacement: Replacement) -> Int {
  claim every id: Text {
    is_handed_over((old state).programs.row(id), state.programs.row(id), competition, replacement)
  }

  claim result == (old state).program_ids(competition).sum(id => grades_lost(old state, state, id))

  spec before = state.programs
  ids = state.program_ids(competition)
  var withdrawn = 0
  for done, id in ids {
    invariant every other: Text {
      if ids[..done].has(other) {
        is_handed_over(before.row(other), state.programs.row(other), competition, replacement)
      } else {
        state.programs.row(other) == before.row(other)
      }
    }

    invariant withdrawn
      == ids[..done].sum(other => before.row(other)?.sealed_grade_count(replacement.absent) else 0)

    var program = state.programs.get(id) else panic("the index has just listed it")
    if not program.is_missing_grades() { continue }

    withdrawn += program.sealed_grade_count(replacement.absent)
    program.replace_judge(replacement.absent, replacement.substitute)
    state.programs.put(id, program)
  }

  withdrawn
}

proof fn replacing_keeps_valid(before: State, after: State, competition: Str, sent: Replacement) {
  spec (was, now) = (before.competitions.row(competition), after.competitions.row(competition))

  require was is some(earlier)
    and now is some(row)
    and (row.judges == earlier.judges and identical(after.programs, before.programs)
      or row.judges == substituted(earlier.judges, sent.absent, sent.substitute)
        and every id: Text {
          is_handed_over(before.programs.row(id), after.programs.row(id), competition, sent)
        })

  require after.competitions.differs_only_at(before.competitions, competition)
  require identical(after.element_types, before.element_types)

  claim if before.is_valid() { after.is_valid() }
}
