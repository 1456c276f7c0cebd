// A program's score sheet, which is all that the routes show of it. Its fields are readonly, so a
// route can't make up a score, or change one on its way out.
import json { Json }
import server/private_rows { Reader }
import ./ballot { Mark }
import ./program { Element, Program, Struck }
import ./results { Hold, holds_on, is_part_over_cap, score_of, total_of, worth_of }
import ./scoring { Code, Grade, Points }

pub type Jump {
  pub readonly code: Text,
  pub readonly base_value: Points,
  pub readonly is_over_cap: Bool,
}

pub Jump is Json

// `graded_as`, `grades`, `mean` and `points` are none while the grades are sealed. `own_grade` is
// the reader's.
pub type Line {
  pub readonly id: Text,
  pub readonly position: Int,
  pub readonly code: Text,
  pub readonly graded_as: Code?,
  pub readonly base_value: Points,
  pub readonly is_under_review: Bool,
  pub readonly is_over_cap: Bool,
  pub readonly jumps: List<Jump>,
  pub readonly waiting_for: List<Text>,
  pub readonly own_grade: Grade?,
  pub readonly grades: List<Mark>?,
  pub readonly mean: Points?,
  pub readonly points: Points?,
}

pub Line is Json { writes_null = true }

pub type Sheet {
  pub readonly id: Text,
  pub readonly skater: Text,
  pub readonly total: Points?,
  pub readonly held_by: List<Hold>,
  pub readonly elements: List<Line>,
  pub readonly struck: List<Struck>,
}

pub Sheet is Json { writes_null = true }

fn jumps_of(elements: [Element], at: Size) -> List<Jump> {
  require at < elements.size

  spec all = elements[at].call.parts
  claim result.size == all.count(part => part.values.kind is :jump)
  claim every index, jump in result {
    jump.code == all[index].code
      and jump.base_value == all[index].values.base_value
      and jump.is_over_cap == is_part_over_cap(elements, at, index)
  }

  parts = elements[at].call.parts
  if not parts[0].is_jump() { return [] }
  List.filled_by(parts.size, index => Jump {
    code: parts[index].code,
    base_value: parts[index].values.base_value,
    is_over_cap: is_part_over_cap(elements, at, index),
  })
}

pub fn line_of(program: Program, at: Size, reader: Reader) -> Line {
  require at < program.elements.size

  spec shown = program.elements[at]
  claim result.id == shown.id and result.position == at + 1
  claim result.code == shown.call.code and result.graded_as == shown.graded_as()
  claim result.base_value == worth_of(program.elements, at).base_value
  claim result.is_under_review == shown.is_under_review
  claim result.is_over_cap == worth_of(program.elements, at).is_over_cap
  claim result.jumps == jumps_of(program.elements, at)
  claim result.waiting_for == shown.ballot.waiting_for()
  claim result.own_grade == shown.ballot.own_grade(reader)
  claim result.grades == shown.ballot.unsealed()
  claim result.mean == score_of(program.elements, at)?.mean
  claim result.points == score_of(program.elements, at)?.points

  // Nothing that's made from the grades is shown while any judge is awaited.
  claim if not result.waiting_for.is_empty() {
    result.grades is none and result.mean is none and result.points is none
  }

  element = program.elements[at]
  worth = worth_of(program.elements, at)
  score = score_of(program.elements, at)
  Line {
    id: element.id,
    position: at + 1,
    code: element.call.code,
    graded_as: element.graded_as(),
    base_value: worth.base_value,
    is_under_review: element.is_under_review,
    is_over_cap: worth.is_over_cap,
    jumps: jumps_of(program.elements, at),
    waiting_for: element.ballot.waiting_for(),
    own_grade: element.ballot.own_grade(reader),
    grades: element.ballot.unsealed(),
    mean: score?.mean,
    points: score?.points,
  }
}

pub fn sheet_of(id: Str, program: Program, reader: Reader) -> Sheet {
  claim result.id == id and result.skater == program.skater
  claim result.total == total_of(program) and result.held_by == holds_on(program)
  claim result.elements.size == program.elements.size
  claim every at, line in result.elements { line == line_of(program, at, reader) }
  claim result.struck == program.struck

  // A total is never shown beside an unsettled line, and never withheld without a reason.
  claim if result.total is not none {
    every line in result.elements { not line.is_under_review and line.points is not none }
  }

  claim (result.total is none) == not result.held_by.is_empty()

  // Whoever adds up the lines gets the total.
  claim if result.total is some(total) {
    total.units == result.elements.sum(line => line.points?.units else 0)
  }

  Sheet {
    id,
    skater: program.skater,
    total: total_of(program),
    held_by: holds_on(program),
    elements: List.filled_by(program.elements.size, at => line_of(program, at, reader)),
    struck: program.struck,
  }
}

spec fn Sheet.shows(self, element_id: Str, grades: List<Mark>) -> Bool {
  @elements.any(line => line.id == element_id and line.grades == grades)
    or @struck.any(struck => struck.id == element_id and struck.grades == grades)
}

// Grades that a sheet has shown are still on it after any change that the stored rules allow.
pub proof fn shown_grades_stay(
  id: Str,
  earlier: Program,
  later: Program,
  user_id: Str,
  reader: Reader,
) {
  require earlier.has_distinct_ids()
  require later.grades_may_follow(earlier, user_id) and later.keeps_unsealed(earlier)

  spec (was, now) = (sheet_of(id, earlier, reader), sheet_of(id, later, reader))
  claim every line in was.elements {
    if line.grades is some(grades) { now.shows(line.id, grades) }
  }

  claim every struck in was.struck { now.shows(struck.id, struck.grades) }
}

// Once a line has shown what it was graded as, it shows the same after any such change.
pub proof fn graded_as_stays(id: Str, earlier: Program, later: Program, reader: Reader) {
  require earlier.has_distinct_ids() and later.keeps_graded_as(earlier)

  claim every was in sheet_of(id, earlier, reader).elements {
    every now in sheet_of(id, later, reader).elements {
      if now.id == was.id and was.grades is not none {
        was.graded_as is not none and now.graded_as == was.graded_as
      }
    }
  }
}

// A program's row in a list.
pub type Summary {
  pub readonly id: Text,
  pub readonly skater: Text,
  pub readonly total: Points?,
  pub readonly held_by: List<Hold>,
}

pub Summary is Json { writes_null = true }

pub fn summary_of(id: Str, program: Program) -> Summary {
  claim result.id == id and result.skater == program.skater
  claim result.total == total_of(program) and result.held_by == holds_on(program)

  Summary { id, skater: program.skater, total: total_of(program), held_by: holds_on(program) }
}
