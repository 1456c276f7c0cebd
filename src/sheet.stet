// A program's score sheet, which is all that the routes show of it.
import json { Json }
import server/private_rows { Reader }
import ./ballot { Mark }
import ./program { Program }
import ./results { Hold, holds_on, is_over_cap, score_of, total_of }
import ./scoring { Grade, Points }

// `grades`, `mean` and `points` are none while the grades are sealed. `own_grade` is the reader's.
pub data Line {
  id: Text,
  position: Int,
  code: Text,
  base_value: Points,
  is_under_review: Bool,
  is_over_cap: Bool,
  waiting_for: List<Text>,
  own_grade: Grade?,
  grades: List<Mark>?,
  mean: Points?,
  points: Points?,
}

pub Line is Json { writes_null = true }

pub data Sheet { id: Text, skater: Text, total: Points?, held_by: List<Hold>, elements: List<Line> }
pub Sheet is Json { writes_null = true }

pub fn line_of(program: Program, at: Size, reader: Reader) -> Line {
  require at < program.elements.size

  element = program.elements[at]
  score = score_of(program.elements, at)
  Line {
    id: element.id,
    position: at + 1,
    code: element.call.code,
    base_value: element.call.values.base_value,
    is_under_review: element.is_under_review,
    is_over_cap: is_over_cap(program.elements, at),
    waiting_for: element.ballot.waiting_for(),
    own_grade: element.ballot.own_grade(reader),
    grades: element.ballot.unsealed(),
    mean: score?.mean,
    points: score?.points,
  }
}

pub fn sheet_of(id: Str, program: Program, reader: Reader) -> Sheet {
  Sheet {
    id,
    skater: program.skater,
    total: total_of(program),
    held_by: holds_on(program),
    elements: List.filled_by(program.elements.size, at => line_of(program, at, reader)),
  }
}

// A program's row in a list.
pub data Summary { id: Text, skater: Text, total: Points?, held_by: List<Hold> }
pub Summary is Json { writes_null = true }

pub fn summary_of(id: Str, program: Program) -> Summary {
  Summary { id, skater: program.skater, total: total_of(program), held_by: holds_on(program) }
}
