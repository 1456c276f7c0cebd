// A program's score sheet, which is all that the routes show of it.
import json { Json }
import server/private_rows { Reader }
import ./ballot { Mark }
import ./program { Program }
import ./scoring { Grade }

// `grades` is none while they're sealed, and `own_grade` is the reader's.
pub data Line {
  id: Text,
  position: Int,
  code: Text,
  waiting_for: List<Text>,
  own_grade: Grade?,
  grades: List<Mark>?,
}

pub Line is Json { writes_null = true }

pub data Sheet { id: Text, skater: Text, is_finished: Bool, elements: List<Line> }
pub Sheet is Json { writes_null = true }

pub fn line_of(program: Program, at: Size, reader: Reader) -> Line {
  require at < program.elements.size

  element = program.elements[at]
  Line {
    id: element.id,
    position: at + 1,
    code: element.call.code,
    waiting_for: element.ballot.waiting_for(),
    own_grade: element.ballot.own_grade(reader),
    grades: element.ballot.unsealed(),
  }
}

pub fn sheet_of(id: Str, program: Program, reader: Reader) -> Sheet {
  Sheet {
    id,
    skater: program.skater,
    is_finished: program.is_finished,
    elements: List.filled_by(program.elements.size, at => line_of(program, at, reader)),
  }
}

// A program's row in a list.
pub data Summary { id: Text, skater: Text, is_finished: Bool }
pub Summary is Json { writes_null = true }

pub fn summary_of(id: Str, program: Program) -> Summary {
  Summary { id, skater: program.skater, is_finished: program.is_finished }
}
