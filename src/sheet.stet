// A program's score sheet, which is all that the routes show of it.
import json { Json }
import ./program { Program }

pub data Line { id: Text, position: Int, code: Text }
pub Line is Json { writes_null = true }

pub data Sheet { id: Text, skater: Text, is_finished: Bool, elements: List<Line> }
pub Sheet is Json { writes_null = true }

pub fn line_of(program: Program, at: Size) -> Line {
  require at < program.elements.size

  element = program.elements[at]
  Line { id: element.id, position: at + 1, code: element.call.code }
}

pub fn sheet_of(id: Str, program: Program) -> Sheet {
  Sheet {
    id,
    skater: program.skater,
    is_finished: program.is_finished,
    elements: List.filled_by(program.elements.size, at => line_of(program, at)),
  }
}

// A program's row in a list.
pub data Summary { id: Text, skater: Text, is_finished: Bool }
pub Summary is Json { writes_null = true }

pub fn summary_of(id: Str, program: Program) -> Summary {
  Summary { id, skater: program.skater, is_finished: program.is_finished }
}
