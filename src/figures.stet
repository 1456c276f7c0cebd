// How high or low a judge is marking. None of it is stored, so it always follows the grades.
import server/private_rows { Reader }
import ./program { Program }
import ./scoring { Grade }
import ./state { State }

// The judge's grades in all of a competition's programs, which are too large to copy.
pub fn grades_by(state: State, competition: Str, judge: Str, reader: Reader) -> List<Grade> {
  // They come from each of its programs once, and from no other.
  spec ids = state.program_ids(competition)
  claim result == ids.flat_map(id => match state.programs.row(id) {
    some(program) => grades_in(program, judge, reader)
    none => []
  })

  state.program_ids(competition).flat_map(id => {
    state.programs.read(id, program => grades_in(program, judge, reader))
      else panic("the index has just listed it")
  })
}

// The judge's grades in one program, as far as the reader may see them. An average that counted
// someone else's sealed grade would give it away.
pub fn grades_in(program: Program, judge: Str, reader: Reader) -> List<Grade> {
  // Each grade is counted exactly as often as this judge gave it.
  claim every grade: Grade {
    result.count(counted => counted == grade)
      == program.elements.count(element => element.ballot.grade_of(judge, reader) == grade)
        + program.struck.count(struck => struck.grade_of(judge) == grade)
  }

  prove every grade: Grade {
    program.elements
        .filter_map(element => element.ballot.grade_of(judge, reader))
        .count(counted => counted == grade)
      == program.elements.count(element => element.ballot.grade_of(judge, reader) == grade)
  } by {
    count_found(program.elements, element => element.ballot.grade_of(judge, reader), grade)
  }

  prove every grade: Grade {
    program.struck.filter_map(struck => struck.grade_of(judge)).count(counted => counted == grade)
      == program.struck.count(struck => struck.grade_of(judge) == grade)
  } by {
    count_found(program.struck, struck => struck.grade_of(judge), grade)
  }

  program.elements.filter_map(element => element.ballot.grade_of(judge, reader))
    + program.struck.filter_map(struck => struck.grade_of(judge))
}

proof fn count_found<T: Exact>(items: [T], find: fn(T) -> Grade?, grade: Grade) {
  claim items.filter_map(find).count(found => found == grade)
    == items.count(item => find(item) == grade)

  if items.size > 0 { count_found(items[..items.size - 1], find, grade) }
}

pub type Average = Decimal(2)

pub fn average_of(grades: [Grade]) -> Average? {
  claim (result is none) == grades.is_empty()

  // It's the nearest hundredth, and a half goes away from zero.
  claim if result is some(average) {
    error = average.units * grades.size - 100 * grades.sum()
    -grades.size <= 2 * error <= grades.size
      and (2 * error != grades.size or grades.sum() > 0)
      and (2 * error != -grades.size or grades.sum() < 0)
  }

  // It's never below the lowest grade or above the highest.
  claim if result is some(average) {
    grades.min() is some(lowest)
      and grades.max() is some(highest)
      and 100 * lowest <= average.units <= 100 * highest
  }

  if grades.is_empty() { return none }
  proof sum_bounds(grades, grade => grade, grades.min() else 0, grades.max() else 0)
  Average.units(100 * grades.sum()).div(grades.size, :half_up)
}
