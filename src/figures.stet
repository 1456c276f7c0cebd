// How high or low a judge is marking. None of it is stored, so it always follows the grades.
import server/private_rows { Reader }
import ./program { Program }
import ./scoring { Grade }

// The judge's grades in one program, as far as the reader may see them. An average that counted
// someone else's sealed grade would give it away.
pub fn grades_in(program: Program, judge: Str, reader: Reader) -> List<Grade> {
  program.elements.filter_map(element => element.ballot.grade_of(judge, reader))
    + program.struck.filter_map(
      struck => struck.grades.first_where(mark => mark.judge == judge)?.grade
    )
}

pub type Average = Decimal(2)

pub fn average_of(grades: [Grade]) -> Average? {
  if grades.is_empty() { return none }
  Average.units(100 * grades.sum()).div(grades.size, :half_up)
}
