// Proves that a sealed grade makes no difference to what anyone else is shown. Nothing calls this.
import server/private_rows { Reader }
import ./program { Program }
import ./scoring { Grade }
import ./sheet { line_of, summary_of }

// A judge gives one element either of two grades. If that leaves it sealed, another reader gets the
// same line for each element, and the same total, whichever grade it was.
pub fn sealed_grade_changes_no_reply(
  program: Program,
  graded: Size,
  author: Reader,
  grade: Grade,
  other_grade: Grade,
  reader: Reader,
  shown: Size,
) -> Bool fails nothing {
  claim result

  if reader.owner == author.owner { return true }
  if graded >= program.elements.size or shown >= program.elements.size { return true }

  var one = copy program, other = copy program
  one.elements[graded].ballot.give(author, grade) catch _ { return true }
  other.elements[graded].ballot.give(author, other_grade) catch _ { return true }
  if not one.elements[graded].ballot.is_sealed() { return true }

  line_of(one, shown, reader) == line_of(other, shown, reader)
    and summary_of("", one) == summary_of("", other)
}
