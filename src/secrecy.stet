// Proves that a sealed grade makes no difference to what anyone else is shown. Nothing calls this.
import error
import server/http { SignedIn }
import server/private_rows { Reader }
import ./program { Element, Program }
import ./programs { read_sheet }
import ./scoring { Grade }
import ./results { score_of, total_of, holds_on, worth_follows_calls }
import ./sheet { line_of, Sheet, sheet_of, summary_of }
import ./state { State }

// The two programs are the same, except for any number of other judges' sealed grades.
spec fn differ_in_secret(one: Program, other: Program, reader_id: Str) -> Bool {
  one == Program { ..other, elements: one.elements }
    and one.elements.size == other.elements.size
    and every at, element in one.elements {
      element == Element { ..other.elements[at], ballot: element.ballot }
        and element.ballot.differs_in_secret(other.elements[at].ballot, reader_id)
    }
}

proof fn same_line(one: Program, other: Program, at: Size, reader: Reader) {
  require differ_in_secret(one, other, reader.owner), at < one.elements.size

  claim score_of(one.elements, at) == score_of(other.elements, at)
  claim line_of(one, at, reader) == line_of(other, at, reader)

  one.elements[at].ballot.keeps_secret(other.elements[at].ballot, reader)
  worth_follows_calls(one.elements, other.elements, at)
}

pub proof fn sealed_grades_change_no_sheet(id: Str, one: Program, other: Program, reader: Reader) {
  require differ_in_secret(one, other, reader.owner)

  claim sheet_of(id, one, reader) == sheet_of(id, other, reader)
  claim summary_of(id, one) == summary_of(id, other)

  prove every at in 0..one.elements.size {
    one.elements[at].ballot.is_sealed() == other.elements[at].ballot.is_sealed()
  } by {
    one.elements[at].ballot.keeps_secret(other.elements[at].ballot, reader)
  }

  prove every at in 0..one.elements.size {
    line_of(one, at, reader) == line_of(other, at, reader)
  } by {
    same_line(one, other, at, reader)
  }

  prove holds_on(one) == holds_on(other)
  prove total_of(one) == total_of(other)
}

type Outcome = replied(Sheet) | refused(error.Error)

fn outcome_of(state: State, user: SignedIn<Text>, id: Str) -> Outcome {
  :replied(read_sheet(state, user, id) catch refusal { return :refused(refusal) })
}

// Other judges' sealed grades in any stored program make no difference to what
// `GET /programs/ID` gives a user, for that program or another, even if it's a refusal.
pub fn sealed_grades_change_no_get(
  edit state: State,
  user: SignedIn<Text>,
  asked_id: Str,
  changed_id: Str,
  other: Program,
) -> ProofOnly<Bool> fails nothing {
  claim result

  stored = state.programs.get(changed_id) else return proof_only(true)
  before = outcome_of(state, user, asked_id)
  state.programs.put(changed_id, other)
  after = outcome_of(state, user, asked_id)
  prove every reader: Reader {
    if differ_in_secret(stored, other, reader.owner) {
      sheet_of(asked_id, stored, reader) == sheet_of(asked_id, other, reader)
    }
  } by {
    sealed_grades_change_no_sheet(asked_id, stored, other, reader)
  }

  proof_only(if differ_in_secret(stored, other, user.id) { identical(before, after) })
}

// A judge gives one element either of two grades. If that leaves it sealed, another reader gets the
// same sheet, the same line for each element and the same total, whichever grade it was.
pub fn sealed_grade_changes_no_reply(
  program: Program,
  graded: Size,
  author: Reader,
  grade: Grade,
  other_grade: Grade,
  reader: Reader,
  shown: Size,
) -> Bool fails nothing {
  claim result

  if reader.owner == author.owner { return true }
  if graded >= program.elements.size or shown >= program.elements.size { return true }

  var one = copy program, other = copy program
  one.elements[graded].ballot.give(author, grade) catch _ { return true }
  other.elements[graded].ballot.give(author, other_grade) catch _ { return true }
  if not one.elements[graded].ballot.is_sealed() { return true }

  proof sealed_grades_change_no_sheet("", one, other, reader)
  sheet_of("", one, reader) == sheet_of("", other, reader)
    and line_of(one, shown, reader) == line_of(other, shown, reader)
    and summary_of("", one) == summary_of("", other)
}
