// Proves that a sealed grade makes no difference to what anyone else is shown. Nothing calls this.
import error
import server/http { SignedIn }
import server/private_rows { Reader }
import ./figures { grades_by, grades_in }
import ./program { Element, Program }
import ./programs { read_sheet }
import ./scoring { Grade }
import ./results { score_of, total_of, holds_on, worth_follows_calls }
import ./sheet { line_of, Sheet, sheet_of, summary_of }
import ./state { State }

// The two programs are the same, except for any number of other judges' sealed grades.
spec fn differ_in_secret(one: Program, other: Program, reader_id: Str) -> Bool {
  one == Program { ..other, elements: one.elements }
    and one.elements.size == other.elements.size
    and every at, element in one.elements {
      element.ballot.differs_in_secret(other.elements[at].ballot, reader_id)
        and element == Element { ..other.elements[at], ballot: element.ballot }
    }
}

proof fn same_line(one: Program, other: Program, at: Size, reader: Reader) {
  require differ_in_secret(one, other, reader.owner), at < one.elements.size

  claim score_of(one.elements, at) == score_of(other.elements, at)
  claim line_of(one, at, reader) == line_of(other, at, reader)

  one.elements[at].ballot.keeps_secret(other.elements[at].ballot, reader)
  worth_follows_calls(one.elements, other.elements, at)
}

pub proof fn sealed_grades_change_no_sheet(id: Str, one: Program, other: Program, reader: Reader) {
  require differ_in_secret(one, other, reader.owner)

  claim sheet_of(id, one, reader) == sheet_of(id, other, reader)
  claim summary_of(id, one) == summary_of(id, other)

  prove every at in 0..one.elements.size {
    one.elements[at].ballot.is_sealed() == other.elements[at].ballot.is_sealed()
  } by {
    one.elements[at].ballot.keeps_secret(other.elements[at].ballot, reader)
  }

  prove every at in 0..one.elements.size {
    line_of(one, at, reader) == line_of(other, at, reader)
  } by {
    same_line(one, other, at, reader)
  }

  prove holds_on(one) == holds_on(other)
  prove total_of(one) == total_of(other)
}

type Outcome = replied(Sheet) | refused(error.Error)

fn outcome_of(state: State, user: SignedIn<Text>, id: Str) -> Outcome {
  :replied(read_sheet(state, user, id) catch refusal { return :refused(refusal) })
}

// Other judges' sealed grades in any stored program make no difference to what
// `GET /programs/ID` gives a user, for that program or another, even if it's a refusal.
pub fn sealed_grades_change_no_get(
  edit state: State,
  user: SignedIn<Text>,
  asked_id: Str,
  changed_id: Str,
  other: Program,
) -> ProofOnly<Bool> fails nothing {
  claim result

  stored = state.programs.get(changed_id) else return proof_only(true)
  before = outcome_of(state, user, asked_id)
  state.programs.put(changed_id, other)
  after = outcome_of(state, user, asked_id)
  prove every reader: Reader {
    if differ_in_secret(stored, other, reader.owner) {
      sheet_of(asked_id, stored, reader) == sheet_of(asked_id, other, reader)
    }
  } by {
    sealed_grades_change_no_sheet(asked_id, stored, other, reader)
  }

  proof_only(if differ_in_secret(stored, other, user.id) { identical(before, after) })
}

// A judge gives one element either of two grades. If that leaves it sealed, another reader gets the
// same sheet, the same line for each element and the same total, whichever grade it was.
//
// The other proofs here start from `differ_in_secret`. This one ties that premise to `Ballot.give`,
// so a premise that was too narrow to cover real grading would fail here.
pub fn given_grade_stays_secret(
  program: Program,
  graded: Size,
  author: Reader,
  grade: Grade,
  other_grade: Grade,
  reader: Reader,
  shown: Size,
) -> Bool fails nothing {
  claim result

  if reader.owner == author.owner { return true }
  if graded >= program.elements.size or shown >= program.elements.size { return true }

  var one = copy program, other = copy program
  one.elements[graded].ballot.give(author, grade) catch _ { return true }
  other.elements[graded].ballot.give(author, other_grade) catch _ { return true }
  if not one.elements[graded].ballot.is_sealed() { return true }

  proof sealed_grades_change_no_sheet("", one, other, reader)
  sheet_of("", one, reader) == sheet_of("", other, reader)
    and line_of(one, shown, reader) == line_of(other, shown, reader)
    and summary_of("", one) == summary_of("", other)
}

proof fn same_grades(one: [Element], other: [Element], judge: Str, reader: Reader) {
  require one.size == other.size
  require every at, element in one {
    element.ballot.differs_in_secret(other[at].ballot, reader.owner)
  }

  claim one.filter_map(element => element.ballot.grade_of(judge, reader))
    == other.filter_map(element => element.ballot.grade_of(judge, reader))

  if one.size > 0 {
    last = one.size - 1
    one[last].ballot.keeps_secret(other[last].ballot, reader)
    same_grades(one[..last], other[..last], judge, reader)
  }
}

// The two states have the same programs, except for other judges' sealed grades.
spec fn all_differ_in_secret(one: State, other: State, reader_id: Str) -> Bool {
  every id: Text {
    match (one.programs.row(id), other.programs.row(id)) {
      (some(this), some(that)) => differ_in_secret(this, that, reader_id)
      (none, none) => true
      _ => false
    }
  }
}

// Other judges' sealed grades, in any number of programs, make no difference to the grades that a
// judge's figures are made from.
pub proof fn sealed_grades_change_no_figures(
  one: State,
  other: State,
  competition: Str,
  judge: Str,
  reader: Reader,
) {
  require all_differ_in_secret(one, other, reader.owner)

  claim grades_by(one, competition, judge, reader) == grades_by(other, competition, judge, reader)

  same_members_sorted(one.program_ids(competition), other.program_ids(competition), (a, b) => a < b)
  prove every id: Text {
    if one.programs.row(id) is some(this) and other.programs.row(id) is some(that) {
      grades_in(this, judge, reader) == grades_in(that, judge, reader)
    }
  } by {
    if one.programs.row(id) is some(this) and other.programs.row(id) is some(that) {
      same_grades(this.elements, that.elements, judge, reader)
    }
  }
}
