// A skater's program, and the steps by which it's called and graded.
import error
import ./ballot { Ballot }
import ./scoring { Code, Values }

// What the technical caller says was performed. It has a copy of that code's values, which can't
// change while any element uses them, so a program can be scored from its own row.
pub data Call { code: Code, values: Values }

pub data Element { id: Text, call: Call, ballot: Ballot, is_under_review: Bool = false }

fn Element.check_under_review(self) {
  if not @is_under_review {
    fail error.conflict("That element isn't under review.", code: "not_under_review")
  }
}

// Ends the review with the element's final call. Its grades stand either way.
pub fn Element.close_review(edit self, take call: Call) {
  claim succeeds == old @is_under_review
  claim if succeeds { @call == old call and not @is_under_review }
  claim @ballot == old @ballot

  @check_under_review()
  @call = call
  @is_under_review = false
}

pub const max_elements = 50
pub type Elements = List<Element> where it.size <= max_elements

// `elements` are in the order skated. `is_finished` is the caller's word that the skate is over.
pub data Program {
  competition: Text,
  skater: Text,
  elements: Elements = [],
  is_finished: Bool = false,
}

pub fn Program.index_of(self, element_id: Str) -> Size {
  claim if succeeds {
    result < @elements.size and @elements[result].id == element_id
  }

  error.found(@elements.find_where(element => element.id == element_id))
}

// Adds an element at `position`, which counts from 1, or else at the end.
pub fn Program.confirm(edit self, take element: Element, position: Int?) {
  if @elements.size == max_elements {
    fail error.conflict("A program has at most {max_elements} elements.", code: "too_many_elements")
  }

  next = @elements.size + 1
  place = position else next
  if not 1 <= place <= next {
    fail error.conflict("The position has to be from 1 to {next}.", code: "bad_position")
  }

  @elements.insert(place - 1, element)
}

// Ends a review that found that the element wasn't performed at all.
pub fn Program.strike(edit self, element_id: Str) {
  at = @index_of(element_id)
  @elements[at].check_under_review()
  _ = @elements.remove(at)
}

pub fn Program.is_missing_grades(self) -> Bool {
  @elements.any(element => element.ballot.is_sealed())
}

pub fn Program.replace_judge(edit self, absent: Str, substitute: Str) {
  // allow(slow-guard): It looks at 15 seats at most.
  for edit element in @elements { element.ballot.replace_judge(absent, substitute) }
}

// Whether every element of `earlier` that wasn't under review is still here, with the same call.
pub fn Program.keeps_settled_calls(self, earlier: Program) -> Bool {
  earlier.elements.all(was => {
    was.is_under_review
      or @elements.any(element => element.id == was.id and element.call == was.call)
  })
}

// Whether the two agree on all that the technical caller decides.
pub fn Program.has_same_calls(self, other: Program) -> Bool {
  @is_finished == other.is_finished
    and @elements.size == other.elements.size
    and every at in 0..@elements.size { @elements[at].has_same_call(other.elements[at]) }
}

fn Element.has_same_call(self, other: Element) -> Bool {
  @id == other.id and @call == other.call and @is_under_review == other.is_under_review
}

// Whether `user_id` may turn the grades of `earlier` into these.
pub fn Program.grades_may_follow(self, earlier: Program, user_id: Str) -> Bool {
  @elements.all(element => match earlier.elements.first_where(was => was.id == element.id) {
    some(was) => element.ballot.may_follow(was.ballot, user_id)
    none => element.ballot.is_blank()
  })
}

// Whether each element that has been unsealed since `earlier` has the judges that it waited for.
pub fn Program.unseals_in_full(self, earlier: Program) -> Bool {
  @elements.all(element => {
    element.ballot.is_sealed()
      or earlier.elements.first_where(was => was.id == element.id) is some(was)
        and element.ballot.judges() == was.ballot.judges()
  })
}

// Whether every element that's still being graded has just these judges.
pub fn Program.is_graded_by(self, judges: [Text]) -> Bool {
  @elements.all(element => not element.ballot.is_sealed() or element.ballot.judges() == judges)
}
