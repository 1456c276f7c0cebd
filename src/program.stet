// A skater's program, and the steps by which it's called and graded.
part program_rules

import error
import ./ballot { Ballot, Mark }
import ./call { Call }
import ./panel { Panel, substituted }
import ./scoring { Code, Grade }

// `kept_code` is what it was graded as, once a review has ended since its grades were unsealed.
// Until then, and in older data, that's still its call's code.
pub data Element {
  id: Text,
  call: Call,
  ballot: Ballot,
  is_under_review: Bool = false,
  kept_code: Code? = none,
} where kept_code is none or not ballot.is_sealed()

// The code that it had when its grades were unsealed.
pub fn Element.graded_as(self) -> Code? {
  claim (result is none) == @ballot.is_sealed()

  if @ballot.is_sealed() { none } else { @kept_code else @call.code }
}

fn Element.check_under_review(self) {
  if not @is_under_review {
    fail error.conflict("That element isn't under review.", code: "not_under_review")
  }
}

// Ends the review with the element's final call. Its grades stand either way.
pub fn Element.close_review(edit self, take call: Call) {
  claim succeeds == old @is_under_review
  claim if succeeds { @call == old call and not @is_under_review }
  claim if fails { self == old self }
  claim @id == old @id and @ballot == old @ballot
  claim @graded_as() == (old self).graded_as()

  @check_under_review()
  @kept_code = @graded_as()
  @call = call
  @is_under_review = false
}

// What's kept of an element that was struck after its grades were unsealed.
pub data Struck { id: Text, code: Code, grades: List<Mark> }

pub fn Struck.grade_of(self, judge: Str) -> Grade? {
  claim (result is not none) == @grades.any(mark => mark.judge == judge)
  claim if result is some(grade) {
    @grades.any(mark => mark.judge == judge and mark.grade == grade)
  }

  @grades.first_where(mark => mark.judge == judge)?.grade
}

pub const max_elements = 50
pub type Elements = List<Element> where it.size <= max_elements

// `elements` are in the order skated, and `struck` in the order struck. `is_finished` is the
// caller's word that the skate is over.
pub data Program {
  competition: Text,
  skater: Text,
  elements: Elements = [],
  is_finished: Bool = false,
  struck: List<Struck> = [],
}

pub fn Program.index_of(self, element_id: Str) -> Size {
  claim succeeds == @elements.any(element => element.id == element_id)
  claim if succeeds {
    result < @elements.size and @elements[result].id == element_id
  }

  error.found(@elements.find_where(element => element.id == element_id))
}

// Adds an element at `position`, which counts from 1, or else at the end.
pub fn Program.confirm(edit self, take element: Element, position: Int?) {
  require @elements.all(earlier => earlier.id != element.id)

  spec before = old @elements
  spec at = (position else before.size + 1) - 1
  claim succeeds == (before.size + (old @struck).size < 50 and 0 <= at <= before.size)
  claim @elements == if succeeds { before[..at] + [old element] + before[at..] } else { before }
  claim self == Program { ..old self, elements: @elements }
  claim if (old self).has_distinct_ids() and (old element).ballot.is_blank() {
    @keeps_element_history(old self)
  }

  claim every judges: Panel {
    if (old self).sealed_elements_wait_for(judges) and (old element).ballot.judges() == judges {
      @sealed_elements_wait_for(judges)
    }
  }

  if @elements.size + @struck.size >= max_elements {
    fail error.conflict("A program has at most {max_elements} elements.", code: "too_many_elements")
  }

  next = @elements.size + 1
  place = position else next
  if not 1 <= place <= next {
    fail error.conflict("The position has to be from 1 to {next}.", code: "bad_position")
  }

  @elements.insert(place - 1, element)
}

// Ends a review that found that the element wasn't performed at all. Sealed grades go with it,
// unseen, and unsealed ones are kept.
pub fn Program.strike(edit self, element_id: Str) {
  spec before = old @elements
  claim match before.find_where(element => element.id == element_id) {
    some(found) if before[found].is_under_review => succeeds
      and @elements == before.without(found)
      and @struck == match before[found].ballot.unsealed() {
        some(grades) =>
          old @struck + [Struck { id: element_id, code: before[found].call.code, grades }]
        none => old @struck
      }
    _ => fails and self == old self
  }

  claim self == Program { ..old self, elements: @elements, struck: @struck }
  claim if (old self).has_distinct_ids() { @keeps_element_history(old self) }

  at = @index_of(element_id)
  @elements[at].check_under_review()
  Element { id, call, ballot, .. } = @elements.remove(at)
  if ballot.unsealed() is some(grades) { @struck.push(Struck { id, code: call.code, grades }) }
}

pub fn Program.finish(edit self) {
  claim self == Program { ..old self, is_finished: true }
  claim if (old self).has_distinct_ids() { @keeps_element_history(old self) }

  @is_finished = true
}

pub fn Program.unfinish(edit self) {
  claim self == Program { ..old self, is_finished: false }
  claim if (old self).has_distinct_ids() { @keeps_element_history(old self) }

  @is_finished = false
}

pub fn Program.is_missing_grades(self) -> Bool {
  @elements.any(element => element.ballot.is_sealed())
}

pub fn Program.sealed_grade_count(self, judge: Str) -> Size {
  @elements.count(element => element.ballot.has_sealed_grade(judge))
}

pub spec fn Program.grade_count(self) -> Int {
  @elements.sum(element => element.ballot.grade_count())
}

// This is `earlier`, with each ballot handed over and nothing else changed.
pub spec fn Program.is_handed_over(self, earlier: Program, absent: Str, substitute: Str) -> Bool {
  self == Program { ..earlier, elements: @elements }
    and @elements.size == earlier.elements.size
    and every at, element in @elements {
      element.ballot.is_handed_over(earlier.elements[at].ballot, absent, substitute)
        and element == Element { ..earlier.elements[at], ballot: element.ballot }
    }
}

pub fn Program.replace_judge(edit self, absent: Str, substitute: Str) {
  claim @is_handed_over(old self, absent, substitute)
  claim @has_same_calls(old self)
  claim (old self).grade_count() - @grade_count() == (old self).sealed_grade_count(absent)
  claim if (old self).has_distinct_ids() { @keeps_element_history(old self) }
  claim every judges: Panel {
    if (old self).sealed_elements_wait_for(judges) {
      @sealed_elements_wait_for(substituted(judges, absent, substitute))
    }
  }

  // allow(slow-guard): It looks at 15 seats at most.
  for edit element in @elements { element.ballot.replace_judge(absent, substitute) }
}
