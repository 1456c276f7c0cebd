// What each element earns, and the skater's total. None of it is stored, so it always follows the
// calls as they stand.
import ./program { Element, Program }
import ./scoring { Cap, Points, trimmed_mean }

// `elements` are in the order skated.
pub fn is_over_cap(elements: [Element], at: Size) -> Bool {
  require at < elements.size

  spec jump = elements[at].call
  spec attempt = elements[..at + 1].count(element => element.call.code == jump.code)
  claim result == (jump.values.cap is some(limit) and attempt > limit)

  // A spin never loses its points, and nor does the first attempt at a jump.
  claim if result { jump.values.kind is :jump }
  claim if result {
    any i in 0..at { elements[i].call.code == jump.code }
  }

  call = elements[at].call
  cap = call.values.cap else return false
  elements[..at].count(earlier => earlier.call.code == call.code) >= cap
}

// A skater is paid for as many attempts at a jump as its cap allows, and never more or fewer. The
// stored rules see to it that every attempt has the same cap.
pub proof fn cap_is_met_exactly(elements: [Element], code: Str, cap: Cap) {
  require every element in elements {
    if element.call.code == code { element.call.values.cap == cap }
  }

  spec attempts = elements.count(element => element.call.code == code)
  spec paid = range_list(0, elements.size)
    .count(at => elements[at].call.code == code and not is_over_cap(elements, at))
  claim paid == min(attempts, cap)

  paid_so_far(elements, code, cap, elements.size)
}

proof fn paid_so_far(elements: [Element], code: Str, cap: Cap, done: Size) {
  require done <= elements.size
  require every element in elements {
    if element.call.code == code { element.call.values.cap == cap }
  }

  claim range_list(0, done)
      .count(at => elements[at].call.code == code and not is_over_cap(elements, at))
    == min(elements[..done].count(element => element.call.code == code), cap)

  if done > 0 { paid_so_far(elements, code, cap, done - 1) }
}

pub data Score { mean: Points, points: Points }

// Returns none until the whole panel has graded.
pub fn score_of(elements: [Element], at: Size) -> Score? {
  require at < elements.size

  spec own = elements[at].call.values
  claim (result is none) == elements[at].ballot.is_sealed()
  claim if result is some(score) {
    elements[at].ballot.unsealed() is some(given)
      and score.mean == trimmed_mean(given.map(mark => own.grade_points[mark.grade + 5]))
      and score.points == if is_over_cap(elements, at) { 0 } else { own.base_value + score.mean }
  }

  Element { call, ballot, .. } = elements[at]
  marks = try ballot.unsealed()
  mean = call.values.mean_of(marks.map(mark => mark.grade))
  Score { mean, points: if is_over_cap(elements, at) { 0 } else { call.values.base_value + mean } }
}

// Nothing that happens to the elements skated after it changes what an element earns.
pub proof fn later_elements_change_no_score(one: [Element], other: [Element], at: Size) {
  require at < one.size and at < other.size and one[..at + 1] == other[..at + 1]

  claim score_of(one, at) == score_of(other, at)
}

// A reason that a skater has no total yet.
pub type Hold = unfinished | under_review | missing_grades

pub fn holds_on(program: Program) -> List<Hold> {
  claim result.has(:unfinished) == not program.is_finished
  claim result.has(:under_review) == any element in program.elements { element.is_under_review }
  claim result.has(:missing_grades)
    == any element in program.elements { element.ballot.is_sealed() }

  var holds = List<Hold>()
  if not program.is_finished { holds.push(:unfinished) }
  if program.elements.any(element => element.is_under_review) { holds.push(:under_review) }
  if program.is_missing_grades() { holds.push(:missing_grades) }
  holds
}

pub fn total_of(program: Program) -> Points? {
  spec all = program.elements
  claim (result is not none)
    == (program.is_finished and every element in all {
      not element.is_under_review and not element.ballot.is_sealed()
    })

  claim if result is some(sum) {
    sum.units == range_list(0, all.size).sum(at => score_of(all, at)?.points.units else 0)
  }

  if not holds_on(program).is_empty() { return none }

  var total: Points = 0
  for at in 0..program.elements.size {
    score = score_of(program.elements, at) else panic("no grade is missing")
    total += score.points
  }

  total
}
