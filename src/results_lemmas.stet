// What follows from the rules about caps, for a whole program. Nothing here runs.
part of results

proof fn count_by_element(elements: [Element], jump: Str) {
  claim skated(elements).count(part => part.is_attempt_at(jump))
    == elements.sum(element => element.call.parts.count(part => part.is_attempt_at(jump)))

  if elements.size > 0 {
    last = elements.size - 1
    count_by_element(elements[..last], jump)
  }
}

// How many attempts at `jump` come before one part of an element.
spec fn attempts_before(elements: [Element], at: Int, index: Int, jump: Str) -> Int {
  elements[..at].sum(element => element.call.parts.count(part => part.is_attempt_at(jump)))
    + elements[at].call.parts[..index].count(part => part.is_attempt_at(jump))
}

proof fn over_cap_by_count(elements: [Element], at: Size, index: Size) {
  require at < elements.size and index < elements[at].call.parts.size

  spec own = elements[at].call.parts[index]
  claim is_part_over_cap(elements, at, index)
    == (own.cap is some(cap) and attempts_before(elements, at, index, own.attempted()) >= cap)

  count_by_element(elements[..at], own.attempted())
}

// Every attempt at `jump` has this cap, alone or combined, and whether or not it's a variant.
pub spec fn has_one_cap(elements: [Element], jump: Str, cap: Cap?) -> Bool {
  every element in elements {
    every part in element.call.parts {
      if part.is_attempt_at(jump) { part.cap == cap }
    }
  }
}

// How many of an element's first `size` parts are attempts at `jump` that score.
spec fn paid_in(elements: [Element], at: Int, size: Int, jump: Str) -> Int {
  range_list(0, size).count(index => {
    elements[at].call.parts[index].is_attempt_at(jump) and not is_part_over_cap(elements, at, index)
  })
}

// A skater is paid for as many attempts at a jump as its cap allows, and never more or fewer.
pub proof fn cap_is_met_exactly(elements: [Element], jump: Str, cap: Cap) {
  require has_one_cap(elements, jump, cap)

  spec attempts = skated(elements).count(part => part.is_attempt_at(jump))
  spec paid = range_list(0, elements.size)
    .sum(at => paid_in(elements, at, elements[at].call.parts.size, jump))
  claim paid == min(attempts, cap)

  count_by_element(elements, jump)
  paid_so_far(elements, jump, cap, elements.size)
}

proof fn paid_so_far(elements: [Element], jump: Str, cap: Cap, done: Size) {
  require done <= elements.size and has_one_cap(elements, jump, cap)

  spec attempts =
    elements[..done].sum(element => element.call.parts.count(part => part.is_attempt_at(jump)))
  claim range_list(0, done).sum(at => paid_in(elements, at, elements[at].call.parts.size, jump))
    == min(attempts, cap)

  if done > 0 {
    paid_so_far(elements, jump, cap, done - 1)
    paid_within(elements, jump, cap, done - 1, elements[done - 1].call.parts.size)
  }
}

proof fn paid_within(elements: [Element], jump: Str, cap: Cap, at: Size, done: Size) {
  require at < elements.size and done <= elements[at].call.parts.size
  require has_one_cap(elements, jump, cap)

  claim min(attempts_before(elements, at, 0, jump), cap) + paid_in(elements, at, done, jump)
    == min(attempts_before(elements, at, done, jump), cap)

  if done > 0 {
    paid_within(elements, jump, cap, at, done - 1)
    over_cap_by_count(elements, at, done - 1)
  }
}

// The attempts that score are the earliest: once one is beyond the cap, so is any later one.
pub proof fn earliest_attempts_score(
  elements: [Element],
  jump: Str,
  cap: Cap?,
  at: Size,
  index: Size,
  later_at: Size,
  later_index: Size,
) {
  require has_one_cap(elements, jump, cap)
  require at < later_at < elements.size or at == later_at < elements.size and index < later_index
  require elements[at].call.parts.get(index) is some(first) and first.is_attempt_at(jump)
  require elements[later_at].call.parts.get(later_index) is some(later)
    and later.is_attempt_at(jump)

  claim if is_part_over_cap(elements, at, index) {
    is_part_over_cap(elements, later_at, later_index)
  }

  over_cap_by_count(elements, at, index)
  prove attempts_before(elements, at, index, jump)
    <= attempts_before(elements, later_at, later_index, jump)
}

// The two calls attempt the same jumps, under the same caps.
spec fn has_same_attempts(one: [Part], other: [Part]) -> Bool {
  one.size == other.size and every i in 0..one.size {
    one[i].attempted() == other[i].attempted() and one[i].cap == other[i].cap
  }
}

proof fn same_attempts_before(one: [Element], other: [Element], at: Size, index: Size, jump: Str) {
  require at < one.size and at < other.size and index <= one[at].call.parts.size
  require every i in 0..=at { has_same_attempts(one[i].call.parts, other[i].call.parts) }
  decreases at

  claim attempts_before(one, at, index, jump) == attempts_before(other, at, index, jump)

  if at > 0 {
    same_attempts_before(one, other, at - 1, one[at - 1].call.parts.size, jump)
  }
}

proof fn same_caps(one: [Element], other: [Element], at: Size) {
  require at < one.size and at < other.size
  require every i in 0..=at { has_same_attempts(one[i].call.parts, other[i].call.parts) }

  claim every index in 0..one[at].call.parts.size {
    is_part_over_cap(one, at, index) == is_part_over_cap(other, at, index)
  } by {
    over_cap_by_count(one, at, index)
    same_attempts_before(one, other, at, index, one[at].call.parts[index].attempted())
  }
}

// What an element is worth depends on its call and the earlier ones, and on nothing else.
pub proof fn worth_follows_calls(one: [Element], other: [Element], at: Size) {
  require at < one.size and at < other.size
  require every i in 0..=at { one[i].call == other[i].call }

  claim every index in 0..one[at].call.parts.size {
    is_part_over_cap(one, at, index) == is_part_over_cap(other, at, index)
  }

  claim worth_of(one, at) == worth_of(other, at)

  same_caps(one, other, at)
  prove parts_within_caps(one, at) == parts_within_caps(other, at)
}

// Nothing that happens to the elements skated after it changes what an element earns.
pub proof fn later_elements_change_no_score(one: [Element], other: [Element], at: Size) {
  require at < one.size and at < other.size and one[..at + 1] == other[..at + 1]

  claim score_of(one, at) == score_of(other, at)

  worth_follows_calls(one, other, at)
}

// The two are the same, except for the values of any jumps that are beyond their caps.
spec fn differ_beyond_caps(one: [Element], other: [Element]) -> Bool {
  one.size == other.size and every at in 0..one.size {
    one[at] == Element { ..other[at], call: one[at].call }
      and has_same_attempts(one[at].call.parts, other[at].call.parts)
      and every index, part in one[at].call.parts {
        part == other[at].call.parts[index] or is_part_over_cap(one, at, index)
      }
  }
}

proof fn same_points(one: [Element], other: [Element], at: Size) {
  require differ_beyond_caps(one, other) and at < one.size

  claim score_of(one, at)?.points == score_of(other, at)?.points

  same_caps(one, other, at)
  prove parts_within_caps(one, at) == parts_within_caps(other, at)
}

// Whatever base value and points for grades a jump beyond its cap has, the total is the same.
pub proof fn jumps_beyond_caps_add_nothing(one: Program, other: Program) {
  require differ_beyond_caps(one.elements, other.elements) and one.is_finished == other.is_finished

  claim total_of(one) == total_of(other)

  prove every at in 0..one.elements.size {
    score_of(one.elements, at)?.points == score_of(other.elements, at)?.points
  } by {
    same_points(one.elements, other.elements, at)
  }
}
