// What each element earns, and the skater's total. None of it is stored, so it always follows the
// calls as they stand.
part results_lemmas

import ./call { max_parts, Part }
import ./program { Element, Program }
import ./scoring { Cap, mean_of, Points, Scale, trimmed_mean }

// Whether one part of an element is a jump beyond its cap. `elements` are in the order skated.
pub fn is_part_over_cap(elements: [Element], at: Size, index: Size) -> Bool {
  require at < elements.size and index < elements[at].call.parts.size

  spec own = elements[at].call.parts[index]
  spec before = skated(elements[..at]) + elements[at].call.parts[..index]
  spec attempt = before.count(other => other.is_attempt_at(own.attempted())) + 1
  claim result == (own.cap is some(limit) and attempt > limit)

  // A spin never loses its points, and nor does the first attempt at a jump.
  claim if result { own.values.kind is :jump }
  claim if result { before.any(other => other.is_attempt_at(own.attempted())) }

  parts = elements[at].call.parts
  cap = parts[index].cap else return false
  jump = parts[index].attempted()
  earlier = elements[..at].sum(element => attempts_at(jump, element.call.parts))
  proof count_by_element(elements[..at], jump)
  earlier + attempts_at(jump, parts[..index]) >= cap
}

fn attempts_at(jump: Str, parts: [Part]) -> Size { parts.count(part => part.is_attempt_at(jump)) }

// All that was skated, as if no jumps had been combined.
spec fn skated(elements: [Element]) -> [Part] { elements.flat_map(element => element.call.parts) }

// The parts of an element that aren't beyond their caps.
fn parts_within_caps(elements: [Element], at: Size) -> List<Part> {
  require at < elements.size

  spec all = elements[at].call.parts
  claim result
    == range_list(0, all.size).filter(i => not is_part_over_cap(elements, at, i)).map(i => all[i])

  var kept = List<Part>()
  for index, part in elements[at].call.parts {
    if not is_part_over_cap(elements, at, index) { kept.push(part) }
  }

  kept
}

// `scale` is the points for each grade. An element that `is_over_cap` earns neither.
pub data Worth { base_value: Points, scale: Scale, is_over_cap: Bool }

// What these parts are worth together.
fn Worth.of(parts: [Part], is_over_cap: Bool) -> Worth {
  require 1 <= parts.size <= max_parts

  claim result.is_over_cap == is_over_cap
  claim result.base_value.units == parts.sum(part => part.values.base_value.units)
  claim 0 <= result.base_value <= 3_000

  // The grades go by the part with the highest base value, and the earliest on a tie.
  claim any best in 0..parts.size {
    result.scale == parts[best].values.grade_points
      and parts.all(part => part.values.base_value <= parts[best].values.base_value)
      and parts[..best].all(part => part.values.base_value < parts[best].values.base_value)
  }

  leading = parts.max_by(part => part.values.base_value) else panic("there's a part")
  base_value = Points.units(parts.sum(part => part.values.base_value.units))
  Worth { base_value, scale: leading.values.grade_points, is_over_cap }
}

pub fn worth_of(elements: [Element], at: Size) -> Worth {
  require at < elements.size

  spec all = elements[at].call.parts
  claim result.is_over_cap == every index in 0..all.size { is_part_over_cap(elements, at, index) }
  claim if result.is_over_cap { result == Worth.of(all, true) }
  claim if not result.is_over_cap { result == Worth.of(parts_within_caps(elements, at), false) }

  kept = parts_within_caps(elements, at)
  if kept.is_empty() { return Worth.of(elements[at].call.parts, is_over_cap: true) }
  Worth.of(kept, is_over_cap: false)
}

pub data Score { mean: Points, points: Points }

// Returns none until the whole panel has graded.
pub fn score_of(elements: [Element], at: Size) -> Score? {
  require at < elements.size

  spec own = worth_of(elements, at)
  claim (result is none) == elements[at].ballot.is_sealed()
  claim if result is some(score) {
    elements[at].ballot.unsealed() is some(given)
      and score.mean == trimmed_mean(given.map(mark => own.scale[mark.grade + 5]))
      and score.points == if own.is_over_cap { 0 } else { own.base_value + score.mean }
  }

  // This is what keeps a total from overflowing.
  claim if result is some(score) { -1_000 <= score.points <= 4_000 }

  marks = try elements[at].ballot.unsealed()
  worth = worth_of(elements, at)
  mean = mean_of(worth.scale, marks.map(mark => mark.grade))
  Score { mean, points: if worth.is_over_cap { 0 } else { worth.base_value + mean } }
}

// A reason that a skater has no total yet.
pub type Hold = unfinished | under_review | missing_grades

pub fn holds_on(program: Program) -> List<Hold> {
  claim result.has(:unfinished) == not program.is_finished
  claim result.has(:under_review) == any element in program.elements { element.is_under_review }
  claim result.has(:missing_grades)
    == any element in program.elements { element.ballot.is_sealed() }

  var holds = List<Hold>()
  if not program.is_finished { holds.push(:unfinished) }
  if program.elements.any(element => element.is_under_review) { holds.push(:under_review) }
  if program.is_missing_grades() { holds.push(:missing_grades) }
  holds
}

pub fn total_of(program: Program) -> Points? {
  spec all = program.elements
  claim never panics
  claim (result is not none)
    == (program.is_finished and every element in all {
      not element.is_under_review and not element.ballot.is_sealed()
    })

  claim if result is some(sum) {
    sum.units == range_list(0, all.size).sum(at => score_of(all, at)?.points.units else 0)
  }

  if not holds_on(program).is_empty() { return none }

  var total: Points = 0
  for at in 0..program.elements.size {
    score = score_of(program.elements, at) else panic("no grade is missing")
    total += score.points
  }

  total
}
