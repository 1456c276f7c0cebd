import server/private_rows { read_as }
import ./ballot { Ballot }
import ./call { Call }
import ./scoring { BaseValue, Cap, Grade, GradePoints, Kind, Values }

fn with_grades(call: Call, grades: [Grade]) -> Element {
  var ballot = Ballot(["0", "1", "2"])
  for seat, grade in grades { ballot.give(read_as("{seat}"), grade) }
  Element { id: "", call, ballot }
}

// Each grade is worth `step` more than the last.
fn values_of(kind: Kind, base_value: BaseValue, step: Points, cap: Cap?) -> Values {
  Values {
    kind,
    base_value,
    grade_points: List.filled_by(11, i => GradePoints(step * (i - 5))),
    cap,
  }
}

// An element with a base value of 4, whose grades are each worth half their number.
fn graded(code: Str, kind: Kind, cap: Cap?, grades: [Grade]) -> Element {
  with_grades(Call.single(Part { code, values: values_of(kind, 4, 0.5, cap), cap }), grades)
}

fn jump_part(code: Str, base_value: BaseValue, step: Points, cap: Cap? = none) -> Part {
  Part { code, values: values_of(:jump, base_value, step, cap), cap }
}

// The whole panel grades it 1.
fn combined(parts: List<Part>) -> Element {
  with_grades(Call { code: parts.map(part => part.code).join("+"), parts }, [1, 1, 1])
}

fn finished(elements: List<Element>) -> Program {
  Program { competition: "", skater: "Mia", elements, is_finished: true }
}

test "the cap goes by the order skated, and not by which attempt was best" {
  (poor, good) = (graded("3T", :jump, 2, [-5, -5, -5]), graded("3T", :jump, 2, [5, 5, 5]))
  elements = [poor, graded("3S", :jump, 1, [0, 1, 2]), poor, good]
  expect [0, 1, 2, 3].map(at => score_of(elements, at)?.points) == [1.5, 4.5, 1.5, 0]
  expect total_of(finished(elements)) == 7.5
}

test "an attempt that's still being graded counts toward the cap" {
  elements = [graded("3T", :jump, 1, []), graded("3T", :jump, 1, [1, 1, 1])]
  expect score_of(elements, 0) is none
  expect score_of(elements, 1) == Score { mean: 0.5, points: 0 }
}

test "a spin, or a jump with no cap, scores every time" {
  (spin, jump) = (graded("CSp", :spin, none, [0, 0, 0]), graded("1A", :jump, none, [0, 0, 0]))
  expect total_of(finished([spin, jump, spin, jump])) == 16
}

test "even a jump beyond the cap holds the total until it's graded" {
  program = finished([graded("3T", :jump, 1, [0, 0, 0]), graded("3T", :jump, 1, [0, 0])])
  expect total_of(program) is none and holds_on(program) == [:missing_grades]
}

test "a combination's grades go by its highest jump, and by the earliest on a tie" {
  (low, high, tied) = (jump_part("L", 1, 0.1), jump_part("H", 5, 0.5), jump_part("T", 5, 0.7))
  expect score_of([combined([low, high])], 0) == Score { mean: 0.5, points: 6.5 }
  expect score_of([combined([low, tied, high])], 0) == Score { mean: 0.7, points: 11.7 }
  expect score_of([combined([high, low, tied])], 0) == Score { mean: 0.5, points: 11.5 }
}

test "only a combination's jumps that are beyond their caps lose their value" {
  (low, high) = (jump_part("L", 1, 0.1, cap: 2), jump_part("H", 5, 0.5, cap: 1))
  elements = [combined([high, low, high]), combined([high, low]), combined([low, high])]
  expect score_of(elements, 0) == Score { mean: 0.5, points: 6.5 }
  expect score_of(elements, 1) == Score { mean: 0.1, points: 1.1 }
  expect score_of(elements, 2) == Score { mean: 0.5, points: 0 }
  expect [0, 1, 2].map(at => worth_of(elements, at).base_value) == [6, 1, 6]
  expect [0, 1, 2].map(at => worth_of(elements, at).is_over_cap) == [false, false, true]
}

test "a jump that's worth nothing still remains, and a sum may pass 1,000" {
  (free, top) = (jump_part("Eu", 0, 0.1), jump_part("4A", 1_000, 200, cap: 3))
  elements = [combined([top, top, top]), combined([top, free])]
  expect score_of(elements, 0) == Score { mean: 200, points: 3_200 }
  expect score_of(elements, 1) == Score { mean: 0.1, points: 0.1 }
}

expect total_of(finished([])) == 0
expect total_of(Program { competition: "", skater: "Mia" }) is none
