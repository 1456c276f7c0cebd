import server/private_rows { read_as }
import ./ballot { Ballot }
import ./program { Call }
import ./scoring { Cap, Grade, Kind, Values }

// An element with a base value of 4, whose grades are each worth half their number.
fn graded(code: Str, kind: Kind, cap: Cap?, grades: [Grade]) -> Element {
  var ballot = Ballot(["0", "1", "2"])
  for seat, grade in grades { ballot.give(read_as("{seat}"), grade) }
  values = Values {
    kind,
    base_value: 4,
    grade_points: [-2.5, -2, -1.5, -1, -0.5, 0, 0.5, 1, 1.5, 2, 2.5],
    cap,
  }

  Element { id: "", call: Call { code, values }, ballot }
}

fn finished(elements: List<Element>) -> Program {
  Program { competition: "", skater: "Mia", elements, is_finished: true }
}

test "the cap goes by the order skated, and not by which attempt was best" {
  (poor, good) = (graded("3T", :jump, 2, [-5, -5, -5]), graded("3T", :jump, 2, [5, 5, 5]))
  elements = [poor, graded("3S", :jump, 1, [0, 1, 2]), poor, good]
  expect [0, 1, 2, 3].map(at => score_of(elements, at)?.points) == [1.5, 4.5, 1.5, 0]
  expect total_of(finished(elements)) == 7.5
}

test "an attempt that's still being graded counts toward the cap" {
  elements = [graded("3T", :jump, 1, []), graded("3T", :jump, 1, [1, 1, 1])]
  expect score_of(elements, 0) is none
  expect score_of(elements, 1) == Score { mean: 0.5, points: 0 }
}

test "a spin, or a jump with no cap, scores every time" {
  (spin, jump) = (graded("CSp", :spin, none, [0, 0, 0]), graded("1A", :jump, none, [0, 0, 0]))
  expect total_of(finished([spin, jump, spin, jump])) == 16
}

test "even a jump beyond the cap holds the total until it's graded" {
  program = finished([graded("3T", :jump, 1, [0, 0, 0]), graded("3T", :jump, 1, [0, 0])])
  expect total_of(program) is none and holds_on(program) == [:missing_grades]
}

expect total_of(finished([])) == 0
expect total_of(Program { competition: "", skater: "Mia" }) is none
