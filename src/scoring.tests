expect trimmed_mean([3, 1, 2]) == 2
expect trimmed_mean([-5, 1, 2, 5]) == 1.5

// Only one of several equal grades is dropped at each end.
expect trimmed_mean([1, 1, 1, 4, 4]) == 2
expect trimmed_mean([2, 2, 2]) == 2

expect trimmed_mean([0, 0, 0, 1, 1]) == 0.33
expect trimmed_mean([0, 0, 1, 1, 1]) == 0.67
expect trimmed_mean([0, 0, 0.01, 1]) == 0.01
expect trimmed_mean([0, 0, -0.01, -1]) == -0.01

test "grades are turned into points before they're averaged" {
  grade_points: Scale = [-2.5, -2, -1.5, -1, -0.5, 0, 0.1, 0.2, 0.3, 0.4, 3]
  expect mean_of(grade_points, [-5, -1, 1, 5]) == -0.2
  expect mean_of(grade_points, [-5, -5, -5]) == -2.5
  expect mean_of(grade_points, [5, 5, 5]) == 3
}
