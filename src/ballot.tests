import server/private_rows { read_as }

test "grades are sealed until the last judge gives one, and are then final" {
  var ballot = Ballot(["ann", "bo", "cy"])
  ballot.give(read_as("ann"), 1)
  ballot.give(read_as("ann"), 2)
  ballot.give(read_as("cy"), -3)
  expect ballot.unsealed() is none and ballot.waiting_for() == ["bo"]
  expect ballot.own_grade(read_as("ann")) == 2 and ballot.own_grade(read_as("bo")) is none
  expect ballot.give(read_as("eve"), 5) fails error.Error { status: 403, .. }

  ballot.give(read_as("bo"), 0)
  ballot.give(read_as("bo"), 0)
  expect ballot.give(read_as("bo"), 1) fails error.Error { status: 409, .. }
  expect ballot.unsealed() is some(marks) and marks.map(mark => mark.grade) == [2, 0, -3]
}
