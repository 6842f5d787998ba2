fn order(grades: [List<Grade>]) -> List<Int> {
  scores = List.filled_by(grades.size, at => Score.of(at, grades[at]) else panic("it has a grade"))
  ranked(scores).map(score => Int(score.submitted))
}

test "the mean decides, and not the total or a rounded mean" {
  expect order([[5, 5, 5], [6]]) == [1, 0]
  expect order([[7, 7, 8], [7, 8], [7]]) == [1, 0, 2]
}

test "a tie goes to the earlier submission" {
  expect order([[6, 8], [9], [7], [7, 7, 7]]) == [1, 0, 2, 3]
}

test "a proposal with no grades has no score" { expect Score.of(0, []) is none and order([]) == [] }
