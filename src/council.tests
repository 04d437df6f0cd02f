const a = 0
const b = 1
const c = 2
const d = 3
const g = 6

test "a council opens with equal blocs and a simple majority" {
  expect Council(3).seats == [9, 0, 0, 9, 0, 0, 9, 0, 0]
  expect Council(3).blocs() == [a, d, g]
  expect [Council(3).majority, Council(4).majority, Council(5).majority] == [14, 19, 23]
}

test "a leader may give a seat or take one, but not move one between rivals" {
  var council = Council(3)
  council.move_seat(0, d, a)
  council.move_seat(0, a, g)
  expect council.seats == [9, 0, 0, 8, 0, 0, 10, 0, 0]

  expect council.move_seat(0, d, g) fails :neither_is_yours
  expect council.move_seat(0, a, a) fails :same_bloc
  expect council.move_seat(0, a, each(b, 14)) fails :no_such_bloc
}

test "a bloc keeps its last seat" {
  var council = Council(3)
  for _ in 0..8 { council.move_seat(0, d, a) }

  expect council.move_seat(each(0, 1), d, a) fails :last_seat
}

test "a leader splits their own blocs, into three at most" {
  var council = Council(3)
  expect council.split(0, d, 1) fails :not_your_bloc
  expect council.split(0, b, 1) fails :no_such_bloc
  expect council.split(0, a, each(Int.min_value(), 0, 9, Int.max_value())) fails :bad_split

  expect council.split(0, a, 8) == b
  expect council.split(0, b, 3) == c
  expect council.seats == [1, 5, 3, 9, 0, 0, 9, 0, 0]
  expect council.split(0, b, 1) fails :too_many_blocs
}

test "a leader merges their own blocs, which frees a letter" {
  var council = Council(3)
  _ = council.split(0, a, 4)
  expect council.merge(0, a, d) fails :not_your_bloc
  expect council.merge(1, a, b) fails :not_your_bloc
  expect council.merge(0, a, a) fails :same_bloc

  council.merge(0, b, a)
  expect council.seats == [0, 9, 0, 9, 0, 0, 9, 0, 0]
  expect council.split(0, b, 2) == a
}

test "a majority is from just over half to three quarters" {
  var council = Council(4)
  expect council.set_majority(each(-1, 18, 28)) fails :bad_majority
  expect council.set_majority(19) fails :same_majority

  council.set_majority(27)
  council.set_majority(19)
  expect council.majority == 19
}
