// The six members of the European Economic Community in 1958. Luxembourg's vote never mattered.
expect count([4, 4, 4, 2, 2, 1], 12) == [10, 10, 10, 6, 6, 0]

// Nassau County's board in 1964, which is the case that Banzhaf wrote about.
expect count([31, 31, 28, 21, 2, 2], 58) == [16, 16, 16, 0, 0, 0]

test "a big bloc can be worthless, and a tiny one as good as any" {
  expect count([10, 10, 9, 7], 19) == [4, 4, 4, 0]
  expect count([13, 13, 1], 14) == [2, 2, 2]
}

test "an empty place is no bloc, and adds no coalitions" {
  expect count([0, 13, 0, 13, 1, 0], 14) == [0, 2, 0, 2, 2, 0]
}

test "in the largest council, each bloc tips any seven of the other fourteen" {
  expect count(List.filled(15, 3), 23) == List.filled(15, 3432)
}

type Seats = Int where 0 <= it <= 12
type Majority = Int where 1 <= it <= 60

// Visits every coalition, as the spec words it.
fn count_slowly(seats: [Size], majority: Int) -> List<Size> {
  var powers: List<Size> = List.filled(seats.size, 0)
  for coalition in 0..(1 << seats.size) {
    members =
      List.filled_by(seats.size, bloc => bloc).filter(bloc => ((coalition >> bloc) & 1) == 1)
    if members.any(bloc => seats[bloc] == 0) { continue }
    total = members.sum(bloc => seats[bloc])
    for bloc in members {
      if total >= majority and total - seats[bloc] < majority { powers[bloc] += 1 }
    }
  }

  powers
}

test "the count agrees with a visit to every coalition" (drawn: [Seats; 7], majority: Majority) {
  seats: List<Size> = drawn.map(size => size)
  expect count(seats, majority) == count_slowly(seats, majority)
}
