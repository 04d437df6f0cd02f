import ./samples

const a = 0
const b = 1
const d = 3
const g = 6

fn Example.parts(self) -> (Bloc, List<Bloc>, Trend) { (@bloc, @partners.blocs(), @trend) }

test "a bloc that reaches the majority by itself tips the empty coalition" {
  var council = Council(3)
  for _ in 0..5 { council.move_seat(0, d, a) }

  expect tipped_by(council, a).map(each => each.blocs()) == [[], [d], [g], [d, g]]
  expect tipped_by(council, g) == []
  expect explain(Council(3), council, a)?.parts() == (a, [], :up)
  expect explain(Council(3), council, g)?.parts() == (g, [a], :down)
}

test "a share that stayed the same needs no example" {
  var council = Council(3)
  council.move_seat(0, d, a)
  expect explain(Council(3), council, each(a, b, d, g)) is none
}

// With 7, 2, 9 and 9 seats or with 9, 9 and 9, A tips only D with G. But D and G tip more with B.
test "a share can change just because other blocs' counts did" {
  var whole = Council(3)
  whole.set_majority(19)
  var split = copy whole
  _ = split.split(0, a, 2)

  expect explain(split, whole, a)?.parts() == (d, [b, g], :down)
  expect explain(whole, split, a)?.parts() == (d, [b, g], :up)
}

type AnyBloc = Int where 0 <= it < 9
type Seats = Int where 1 <= it <= 5
type Majority = Int where 14 <= it <= 20

type Change =
  | move_seat(AnyBloc, AnyBloc)
  | split(AnyBloc, Seats)
  | merge(AnyBloc, AnyBloc)
  | set_majority(Majority)

// Makes the changes that are legal.
fn changed(take council: Council, changes: [Change]) -> Council {
  for change in changes {
    {
      match change {
        :move_seat(from, to) => council.move_seat(to / 3, from, to)
        :split(bloc, seats) => _ = council.split(bloc / 3, bloc, seats)
        :merge(kept, absorbed) => council.merge(kept / 3, kept, absorbed)
        :set_majority(majority) => council.set_majority(majority)
      }
    } catch _ {}
  }

  council
}

fn makes_the_difference(council: Council, bloc: Bloc, partners: [Bloc]) -> Bool {
  without = partners.sum(each => council.seats[each])
  not partners.has(bloc)
    and partners.all(each => council.seats[each] > 0)
    and without < council.majority
    and without + council.seats[bloc] >= council.majority
}

fn share(council: Council, bloc: Bloc) -> F64 {
  F64(council.powers()[bloc]) / F64(council.powers().sum())
}

fn expect_true_examples(before: Council, after: Council) {
  for bloc in 0..after.seats.size {
    expect tipped_by(after, bloc).size == after.powers()[bloc]

    example = explain(before, after, bloc) else {
      expect share(before, bloc) == share(after, bloc)
      continue
    }

    (subject, partners, direction) = example.parts()
    expect makes_the_difference(after, subject, partners) == (direction is :up)
    expect makes_the_difference(before, subject, partners) == (direction is :down)

    // A gain is explained by the bloc's own gain or another's loss, and a loss by the reverse.
    expect share(before, bloc) != share(after, bloc)
    expect (share(after, bloc) > share(before, bloc)) == ((subject == bloc) == (direction is :up))
  }
}

test "every changed share has an example, and it's true" (
  earlier: List<Change>,
  later: List<Change>,
) {
  before = changed(Council(3), earlier)
  expect_true_examples(before, changed(before, later))
}

test "with four or five leaders too, every changed share has a true example" (seed: u32) {
  (before, after) = samples.councils(each(4, 5), seed)
  expect_true_examples(before, after)
}

test "the last letter counts like any other" {
  var council = Council(5)
  _ = council.split(4, 12, 1)
  _ = council.split(4, 12, 3)
  partners = Coalition { members: (1 << a) | (1 << 14) }
  expect (partners.blocs(), partners.seats(council)) == ([a, 14], 12)
  expect partners.seats(Council(5)) is none
}

test "a bloc whose count rose as its share fell isn't its own explanation" {
  before = changed(Council(3), [:set_majority(19)])
  expect_true_examples(before, changed(before, [:split(a, 1), :set_majority(17), :split(a, 1)]))
}
