// Which blocs there can be, and who leads them. The first leader's are A, B and C, the second's are
// D, E and F, and so on.
pub const min_leaders = 3  // With two, whoever has one more seat takes everything.
pub const max_leaders = 5
pub const per_leader = 3
pub const max_count = max_leaders * per_leader

pub type LeaderCount = Int where min_leaders <= it <= max_leaders
pub type Leader = Int where 0 <= it < max_leaders
pub type Bloc = Int where 0 <= it < max_count

const names: List<Text> = [
  "Anglers", "Bellringers", "Cyclists", "Dog Walkers", "Egg Farmers", "Ferry Users", "Gardeners",
  "Historians", "Innkeepers", "Jam Makers", "Kite Flyers", "Librarians", "Morris Dancers",
  "Night Owls", "Organists",
]

pub fn leader_of(bloc: Bloc) -> Leader { bloc / per_leader }

pub fn led_by(leader: Leader) -> [Bloc; 3] {
  [leader * per_leader, leader * per_leader + 1, leader * per_leader + 2]
}

// Adds up a leader's items in a list that has one for each bloc.
pub fn total_for(leader: Leader, amounts: [Size]) -> Size {
  [a, b, c] = led_by(leader)
  amounts[a] + amounts[b] + amounts[c]
}

pub fn name(bloc: Bloc) -> Text { names[bloc] }

pub fn letter(bloc: Bloc) -> Text { names[bloc][..1] }

pub fn from_letter(word: Str) -> Bloc? {
  Bloc.of(try names.find_where(name => word.equals_no_case_ascii(name[..1])))
}

test "each bloc has a letter of its own, and one leader" {
  bloc = each(0..max_count)
  expect from_letter(letter(bloc).lower_ascii()) == bloc
  expect led_by(leader_of(bloc)).has(bloc)
}
