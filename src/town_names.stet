// Invented names for towns.
const beginnings: List<Text> = words_of(
  "Ash Barley Bram Chil Crow Dun Elder Fen Frog Gos Hazel Hog Ink Kettle Lark Marl "
    + "Mud Nether Nettle Oak Otter Pud Quill Rook Rye Sedge Snod Thistle Tod Wey Wither Yar"
)

const endings: List<Text> = words_of(
  "bank beck borough bourne bridge brook bury by caster cliff combe cott dale den field fold "
    + "ford gate ham holme hurst ley marsh mere minster mouth pool stead stow ton wick worth"
)

pub const all: List<Text> = beginnings.flat_map(first => endings.map(last => first + last))

// Finds a town's name, whatever case it's typed in.
pub fn find(typed: Str) -> Text? { all.first_where(name => name.equals_no_case_ascii(typed)) }

fn words_of(text: Str) -> List<Text> { text.words().map(word => copy word) }

expect Set.of(all.map(name => name.lower_ascii())).size == 1024
