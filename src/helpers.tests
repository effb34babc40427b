// What the tests of several modules share.
import unicode
import ./script { Voice }
import ./stage { Stage }

pub const ana: Voice = 0
pub const ben: Voice = 1
pub const cy: Voice = 2

// A scene names one of its lines by its number in the file. A module's test names one by its
// position in the script's list, which is two less, since the file begins with a comment.
pub const flood: Str = embed "../examples/flood.txt"

// Its lines, as a performer might type them.
pub const born = "we were born in the year of the flood"       // 2, Ana
pub const cradles = "our cradles knocked against the ceiling"  // 3, Ben
pub const refrain = "and still the water rises"                // 4 and 8, all
pub const jar = "my mother kept her papers in a jar"           // 5, Cy
pub const boat = "my father kept his silence in a boat"        // 6, Ana
pub const score = "somebody kept the score"                    // 7, Ben and Cy
pub const gills = "so we grew gills"                           // 9, Ben
pub const town = "so here is how a drowned town sings"         // 10, Ana

pub fn stage_with(present: [Voice], source: Str = flood) -> Stage {
  Stage { script: Frozen.of(script.parse(source)), present: Set.of(present) }
}

// The start and end of each range of characters, in pairs.
const invisible_ranges: List<Int> =
  unicode.property_ranges("Default_Ignorable_Code_Point") else panic("there's no such property")

// An invisible mark, and where to put it. Its range is drawn first, or most would be unassigned.
pub data Smudge { range: u8, offset: u16, at: u16 }
pub type Smudges = List<Smudge> where it.size <= 4

pub fn smudged(text: Str, smudges: [Smudge]) -> Text {
  var chars = text.char_list()
  for smudge in smudges {
    range = 2 * (Int(smudge.range) % (invisible_ranges.size / 2))
    (first, last) = (invisible_ranges[range], invisible_ranges[range + 1])
    mark = Char.of(u32(first + Int(smudge.offset) % (last - first + 1))) else panic("it's no Char")
    chars.insert(Int(smudge.at) % (chars.size + 1), mark)
  }

  chars.map(char => "{char}").join("")
}
