// What the tests of several modules share.
import unicode
import ./script { Voice }
import ./stage { Stage }

pub const ana: Voice = 0
pub const ben: Voice = 1
pub const cy: Voice = 2

// The refrain is on lines 3 and 7 of the file, which are at positions 2 and 6.
pub const poem = """
  Ana: We were born in the year of the flood
  Ben: Our cradles knocked against the ceiling
  All: And still the water rises
  Cy: My mother kept her papers in a jar
  Ana: My father kept his silence in a boat
  Ben: Somebody kept the score
  All: And still the water rises
  Ben: So we grew gills
  Ana: So here is how a drowned town sings
  """

pub fn stage_with(present: [Voice], source: Str = poem) -> Stage {
  Stage { script: Frozen.of(script.parse(source)), present: Set.of(present) }
}

// The start and end of each range of characters, in pairs.
const invisible_ranges: List<Int> =
  unicode.property_ranges("Default_Ignorable_Code_Point") else panic("there's no such property")

// An invisible mark, and where to put it. Its range is drawn first, or most would be unassigned.
pub data Smudge { range: u8, offset: u16, at: u16 }
pub type Smudges = List<Smudge> where it.size <= 4

pub fn smudged(text: Str, smudges: [Smudge]) -> Text {
  var chars = text.char_list()
  for smudge in smudges {
    range = 2 * (Int(smudge.range) % (invisible_ranges.size / 2))
    (first, last) = (invisible_ranges[range], invisible_ranges[range + 1])
    mark = Char.of(u32(first + Int(smudge.offset) % (last - first + 1))) else panic("it's no Char")
    chars.insert(Int(smudge.at) % (chars.size + 1), mark)
  }

  chars.map(char => "{char}").join("")
}
