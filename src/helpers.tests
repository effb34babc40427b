// What the tests of several modules share.
import ./script { Voice }
import ./stage { Stage }

pub const ana: Voice = 0
pub const ben: Voice = 1
pub const cy: Voice = 2

// The refrain is on lines 3 and 7 of the file, which are at positions 2 and 6.
pub const poem = """
  Ana: We were born in the year of the flood
  Ben: Our cradles knocked against the ceiling
  All: And still the water rises
  Cy: My mother kept her papers in a jar
  Ana: My father kept his silence in a boat
  Ben: Somebody kept the score
  All: And still the water rises
  Ben: So we grew gills
  Ana: So here is how a drowned town sings
  """

pub fn stage_with(present: [Voice], source: Str = poem) -> Stage {
  Stage { script: Frozen.of(script.parse(source)), present: Set.of(present) }
}
