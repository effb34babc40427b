// The poems that several files of scenes rehearse, besides the flood in src/helpers.tests.

// What the relay says for line 5 of the flood.
pub const jar_cue = "FOR 5 Cy: My mother kept her papers in a jar\n"

// Lines 2 and 5 differ by a letter.
pub const harbor = """
  Ana: Listen to the harbor
  Ana: We live
  Ben: In the cracks of the city
  Ana: Sirens calling out tonight
  Ana: We love
  Ben: With the doors unlocked
  Ana: Good night
  """

// Lines 1 and 3 differ by a word, and lines 5 and 7 by a letter.
pub const origins = """
  Ana: I am from the river
  Ben: Carry me home
  Ana: I am from the fire
  Ben: Burn it all down
  Ana: We live
  Ben: In the cracks of the city
  Ana: We love
  """

// Line 2 has 10 letters, so it's overdue after 35 seconds.
pub const rise_and_fall = """
  Ana: We rise
  Ben: We fall down
  Ana+Ben+Cy: All together now
  Ana: Good night
  """

// The usual red heart, whose second character is an invisible mark.
pub const heart = "\u{2764}\u{fe0f}"
