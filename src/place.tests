import ./helpers { ana, ben, cy, stage_with }

test "a shared line waits for each connected voice, and not for an absent one" {
  stage = stage_with([ana, ben])
  var place = Place(stage, 2)
  place.say(2, ana)
  place.advance(stage)
  expect place.line == 2

  place.say(2, ben)
  place.advance(stage)
  expect place.line == 3
}

test "a line that nobody has said isn't complete just because its voices are absent" {
  stage = stage_with([ana])
  var place = Place(stage, 1)
  place.advance(stage)
  expect place.line == 1
}

test "a jump ahead is a missed cue only for those who are connected" {
  stage = stage_with([ana, ben])
  var place = Place(stage, 1)
  place.jump_and_say(stage, 4, ana)
  place.advance(stage)
  expect place.line == 5
  expect [place.mark(1, ben), place.mark(2, ana), place.mark(2, ben)].all(mark => mark is :skipped)
  expect place.mark(2, cy) is :pending and place.mark(3, cy) is :pending
}

test "going back for a skipped line makes it late, and the lines after it are due again" {
  stage = stage_with([ana, ben])
  var place = Place(stage, 1)
  place.jump_and_say(stage, 4, ana)
  place.jump_and_say(stage, 1, ben)
  place.advance(stage)
  expect place.line == 2
  expect place.mark(1, ben) is :late and place.mark(2, ana) is :pending
  expect not place.has_said(2, ana)
}
