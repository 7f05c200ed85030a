test "each track is reached by the two switches on the way to it" {
  other = each(Side.all)
  expect Switches { first: :up, upper: :up, lower: other }.follow(:lead, track_end) == :a
  expect Switches { first: :up, upper: :down, lower: other }.follow(:lead, track_end) == :b
  expect Switches { first: :down, upper: other, lower: :up }.follow(:lead, track_end) == :c
  expect Switches { first: :down, upper: other, lower: :down }.follow(:lead, track_end) == :d
}

test "a car turns only once its nose is past the switch" {
  expect Switches {}.follow(:lead, Junction.first.switch_at) == :lead
  expect Switches {}.follow(:lead, Junction.first.switch_at + 1) == :upper
}

test "a switch that a car has passed no longer steers it" (switches: Switches) {
  expect switches.follow(:lower, track_end) is :c | :d
  expect switches.follow(:b, track_end) == :b
}

test "flipping a switch leaves the others alone" (before: Switches, flipped: Junction) {
  var after = before
  after.flip(flipped)
  for junction in Junction.all {
    expect (after.side(junction) != before.side(junction)) == (junction == flipped)
  }
}
