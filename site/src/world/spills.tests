test "a wash lands on the workshop's floor, in the color that was rinsed out" {
  var spills = Spills()
  for _ in 0..30 { spills.fling(:plum) }
  expect not spills.splashes.any(splash => splash.has_landed())
  spills.step(2)
  expect spills.splashes.size == 210
  for splash in spills.splashes {
    expect splash.has_landed() and splash.color == :plum
    expect 22 < splash.at.x < 38 and layout.wall_bottom + 1 < splash.at.y < 15
  }
}

test "the oldest splashes fade once there are too many" {
  var spills = Spills()
  for color in [Color.fern, :plum] {
    for _ in 0..32 { spills.fling(color) }
  }

  for _ in 0..30 { spills.step(0.1) }
  expect spills.splashes.size == 220 and spills.splashes.all(splash => splash.color == :plum)
}
