// How many splashes are left after five minutes, with a wash every so often.
fn splashes_left(seconds_between_washes: Int) -> Int {
  var apprentice = Apprentice(), spills = Spills()
  for tenth in 0..3000 {
    if tenth % (seconds_between_washes * 10) == 0 { spills.fling(:fern) }
    spills.step(0.1)
    apprentice.step(edit spills, 0.1)
    expect 9.3 < apprentice.body.at.y < 13.3 and apprentice.body.at.x < 34.1
  }

  spills.splashes.size
}

test "he keeps up with a few washes, but not with many" {
  expect 40 < splashes_left(20) < 70
  expect splashes_left(3) > 150
}
