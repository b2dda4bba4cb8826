test "a run is counted back to the last change of color" {
  var bunting = Bunting()
  expect bunting.run() == 0
  for color in [Color.fern, :plum, :fern, :fern] { bunting.hoist(color) }
  expect bunting.run() == 2
}
