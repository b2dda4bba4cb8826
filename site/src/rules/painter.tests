import ./helpers { bare }

// Returns the painted horse, and how many beats it took.
fn paint(edit painter: Painter, color: Color) -> (Horse, Int) {
  if painter.horse is none { painter.receive(bare(0, color)) }
  for beats in 1..10 {
    painter.work()
    if painter.finish() is some(horse) { return (horse, beats) }
  }

  panic("the horse was never finished")
}

test "each horse gets its color, and there's a wash for each change" (colors: List<Color>) {
  var painter = Painter(), last = Color.cherry, changes = 0
  for color in colors {
    expect paint(edit painter, color).0.coat == color
    if color != last { changes += 1 }
    last = color
  }

  expect painter.washes == changes
}

test "a wash holds the horse up for three beats" {
  var painter = Painter()
  expect paint(edit painter, :fern).1 == 4
  expect paint(edit painter, :fern).1 == 1
}
