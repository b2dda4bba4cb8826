pub fn is_inside(outline: [Vec2], point: Vec2) -> Bool {
  var crossings = 0
  for k, from in outline {
    to = outline[(k + 1) % outline.size]
    if (from.y > point.y) == (to.y > point.y) { continue }
    if point.x < from.x + (to.x - from.x) * (point.y - from.y) / (to.y - from.y) { crossings += 1 }
  }

  crossings % 2 == 1
}

// A mark is about 14 pixels across in a window of 1280 by 760.
fn pixels_of(color: Color) -> List<Bool> {
  outline = of(color).outline()
  List.filled_by(14 * 14, k => is_inside(outline, (vec2(F32(k % 14), F32(k / 14)) - 6.5) / 7))
}

test "any two colors' marks differ in shape, by many pixels even when they're small" {
  (first, second) = (each(Color.all), each(Color.all))
  (one, other) = (pixels_of(first), pixels_of(second))
  differing = List.filled_by(one.size, k => one[k] != other[k]).count(it => it)
  expect first == second or differing >= 30
}
