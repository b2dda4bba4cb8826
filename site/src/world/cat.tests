test "she leaves prints in the color that she trod in, and goes back to bed" {
  var cat = Cat(), spills = Spills()
  spills.fling(:plum)
  spills.step(2)
  while cat.is_asleep() { cat.step(spills, 0.1) }
  expect cat.prints.is_empty()
  while not cat.is_asleep() { cat.step(spills, 0.1) }
  expect cat.body.at == cushion
  expect cat.prints.size > 15 and cat.prints.all(print => print.color == :plum)
}
