test "a herd is 48 bare horses, numbered on from the last herd's" (breed: Breed, seed: u8) {
  var dice = random.new(seed)
  horses = breed.carve(2, edit dice)
  expect horses.map(horse => horse.serial) == List.filled_by(48, k => 96 + k)
  expect horses.all(horse => horse.herd == 2 and horse.coat is none)
}

test "a herd has the colors and the tack that were ordered" {
  var dice = random.new(1)
  cherries = Breed.fair.carve(0, edit dice).filter(horse => horse.ordered == :cherry)
  expect cherries.size == 16 and cherries.count(horse => horse.tack == :elaborate) == 16
}

expect Breed.rainbow.next() == :fair
