import random

test "a commission has the horses and the patience of its herd" (commission: Commission) {
  var dice = random.new(1)
  (fixed, shuffled) = (commission.horses(), commission.breed.carve(0, edit dice))
  expect letters(commission).size == 48
  expect fixed.map(horse => (Int(horse.ordered), Int(horse.tack), horse.patience)).sorted()
    == shuffled.map(horse => (Int(horse.ordered), Int(horse.tack), horse.patience)).sorted()
}

expect Commission.rainbow.horses()[..5].map(horse => (horse.ordered, horse.tack)) == [
  (:cornflower, :plain), (:snow, :elaborate), (:buttercup, :plain), (:fern, :plain),
  (:cherry, :elaborate),
]
