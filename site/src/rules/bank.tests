import ./helpers { bare }
import ./horse { Color }

fn bank_of(stalls: [Stalls], colors: [Color], shop: Shop = :painter) -> Bank {
  var bank = Bank(shop)
  for id in 0..lane_count { _ = bank.resize(id, stalls[id]) }
  _ = bank.resize(2, stalls[2])
  for serial, color in colors { expect bank.admit(bare(serial, color)) }

  bank
}

fn serials(bank: Bank) -> List<List<Int>> {
  bank.lanes.map(lane => lane.horses.map(horse => horse.serial))
}

fn next(edit bank: Bank, wish: Color) -> (Int, Reason) {
  gone = bank.release(:color(wish)) else panic("the bank is empty")
  (gone.horse.serial, gone.reason)
}

test "a horse joins its own color, or else an empty lane" {
  bank = bank_of([3, 3, 3, 0, 0], [:cherry, :fern, :cherry, :plum, :fern])
  expect serials(bank) == [[0, 2], [1, 4], [3], [], []]
}

test "a horse that has to cut a run short goes behind the color soonest before its own" {
  bank = bank_of([3, 3, 3, 0, 0], [:cherry, :fern, :snow, :plum, :buttercup])
  expect serials(bank) == [[0, 4], [1, 3], [2], [], []]
}

test "a stocked bank wants only a horse that lengthens a run" {
  var bank = bank_of([3, 0, 3, 0, 0], [:cherry, :cherry, :cherry])
  expect bank.wants(bare(3, :plum))
  expect bank.admit(bare(3, :fern))
  expect Color.all.filter(color => bank.wants(bare(4, color))) == [:fern]
}

test "the saddlers' bank sorts by tack, and not by color" {
  var bank = bank_of([3, 3, 0, 0, 0], [:cherry, :fern], shop: :saddlers)
  expect bank.admit(bare(2, :fern, :elaborate))
  expect serials(bank) == [[0, 1], [2], [], [], []]
}

test "a full bank refuses a horse, and an empty one has none to give" {
  var bank = bank_of([0, 0, 1, 0, 0], [:cherry])
  expect not bank.admit(bare(1))
  expect next(edit bank, :fern) == (0, :switched)
  expect bank.release(:color(:cherry)) is none
}

test "the current color goes on until another horse is overdue" {
  var bank = bank_of([4, 4, 0, 0, 0], [])
  for serial, color in [Color.fern, :cherry, :cherry, :cherry] {
    _ = bank.admit(bare(serial, color, patience: 2))
  }

  expect next(edit bank, :cherry) == (1, :wished_for)
  expect next(edit bank, :cherry) == (2, :wished_for)
  expect next(edit bank, :cherry) == (0, :overdue)
}

test "a matching horse that isn't at the front can't be fetched" {
  var bank = bank_of([0, 0, 2, 0, 0], [:fern, :cherry])
  expect next(edit bank, :cherry) == (0, :switched)
}

test "a new color is the next one round the wheel that's at a front" {
  var bank = bank_of([1, 1, 1, 0, 0], [:buttercup, :cherry, :snow])
  expect next(edit bank, :fern) == (2, :switched)
  expect next(edit bank, :snow) == (1, :switched)
}

test "five horses that are hurried at once take turns" {
  colors = [Color.cherry, :fern, :plum, :snow, :buttercup]
  var bank = bank_of([2, 2, 2, 2, 2], colors[..] + colors)
  for id in 0..lane_count { bank.hurry(id) }
  for serial in 0..5 { expect next(edit bank, :cherry) == (serial, :overdue) }
}

test "a lane that's taken down keeps its horses until they leave, and takes no more" {
  var bank = bank_of([2, 0, 1, 0, 0], [:fern, :fern])
  expect bank.resize(0, 0)
  expect bank.admit(bare(2, :fern))
  expect serials(bank) == [[0, 1], [], [2], [], []]
  expect not bank.resize(2, 0)
}
