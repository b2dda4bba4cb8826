import ./helpers { bare }

type Step = join | leave | pass_over | hurry | resize(Stalls)

test "horses leave a lane in the order they entered, whatever else is done to it" (
  steps: List<Step>,
) {
  var lane = Lane(3), entered = 0, left = 0
  for step in steps {
    match step {
      :join => if lane.has_room() {
        lane.join(bare(entered))
        entered += 1
      }
      :leave => if left < entered {
        expect lane.leave().serial == left
        left += 1
      }
      :pass_over => lane.pass_over()
      :hurry => lane.hurry()
      :resize(stalls) => lane.resize(stalls)
    }

    expect lane.horses.size == entered - left
  }
}

test "a front horse is overdue once its patience is spent, and the next starts afresh" {
  var lane = Lane(2)
  lane.join(bare(0, patience: 2))
  lane.pass_over()
  lane.join(bare(1, patience: 1))
  expect not lane.is_overdue()
  lane.pass_over()
  expect lane.is_overdue()
  _ = lane.leave()
  expect not lane.is_overdue()
  lane.pass_over()
  expect lane.is_overdue()
}

test "an empty lane is never overdue" {
  var lane = Lane(2)
  lane.hurry()
  expect not lane.is_overdue()
}
