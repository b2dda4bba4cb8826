import ./rules/commission { Commission }
import ./rules/horse { Tack }
import ./rules/ledger { Tally }

fn judged(shop: Shop, stops: Int, pay: Int) -> Text {
  verdict(Verdict { shop, breed: :royal, tally: Tally { goal: 1, stops, finished: 48 }, pay })
}

expect judged(:painter, 1, 3)
  == "Royal parade painted, with 1 wash. A rosette! That earns 3 stalls."

expect judged(:saddlers, 2, 1) == "Royal parade saddled, with 2 tea breaks. That earns 1 stall."
expect judged(:painter, 0, 0) == "Royal parade painted, with 0 washes. A rosette!"

test "every goal gives its number, or else names what the shop counts" (shop: Shop, most: u8) {
  counted = stops(shop, 0).replace("0", "no")
  expect goal(shop, most) == "rosette for {if most > 0 { "{most} or fewer" } else { counted }}"
}

fn sign(shop: Shop, reason: Reason, tack: Tack) -> Text {
  choice(shop, reason, Horse(0, 0, :fern, tack, 9))
}

test sign {
  :painter, :wished_for, :plain      => "keeping to fern"
  :painter, :switched, :plain        => "no match, so on to fern"
  :painter, :overdue, :plain         => "a fern horse was overdue"
  :saddlers, :wished_for, :plain     => "a plain one, for a rest"
  :saddlers, :wished_for, :elaborate => "elaborate, while they’re fresh"
  :saddlers, :switched, :plain       => "only plain ones in front"
  :saddlers, :overdue, :plain        => "a horse was overdue"
}

test "the saddlers only speak of letting the bank fill while there are horses to fill it" {
  var line = Line()
  expect line.resize(:saddlers, 2, 8) and saddlers_say(line) is none
  line.receive(Horse(0, 0, :fern, :plain, 9))
  line.close()
  while line.saddlers_bank.held() == 0 {
    expect saddlers_say(line) == "We’ll let the bank fill a bit."
    _ = line.beat()
  }

  for _ in 0..9 {
    expect saddlers_say(line) is none
    _ = line.beat()
  }

  expect line.paraded() == 1
}

fn result_of(washes: Int, teas: Int) -> Text {
  result(Attempt {
    commission: :fair,
    plan: Plan { painter: [1; 5], saddlers: [1; 5] },
    washes,
    teas,
  })
}

test result_of {
  10, 1 => "Won"
  11, 0 => "Missed by 1 wash"
  9, 5  => "Missed by 4 tea breaks"
  12, 2 => "Missed by 2 washes and 1 tea break"
}

expect commission_goal(:saddlers, 0) == "goal: no tea breaks"

test "a refusal offers more timber just when finishing a herd would earn some" (
  seed: u8,
  commission: Commission?,
) {
  var workshop = commission.map(taken => Workshop.take_on(taken)) else Workshop(seed)
  workshop.start()

  // Each round lasts until a shop finishes a herd, and 32 of them reach any day's limit.
  for _ in 0..32 {
    (said, timber) = (refusal(:no_timber, workshop), workshop.timber)
    while workshop.outcome() is none and workshop.beat().verdicts.is_empty() {}
    expect said.contains("to earn more") == (workshop.timber > timber)
  }
}
