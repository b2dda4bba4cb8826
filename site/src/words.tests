import ./rules/ledger { Tally }

fn judged(shop: Shop, stops: Int, pay: Int) -> Text {
  verdict(Verdict { shop, breed: :royal, tally: Tally { goal: 1, stops, finished: 48 }, pay })
}

expect judged(:painter, 1, 3)
  == "Royal parade painted, with 1 wash. A rosette! That earns 3 stalls."

expect judged(:saddlers, 2, 1) == "Royal parade saddled, with 2 tea breaks. That earns 1 stall."
expect judged(:painter, 0, 0) == "Royal parade painted, with 0 washes. A rosette!"
