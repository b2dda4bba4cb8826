import ./helpers { tried }

test "the best is a win before a loss, then the fewest stops, then stalls, then the earlier" {
  var records = Records()
  for (plan, best) in [
    ("00100/00100", "00100/00100"),
    ("44400/11000", "44400/11000"),
    ("33200/33000", "33200/33000"),
    ("33300/22000", "33300/22000"),
    ("22220/33000", "22220/33000"),
    ("33300/21110", "22220/33000"),
  ] {
    records.enter(tried(:fair, plan))
    expect records.best_at(:fair) == tried(:fair, best)
  }

  expect Commission.all.filter(commission => records.is_won(commission)) == [:fair]
  expect json.try_decode<Records>(json.encode(records)) == records
}

test "a loss doesn't displace a win, even with fewer stops" {
  win = tried(:fair, "33200/33000")
  var records = Records()
  records.enter(win)
  records.enter(Attempt { ..win, washes: 3, teas: 2 })
  expect records.best_at(:fair) == win
}

test "a record that no attempt could have left isn't read" {
  var records = Records()
  records.enter(tried(:fair, "33200/33000"))
  (from, to) = each(
    (`"washes":10`, `"washes":-1`),
    ("[3,3,2,0,0]", "[3,3,9,0,0]"),
    ("[3,3,2,0,0]", "[3,3]"),
    (`[["fair"`, `[["royal"`),
  )
  expect json.try_decode<Records>(json.encode(records).replace(from, to)) is none
}
