test "the route has no gaps, in any lane" (lane: LaneId) {
  for k in 0..1300 {
    along = F32(k) * 0.1
    expect 0.09 < (place(along + 0.1, lane) - place(along, lane)).length() < 0.17
  }
}

test "the lanes are apart at their stalls, and meet at the gate and the bench" (shop: Shop) {
  for position in 0..max_stalls {
    expect place(stall(shop, position), 4).y - place(stall(shop, position), 0).y == 5
  }

  expect place(gate(shop), 0) == place(gate(shop), 4)
  expect place(bench(shop), 0) == place(bench(shop), 4)
}

expect heading(bench(:painter)) == 1 and heading(bench(:saddlers)) == -1
