type Small = Int where 0 <= it < 6

test "a ledger remembers what a plain list does" (arrivals: List<(Small, Small)>) {
  var ledger = Ledger.new(), model = List<(Int, Int)>()
  for (from, serial) in arrivals {
    expect ledger.has_received(from, serial) == model.has((from, serial))
    if not model.has((from, serial)) { ledger.receive(from, serial) }
    model.push((from, serial))
  }
}

test "messages take no memory once the gap before them is filled" {
  var ledger = Ledger.new()
  for serial in reverse 0..1000 { ledger.receive(7, serial) }
  expect ledger.received[7] == Serials { below: 1000 }
}
