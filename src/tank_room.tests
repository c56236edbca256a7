import ./sample_books { morning }

// The room in a tank of 180 barrels that was measured with 150 of oil and 10 of water.
fn room_after(lines: [Str]) -> Barrels {
  lease = book.parse("""
    tank north 180in=180
    tank south 180in=180
    gauge {morning(0)} north=160in,10in south=170in,0in
    {lines.join("\n")}
    """)
  room(lease, lease.measurements[0], 0, morning(30))
}

test "no entry does more than empty a tank" {
  tickets = ["ticket {morning(1)} 1 north 170", "ticket {morning(15)} 2 north 170"]
  expect room_after([tickets[0], tickets[1]]) == 170
  expect room_after([tickets[0], tickets[1], "transfer {morning(2)} south north 100"]) == 170
  expect room_after(["transfer {morning(16)} south north 100", tickets[0], tickets[1]]) == 70
  expect room_after(["loss {morning(1)} north 180"]) == 170
}

test "oil that arrives in the minute of a pickup is taken to stay" {
  ticket = "ticket {morning(1)} 1 north 170"
  transfer = "transfer {morning(1)} south north 20"
  expect room_after([ticket, transfer]) == 150 and room_after([transfer, ticket]) == 150
}

test "an entry that's dated in the future can only take room away" {
  expect room_after(["ticket {morning(31)} 1 north 100"]) == 20
  expect room_after(["ticket {morning(30)} 1 north 100"]) == 120
  expect room_after(["transfer {morning(31)} south north 5"]) == 15
}
