import ./samples { delivery, missing_note, note, salvage, takings, tea }

test "a note is known by its supplier and number, however they're typed" {
  identity = delivery("DN 17", 2, tea(10, 2)).identity()
  retyped = Delivery { ..note("dn17", 3, tea(1, 1)), supplier: " BELL &SONS", place: :elsewhere }
  expect Record.delivery(retyped).identity() == identity
  expect missing_note("DN 17", 2, 50).identity() == identity
  expect delivery("DN 18", 2, tea(10, 2)).identity() != identity
  expect Record.delivery(Delivery { ..note("DN 17", 2, tea(10, 2)), supplier: "Cole" }).identity()
    != identity
}

expect takings(2, 10).identity() == takings(2, 20).identity()
expect takings(2, 10).identity() != takings(3, 10).identity()
expect salvage("A", 10).identity() == salvage("a", 20, "Hardware").identity()

test "a record reads back from its JSON" (record: Record) {
  expect json.decode<Record>(json.encode(record)) == record
}

test "an amount is exact, and in range" {
  sent = `{"kind": "takings", "department": "Grocery", "day": "2027-02-02", "amount": 12.5}`
  expect json.decode<Record>(sent) == takings(2, 12.50)
  expect json.decode<Record>(
    sent.replace("12.5", each("12.505", "-1", "1000000000.01"))
  ) fails json.Error { .. }
}
