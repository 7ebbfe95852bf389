import ./samples { takings }

test "a record reads back from its JSON" (record: Record) {
  expect json.decode<Record>(json.encode(record)) == record
}

test "an amount is exact, and in range" {
  sent = `{"kind": "takings", "department": "Grocery", "day": "2027-02-02", "amount": 12.5}`
  expect json.decode<Record>(sent) == takings(2, 12.50)
  expect json.decode<Record>(
    sent.replace("12.5", each("12.505", "-1", "1000000000.01"))
  ) fails json.Error { .. }
}
