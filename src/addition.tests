import ./entry { Refusal }

const now = Time { minutes: 48 * 60 }
const measured = "tank north 10ft=120\ngauge 1970-01-01T07:00 north=5ft,4in"

test "an entry gets a line of its own, even if the last one wasn't ended" {
  added = add(measured + each("", "\n"), ["loss", "1970-01-03T00:00", "north", "2"], "valve", now)
  expect added.text == measured + "\nloss 1970-01-03T00:00 north 2  # valve\n"
  expect added.line_number == 3
}

test "an entry can't be dated in the future" {
  expect add(measured, ["loss", "1970-01-03T00:01", "north", "2"], none, now) fails Refusal {
    reason: "1970-01-03T00:01 is in the future, since it's now 1970-01-03T00:00",
  }
}

test "an argument can't smuggle in another entry" {
  expect add("", ["tank", "a 1ft=1\ntank b", "1ft=1"], none, now) fails Refusal { .. }
  expect add("", ["tank", "a", "1ft=1#"], none, now) fails Refusal { .. }
  expect add("", ["tank", "a", "1ft=1"], "\ntank b 1ft=1", now) fails Refusal { .. }
}

test "an entry is refused if it would make another one wrong" {
  text = "tank a 1ft=1\ntank b 1ft=1\ngauge 1970-01-01T07:00 a=0in,0in b=0in,0in\n"
    + "transfer 1970-01-01T08:00 a b 1\n"
  expect add(text, ["gauge", "1970-01-02T07:00", "a=0in,0in"], none, now) fails Refusal {
    reason: "line 4 would be wrong: tank b wasn't measured at 1970-01-02T07:00",
  }
}
