import ./helpers { day }

fn sunday_call() -> Use {
  Use {
    id: "1",
    account: "ann",
    date: day("2027-01-10"),
    kind: "call",
    quantity: 5,
    attributes: Map.of_pairs([("zone", "eu")]),
  }
}

fn holds(condition: Condition) -> Bool { condition.is_met_by(sunday_call()) }

test "a list is met by any of its items, spelled exactly" {
  expect holds(:kind(["text", "call"])) and not holds(:kind(["Call"])) and not holds(:kind([]))
  expect holds(:account(["ann"])) and not holds(:account(["bo"]))
  expect holds(:weekday([:saturday, :sunday])) and not holds(:weekday([:monday, :saturday]))
}

test "an attribute that the use lacks meets no condition" {
  expect holds(:attribute("zone", ["us", "eu"])) and not holds(:attribute("zone", ["us"]))
  expect not holds(:attribute("network", ["", "eu"]))
}

test "limits on dates and quantities include their ends" {
  expect holds(:on_or_after(day("2027-01-10"))) and not holds(:on_or_after(day("2027-01-11")))
  expect holds(:on_or_before(day("2027-01-10"))) and not holds(:on_or_before(day("2027-01-09")))
  expect holds(:at_least(5)) and not holds(:at_least(6))
  expect holds(:at_most(5)) and not holds(:at_most(4))
}

test "a condition reads as a phrase" {
  expect "{Condition.kind(["call", "text"])}" == "the kind is call or text"
  expect "{Condition.attribute("zone", [])}" == "zone is in an empty list"
  expect "{Condition.weekday([:sunday])}" == "the day is sunday"
  expect "{Condition.on_or_after(day("2027-01-10"))}" == "the date is 2027-01-10 or later"
}
