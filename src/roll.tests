fn some_groups() -> Roster {
  var roster = Roster()
  expect roster.add_group("g", ["c", "a", "b"])
  expect roster.add_group("pair", ["p", "q"])
  expect roster.add_group("h", ["z", "y", "x", "w"])
  roster
}

test "a roll takes its groups in the order given, and their servers as listed" {
  expect Roll(some_groups(), ["h", "g"], 1).lineup.entries.keys()
    == ["z", "y", "x", "w", "c", "a", "b"]
}

test "a roll's refusals come in R14's order, wherever the group at fault stands" {
  expect Roll(some_groups(), ["pair", "pair", "a"], 1) fails :unknown
  expect Roll(some_groups(), ["pair", "g", "g"], 1) fails :exists
  expect Roll(some_groups(), ["g", "pair"], 1) fails :quorum
}
