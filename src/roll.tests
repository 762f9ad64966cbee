fn some_groups() -> Roster {
  var roster = Roster()
  expect roster.add_group("g", ["c", "a", "b"])
  expect roster.add_group("pair", ["p", "q"])
  expect roster.add_group("h", ["z", "y", "x", "w"])
  roster
}

test "a roll takes its groups in the order given, and their servers as listed" {
  expect Roll(some_groups(), ["h", "g"]).lineup.entries.keys()
    == ["z", "y", "x", "w", "c", "a", "b"]
}

test "a roll's refusals come in R14's order, wherever the group at fault stands" {
  expect Roll(some_groups(), ["pair", "pair", "a"]) fails :unknown
  expect Roll(some_groups(), ["pair", "g", "g"]) fails :exists
  expect Roll(some_groups(), ["g", "pair"]) fails :quorum
}
