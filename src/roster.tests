fn roster_of(groups: [(Str, Str)]) -> Roster {
  var roster = Roster()
  for (group, servers) in groups {
    expect roster.add_group(group, servers.words().map(server => "{server}"))
  }

  roster
}

test "a group is refused whole if any name is taken or repeated" {
  var roster = roster_of([("g", "a b")])
  expect not roster.add_group("g", ["x"])
  expect not roster.add_group("h", ["x", "b"])
  expect not roster.add_group("h", ["x", "y", "x"])
  expect roster.members.keys() == ["a", "b"]

  // Groups and servers have separate names.
  expect roster.add_group("a", ["x", "g"])
  expect roster.members.keys() == ["a", "b", "x", "g"]
}

test "only the right server and number close a ticket" {
  var roster = roster_of([("g", "a b c")])
  roster.open("a", Ticket { kind: each(Kind.all), number: 2 })
  expect not roster.close("a", 1) and not roster.close("a", 3)
  expect not roster.close("b", 2) and not roster.close("nobody", 2)
  expect roster.close("a", 2)
  expect not roster.close("a", 2)
  expect roster.open_tickets().is_empty()
}

test "open tickets are listed by number" {
  var roster = roster_of([("g", "a b c d")])
  for at, server in ["b", "d", "a", "c"] {
    roster.open(server, Ticket { kind: :probe, number: at + 1 })
  }

  expect roster.close("b", 1)
  expect roster.open_tickets().map(((server, _)) => server) == ["d", "a", "c"]
}
