fn roster_of(groups: [(Str, Str)]) -> Roster {
  var roster = Roster()
  for (group, servers) in groups {
    expect roster.add_group(group, servers.words().map(server => "{server}"))
  }

  roster
}

test "a group is refused whole if any name is taken or repeated" {
  var roster = roster_of([("g", "a b")])
  expect not roster.add_group("g", ["x"])
  expect not roster.add_group("h", ["x", "b"])
  expect not roster.add_group("h", ["x", "y", "x"])
  expect roster.members.keys() == ["a", "b"]

  // Groups and servers have separate names.
  expect roster.add_group("a", ["x", "g"])
  expect roster.members.keys() == ["a", "b", "x", "g"]
}

test "only the right server and number close a ticket" {
  var roster = roster_of([("g", "a b c")])
  roster.open("a", Ticket { kind: each(ticket.Kind.all), number: 2 })
  expect not roster.close("a", 1) and not roster.close("a", 3)
  expect not roster.close("b", 2) and not roster.close("nobody", 2)
  expect roster.close("a", 2)
  expect not roster.close("a", 2)
  expect roster.open_tickets().is_empty()
}

test "open tickets are listed by number" {
  var roster = roster_of([("g", "a b c d")])
  for at, server in ["b", "d", "a", "c"] {
    roster.open(server, Ticket { kind: :probe, number: at + 1 })
  }

  expect roster.close("b", 1)
  expect roster.open_tickets().map(((server, _)) => server) == ["d", "a", "c"]
}

test "refusals come in R4's order" {
  var roster = roster_of([("g", "a b c"), ("h", "x y")])
  roster.open("a", Ticket { kind: :restart, number: 1 })
  roster.open("y", Ticket { kind: :probe, number: 2 })
  expect restart_permission(false, roster, each("nobody", "a", "b", "x")) == :refuse(:down)
  expect restart_permission(true, roster, "nobody") == :refuse(:unknown)
  expect restart_permission(true, roster, "y") == :refuse(:pending)
  expect restart_permission(true, roster, "x") == :refuse(:busy)
  expect restart_permission(true, roster, "b") == :refuse(:quorum)
}

test "a probe counts against its own group's quorum, and makes no other group busy" {
  var roster = roster_of([("g", "a b c"), ("h", "x y z")])
  roster.open("a", Ticket { kind: :probe, number: 1 })
  expect restart_permission(true, roster, "b") == :refuse(:quorum)
  expect restart_permission(true, roster, "x") == :grant
}

test "each size of group permits as many restarts as leave a majority" {
  for (size, allowed) in [(1, 0), (2, 0), (3, 1), (4, 1), (5, 2), (6, 2), (7, 3)] {
    var roster = Roster()
    servers = List.filled_by(size, at => "s{at}")
    expect roster.add_group("g", servers)
    for at, server in servers[..allowed] {
      expect restart_permission(true, roster, server) == :grant
      roster.open(server, Ticket { kind: :restart, number: at + 1 })
    }

    expect restart_permission(true, roster, servers[allowed]) == :refuse(:quorum)
  }
}
