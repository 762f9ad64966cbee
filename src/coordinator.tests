fn with_two_groups() -> Coordinator {
  var coordinator = Coordinator()
  coordinator.add_group("g", ["a", "b", "c"])
  coordinator.add_group("h", ["x", "y", "z"])
  coordinator
}

test "another group waits until the restart is done" {
  var coordinator = with_two_groups()
  expect coordinator.open_ticket("a", :restart) == Ticket { kind: :restart, number: 1 }
  expect coordinator.open_ticket("x", :restart) fails :busy
  expect coordinator.receive_done("a", 1)
  expect coordinator.open_ticket("x", :restart) == Ticket { kind: :restart, number: 2 }
}

test "a probe ignores busy and quorum" {
  var coordinator = with_two_groups()
  _ = coordinator.open_ticket("a", :restart)
  expect coordinator.open_ticket("b", :probe).number == 2
  expect coordinator.open_ticket("x", :probe).number == 3
  expect coordinator.open_ticket("a", :probe) fails :pending
  expect coordinator.open_ticket("nobody", :probe) fails :unknown
}

test "a coordinator that's down refuses everything, and forgets nothing" {
  var coordinator = with_two_groups()
  opened = coordinator.open_ticket("a", :restart)
  expect coordinator.boot() fails :up
  coordinator.crash()
  expect coordinator.crash() fails :down
  expect coordinator.add_group("g", ["a"]) fails :down
  expect coordinator.open_ticket("nobody", each(Kind.all)) fails :down
  expect coordinator.tick() fails :down

  coordinator.boot()
  expect coordinator.add_group("g", ["a"]) fails :exists
  expect coordinator.tickets_to_resend() == [("a", opened)]
  expect coordinator.next == 2
}
