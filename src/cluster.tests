fn after(lines: [Str]) -> Cluster {
  var cluster = Cluster()
  for line in lines { _ = cluster.apply(event.parse(line)) }
  cluster
}

fn Cluster.answer_to(edit self, line: Str) -> Answer { @apply(event.parse(line)).answer }

test "a restart goes down, boots and reports that it's done" {
  var cluster = after(["group g a b c", "restart a"])
  expect cluster.apply(:deliver(1)) == Reply { answer: :received(:restarting, 1) }
  expect cluster.servers["a"] == Server { is_up: false, last: 1 }
  expect cluster.apply(:boot(:server("a")))
    == Reply { answer: :up, sent: [Message { id: 2, server: "a", body: :done(1) }] }
  expect cluster.apply(:deliver(2)) == Reply { answer: :closed(1) }
}

test "a cut holds a message in either direction, even for a recipient that's down" {
  var cluster = after(["group g a", "probe a", "tick", "deliver m1", "crash C", "crash a", "cut a"])
  line = each("deliver m2", "deliver m3")
  expect cluster.answer_to(line) == :held
  expect cluster.answer_to("heal a") == :ok
  expect cluster.answer_to(line) == :lost
  expect cluster.answer_to(line) fails :unknown
}

test "copy and drop ignore cuts" {
  var cluster = after(["group g a", "probe a", "cut a", "copy m1", "drop m1"])
  expect cluster.network.messages().map(message => message.id) == [2]
  expect cluster.answer_to(each("copy m1", "drop m1")) fails :unknown
}

test "the coordinator doesn't see a crash that nobody has probed" {
  var cluster = after(["group g a b c", "crash b", "cut c"])
  expect cluster.answer_to("restart a") == :opened(Ticket { kind: :restart, number: 1 })
}

test "a server can't crash, boot, be cut or heal twice" {
  var cluster = after(["group g a b", "crash a", "cut a"])
  expect cluster.answer_to("crash a") fails :down
  expect cluster.answer_to("cut a") fails :cut
  expect cluster.answer_to("boot b") fails :up
  expect cluster.answer_to("heal b") fails :whole
  expect cluster.answer_to("{each("crash", "boot", "cut", "heal")} g") fails :unknown
}
