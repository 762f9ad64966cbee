fn after(lines: [Str]) -> Cluster {
  var cluster = Cluster()
  for line in lines { _ = cluster.apply(event.parse(line)) }
  cluster
}

fn Cluster.answer_to(edit self, line: Str) -> Answer { @apply(event.parse(line)).answer }

test "a restart goes down, boots and reports that it's done" {
  var cluster = after(["group g a b c", "restart a"])
  expect cluster.apply(:deliver(1)) == Reply { answer: :received(:restarting, 1) }
  expect cluster.servers["a"] == Server { is_up: false, last: 1 }
  expect cluster.apply(:boot(:server("a")))
    == Reply { answer: :up, sent: [Message { id: 2, server: "a", body: :done(1) }] }
  expect cluster.apply(:deliver(2)) == Reply { answer: :closed(1) }
}

test "a cut holds a message in either direction, even for a recipient that's down" {
  var cluster = after(["group g a", "probe a", "tick", "deliver m1", "crash C", "crash a", "cut a"])
  line = each("deliver m2", "deliver m3")
  expect cluster.answer_to(line) == :held
  expect cluster.answer_to("heal a") == :ok
  expect cluster.answer_to(line) == :lost
  expect cluster.answer_to(line) fails :unknown
}

test "copy and drop ignore cuts" {
  var cluster = after(["group g a", "probe a", "cut a", "copy m1", "drop m1"])
  expect cluster.network.messages().map(message => message.id) == [2]
  expect cluster.answer_to(each("copy m1", "drop m1")) fails :unknown
}

test "the coordinator doesn't see a crash that nobody has probed" {
  var cluster = after(["group g a b c", "crash b", "cut c"])
  expect cluster.answer_to("restart a") == :opened(Ticket { kind: :restart, number: 1 })
}

test "a server can't crash, boot, be cut or heal twice" {
  var cluster = after(["group g a b", "crash a", "cut a"])
  expect cluster.answer_to("crash a") fails :down
  expect cluster.answer_to("cut a") fails :cut
  expect cluster.answer_to("boot b") fails :up
  expect cluster.answer_to("heal b") fails :whole
  expect cluster.answer_to("{each("crash", "boot", "cut", "heal")} g") fails :unknown
}

test "a restart that the dead machine never got doesn't take its replacement down" {
  var cluster = after(["group g a b c", "restart a", "crash a", "replace a", "restart b"])
  expect cluster.answer_to("deliver m1") == :received(:repeated, 1)
  expect cluster.servers["a"] == Server { last: 1 }
  expect cluster.answer_to("deliver m3") == :stale_done
}

test "nor does a copy of one that it obeyed, whether or not that ticket had closed" {
  var cluster = after(["group g a b c", "restart a", "copy m1", "deliver m1"])
  if each(false, true) {
    for line in ["boot a", "deliver m3", "crash a"] { _ = cluster.answer_to(line) }
  }

  expect cluster.answer_to("replace a") == :ok
  expect cluster.answer_to("deliver m2") == :received(:repeated, 1)
  expect cluster.servers["a"] == Server { last: 1 }
}

test "the dead machine's done doesn't close its replacement's ticket" {
  var cluster = after(["group g a b c", "probe a", "deliver m1", "crash a", "replace a", "probe a"])
  expect cluster.answer_to("deliver m2") == :stale_done
  expect cluster.answer_to("restart a") fails :pending
}

test "a replacement is linked, and a probe that never arrived leaves its last at 0" {
  var cluster = after(["group g a b c", "cut a", "crash a", "probe a", "replace a"])
  expect cluster.servers["a"] == Server { is_up: true, is_cut: false, last: 0 }

  // The late probe is answered, and the next restart still takes the server down.
  expect cluster.answer_to("restart a") == :opened(Ticket { kind: :restart, number: 2 })
  expect cluster.answer_to("deliver m1") == :received(:alive, 1)
  expect cluster.answer_to("deliver m3") == :stale_done
  expect cluster.answer_to("deliver m2") == :received(:restarting, 2)
}
