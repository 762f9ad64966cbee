// Watches the cluster for the harm that must never happen, without using the model (P4, P5).
import ./ticket { Ticket }
import ./workload { Workload }

type Watched {
  cluster: Cluster = Cluster(),
  down_for: Map<Text, Int> = Map(),  // the ticket of each server that's down for a restart
  used: Set<Int> = Set(),            // the tickets that have taken a server down
}

// Finds restarts by which servers went down, and not by what the cluster answered.
fn Watched.step(edit self, next: Event) {
  before = copy @cluster.servers
  _ = @cluster.apply(next) catch _ { return }
  for name, was in before {
    now = @cluster.servers[name]
    if now.is_up { _ = @down_for.swap_remove(name) }
    if was.is_up and not now.is_up and next is not :crash(_) {
      expect not @used.has(now.last)
      @used.add(now.last)
      @down_for[name] = now.last
    }
  }

  @check_tickets()
}

fn Watched.check_tickets(self) {
  members = @cluster.coordinator.roster.members
  for name, number in @down_for {
    expect members[name].ticket == Ticket { kind: :restart, number }
  }

  restarting = members.values().filter(member => member.ticket?.kind == :restart)
  expect restarting.all(member => member.group == restarting[0].group)
  if restarting.first() is some(first) {
    expect 2 * restarting.size < members.values().count(member => member.group == first.group)
  }
}

// Mends every fault, resends each ticket and delivers everything.
fn Watched.recover(edit self) {
  names = @cluster.servers.keys()
  @step(:boot(:coordinator))
  @step(:tick)
  for name in names {
    @step(:heal(name))
    @step(:boot(:server(name)))
  }

  while @cluster.network.messages().first() is some(message) {
    @step(:deliver(message.id))
    @step(:boot(:server(message.server)))
  }
}

test "random faults never break the promises, and all tickets close once they end" (seed: u32) {
  var watched = Watched {}, workload = Workload(seed)
  for _ in 0..400 {
    watched.step(event.parse(workload.next_line(watched.cluster)))
  }

  watched.recover()
  expect watched.cluster.coordinator.roster.members.all((_, member) => member.ticket is none)
}

// Tries every order of the events that concern one server, up to the given length.
fn explore(watched: Watched, length: Int) {
  if length == 0 { return }
  var events: List<Event> = [:restart("a"), :probe("a"), :tick]
  events.push(
    if watched.cluster.servers["a"].is_up { :crash(:server("a")) } else { :boot(:server("a")) }
  )
  for message in watched.cluster.network.messages() {
    events.extend([:deliver(message.id), :duplicate(message.id)])
  }

  for next in events {
    var after = copy watched
    after.step(next)
    explore(after, length - 1)
  }
}

test "no short order of repeats, delays and crashes breaks the promises" {
  var watched = Watched {}
  watched.step(:group("g", ["a", "b", "c"]))
  watched.step(:restart("a"))
  explore(watched, 6)
}
