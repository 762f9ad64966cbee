// Watches the cluster for the harm that must never happen, without using the model (P4, P5).
import ./ticket { Ticket }
import ./workload { Workload }

type Watched {
  cluster: Cluster = Cluster(),
  down_for: Map<Text, Int> = Map(),  // the ticket of each server that's down for a restart
  used: Set<Int> = Set(),            // the tickets that have taken a server down
}

// Finds restarts by which servers went down, and not by what the cluster answered.
fn Watched.step(edit self, next: Event) {
  before = copy @cluster.servers
  _ = @cluster.apply(next) catch _ { return }
  for name, was in before {
    now = @cluster.servers[name]
    if now.is_up { _ = @down_for.swap_remove(name) }
    if was.is_up and not now.is_up and next != :crash(:server(name)) {
      expect not @used.has(now.last)
      @used.add(now.last)
      @down_for[name] = now.last
    }
  }

  @check_tickets()
}

fn Watched.check_tickets(self) {
  members = @cluster.coordinator.roster.members
  for name, number in @down_for {
    expect members[name].ticket == Ticket { kind: :restart, number }
  }

  restarting = members.values().filter(member => member.ticket?.kind == :restart)
  expect restarting.all(member => member.group == restarting[0].group)
  if restarting.first() is some(first) {
    expect 2 * restarting.size < members.values().count(member => member.group == first.group)
  }
}

// Mends every fault, resends each ticket and delivers everything.
fn Watched.recover(edit self) {
  names = @cluster.servers.keys()
  @step(:boot(:coordinator))
  @step(:tick)
  for name in names {
    @step(:heal(name))
    @step(:boot(:server(name)))
  }

  while @cluster.network.messages().first() is some(message) {
    @step(:deliver(message.id))
    @step(:boot(:server(message.server)))
  }
}

test "random faults never break the promises, and all tickets close once they end" (seed: u32) {
  var watched = Watched {}, workload = Workload(seed)
  for _ in 0..400 {
    watched.step(event.parse(workload.next_line(watched.cluster)))
  }

  watched.recover()
  expect watched.cluster.coordinator.roster.members.all((_, member) => member.ticket is none)
}

// Tries every order of the events that concern one server, up to the given length.
fn explore(watched: Watched, length: Int) {
  if length == 0 { return }
  var events: List<Event> = [:restart("a"), :probe("a"), :tick]
  events.push(
    if watched.cluster.servers["a"].is_up { :crash(:server("a")) } else { :boot(:server("a")) }
  )
  for message in watched.cluster.network.messages() {
    events.extend([:deliver(message.id), :duplicate(message.id)])
  }

  for next in events {
    var after = copy watched
    after.step(next)
    explore(after, length - 1)
  }
}

test "no short order of repeats, delays and crashes breaks the promises" {
  var watched = Watched {}
  watched.step(:group("g", ["a", "b", "c"]))
  watched.step(:restart("a"))
  explore(watched, 6)
}

// A small world, whose limits leave it finitely many states. Events only name the `active` servers.
data World { active: List<Text>, max_tickets: Int, max_in_flight: Int }

fn World.events(self, cluster: Cluster) -> List<Event> {
  var events: List<Event> = [:tick, :crash(:coordinator), :boot(:coordinator)]
  for name in @active {
    events.extend([:restart(name), :probe(name), :cut(name), :heal(name)])
    events.extend([:crash(:server(name)), :boot(:server(name))])
  }

  for message in cluster.network.messages() {
    events.extend([:deliver(message.id), :duplicate(message.id), :drop(message.id)])
  }

  events
}

fn World.allows(self, cluster: Cluster) -> Bool {
  cluster.coordinator.next <= @max_tickets + 1 and cluster.network.messages().size <= @max_in_flight
}

// States that differ only in their messages' ids get the same key, since any can be delivered next.
fn World.key(self, watched: Watched) -> Text {
  cluster = watched.cluster
  var key = "{cluster.coordinator.is_up} {cluster.coordinator.next} {watched.used.keys().sorted()}"
  for name in @active {
    key.add(" {cluster.servers[name]} {watched.down_for.has(name)}")
    if cluster.coordinator.roster.members[name].ticket is some(open) { key.add(" {open}") }
  }

  key + "{cluster.network.messages().map(message => "{message.server} {message.body}").sorted()}"
}

// Tries every event in every state that a run of any length can reach within the world's limits.
// From each, all tickets have to close once the faults end. Returns the most servers that were down
// for a restart at once.
fn World.search(self) -> Int {
  var start = Watched {}
  start.step(:group("g", ["a", "b", "c", "d", "e"]))
  start.step(:group("h", ["x", "y", "z"]))

  var seen = Set.of([@key(start)]), waiting: List<Watched> = [start], most_down = 0
  while waiting.pop() is some(watched) {
    most_down = max(most_down, watched.down_for.size)
    for next in @events(watched.cluster) {
      var after = copy watched
      after.step(next)
      if @allows(after.cluster) and seen.add(@key(after)) { waiting.push(after) }
    }

    var recovered = copy watched
    recovered.recover()
    expect recovered.cluster.coordinator.roster.members.all((_, member) => member.ticket is none)
  }

  most_down
}

test "no run of faults breaks the promises for one server" {
  set_time_limit(120s)
  expect World { active: ["a"], max_tickets: 3, max_in_flight: 3 }.search() == 1
}

test "no run of faults breaks the promises for two servers of one group" {
  set_time_limit(120s)
  expect World { active: ["a", "b"], max_tickets: 2, max_in_flight: 2 }.search() == 2
}

test "no run of faults breaks the promises for servers of two groups" {
  set_time_limit(120s)
  expect World { active: ["a", "x"], max_tickets: 2, max_in_flight: 2 }.search() == 1
}
