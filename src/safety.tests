// Watches the cluster for the harm that must never happen, without using the model (P4, P5, and
// P7 to P13).
import ./cluster { Answer, Progress, Server }
import ./network { Message }
import ./ticket { Ticket }
import ./workload { Mix, Workload }

type Watched {
  cluster: Cluster = Cluster(),
  down_for: Map<Text, Int> = Map(),  // the ticket of each server that's down for a restart
  used: Set<Int> = Set(),            // the tickets that have taken a server down
  roll: WatchedRoll? = none,
  rolls_ended: Int = 0,
  replaced_mid_restart: Int = 0,  // how many servers a roll skipped for that
}

// What has really happened since a roll began. It never looks at the roll's own records.
type WatchedRoll {
  servers: Set<Text>,  // those that weren't skipped
  is_paused: Bool = false,
  first_ticket: Int,
  checks_from: Int,  // the first ticket since the roll began or had to forget its checks
  answered: Set<Text> = Set(),  // those whose answer to such a probe has reached C
  asked: Set<Text> = Set(),  // those that the roll has restarted
  went_down: Set<Text> = Set(),  // for a restart
  came_back: Set<Text> = Set(),
  reported: Set<Text> = Set(),  // those whose `done` closed a restart that opened during the roll
}

// The promises ask for this after a restart's close, a replacement and a tick (P7, P12, P13). R15
// also does after `resume` and C's boot, which is left to the model and the claims.
fn WatchedRoll.forget_checks(edit self, next_ticket: Int) {
  @checks_from = next_ticket
  @answered.clear()
}

// Finds restarts by which servers went down, and not by what the cluster answered.
fn Watched.step(edit self, event: Event) {
  before = copy @cluster.servers
  tickets = @cluster.coordinator.roster.open_tickets()
  reply = @cluster.apply(event) catch _ { return }
  if event is :replace(name) { @check_replacement(name, before, tickets) }
  @follow_roll(event, reply.answer, tickets)
  progress = @cluster.advance_roll()
  for name, was in before {
    now = @cluster.servers[name]
    if now.is_up { _ = @down_for.swap_remove(name) }
    if was.is_up and not now.is_up and event != :crash(:server(name)) {
      expect not @used.has(now.last)
      @used.add(now.last)
      @down_for[name] = now.last
      if edit @roll is some(roll) { roll.went_down.add(name) }
    }

    if now.is_up and edit @roll is some(roll) and roll.went_down.has(name) {
      roll.came_back.add(name)
    }
  }

  @check_tickets()
  @check_progress(progress)
}

// `servers` and `tickets` are as they were before the replacement (P10, P11).
fn Watched.check_replacement(
  self,
  name: Str,
  servers: Map<Text, Server>,
  tickets: [(Text, Ticket)],
) {
  expect @cluster.coordinator.roster.open_tickets()
    == tickets.filter(((holder, _)) => holder != name)
  expect servers.all((other, was) => other == name or @cluster.servers[other] == was)
}

// `tickets` are those that were open before the event.
fn Watched.follow_roll(edit self, event: Event, answer: Answer, tickets: [(Text, Ticket)]) {
  next_ticket = @cluster.coordinator.next
  if event is :roll(groups) {
    members = @cluster.coordinator.roster.members
    listed = members.filter((_, member) => groups.is_empty() or groups.has(member.group))
    @roll = WatchedRoll {
      servers: Set.of(listed.keys()),
      first_ticket: next_ticket,
      checks_from: next_ticket,
    }
  }

  edit roll = @roll else return
  if answer is :closed(number) {
    (name, closed) =
      tickets.first_where(((_, open)) => open.number == number) else panic("not open")
    if closed.kind == :restart {
      roll.forget_checks(next_ticket)
      if number >= roll.first_ticket { roll.reported.add(name) }
    } else if number >= roll.checks_from and @cluster.servers[name].last == number {
      roll.answered.add(name)
    }
  }

  match event {
    :control(:skip(name)) => _ = roll.servers.swap_remove(name)
    :control(:pause) => roll.is_paused = true
    :control(:resume) => roll.is_paused = false
    :control(:halt) => @roll = none
    :tick => roll.forget_checks(next_ticket)
    :replace(name) => {
      roll.forget_checks(next_ticket)
      _ = roll.went_down.swap_remove(name)  // The machine that went down never comes back.
      was_restarting = tickets.any(((holder, open)) => {
        holder == name and open.kind == :restart and open.number >= roll.first_ticket
      })

      if was_restarting and not roll.reported.has(name) and roll.servers.swap_remove(name) {
        @replaced_mid_restart += 1
      }
    }
    else => {}
  }
}

fn Watched.check_progress(edit self, progress: Progress) {
  match progress {
    :rolled(totals) => {
      roll = @roll.take() else panic("there was no roll to end")
      expect roll.came_back.has_all(roll.servers) and totals.finished == roll.servers.size
      @rolls_ended += 1
    }
    :sent(messages) => for message in messages {
      expect @roll?.is_paused == false
      if message.body is :request(Ticket { kind: :restart, .. }) { @check_restart(message.server) }
    }
  }
}

fn Watched.check_restart(edit self, server: Str) {
  edit roll = @roll else panic("there was no roll to restart it")
  expect roll.servers.has(server) and roll.asked.add(server)

  members = @cluster.coordinator.roster.members
  expect members.count((_, member) => member.ticket?.kind == :restart) == 1
  group = members.filter((_, member) => member.group == members[server].group).keys()
  expect 2 * group.count(name => name != server and roll.answered.has(name)) > group.size
}

fn Watched.check_tickets(self) {
  members = @cluster.coordinator.roster.members
  for name, number in @down_for {
    expect members[name].ticket == Ticket { kind: :restart, number }
  }

  restarting = members.values().filter(member => member.ticket?.kind == :restart)
  expect restarting.all(member => member.group == restarting[0].group)
  if restarting.first() is some(first) {
    expect 2 * restarting.size < members.values().count(member => member.group == first.group)
  }
}

// How a server that's down comes back.
type Revival = boot | replace

fn Watched.revive(edit self, name: Str, revival: Revival) {
  match revival {
    :boot => @step(:boot(:server(name)))
    :replace => @step(:replace(name))
  }
}

// Boots C and gives it the commands, and then revives and heals every server.
fn Watched.end_faults(edit self, commands: [Event], revival: Revival) {
  @step(:boot(:coordinator))
  for command in commands { @step(command) }
  for name in @cluster.servers.keys() {
    @revive(name, revival)
    @step(:heal(name))
  }
}

// If the message takes its server down, that comes back at once.
fn Watched.deliver(edit self, message: Message, revival: Revival) {
  @step(:deliver(message.id))
  @revive(message.server, revival)
}

fn Watched.deliver_all(edit self, revival: Revival) {
  while @cluster.network.messages().first() is some(message) { @deliver(message, revival) }
}

// Mends every fault, resends each ticket and delivers everything.
fn Watched.recover(edit self) {
  @end_faults([:tick], :boot)
  @deliver_all(:boot)
}

test "random faults never break the promises, and all tickets close once they end" (seed: u32) {
  var watched = Watched {}, workload = Workload(seed, :plain)
  for _ in 0..400 {
    watched.step(event.parse(workload.next_line(watched.cluster)))
  }

  watched.recover()
  expect watched.cluster.coordinator.roster.members.all((_, member) => member.ticket is none)
}

// Once faults end, only a pause keeps a roll from finishing (P9).
fn Watched.finish_roll(edit self) {
  @recover()
  expect @roll?.is_paused != false
  @step(:control(:resume))
  @recover()
  expect @roll is none and @cluster.coordinator.roll is none
}

fn watch_rolls(seed: u32, mix: Mix) -> Watched {
  var watched = Watched {}, workload = Workload(seed, mix)
  for _ in 0..600 {
    watched.step(event.parse(workload.next_line(watched.cluster)))
  }

  watched
}

test "random faults never break a roll's promises, and it finishes once they end" (seed: u32) {
  var watched = watch_rolls(seed, :rolls)
  watched.finish_roll()
}

test "the random runs get through whole rolls" {
  expect List.filled_by(20, seed => watch_rolls(u32(seed), :rolls).rolls_ended).sum() >= 20
}

test "replacements among the faults break no promise, and the roll still finishes" (seed: u32) {
  var watched = watch_rolls(seed, :everything)
  watched.finish_roll()
}

test "the random runs replace servers as a roll restarts them, and get through whole rolls" {
  runs = List.filled_by(20, seed => watch_rolls(u32(seed), :everything))
  expect runs.sum(run => run.replaced_mid_restart) >= 20 and runs.sum(run => run.rolls_ended) >= 20
}

test "a roll finishes if no server ever boots, and each that's down is replaced" (seed: u32) {
  var watched = watch_rolls(seed, :everything)
  watched.end_faults([:control(:resume), :tick], :replace)
  watched.deliver_all(:replace)
  expect watched.cluster.coordinator.roll is none
  expect watched.cluster.coordinator.roster.open_tickets().is_empty()
}

// A message takes one step to arrive, so a round trip takes two.
test "a roll finishes while ticks keep coming, further apart than a round trip" (seed: u32) {
  var watched = watch_rolls(seed, :everything)
  watched.end_faults([:control(:resume)], :boot)
  for step in 1..=300 {
    if step % 3 == 0 { watched.step(:tick) }
    for message in watched.cluster.network.messages() { watched.deliver(message, :boot) }
  }

  expect watched.cluster.coordinator.roll is none
}

// Tries every sequence of up to `length` events, each one of the `choices` in the state before it.
// Calls `check` on every state, including the first.
fn explore(watched: Watched, length: Int, choices: fn(Cluster) -> List<Event>, check: fn(Watched)) {
  check(watched)
  if length == 0 { return }
  for event in choices(watched.cluster) {
    var after = copy watched
    after.step(event)
    explore(after, length - 1, choices, check)
  }
}

fn faults_and_commands(cluster: Cluster) -> List<Event> {
  var events = events_about(["a", "b"], cluster)
  events.extend([:control(:skip("a")), :control(:skip("b")), :control(:pause), :control(:resume)])
  events
}

fn expect_roll_to_finish(watched: Watched) {
  var finished = copy watched
  finished.finish_roll()
}

test "no two faults or commands in a row, at any point in a roll, break its promises" {
  set_time_limit(120s)
  var watched = Watched {}
  watched.step(:group("g", each(["a", "b", "c"], ["c", "a", "d", "b", "e"])))
  watched.step(:roll([]))
  while watched.cluster.network.messages().first() is some(message) {
    explore(watched, 2, faults_and_commands, expect_roll_to_finish)
    watched.deliver(message, :boot)
  }

  expect watched.rolls_ended == 1
}

// These all concern server a.
fn repeats_delays_and_crashes(cluster: Cluster) -> List<Event> {
  var events: List<Event> = [:restart("a"), :probe("a"), :tick]
  events.push(if cluster.servers["a"].is_up { :crash(:server("a")) } else { :boot(:server("a")) })
  for message in cluster.network.messages() {
    events.extend([:deliver(message.id), :duplicate(message.id)])
  }

  events
}

test "no short order of repeats, delays and crashes breaks the promises" {
  var watched = Watched {}
  watched.step(:group("g", ["a", "b", "c"]))
  watched.step(:restart("a"))
  explore(watched, 6, repeats_delays_and_crashes, _ => {})
}

// A small world, whose limits leave it finitely many states. Events only name the `active` servers.
data World { active: List<Text>, max_tickets: Int, max_in_flight: Int }

fn events_about(servers: [Text], cluster: Cluster) -> List<Event> {
  var events: List<Event> = [:tick, :crash(:coordinator), :boot(:coordinator)]
  for name in servers {
    events.extend([:restart(name), :probe(name), :cut(name), :heal(name)])
    events.extend([:crash(:server(name)), :boot(:server(name)), :replace(name)])
  }

  for message in cluster.network.messages() {
    events.extend([:deliver(message.id), :duplicate(message.id), :drop(message.id)])
  }

  events
}

fn World.allows(self, cluster: Cluster) -> Bool {
  cluster.coordinator.next <= @max_tickets + 1 and cluster.network.messages().size <= @max_in_flight
}

// States that differ only in their messages' ids get the same key, since any can be delivered next.
fn World.key(self, watched: Watched) -> Text {
  cluster = watched.cluster
  var key = "{cluster.coordinator.is_up} {cluster.coordinator.next} {watched.used.keys().sorted()}"
  for name in @active {
    key.add(" {cluster.servers[name]} {watched.down_for.has(name)}")
    if cluster.coordinator.roster.members[name].ticket is some(open) { key.add(" {open}") }
  }

  key + "{cluster.network.messages().map(message => "{message.server} {message.body}").sorted()}"
}

// Tries every event in every state that a run of any length can reach within the world's limits.
// From each, all tickets have to close once the faults end. Returns the most servers that were down
// for a restart at once.
fn World.search(self) -> Int {
  var start = Watched {}
  start.step(:group("g", ["a", "b", "c", "d", "e"]))
  start.step(:group("h", ["x", "y", "z"]))

  var seen = Set.of([@key(start)]), waiting: List<Watched> = [start], most_down = 0
  while waiting.pop() is some(watched) {
    most_down = max(most_down, watched.down_for.size)
    for event in events_about(@active, watched.cluster) {
      var after = copy watched
      after.step(event)
      if @allows(after.cluster) and seen.add(@key(after)) { waiting.push(after) }
    }

    var recovered = copy watched
    recovered.recover()
    expect recovered.cluster.coordinator.roster.members.all((_, member) => member.ticket is none)
  }

  most_down
}

test "no run of faults breaks the promises for one server" {
  set_time_limit(120s)
  expect World { active: ["a"], max_tickets: 3, max_in_flight: 3 }.search() == 1
}

test "no run of faults breaks the promises for two servers of one group" {
  set_time_limit(120s)
  expect World { active: ["a", "b"], max_tickets: 2, max_in_flight: 2 }.search() == 2
}

test "no run of faults breaks the promises for servers of two groups" {
  set_time_limit(120s)
  expect World { active: ["a", "x"], max_tickets: 2, max_in_flight: 2 }.search() == 1
}
