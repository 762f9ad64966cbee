// A roll's servers, in the order that it takes them, and how far each has got (R15).
//
// `entries` is the whole truth. The other fields only save searching it, so that the roll's steps
// cost little however many groups there are, and however large.
import sorted { SortedMap }

pub type Stage = waiting | restarting | finished | skipped

// A server is pending while it has an open ticket. Otherwise it has answered if it's checked.
pub type Contact = unchecked | pending | answered

// The places from `start` up to `end`, which hold one group.
pub data Span { start: Int, end: Int }

pub data Entry { group: Span, stage: Stage, contact: Contact }

type Places = SortedMap<Int, ()>

pub type Lineup {
  // By server name. A server's position in the map is its place in the roll.
  pub readonly entries: Map<Text, Entry> = Map(),
  pub readonly finished: Int = 0,
  pub readonly skipped: Int = 0,
  indexes: Indexes = Indexes {},
}

type Indexes {
  waiting: Places = SortedMap.new(),
  ready: Places = SortedMap.new(),  // waiting, and not pending
  unchecked: Places = SortedMap.new(),
  pending: Places = SortedMap.new(),
  answered: Places = SortedMap.new(),
}

fn Indexes.file(edit self, place: Int, entry: Entry) {
  mark(edit @waiting, place, entry.stage == :waiting)
  mark(edit @ready, place, entry.stage == :waiting and entry.contact != :pending)
  mark(edit @unchecked, place, entry.contact == :unchecked)
  mark(edit @pending, place, entry.contact == :pending)
  mark(edit @answered, place, entry.contact == :answered)
}

fn mark(edit places: Places, place: Int, belongs: Bool) {
  _ = if belongs { places.put(place, ()) } else { places.remove(place) }
}

pub fn Lineup.new() -> Lineup { Lineup {} }

// Adds a group's servers, all waiting and none checked.
pub fn Lineup.add_group(edit self, servers: [Text], has_ticket: fn(Str) -> Bool) {
  group = Span { start: @entries.size, end: @entries.size + servers.size }
  for server in servers {
    contact: Contact = if has_ticket(server) { :pending } else { :unchecked }
    entry = Entry { group, stage: :waiting, contact }
    @indexes.file(@entries.size, entry)
    @entries[server] = entry
  }
}

// How many servers are neither finished nor skipped.
pub fn Lineup.left(self) -> Int { @entries.size - @finished - @skipped }

// Returns none if the server isn't in the roll.
pub fn Lineup.stage_of(self, server: Str) -> Stage? { @entries.get(server)?.stage }

pub fn Lineup.set_stage(edit self, server: Str, stage: Stage) {
  require @stage_of(server) is some(:waiting | :restarting)

  place = @entries.position(server) else never
  @entries.value_at(place).stage = stage
  @indexes.file(place, @entries.value_at(place))
  if stage == :finished { @finished += 1 }
  if stage == :skipped { @skipped += 1 }
}

// Does nothing if the server isn't in the roll.
pub fn Lineup.set_contact(edit self, server: Str, contact: Contact) {
  place = @entries.position(server) else return
  @entries.value_at(place).contact = contact
  @indexes.file(place, @entries.value_at(place))
}

// Makes every server that has answered unchecked again.
pub fn Lineup.forget_answers(edit self) {
  while @indexes.answered.first()?.key is some(place) {
    @set_contact(@entries.key_at(place), :unchecked)
  }
}

// Returns the current group's unchecked members that have no ticket, in listed order.
pub fn Lineup.to_probe(self) -> List<Text> { @in_current_group(@indexes.unchecked) }

// Returns the current group's members that have an open ticket, in listed order.
pub fn Lineup.awaited(self) -> List<Text> { @in_current_group(@indexes.pending) }

// Returns the current group's first waiting server that has no ticket.
pub fn Lineup.to_restart(self) -> Text? {
  place = (try @indexes.ready.first()).key
  if place < (try @current_group()).end { @entries.key_at(place) } else { none }
}

fn Lineup.current_group(self) -> Span? {
  @entries.value_at((try @indexes.waiting.first()).key).group
}

fn Lineup.in_current_group(self, places: Places) -> List<Text> {
  group = @current_group() else return []
  places.iter().at_least(group.start).less_than(group.end).map((place, _) => @entries.key_at(place))
}
