// A roll's servers, in the order that it takes them, and how far each has got (R15).
//
// `entries` is the whole truth. The other fields only save searching it, so that the roll's steps
// cost little however many groups there are, and however large.
import sorted { SortedMap }
import ./roster { Roster, ticket_in }

pub type Stage = waiting | restarting | finished | skipped

// A server is pending while it has an open ticket. Otherwise it has answered if it's checked.
pub type Contact = unchecked | pending | answered

// The places from `start` up to `end`, which hold one group.
pub data Span { start: Int, end: Int }

pub data Entry { group: Span, stage: Stage, contact: Contact }

type Places = SortedMap<Int, ()>

pub type Lineup {
  // By server name. A server's position in the map is its place in the roll.
  pub readonly entries: Map<Text, Entry> = Map(),
  pub readonly finished: Int = 0,
  pub readonly skipped: Int = 0,
  indexes: Indexes = Indexes {},
}
  claim @finished == count_in(@entries, :finished) and @skipped == count_in(@entries, :skipped)
  claim are_grouped(@entries) and @indexes.describe(@entries)

pub spec fn count_in(entries: Map<Text, Entry>, stage: Stage) -> Int {
  entries.values().count(entry => entry.stage == stage)
}

// Each server is in its group's span, which holds no others.
spec fn are_grouped(entries: Map<Text, Entry>) -> Bool {
  every place in 0..entries.size {
    group = entries.value_at(place).group
    0 <= group.start <= place < group.end <= entries.size
      and every other in group.start..group.end { entries.value_at(other).group == group }
  }
}

spec fn entry_at(entries: Map<Text, Entry>, place: Int) -> Entry? {
  if 0 <= place < entries.size { entries.value_at(place) } else { none }
}

type Indexes {
  waiting: Places = SortedMap.new(),
  ready: Places = SortedMap.new(),  // waiting, and not pending
  unchecked: Places = SortedMap.new(),
  pending: Places = SortedMap.new(),
  answered: Places = SortedMap.new(),
}
  claim @waiting.is_valid() and @ready.is_valid()
  claim @unchecked.is_valid() and @pending.is_valid() and @answered.is_valid()

spec fn holds(places: Places, place: Int) -> Bool { places.value_of(place) is not none }

// The place is in just the indexes that its entry belongs in, and in none if it has no entry.
spec fn Indexes.describe_place(self, place: Int, entry: Entry?) -> Bool {
  holds(@waiting, place) == (entry?.stage == :waiting)
    and holds(@ready, place) == (entry?.stage == :waiting and entry?.contact != :pending)
    and holds(@unchecked, place) == (entry?.contact == :unchecked)
    and holds(@pending, place) == (entry?.contact == :pending)
    and holds(@answered, place) == (entry?.contact == :answered)
}

spec fn Indexes.describe(self, entries: Map<Text, Entry>) -> Bool {
  every place: Int { @describe_place(place, entry_at(entries, place)) }
}

fn Indexes.with_contact(self, contact: Contact) -> read Places {
  match contact {
    :unchecked => @unchecked
    :pending => @pending
    :answered => @answered
  }
}

// Puts the place in the indexes that its entry belongs in, and takes it out of the others.
fn Indexes.update(edit self, place: Int, entry: Entry) {
  mark(edit @waiting, place, entry.stage == :waiting)
  mark(edit @ready, place, entry.stage == :waiting and entry.contact != :pending)
  mark(edit @unchecked, place, entry.contact == :unchecked)
  mark(edit @pending, place, entry.contact == :pending)
  mark(edit @answered, place, entry.contact == :answered)
}

fn mark(edit places: Places, place: Int, belongs: Bool) {
  proved require places.is_valid()
  claim places.is_valid() and every other: Int {
    holds(places, other) == if other == place { belongs } else { holds(old places, other) }
  }

  _ = if belongs { places.put(place, ()) } else { places.remove(place) }
}

pub fn Lineup.new() -> Lineup {
  claim result.entries.is_empty()

  Lineup {}
}

// Adds a group's servers, all waiting and none checked.
pub fn Lineup.add_group(edit self, servers: [Text], roster: Roster) {
  proved require servers.all_distinct(server => server)
  proved require every server in servers { roster.members.has(server) and not @entries.has(server) }
  claim @entries.size == old @entries.size + servers.size
  claim every name: Text {
    @entries.get(name)
      == if servers.has(name) {
        newcomer(Span { start: old @entries.size, end: @entries.size }, roster, name)
      } else {
        (old @entries).get(name)
      }
  }

  group = Span { start: @entries.size, end: @entries.size + servers.size }
  for at, server in servers {
    invariant @entries.size == group.start + at and @indexes.describe(@entries)
    invariant count_in(@entries, :finished) == @finished
      and count_in(@entries, :skipped) == @skipped
    invariant every place in 0..group.start {
      @entries.value_at(place) == (old @entries).value_at(place)
    }

    invariant every place in group.start..@entries.size { @entries.value_at(place).group == group }
    invariant every name: Text {
      @entries.get(name)
        == if servers[..at].has(name) {
          newcomer(group, roster, name)
        } else {
          (old @entries).get(name)
        }
    }

    contact: Contact = if roster.members[server].ticket is none { :unchecked } else { :pending }
    entry = Entry { group, stage: :waiting, contact }
    @indexes.update(@entries.size, entry)
    @entries[server] = entry
  }
}

pub spec fn newcomer(group: Span, roster: Roster, name: Str) -> Entry {
  contact: Contact = if ticket_in(roster.members, name) is none { :unchecked } else { :pending }
  Entry { group, stage: :waiting, contact }
}

// How many servers are neither finished nor skipped.
pub fn Lineup.left(self) -> Int {
  claim result == count_in(@entries, :waiting) + count_in(@entries, :restarting)

  @entries.size - @finished - @skipped
}

// Returns none if the server isn't in the roll.
pub fn Lineup.stage_of(self, server: Str) -> Stage? { @entries.get(server)?.stage }

pub fn Lineup.set_stage(edit self, server: Str, stage: Stage) {
  require @stage_of(server) is some(:waiting | :restarting)
  claim every name: Text {
    @entries.get(name) == (old @entries).get(name).map(entry => {
      if name == server { Entry { ..entry, stage } } else { entry }
    })
  }

  place = @entries.position(server) else never
  @entries.value_at(place).stage = stage
  @indexes.update(place, @entries.value_at(place))
  if stage == :finished { @finished += 1 }
  if stage == :skipped { @skipped += 1 }
}

// Does nothing if the server isn't in the roll.
pub fn Lineup.set_contact(edit self, server: Str, contact: Contact) {
  claim every name: Text {
    @entries.get(name) == (old @entries).get(name).map(entry => {
      if name == server { Entry { ..entry, contact } } else { entry }
    })
  }

  place = @entries.position(server) else return
  @entries.value_at(place).contact = contact
  @indexes.update(place, @entries.value_at(place))
}

// The lineup's part of `Roll.forget_checks`. Every server that has answered is unchecked again.
pub fn Lineup.forget_checks(edit self) {
  claim every name: Text { @entries.get(name) == forgotten((old @entries).get(name)) }

  while @indexes.answered.first()?.key is some(place) {
    invariant every name: Text {
      forgotten(@entries.get(name)) == forgotten((old @entries).get(name))
    }

    @set_contact(@entries.key_at(place), :unchecked)
  }
}

pub spec fn forgotten(entry: Entry?) -> Entry? {
  was = try entry
  if was.contact == :answered { Entry { ..was, contact: :unchecked } } else { was }
}

// The first group with a waiting server (R15).
pub spec fn Lineup.is_current(self, group: Span) -> Bool {
  any _, entry in @entries { entry.stage == :waiting and entry.group == group }
    and every _, entry in @entries {
      if entry.stage == :waiting { entry.group == group or entry.group.start >= group.end }
    }
}

pub fn Lineup.current_group(self) -> Span? {
  claim if result is some(group) {
    @is_current(group)
  } else {
    every _, entry in @entries { entry.stage != :waiting }
  }

  @entries.value_at((try @indexes.waiting.first()).key).group
}

// Returns those of a group's members that have this contact, in listed order.
pub fn Lineup.members_with(self, group: Span, contact: Contact) -> List<Text> {
  proved require any _, entry in @entries { entry.group == group }
  claim result.all_distinct(server => server)
  claim every name: Text {
    result.has(name)
      == (@entries.get(name) is some(entry) and entry.group == group and entry.contact == contact)
  }

  places_in(@indexes.with_contact(contact), group).map(place => @entries.key_at(place))
}

// How many of a group's members have this contact.
pub fn Lineup.count_with(self, group: Span, contact: Contact) -> Int {
  @indexes.with_contact(contact).iter().at_least(group.start).less_than(group.end).count()
}

// How many servers have answered, in all groups.
pub fn Lineup.answered_count(self) -> Int { @indexes.answered.size }

fn places_in(places: Places, span: Span) -> List<Int> {
  proved require places.is_valid()
  claim every i in 1..result.size { result[i - 1] < result[i] }
  claim result.all_distinct(place => place)
  claim every place: Int {
    result.has(place) == (span.start <= place < span.end and holds(places, place))
  }

  places.iter().at_least(span.start).less_than(span.end).map((place, _) => place)
}

// Returns the first waiting server that has no ticket, if it's in this group.
pub fn Lineup.first_ready(self, group: Span) -> Text? {
  claim if result is some(name) {
    @entries.get(name) is some(entry)
      and entry.group == group
      and entry.stage == :waiting
      and entry.contact != :pending
  }

  claim if result is none and @is_current(group) {
    every _, entry in @entries {
      if entry.group == group and entry.stage == :waiting { entry.contact == :pending }
    }
  }

  place = (try @indexes.ready.first()).key
  if @entries.value_at(place).group == group { @entries.key_at(place) } else { none }
}
