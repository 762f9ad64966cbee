// A roll, in which C restarts the servers of some groups by itself, one at a time (R14, R15).
import ./lineup { Contact, Entry, Lineup, Stage, forgotten }
import ./refusal { Refusal }
import ./roster { Member, Roster, size_of }
import ./ticket { Number, Ticket }

// A smaller group never permits a restart (R3).
const min_group_size = 3

pub type Roll {
  pub readonly lineup: Lineup,
  pub readonly is_paused: Bool = false,
  pub readonly checks_from: Number,  // a probe with a lower number is too old to check its server
}

pub spec fn matches_roster(entries: Map<Text, Entry>, members: Map<Text, Member>) -> Bool {
  has_whole_groups(entries, members) and knows_tickets(entries, members)
}

// The roll's groups are some of the roster's, and each has three or more servers.
pub spec fn has_whole_groups(entries: Map<Text, Entry>, members: Map<Text, Member>) -> Bool {
  every name, entry in entries {
    members.get(name) is some(member)
      and size_of(members, member.group) >= 3
      and every other: Text {
        (members.get(other)?.group == member.group) == (entries.get(other)?.group == entry.group)
      }
  }
}

// A server is pending just while it has a ticket, which is a restart if it's restarting.
pub spec fn knows_tickets(entries: Map<Text, Entry>, members: Map<Text, Member>) -> Bool {
  every name, entry in entries {
    members.get(name) is some(member)
      and (entry.contact == :pending) == (member.ticket is not none)
      and if entry.stage == :restarting { member.ticket?.kind == :restart }
  }
}

// R14's refusals of a list of groups, in the spec's own terms.
pub spec fn by_rule_14(members: Map<Text, Member>, groups: [Text]) -> Refusal? {
  if any group in groups { size_of(members, group) == 0 } { return :unknown }
  if not groups.all_distinct(group => group) { return :exists }
  if any group in groups { size_of(members, group) < 3 } { :quorum } else { none }
}

// The entries are just these groups' servers, all waiting and none checked.
pub spec fn has_just_begun(
  entries: Map<Text, Entry>,
  members: Map<Text, Member>,
  groups: [Text],
) -> Bool {
  every name: Text {
    entries.has(name) == (members.get(name) is some(member) and groups.has(member.group))
  } and every _, entry in entries { entry.stage == :waiting and entry.contact != :answered }
}

// How many servers these groups have.
pub spec fn servers_in(members: Map<Text, Member>, groups: [Text]) -> Int {
  members.values().count(member => groups.has(member.group))
}

// Fails with a Refusal if these groups can't be rolled. `next` is C's next ticket number.
pub fn Roll.new(roster: Roster, groups: [Text], next: Number) -> Roll {
  claim if by_rule_14(roster.members, groups) is some(reason) {
    fails Refusal(given) and given == reason
  } else {
    succeeds
  }

  claim if succeeds {
    not result.is_paused
      and result.checks_from == next
      and result.lineup.entries.size == servers_in(roster.members, groups)
      and has_just_begun(result.lineup.entries, roster.members, groups)
      and matches_roster(result.lineup.entries, roster.members)
  }

  if groups.any(group => roster.group_size(group) == 0) { fail Refusal.unknown }
  if Set.of(groups).size < groups.size { fail Refusal.exists }
  if groups.any(group => roster.group_size(group) < min_group_size) { fail Refusal.quorum }

  var lineup = Lineup()
  for at, group in groups {
    invariant lineup.entries.size == servers_in(roster.members, groups[..at])
    invariant has_just_begun(lineup.entries, roster.members, groups[..at])
    invariant matches_roster(lineup.entries, roster.members)

    lineup.add_group(roster.servers_of(group), roster)
  }

  Roll { lineup, checks_from: next }
}

pub fn Roll.skip(edit self, server: Str) {
  if @lineup.stage_of(server) != :waiting { fail Refusal.unknown }
  @lineup.set_stage(server, :skipped)
}

pub fn Roll.pause(edit self) {
  if @is_paused { fail Refusal.paused }
  @is_paused = true
}

pub fn Roll.resume(edit self, next: Number) {
  if not @is_paused { fail Refusal.rolling }
  @is_paused = false
  @forget_checks(next)
}

// Leaves no server checked (R15): no probe that has been opened counts, even if it's answered
// later. The code, the claims and the tests all call this forgetting the checks. A tick, C's boot,
// `resume`, the close of a restart and a replacement each end up here.
pub fn Roll.forget_checks(edit self, next: Number) {
  claim @is_paused == old @is_paused and @checks_from == next
  claim every name: Text {
    @lineup.entries.get(name) == forgotten((old @lineup.entries).get(name))
  }

  @checks_from = next
  @lineup.forget_checks()
}

// C reports every ticket that it opens or closes, whether for the roll or by hand.
pub fn Roll.note_opened(edit self, server: Str, ticket: Ticket) {
  claim @is_paused == old @is_paused and @checks_from == old @checks_from
  claim every name: Text {
    @lineup.entries.get(name) == (old @lineup.entries).get(name).map(entry => {
      if name == server { after_opening(entry, ticket) } else { entry }
    })
  }

  @lineup.set_contact(server, :pending)
  if ticket.kind == :restart and @lineup.stage_of(server) == :waiting {
    @lineup.set_stage(server, :restarting)
  }
}

pub fn Roll.note_closed(edit self, server: Str, ticket: Ticket, next: Number) {
  proved require ticket.number < next
  claim @is_paused == old @is_paused
  claim @checks_from == if ticket.kind == :restart { next } else { old @checks_from }
  claim every name: Text {
    was = (old @lineup.entries).get(name)
    @lineup.entries.get(name)
      == if name == server {
        was.map(entry => after_closing(entry, ticket.number >= @checks_from))
      } else if ticket.kind == :restart {
        forgotten(was)
      } else {
        was
      }
  }

  if ticket.kind == :restart { @forget_checks(next) }
  @lineup.set_contact(server, if ticket.number >= @checks_from { :answered } else { :unchecked })

  // A server whose restart began before the roll is still waiting, so that ticket doesn't count.
  if @lineup.stage_of(server) == :restarting { @lineup.set_stage(server, :finished) }
}

// The server, which needn't be in the roll, now has no ticket (R19).
pub fn Roll.note_replaced(edit self, server: Str, next: Number) {
  claim @is_paused == old @is_paused and @checks_from == next
  claim every name: Text {
    was = (old @lineup.entries).get(name)
    @lineup.entries.get(name)
      == if name == server { was.map(entry => after_replacing(entry)) } else { forgotten(was) }
  }

  @forget_checks(next)
  @lineup.set_contact(server, :unchecked)
  if @lineup.stage_of(server) == :restarting { @lineup.set_stage(server, :skipped) }
}

pub spec fn after_opening(entry: Entry, ticket: Ticket) -> Entry {
  begins = ticket.kind == :restart and entry.stage == :waiting
  Entry { ..entry, stage: if begins { :restarting } else { entry.stage }, contact: :pending }
}

pub spec fn after_closing(entry: Entry, is_check: Bool) -> Entry {
  stage: Stage = if entry.stage == :restarting { :finished } else { entry.stage }
  contact: Contact = if is_check { :answered } else { :unchecked }
  Entry { ..entry, stage, contact }
}

pub spec fn after_replacing(entry: Entry) -> Entry {
  stage: Stage = if entry.stage == :restarting { :skipped } else { entry.stage }
  Entry { ..entry, stage, contact: :unchecked }
}
