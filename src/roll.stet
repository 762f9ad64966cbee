// A roll, in which C restarts the servers of some groups by itself, one at a time (R14, R15).
import ./lineup { Lineup }
import ./refusal { Refusal }
import ./roster { Roster }
import ./ticket { Number, Ticket }

// A smaller group never permits a restart (R3).
const min_group_size = 3

pub type Roll {
  pub readonly lineup: Lineup,
  pub readonly is_paused: Bool = false,
  pub readonly checks_from: Number,  // a probe with a lower number is too old to check its server
}

// Fails with a Refusal if these groups can't be rolled. `next` is C's next ticket number.
pub fn Roll.new(roster: Roster, groups: [Text], next: Number) -> Roll {
  if groups.any(group => roster.group_size(group) == 0) { fail Refusal.unknown }
  if Set.of(groups).size < groups.size { fail Refusal.exists }
  if groups.any(group => roster.group_size(group) < min_group_size) { fail Refusal.quorum }

  var lineup = Lineup()
  for group in groups {
    lineup.add_group(roster.servers_of(group), server => roster.members[server].ticket is not none)
  }

  Roll { lineup, checks_from: next }
}

pub fn Roll.skip(edit self, server: Str) {
  if @lineup.stage_of(server) != :waiting { fail Refusal.unknown }
  @lineup.set_stage(server, :skipped)
}

pub fn Roll.pause(edit self) {
  if @is_paused { fail Refusal.paused }
  @is_paused = true
}

pub fn Roll.resume(edit self, next: Number) {
  if not @is_paused { fail Refusal.rolling }
  @is_paused = false
  @forget_checks(next)
}

// Starts the checks again, so that no probe that has been opened counts.
pub fn Roll.forget_checks(edit self, next: Number) {
  @checks_from = next
  @lineup.forget_answers()
}

// C reports every ticket that it opens or closes, whether for the roll or by hand.
pub fn Roll.note_opened(edit self, server: Str, ticket: Ticket) {
  @lineup.set_contact(server, :pending)
  if ticket.kind == :restart and @lineup.stage_of(server) == :waiting {
    @lineup.set_stage(server, :restarting)
  }
}

pub fn Roll.note_closed(edit self, server: Str, ticket: Ticket, next: Number) {
  if ticket.kind == :restart { @forget_checks(next) }
  @lineup.set_contact(server, if ticket.number >= @checks_from { :answered } else { :unchecked })

  // A server whose restart began before the roll is still waiting, so that ticket doesn't count.
  if @lineup.stage_of(server) == :restarting { @lineup.set_stage(server, :finished) }
}
