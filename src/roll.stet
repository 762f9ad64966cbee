// A roll, in which C restarts the servers of some groups by itself, one at a time (R14, R15).
import ./lineup { Lineup }
import ./refusal { Refusal }
import ./roster { Roster }
import ./ticket { Ticket }

// A smaller group never permits a restart (R3).
const min_group_size = 3

pub type Roll { pub readonly lineup: Lineup, pub readonly is_paused: Bool = false }

// Fails with a Refusal if these groups can't be rolled.
pub fn Roll.new(roster: Roster, groups: [Text]) -> Roll {
  if groups.any(group => roster.group_size(group) == 0) { fail Refusal.unknown }
  if Set.of(groups).size < groups.size { fail Refusal.exists }
  if groups.any(group => roster.group_size(group) < min_group_size) { fail Refusal.quorum }

  var lineup = Lineup()
  for group in groups { lineup.add_group(roster.servers_of(group)) }
  Roll { lineup }
}

pub fn Roll.skip(edit self, server: Str) {
  if @lineup.stage_of(server) != :waiting { fail Refusal.unknown }
  @lineup.set_stage(server, :skipped)
}

pub fn Roll.pause(edit self) {
  if @is_paused { fail Refusal.paused }
  @is_paused = true
}

pub fn Roll.resume(edit self) {
  if not @is_paused { fail Refusal.rolling }
  @is_paused = false
}

// C reports every ticket that it opens, whether for the roll or by hand.
pub fn Roll.note_opened(edit self, server: Str, ticket: Ticket) {
  if ticket.kind == :restart and @lineup.stage_of(server) == :waiting {
    @lineup.set_stage(server, :restarting)
  }
}

// A server whose restart began before the roll is still waiting, so that ticket doesn't count.
pub fn Roll.note_closed(edit self, server: Str) {
  if @lineup.stage_of(server) == :restarting { @lineup.set_stage(server, :finished) }
}
