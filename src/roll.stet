// A roll, in which C restarts the servers of some groups by itself, one at a time (R14, R15).
import ./lineup { Lineup }
import ./refusal { Refusal }
import ./roster { Roster }

// A smaller group never permits a restart (R3).
const min_group_size = 3

pub type Roll { pub readonly lineup: Lineup }

// Fails with a Refusal if these groups can't be rolled.
pub fn Roll.new(roster: Roster, groups: [Text]) -> Roll {
  if groups.any(group => roster.group_size(group) == 0) { fail Refusal.unknown }
  if Set.of(groups).size < groups.size { fail Refusal.exists }
  if groups.any(group => roster.group_size(group) < min_group_size) { fail Refusal.quorum }

  var lineup = Lineup()
  for group in groups { lineup.add_group(roster.servers_of(group)) }
  Roll { lineup }
}
