// The coordinator, C, which opens and closes tickets. A crash loses none of its state (R1).
import ./event { Control }
import ./refusal { Refusal }
import ./roll { Roll }
import ./roster { Permission, Roster, restart_permission, ticket_permission }
import ./ticket { Kind, Number, Ticket }

pub type Coordinator {
  pub readonly is_up: Bool = true,
  pub readonly next: Number = 1,
  pub readonly roster: Roster,
  pub readonly roll: Roll? = none,
}
  // Open restart tickets belong to at most one group (P4).
  claim every _, a in @roster.members {
    every _, b in @roster.members {
      if roster.has_restart(a) and roster.has_restart(b) { a.group == b.group }
    }
  }

  // Restarts never take half of a group, whatever is probed after they're granted.
  claim every _, member in @roster.members {
    2 * roster.restarting_in(@roster.members, member.group)
      < roster.size_of(@roster.members, member.group)
  }

  // No number is used twice: each open ticket has its own, below `next`, which never falls.
  claim every _, member in @roster.members {
    if member.ticket is some(open) { open.number < @next }
  }

  claim every a, first in @roster.members {
    every b, second in @roster.members {
      if first.ticket is some(open) and second.ticket?.number == open.number { a == b }
    }
  }

  claim every method { @next >= old @next }

pub fn Coordinator.new() -> Coordinator { Coordinator { roster: Roster() } }

pub fn Coordinator.add_group(edit self, group: Str, servers: [Text]) {
  claim if not old @is_up {
    fails Refusal.down
  } else if not roster.is_new_group(old @roster.members, group, servers) {
    fails Refusal.exists
  } else {
    succeeds and roster.gained_group(old @roster.members, @roster.members, group, servers)
  }

  claim @is_up == old @is_up and @next == old @next
  claim if fails { identical(self, old self) }

  if not @is_up { fail Refusal.down }
  if not @roster.add_group(group, servers) { fail Refusal.exists }
}

// Opens a ticket for a restart (R4) or a probe (R5).
pub fn Coordinator.open_ticket(edit self, server: Str, kind: Kind) -> Ticket {
  claim match permission_for(old self, server, kind) {
    :grant => succeeds
    :refuse(reason) => fails Refusal(given) and given == reason
  }

  claim if succeeds {
    result == Ticket { kind, number: old @next }
      and @next == old @next + 1
      and roster.changed_ticket(old @roster.members, @roster.members, server, result)
  }

  claim @is_up == old @is_up
  claim if fails { identical(self, old self) }

  permission = match kind {
    :restart => restart_permission(@is_up, @roster, server)
    :probe => ticket_permission(@is_up, @roster, server)
  }

  if permission is :refuse(reason) { fail reason }
  @issue(server, kind)
}

fn Coordinator.issue(edit self, server: Str, kind: Kind) -> Ticket {
  proved require permission_for(self, server, kind) == :grant

  opened = Ticket { kind, number: @next }
  @roster.open(server, opened)
  @next = @next.checked_add(1) else panic("no run reaches 2^63 tickets")
  if edit @roll is some(roll) { roll.note_opened(server, opened) }
  opened
}

pub spec fn permission_for(coordinator: Coordinator, server: Str, kind: Kind) -> Permission {
  match kind {
    :restart => roster.by_rule_4(coordinator.is_up, coordinator.roster.members, server)
    :probe => roster.by_rule_5(coordinator.is_up, coordinator.roster.members, server)
  }
}

// Returns whether this closed the server's ticket (R9).
pub fn Coordinator.receive_done(edit self, server: Str, number: Number) -> Bool {
  claim result == (roster.ticket_in(old @roster.members, server)?.number == number)
  claim if result {
    roster.changed_ticket(old @roster.members, @roster.members, server, none)
  }

  claim result or identical(self, old self)
  claim @is_up == old @is_up and @next == old @next

  ticket = @roster.members.get(server)?.ticket else return false
  if not @roster.close(server, number) { return false }
  if edit @roll is some(roll) { roll.note_closed(server, ticket, @next) }
  true
}

// Returns the tickets that a tick or a boot sends again, in order (R6).
pub fn Coordinator.tickets_to_resend(self) -> List<(Text, Ticket)> {
  claim if @is_up { succeeds } else { fails Refusal.down }
  claim if succeeds { roster.lists_open_tickets(result, @roster.members) }
  claim if succeeds {
    every i in 1..result.size { result[i - 1].1.number < result[i].1.number }
  }

  if not @is_up { fail Refusal.down }
  @roster.open_tickets()
}

pub fn Coordinator.crash(edit self) {
  claim if old @is_up { succeeds } else { fails Refusal.down }
  claim identical(self, Coordinator { ..old self, is_up: false })

  if not @is_up { fail Refusal.down }
  @is_up = false
}

pub fn Coordinator.boot(edit self) {
  claim if old @is_up { fails Refusal.up } else { succeeds }
  claim identical(self, Coordinator { ..old self, is_up: true })

  if @is_up { fail Refusal.up }
  @is_up = true
  if edit @roll is some(roll) { roll.forget_checks(@next) }
}

// Rolls every group if none is listed. Returns the number of servers in the roll.
pub fn Coordinator.start_roll(edit self, groups: [Text]) -> Int {
  if not @is_up { fail Refusal.down }
  if @roll is not none { fail Refusal.rolling }

  started = Roll(@roster, if groups.is_empty() { @roster.groups() } else { groups }, @next)
  size = started.lineup.entries.size
  @roll = started
  size
}

pub fn Coordinator.control_roll(edit self, control: Control) {
  if not @is_up { fail Refusal.down }
  edit roll = @roll else fail Refusal.idle
  match control {
    :skip(server) => roll.skip(server)
    :pause => roll.pause()
    :resume => roll.resume(@next)
    :halt => @roll = none
  }
}

pub data Totals { finished: Int, skipped: Int }

// Ends the roll if all its servers are finished or skipped (R16, step 1).
pub fn Coordinator.end_roll(edit self) -> Totals? {
  lineup = (try @roll).lineup
  if lineup.left() > 0 { return none }

  totals = Totals { finished: lineup.finished, skipped: lineup.skipped }
  @roll = none
  totals
}

// Opens the probes and then the restart that the roll needs next (R16, steps 2 and 3).
pub fn Coordinator.open_roll_tickets(edit self) -> List<(Text, Ticket)> {
  roll = @roll else return []
  if not @is_up or roll.is_paused or @roster.restarting.size > 0 { return [] }

  // A server that's about to be probed can't be restarted, so that choice has to come second.
  unchecked = roll.lineup.to_probe()
  var opened = unchecked.map(server => (server, @issue(server, :probe)))

  // R4 treats a group's servers with no ticket alike, so if it refuses the first, it refuses all.
  if @roll?.lineup.to_restart() is some(server)
      and restart_permission(@is_up, @roster, server) == :grant {
    opened.push((server, @issue(server, :restart)))
  }

  opened
}

// Returns the open tickets that are restarts or belong to the current group, ascending (R17).
pub fn Coordinator.tickets_in_the_way(self) -> List<(Text, Ticket)> {
  roll = @roll else return []
  @roster.tickets_of(Set.of(roll.lineup.awaited()).union(@roster.restarting))
}
