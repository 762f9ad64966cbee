// The coordinator, C, which opens and closes tickets. A crash loses none of its state (R1).
import ./event { Control }
import ./lineup { Span, Stage, count_in }
import ./refusal { Refusal }
import ./roll { Roll, matches_roster }
import ./roll_rules
import ./roster { Permission, Roster, restart_permission, ticket_permission }
import ./safety
import ./ticket { Kind, Number, Ticket }

pub type Coordinator {
  pub readonly is_up: Bool = true,
  pub readonly next: Number = 1,
  pub readonly roster: Roster,
  pub readonly roll: Roll? = none,
}
  // Open restart tickets belong to at most one group (P4).
  claim every _, a in @roster.members {
    every _, b in @roster.members {
      if roster.has_restart(a) and roster.has_restart(b) { a.group == b.group }
    }
  }

  // Restarts never take half of a group, whatever is probed after they're granted.
  claim every _, member in @roster.members {
    2 * roster.restarting_in(@roster.members, member.group)
      < roster.size_of(@roster.members, member.group)
  }

  // No number is used twice: each open ticket has its own, below `next`, which never falls.
  claim every _, member in @roster.members {
    if member.ticket is some(open) { open.number < @next }
  }

  claim every a, first in @roster.members {
    every b, second in @roster.members {
      if first.ticket is some(open) and second.ticket?.number == open.number { a == b }
    }
  }

  claim every method { @next >= old @next }

  // A roll's records agree with the roster.
  claim if @roll is some(roll) {
    roll.checks_from <= @next and matches_roster(roll.lineup.entries, @roster.members)
  }

// None if there's no roll, or the server isn't in it.
pub spec fn Coordinator.stage_of(self, server: Str) -> Stage? {
  @roll?.lineup.entries.get(server)?.stage
}

// The server is in the roll, is checked and has no open ticket.
pub spec fn Coordinator.has_answered(self, server: Str) -> Bool {
  @roll?.lineup.entries.get(server)?.contact == :answered
}

pub fn Coordinator.new() -> Coordinator { Coordinator { roster: Roster() } }

pub fn Coordinator.add_group(edit self, group: Str, servers: [Text]) {
  claim if not old @is_up {
    fails Refusal.down
  } else if not roster.is_new_group(old @roster.members, group, servers) {
    fails Refusal.exists
  } else {
    succeeds and roster.gained_group(old @roster.members, @roster.members, group, servers)
  }

  claim @is_up == old @is_up and @next == old @next and identical(@roll, old @roll)
  claim if fails { identical(self, old self) }

  if not @is_up { fail Refusal.down }
  if not @roster.add_group(group, servers) { fail Refusal.exists }
}

// Opens a ticket for a restart (R4) or a probe (R5).
pub fn Coordinator.open_ticket(edit self, server: Str, kind: Kind) -> Ticket {
  claim match permission_for(old self, server, kind) {
    :grant => succeeds
    :refuse(reason) => fails Refusal(given) and given == reason
  }

  claim if succeeds {
    result == Ticket { kind, number: old @next }
      and @next == old @next + 1
      and roster.changed_ticket(old @roster.members, @roster.members, server, result)
      and roll_rules.roll_saw_open(old self, self, server, kind)
  }

  claim if succeeds and kind == :restart {
    group = @roster.members[server].group
    2 * roster.available_in(@roster.members, group) > roster.size_of(@roster.members, group)
  }

  claim @is_up == old @is_up
  claim if fails { identical(self, old self) }

  permission = match kind {
    :restart => restart_permission(@is_up, @roster, server)
    :probe => ticket_permission(@is_up, @roster, server)
  }

  if permission is :refuse(reason) { fail reason }

  opened = Ticket { kind, number: @next }
  @roster.open(server, opened)
  @next = @next.checked_add(1) else panic("no run reaches 2^63 tickets")
  if edit @roll is some(roll) { roll.note_opened(server, opened) }

  opened
}

pub spec fn permission_for(coordinator: Coordinator, server: Str, kind: Kind) -> Permission {
  match kind {
    :restart => roster.by_rule_4(coordinator.is_up, coordinator.roster.members, server)
    :probe => roster.by_rule_5(coordinator.is_up, coordinator.roster.members, server)
  }
}

// Returns whether this closed the server's ticket (R9).
pub fn Coordinator.receive_done(edit self, server: Str, number: Number) -> Bool {
  claim result == (roster.ticket_in(old @roster.members, server)?.number == number)
  claim if result {
    roster.changed_ticket(old @roster.members, @roster.members, server, none)
  }

  claim if result { roll_rules.roll_saw_close(old self, self, server) }
  claim result or identical(self, old self)
  claim @is_up == old @is_up and @next == old @next

  ticket = @roster.members.get(server)?.ticket else return false
  if not @roster.close(server, number) { return false }
  if edit @roll is some(roll) { roll.note_closed(server, ticket, @next) }

  true
}

// Closes any ticket that a replaced server held, and returns it (R18, R19).
pub fn Coordinator.replace_server(edit self, server: Str) -> Ticket? {
  claim result == roster.ticket_in(old @roster.members, server)
  claim if result is none {
    identical(@roster, old @roster)
  } else {
    roster.changed_ticket(old @roster.members, @roster.members, server, none)
  }

  claim roll_rules.roll_saw_replacement(old self, self, server)
  claim @is_up == old @is_up and @next == old @next

  held = @roster.members.get(server)?.ticket
  if held is some(ticket) { _ = @roster.close(server, ticket.number) }
  if edit @roll is some(roll) { roll.note_replaced(server, @next) }

  held
}

// Returns the tickets that a tick or a boot sends again, in order (R6).
pub fn Coordinator.tickets_to_resend(self) -> List<(Text, Ticket)> {
  claim roster.lists_open_tickets(result, @roster.members)
  claim every i in 1..result.size { result[i - 1].1.number < result[i].1.number }

  @roster.open_tickets()
}

// After a tick or a boot, the caller sends `tickets_to_resend` (R6, R11).
pub fn Coordinator.tick(edit self) {
  claim if old @is_up { succeeds } else { fails Refusal.down }
  claim identical(self, Coordinator { ..old self, roll: @roll })
  claim if succeeds { roll_rules.only_forgot_checks(old self, self) }
  claim if fails { identical(self, old self) }

  if not @is_up { fail Refusal.down }
  @forget_checks()
}

pub fn Coordinator.crash(edit self) {
  claim if old @is_up { succeeds } else { fails Refusal.down }
  claim identical(self, Coordinator { ..old self, is_up: false })

  if not @is_up { fail Refusal.down }
  @is_up = false
}

pub fn Coordinator.boot(edit self) {
  claim if old @is_up { fails Refusal.up } else { succeeds }
  claim identical(self, Coordinator { ..old self, is_up: true, roll: @roll })
  claim if succeeds { roll_rules.only_forgot_checks(old self, self) }
  claim if fails { identical(self, old self) }

  if @is_up { fail Refusal.up }
  @is_up = true
  @forget_checks()
}

// Does nothing if there's no roll.
fn Coordinator.forget_checks(edit self) {
  claim identical(self, Coordinator { ..old self, roll: @roll })
  claim roll_rules.only_forgot_checks(old self, self)

  if edit @roll is some(roll) { roll.forget_checks(@next) }
}

// Rolls every group if none is listed. Returns the number of servers in the roll.
pub fn Coordinator.start_roll(edit self, groups: [Text]) -> Int {
  claim if roll_rules.roll_refusal(old self, groups) is some(reason) {
    fails Refusal(given) and given == reason and identical(self, old self)
  } else {
    succeeds
      and result == roll_rules.roll_size(old self, groups)
      and roll_rules.roll_began(self, groups)
  }

  claim identical(self, Coordinator { ..old self, roll: @roll })

  if not @is_up { fail Refusal.down }
  if @roll is not none { fail Refusal.rolling }

  started = Roll(@roster, if groups.is_empty() { @roster.groups() } else { groups }, @next)
  size = started.lineup.entries.size
  @roll = started
  size
}

pub fn Coordinator.control_roll(edit self, control: Control) {
  claim if roll_rules.control_refusal(old self, control) is some(reason) {
    fails Refusal(given) and given == reason
  } else {
    succeeds and roll_rules.obeyed(old self, control, self)
  }

  claim identical(self, Coordinator { ..old self, roll: @roll })
  claim if fails { identical(self, old self) }

  if not @is_up { fail Refusal.down }
  edit roll = @roll else fail Refusal.idle
  match control {
    :skip(server) => roll.skip(server)
    :pause => roll.pause()
    :resume => roll.resume(@next)
    :halt => @roll = none
  }
}

pub data Totals { finished: Int, skipped: Int }

// Ends the roll if all its servers are finished or skipped (R16, step 1).
pub fn Coordinator.end_roll(edit self) -> Totals? {
  claim (result is not none) == roll_rules.is_complete(old self)
  claim if result is some(totals) and old @roll is some(roll) {
    entries = roll.lineup.entries
    totals.finished == count_in(entries, :finished)
      and totals.skipped == count_in(entries, :skipped)
  }

  claim identical(self, Coordinator {
    ..old self,
    roll: if result is none { old @roll } else { none },
  })

  lineup = (try @roll).lineup
  if lineup.left() > 0 { return none }

  totals = Totals { finished: lineup.finished, skipped: lineup.skipped }
  @roll = none
  totals
}

// Returns the current group, unless something stops the roll from opening tickets (R16, step 2).
pub fn Coordinator.group_to_advance(self) -> Span? {
  roll = try @roll
  if not @is_up or roll.is_paused or @roster.restarting.size > 0 { return none }
  roll.lineup.current_group()
}

// Opens the probes and then the restart that the roll needs next (R16, steps 2 and 3).
pub fn Coordinator.open_roll_tickets(edit self) -> List<(Text, Ticket)> {
  claim roll_rules.opened_in_order(old self, result, self)
  claim if result.size == 0 { identical(self, old self) } else { roll_rules.is_roll_free(old self) }
  claim every (server, _) in result { (old self).stage_of(server) is not none }
  claim every server, member in @roster.members {
    if roster.has_restart(member)
        and roster.ticket_in(old @roster.members, server) != member.ticket {
      (old self).stage_of(server) == :waiting
        and roll_rules.is_vouched_for(self, server)
        and every name, other in @roster.members { name == server or not roster.has_restart(other) }
    }
  }

  claim if not roll_rules.is_complete(old self) { safety.roll_is_never_idle(self) }

  group = @group_to_advance() else return []
  var opened = @probe_unchecked(group)
  if @restart_first(group) is some(restart) { opened.push(restart) }
  opened
}

fn Coordinator.probe_unchecked(edit self, group: Span) -> List<(Text, Ticket)> {
  proved require roll_rules.is_turn_of(self, group)
  claim roll_rules.is_turn_of(self, group) and roll_rules.is_all_checked(self, group)
  claim roll_rules.opened_in_order(old self, result, self)
  claim if result.size == 0 { identical(self, old self) }
  claim every (server, ticket) in result {
    (old self).stage_of(server) is not none and ticket.kind == :probe
  }

  unchecked = (@roll else never).lineup.members_with(group, :unchecked)
  var opened = List<(Text, Ticket)>()
  for at, server in unchecked {
    invariant opened.size == at and roll_rules.opened_in_order(old self, opened, self)
    invariant every i, (name, ticket) in opened { name == unchecked[i] and ticket.kind == :probe }
    invariant every i in at..unchecked.size {
      @roster.members.get(unchecked[i]) is some(member) and member.ticket is none
    }

    probe = @open_ticket(server, :probe) catch _ { never }
    opened.push((server, probe))
  }

  opened
}

// R4 treats a group's servers with no ticket alike, so if it refuses the first, it refuses all.
fn Coordinator.restart_first(edit self, group: Span) -> (Text, Ticket)? {
  proved require roll_rules.is_turn_of(self, group) and roll_rules.is_all_checked(self, group)
  claim if result is some((server, ticket)) {
    ticket == Ticket { kind: :restart, number: old @next }
      and @next == old @next + 1
      and @is_up
      and roster.ticket_in(old @roster.members, server) is none
      and roster.changed_ticket(old @roster.members, @roster.members, server, ticket)
      and roll_rules.roll_saw_open(old self, self, server, :restart)
      and (old self).stage_of(server) == :waiting
      and roll_rules.is_vouched_for(self, server)
  } else {
    identical(self, old self)
  }

  claim safety.roll_is_never_idle(self)

  server = try (@roll else never).lineup.first_ready(group)
  spec members = @roster.members
  spec home = members[server].group
  prove every name, member in members {
    if member.group == home { @roll?.lineup.entries.get(name)?.group == group }
  }

  prove roster.size_of(members, home) >= 3
  proof if every _, member in members { member.group != home or member.ticket is none } {
    roster.an_idle_group_permits_a_restart(members, server)
  }

  restart = @open_ticket(server, :restart) catch _ { return none }
  (server, restart)
}

// Returns the open tickets that are restarts or belong to the current group, if there is one, in
// ascending order (R17).
pub fn Coordinator.tickets_for_status(self) -> List<(Text, Ticket)> {
  claim every server, member in @roster.members {
    if member.ticket is some(ticket) and ticket.kind == :restart { result.has((server, ticket)) }
  }

  claim every (server, ticket) in result {
    roster.ticket_in(@roster.members, server) == ticket
      and (ticket.kind == :restart or @roll is not none)
  }

  claim every i in 1..result.size { result[i - 1].1.number < result[i].1.number }

  @roster.restarts_and_probes_of(@pending_in_current_group())
}

// Returns the current group's servers that have an open ticket. With no such group, it's empty.
fn Coordinator.pending_in_current_group(self) -> Set<Text> {
  if @roll is some(roll) and roll.lineup.current_group() is some(group) {
    Set.of(roll.lineup.members_with(group, :pending))
  } else {
    Set()
  }
}
