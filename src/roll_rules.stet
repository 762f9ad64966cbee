// SPEC.md's rules for a roll (R14 to R16, R19), as terms for the claims on the coordinator and
// the cluster. `was` and `now` are the coordinator before and after a change.
import ./coordinator { Coordinator }
import ./event { Control }
import ./lineup { Span }
import ./refusal { Refusal }
import ./roll { by_rule_14 }
import ./roster { available_in, has_restart, names_in, size_of, ticket_in }
import ./ticket { Kind, Ticket }

// The roll, if there is one, is as it was, apart from what it knows of each server.
pub spec fn same_roll(was: Coordinator, now: Coordinator) -> Bool {
  now.roll?.is_paused == was.roll?.is_paused and now.roll?.checks_from == was.roll?.checks_from
}

// Only this server's entry has changed, as R15 says for a new ticket.
pub spec fn roll_saw_open(was: Coordinator, now: Coordinator, server: Str, kind: Kind) -> Bool {
  same_roll(was, now) and every name: Text {
    begins = name == server and kind == :restart and was.stage_of(name) == :waiting
    now.stage_of(name) == (if begins { :restarting } else { was.stage_of(name) })
      and now.has_answered(name) == (name != server and was.has_answered(name))
      and now.roll?.lineup.entries.get(name)?.group == was.roll?.lineup.entries.get(name)?.group
  }
}

// The server's ticket has closed. If it was a restart, the roll has forgotten its checks (R15).
pub spec fn roll_saw_close(was: Coordinator, now: Coordinator, server: Str) -> Bool {
  closed = ticket_in(was.roster.members, server) else return false
  before = was.roll else return now.roll is none
  is_probe = closed.kind == :probe
  now.roll?.is_paused == before.is_paused
    and now.roll?.checks_from == (if is_probe { before.checks_from } else { was.next })
    and every name: Text {
      ends = name == server and was.stage_of(name) == :restarting
      answers =
        name == server and was.stage_of(name) is not none and closed.number >= before.checks_from
      now.stage_of(name) == (if ends { :finished } else { was.stage_of(name) })
        and now.has_answered(name) == (is_probe and (answers or was.has_answered(name)))
    }
}

// The server is skipped if it was restarting, and no server is checked any more (R19).
pub spec fn roll_saw_replacement(was: Coordinator, now: Coordinator, server: Str) -> Bool {
  before = was.roll else return now.roll is none
  now.roll?.is_paused == before.is_paused
    and now.roll?.checks_from == was.next
    and every name: Text {
      is_skipped = name == server and was.stage_of(name) == :restarting
      now.stage_of(name) == (if is_skipped { :skipped } else { was.stage_of(name) })
        and not now.has_answered(name)
    }
}

// What a tick or C's boot does to the roll. `resume` differs only in that it also ends the pause.
pub spec fn only_forgot_checks(was: Coordinator, now: Coordinator) -> Bool {
  now.roll?.is_paused == was.roll?.is_paused and forgot_checks(was, now)
}

// No server is checked any more, and each is at the stage that it was (R15).
spec fn forgot_checks(was: Coordinator, now: Coordinator) -> Bool {
  (now.roll is none or now.roll?.checks_from == was.next) and every name: Text {
    now.stage_of(name) == was.stage_of(name) and not now.has_answered(name)
  }
}

// Whether `roll` takes a group, when it lists these.
pub spec fn is_listed(groups: [Text], group: Text) -> Bool { groups.size == 0 or groups.has(group) }

pub spec fn roll_refusal(coordinator: Coordinator, groups: [Text]) -> Refusal? {
  members = coordinator.roster.members
  if not coordinator.is_up { return :down }
  if coordinator.roll is not none { return :rolling }
  if groups.size > 0 { return by_rule_14(members, groups) }
  if any _, member in members { size_of(members, member.group) < 3 } { :quorum } else { none }
}

pub spec fn roll_size(coordinator: Coordinator, groups: [Text]) -> Int {
  coordinator.roster.members.values().count(member => is_listed(groups, member.group))
}

// A roll has just the servers of these groups, all waiting and none checked.
pub spec fn roll_began(now: Coordinator, groups: [Text]) -> Bool {
  now.roll?.is_paused == false and now.roll?.checks_from == now.next and every name: Text {
    is_taken = now.roster.members.get(name) is some(member) and is_listed(groups, member.group)
    not now.has_answered(name) and now.stage_of(name) == if is_taken { :waiting } else { none }
  }
}

pub spec fn control_refusal(coordinator: Coordinator, control: Control) -> Refusal? {
  if not coordinator.is_up { return :down }
  roll = coordinator.roll else return :idle
  match control {
    :skip(server) if coordinator.stage_of(server) != :waiting => :unknown
    :pause if roll.is_paused => :paused
    :resume if not roll.is_paused => :rolling
    else => none
  }
}

// What an accepted control does to the roll (R14).
pub spec fn obeyed(was: Coordinator, control: Control, now: Coordinator) -> Bool {
  match control {
    :skip(server) => same_roll(was, now) and every name: Text {
      now.stage_of(name) == (if name == server { :skipped } else { was.stage_of(name) })
        and now.has_answered(name) == was.has_answered(name)
    }
    :pause => now.roll?.is_paused == true
      and now.roll?.checks_from == was.roll?.checks_from
      and identical(now.roll?.lineup, was.roll?.lineup)
    :resume => now.roll?.is_paused == false and forgot_checks(was, now)
    :halt => now.roll is none
  }
}

// There's a roll, and all its servers are finished or skipped (R16, step 1).
pub spec fn is_complete(coordinator: Coordinator) -> Bool {
  coordinator.roll is not none and every name: Text {
    coordinator.stage_of(name) is not some(:waiting | :restarting)
  }
}

// Nothing stops the roll from opening tickets (R16, step 2).
pub spec fn is_roll_free(coordinator: Coordinator) -> Bool {
  coordinator.is_up
    and coordinator.roll?.is_paused == false
    and every _, member in coordinator.roster.members { not has_restart(member) }
}

// The roll is free to act, and this is its current group.
pub spec fn is_turn_of(coordinator: Coordinator, group: Span) -> Bool {
  is_roll_free(coordinator) and coordinator.roll is some(roll) and roll.lineup.is_current(group)
}

// Each of the group's servers has answered, or has an open ticket.
pub spec fn is_all_checked(coordinator: Coordinator, group: Span) -> Bool {
  coordinator.roll is some(roll) and every _, entry in roll.lineup.entries {
    entry.group != group or entry.contact != :unchecked
  }
}

// Some servers that had no ticket may have one now, and the roll has noted that. That's all.
pub spec fn only_opened_tickets(was: Coordinator, now: Coordinator) -> Bool {
  now.is_up == was.is_up
    and same_roll(was, now)
    and names_in(now.roster.members) == names_in(was.roster.members)
    and every name: Text {
      before = ticket_in(was.roster.members, name)
      after = ticket_in(now.roster.members, name)
      begins = before is none and after?.kind == :restart
      (before is none or after == before)
        and now.roster.members.get(name)?.group == was.roster.members.get(name)?.group
        and now.stage_of(name) == (if begins { :restarting } else { was.stage_of(name) })
        and now.has_answered(name) == (after is none and was.has_answered(name))
        and now.roll?.lineup.entries.get(name)?.group == was.roll?.lineup.entries.get(name)?.group
    }
}

// The new tickets are just these, which have the next numbers.
pub spec fn opened_in_order(was: Coordinator, opened: [(Text, Ticket)], now: Coordinator) -> Bool {
  only_opened_tickets(was, now)
    and now.next == was.next + opened.size
    and every i, (server, ticket) in opened {
      ticket.number == was.next + i
        and ticket_in(was.roster.members, server) is none
        and ticket_in(now.roster.members, server) == ticket
    }
    and every name: Text {
      if ticket_in(now.roster.members, name) is some(ticket) {
        ticket_in(was.roster.members, name) == ticket or opened.has((name, ticket))
      }
    }
}

// More than half of the server's group have no ticket, and each of those has answered a check.
pub spec fn is_vouched_for(coordinator: Coordinator, server: Str) -> Bool {
  members = coordinator.roster.members
  group = members.get(server)?.group else return false
  2 * available_in(members, group) > size_of(members, group) and every name, member in members {
    if member.group == group and member.ticket is none { coordinator.has_answered(name) }
  }
}
