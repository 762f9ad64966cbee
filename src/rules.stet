// SPEC.md's rules for one event, as terms for the claims on `Cluster.apply` and
// `Cluster.advance_roll`. `was` and `now` are the cluster before and after the call.
import ./cluster { Answer, Cluster, Server, open_ticket_of }
import ./coordinator { Coordinator, Totals, permission_for }
import ./event { Event, MessageId }
import ./lineup { count_in }
import ./network { Body, Message, Network }
import ./refusal { Refusal }
import ./roll_rules
import ./roster { changed_ticket, gained_group, is_new_group }
import ./server { Receipt, receipt }
import ./ticket { Kind, Number, Ticket }

// Why the event is refused, or none if it's accepted.
pub spec fn refusal_of(was: Cluster, event: Event) -> Refusal? {
  is_up = was.coordinator.is_up
  match event {
    :group(_, _) | :tick | :crash(:coordinator) | :replace(_) if not is_up => :down
    :group(group, names) if not is_new_group(was.coordinator.roster.members, group, names) =>
      :exists
    :restart(name) => ticket_refusal(was, name, :restart)
    :probe(name) => ticket_refusal(was, name, :probe)
    :deliver(id) | :duplicate(id) | :drop(id) if in_flight(was, id) is none => :unknown
    :boot(:coordinator) if is_up => :up
    :crash(:server(name)) | :boot(:server(name)) | :cut(name) | :heal(name) | :replace(name)
      if not was.servers.has(name) => :unknown
    :crash(:server(name)) if not was.servers[name].is_up => :down
    :boot(:server(name)) | :replace(name) if was.servers[name].is_up => :up
    :cut(name) if was.servers[name].is_cut => :cut
    :heal(name) if not was.servers[name].is_cut => :whole
    :roll(groups) => roll_rules.roll_refusal(was.coordinator, groups)
    :control(control) => roll_rules.control_refusal(was.coordinator, control)
    else => none
  }
}

spec fn ticket_refusal(was: Cluster, name: Str, kind: Kind) -> Refusal? {
  if permission_for(was.coordinator, name, kind) is :refuse(reason) { reason } else { none }
}

spec fn in_flight(was: Cluster, id: MessageId) -> Message? { was.network.message(try id) }

// The message that a `deliver` takes off the network, since no cut holds it (R7).
spec fn delivered(was: Cluster, happened: Event) -> Message? {
  :deliver(id) = happened else return none
  message = try in_flight(was, id)
  if (try was.servers.get(message.server)).is_cut { none } else { message }
}

// The ticket that reaches a server that's up, with that server and what it makes of it (R8).
spec fn received(was: Cluster, happened: Event) -> (Text, Ticket, Receipt)? {
  message = try delivered(was, happened)
  :request(request) = message.body else return none
  recipient = try was.servers.get(message.server)
  if not recipient.is_up { return none }
  (message.server, request, receipt(recipient.last, request.kind, request.number))
}

// The server whose ticket is closed, with the ticket's number (R9).
spec fn closed(was: Cluster, happened: Event) -> (Text, Number)? {
  message = try delivered(was, happened)
  open = try open_ticket_of(was.coordinator, message.server)
  if not was.coordinator.is_up or message.body != :done(open.number) { return none }
  (message.server, open.number)
}

// The ticket that's opened, with its server (R4, R5).
spec fn opened(was: Cluster, happened: Event) -> (Text, Ticket)? {
  match happened {
    :restart(name) => (name, Ticket { kind: :restart, number: was.coordinator.next })
    :probe(name) => (name, Ticket { kind: :probe, number: was.coordinator.next })
    else => none
  }
}

pub spec fn answer_to(was: Cluster, happened: Event) -> Answer {
  if opened(was, happened) is some((_, open)) { return :opened(open) }
  if closed(was, happened) is some((_, number)) { return :closed(number) }
  if received(was, happened) is some((_, request, outcome)) {
    return :received(outcome.reaction, request.number)
  }

  if delivered(was, happened) is some(message) {
    return if message.body is :done(_) and was.coordinator.is_up { :stale_done } else { :lost }
  }

  match happened {
    :deliver(_) => :held
    :crash(_) => :down
    :boot(_) => :up
    :show => :state
    :roll(groups) => :rolling(roll_rules.roll_size(was.coordinator, groups))
    :status => :status
    else => :ok
  }
}

pub spec fn coordinator_follows(was: Cluster, happened: Event, now: Coordinator) -> Bool {
  before = was.coordinator
  members = before.roster.members
  is_up = match happened {
    :crash(:coordinator) => false
    :boot(:coordinator) => true
    else => before.is_up
  }

  if now.is_up != is_up { return false }
  if opened(was, happened) is some((name, open)) {
    return now.next == before.next + 1 and changed_ticket(members, now.roster.members, name, open)
  }

  if now.next != before.next { return false }
  if happened is :group(group, names) {
    return gained_group(members, now.roster.members, group, names)
  }

  if closed(was, happened) is some((name, _)) {
    return changed_ticket(members, now.roster.members, name, none)
  }

  if happened is :replace(name) and open_ticket_of(before, name) is not none {
    return changed_ticket(members, now.roster.members, name, none)
  }

  identical(now.roster, before.roster)
}

// What the event itself does to the roll, before the roll takes its steps (R14, R15, R19).
pub spec fn roll_follows(was: Cluster, happened: Event, now: Coordinator) -> Bool {
  before = was.coordinator
  if opened(was, happened) is some((name, open)) {
    return roll_rules.roll_saw_open(before, now, name, open.kind)
  }

  if closed(was, happened) is some((name, _)) {
    return roll_rules.roll_saw_close(before, now, name)
  }

  match happened {
    :roll(groups) => roll_rules.roll_began(now, groups)
    :control(control) => roll_rules.obeyed(before, control, now)
    :tick | :boot(:coordinator) => roll_rules.only_forgot_checks(before, now)
    :replace(name) => roll_rules.roll_saw_replacement(before, now, name)
    else => identical(now.roll, before.roll)
  }
}

// The state of a server after the event.
pub spec fn server_after(was: Cluster, happened: Event, name: Text) -> Server? {
  if happened is :group(_, names) and names.has(name) {
    return Server { is_up: true, is_cut: false, last: 0 }
  }

  before = try was.servers.get(name)
  if received(was, happened) is some((recipient, _, outcome)) and recipient == name {
    return Server { ..before, is_up: outcome.is_up, last: outcome.last }
  }

  match happened {
    :crash(:server(target)) if target == name => Server { ..before, is_up: false }
    :boot(:server(target)) if target == name => Server { ..before, is_up: true }
    :cut(target) if target == name => Server { ..before, is_cut: true }
    :heal(target) if target == name => Server { ..before, is_cut: false }
    :replace(target) if target == name => {
      held = open_ticket_of(was.coordinator, name)
      last = if held is some(open) and open.kind == :restart { open.number } else { before.last }
      Server { is_up: true, is_cut: false, last }
    }
    else => before
  }
}

// Whether these are the messages that the event sends, apart from their ids.
pub spec fn sends(was: Cluster, happened: Event, sent: [Message]) -> Bool {
  if happened is :tick | :boot(:coordinator) { return resends_open_tickets(was.coordinator, sent) }
  if only_message(was, happened) is some((name, body)) {
    sent.size == 1 and sent[0].server == name and sent[0].body == body
  } else {
    sent.size == 0
  }
}

// Every open ticket is sent to its server, in ascending order, and nothing else is sent (R6).
pub spec fn resends_open_tickets(sender: Coordinator, sent: [Message]) -> Bool {
  every message in sent {
    message.body is :request(request) and open_ticket_of(sender, message.server) == request
  }
    and every name: Text {
      if open_ticket_of(sender, name) is not none {
        any message in sent { message.server == name }
      }
    }
    and every i in 1..sent.size {
      sent[i - 1].body is :request(earlier)
        and sent[i].body is :request(later)
        and earlier.number < later.number
    }
}

spec fn only_message(was: Cluster, happened: Event) -> (Text, Body)? {
  if opened(was, happened) is some((name, open)) { return (name, :request(open)) }
  if received(was, happened) is some((name, request, outcome)) and outcome.sends_done {
    return (name, :done(request.number))
  }

  match happened {
    :duplicate(id) => {
      original = try in_flight(was, id)
      (original.server, original.body)
    }
    :boot(:server(name)) => {
      last = (try was.servers.get(name)).last
      if last > 0 { (name, :done(last)) } else { none }
    }
    else => none
  }
}

// The message that leaves the network (R7, R10).
pub spec fn removed(was: Cluster, happened: Event) -> Message? {
  if happened is :drop(id) { in_flight(was, id) } else { delivered(was, happened) }
}

// The sent messages are in flight under the next ids, and every other one stays, but for `gone`.
pub spec fn carries(was: Network, gone: Message?, sent: [Message], now: Network) -> Bool {
  now.next_id == was.next_id + sent.size
    and every i, message in sent {
      message.id == was.next_id + i and now.message(message.id) == message
    }
    and every id: Int {
      if id < was.next_id {
        now.message(id) == if gone?.id == id { none } else { was.message(id) }
      }
    }
}

// No server is left, so the roll has ended with its totals, and nothing else has changed (R16).
pub spec fn roll_ends(was: Cluster, totals: Totals, now: Cluster) -> Bool {
  entries = was.coordinator.roll?.lineup.entries else return false
  every _, entry in entries { entry.stage is :finished | :skipped }
    and totals.finished == count_in(entries, :finished)
    and totals.skipped == count_in(entries, :skipped)
    and now.coordinator.roll is none
    and now.coordinator.is_up == was.coordinator.is_up
    and now.coordinator.next == was.coordinator.next
    and identical(now.coordinator.roster, was.coordinator.roster)
    and identical(now.network, was.network)
}

// Each message is a new ticket for one of the roll's servers, and only a roll that's free to act
// sends any. No other ticket or message has changed (R16).
pub spec fn roll_sends(was: Cluster, sent: [Message], now: Cluster) -> Bool {
  (sent.size == 0 or roll_rules.is_roll_free(was.coordinator))
    and (sent.size > 0 or identical(now.coordinator, was.coordinator))
    and roll_rules.only_opened_tickets(was.coordinator, now.coordinator)
    and now.coordinator.next == was.coordinator.next + sent.size
    and carries(was.network, none, sent, now.network)
    and every i, message in sent {
      message.body is :request(request)
        and request.number == was.coordinator.next + i
        and open_ticket_of(now.coordinator, message.server) == request
        and was.coordinator.stage_of(message.server) is not none
    }
    and every name: Text {
      open_ticket_of(now.coordinator, name) == open_ticket_of(was.coordinator, name)
        or any message in sent { message.server == name }
    }
}
