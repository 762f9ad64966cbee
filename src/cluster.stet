// Simulates the coordinator, the servers and the network between them, one event at a time.
import ./coordinator { Coordinator, Totals }
import ./event { Event, MessageId, Node }
import ./network { Body, Message, Network }
import ./refusal { Refusal }
import ./roll_rules
import ./roster { ticket_in }
import ./rules
import ./safety
import ./server { Last, Reaction, receipt }
import ./ticket { Kind, Number, Ticket }

// A server's real state, which the coordinator never sees (R13).
pub data Server { is_up: Bool = true, is_cut: Bool = false, last: Last = 0 }

pub type Cluster {
  pub readonly coordinator: Coordinator,
  pub readonly servers: Map<Text, Server>,
  pub readonly network: Network,
}
  claim every name: Text { @servers.has(name) == @coordinator.roster.members.has(name) }

  // A server has only seen numbers that were given out, and none that's newer than its open ticket.
  claim every name, state in @servers {
    state.last < @coordinator.next
      and if open_ticket_of(@coordinator, name) is some(open) { state.last <= open.number }
  }

  claim every id: Int {
    if @network.message(id) is some(message) {
      is_genuine(@coordinator, @servers, message.server, message.body)
    }
  }

  // A server that a roll takes to have answered has really received a ticket that still counts.
  claim every name, state in @servers {
    if @coordinator.roll is some(roll) and @coordinator.has_answered(name) {
      state.last >= roll.checks_from
    }
  }

  claim every pub method { safety.restarts_really_happen(old self, self) }
  claim every pub method { safety.numbers_are_never_reused(old self, self) }
  claim every pub method { safety.lasts_never_fall(old self, self) }
  claim every pub method { safety.restarts_stay_open(old self, self) }
  claim every pub method { safety.checks_stay_forgotten(old self, self) }

pub spec fn open_ticket_of(coordinator: Coordinator, name: Str) -> Ticket? {
  ticket_in(coordinator.roster.members, name)
}

// What's true of every message in flight, however late or often it's delivered. A request is the
// server's open ticket, or is no news to it, or is a probe from before its replacement. A `done` is
// never ahead of its sender's last.
spec fn is_genuine(
  coordinator: Coordinator,
  servers: Map<Text, Server>,
  name: Str,
  body: Body,
) -> Bool {
  state = servers.get(name) else return false
  match body {
    :request(request) => {
      open = open_ticket_of(coordinator, name)
      request.number <= state.last
        or open == request
        or (request.kind == :probe and request.number < (open?.number else coordinator.next))
    }
    :done(number) => number <= state.last
  }
}

pub type Answer =
  | ok
  | opened(Ticket)
  | held
  | lost
  | received(Reaction, Number)  // by a server
  | closed(Number)
  | stale_done
  | down
  | up
  | state
  | rolling(servers: Int)
  | status

pub data Reply { answer: Answer, sent: List<Message> = [] }

// What a roll did after an event.
pub type Progress = rolled(Totals) | sent(List<Message>)

pub fn Cluster.new() -> Cluster {
  claim result.coordinator.is_up and result.coordinator.next == 1 and result.servers.is_empty()
  claim result.coordinator.roll is none
  claim result.network.next_id == 1 and every id: Int { result.network.message(id) is none }

  Cluster { coordinator: Coordinator(), servers: Map(), network: Network() }
}

// Fails with a Refusal if the event is refused. Otherwise `advance_roll` has to follow.
pub fn Cluster.apply(edit self, event: Event) -> Reply {
  claim succeeds == (rules.refusal_of(old self, event) is none)
  claim if fails Refusal(reason) { reason == rules.refusal_of(old self, event) }
  claim if fails { identical(self, old self) }

  claim if succeeds { result.answer == rules.answer_to(old self, event) }
  claim if succeeds { rules.coordinator_follows(old self, event, @coordinator) }
  claim if succeeds { rules.roll_follows(old self, event, @coordinator) }
  claim if succeeds {
    every name: Text {
      @servers.get(name) == rules.server_after(old self, event, name)
    }
  }

  claim if succeeds { rules.sends(old self, event, result.sent) }
  claim if succeeds {
    rules.carries(old @network, rules.removed(old self, event), result.sent, @network)
  }

  claim safety.only_new_restarts_take_down(old self, event, self)
  claim safety.only_done_or_replace_closes(old self, event, self)
  claim if succeeds and event is :replace(name) {
    safety.holds_up_nothing(self, name) and safety.others_are_untouched(old self, name, self)
  }

  claim if succeeds and event is :tick | :boot(:coordinator) | :control(:resume) | :replace(_) {
    safety.checks_are_forgotten(self)
  }

  match event {
    :group(name, servers) => @add_group(name, servers)
    :restart(name) => @open_ticket(name, :restart)
    :probe(name) => @open_ticket(name, :probe)
    :tick => @tick()
    :deliver(id) => @deliver(id)
    :duplicate(id) => @duplicate(id)
    :drop(id) => @drop_message(id)
    :crash(node) => @crash(node)
    :boot(node) => @boot(node)
    :cut(name) => @cut(name)
    :heal(name) => @heal(name)
    :show => Reply { answer: :state }
    :roll(groups) => Reply { answer: :rolling(@coordinator.start_roll(groups)) }
    :control(control) => {
      @coordinator.control_roll(control)
      Reply { answer: :ok }
    }
    :status => Reply { answer: :status }
    :replace(name) => @replace_server(name)
  }
}

// Takes the roll's steps, which follow each accepted event (R16).
pub fn Cluster.advance_roll(edit self) -> Progress {
  claim identical(@servers, old @servers)
  claim (result is :rolled(_)) == roll_rules.is_complete(old @coordinator)
  claim match result {
    :rolled(totals) => rules.roll_ends(old self, totals, self)
    :sent(sent) => rules.roll_sends(old self, sent, self)
  }

  claim safety.roll_restarts_safely(old self, self)
  claim safety.roll_is_never_idle(@coordinator)

  if @coordinator.end_roll() is some(totals) { return :rolled(totals) }
  opened = @coordinator.open_roll_tickets()

  // The proof is found without this, but takes much longer.
  prove every id: Int {
    if @network.message(id) is some(message) {
      is_genuine(@coordinator, @servers, message.server, message.body)
    }
  }

  sent = opened.map(((name, open)) => @network.send(name, :request(open)))
  prove sent.size == opened.size and rules.carries(old @network, none, sent, @network)
  prove every i, (name, open) in opened {
    sent[i].server == name and sent[i].body == :request(open)
  }

  :sent(sent)
}

fn Cluster.add_group(edit self, group: Str, names: [Text]) -> Reply {
  @coordinator.add_group(group, names)
  for name in names { @servers[name] = Server {} }
  Reply { answer: :ok }
}

fn Cluster.open_ticket(edit self, name: Str, kind: Kind) -> Reply {
  opened = @coordinator.open_ticket(name, kind)
  Reply { answer: :opened(opened), sent: [@network.send(name, :request(opened))] }
}

fn Cluster.tick(edit self) -> Reply {
  @coordinator.tick()
  Reply { answer: :ok, sent: @resend_tickets() }
}

fn Cluster.resend_tickets(edit self) -> List<Message> {
  claim rules.resends_open_tickets(@coordinator, result)

  @coordinator.tickets_to_resend().map(((name, open)) => @network.send(name, :request(open)))
}

fn Cluster.deliver(edit self, id: MessageId) -> Reply {
  message = @network.find(id)
  if @servers[message.server].is_cut { return Reply { answer: :held } }

  @network.remove(message)
  match message.body {
    :request(request) => @deliver_request(message.server, request)
    :done(number) => Reply { answer: @deliver_done(message.server, number) }
  }
}

fn Cluster.deliver_request(edit self, name: Str, request: Ticket) -> Reply {
  proved require is_genuine(@coordinator, @servers, name, :request(request))

  edit recipient = @servers[name]
  if not recipient.is_up { return Reply { answer: :lost } }

  outcome = receipt(recipient.last, request.kind, request.number)
  recipient.last = outcome.last
  recipient.is_up = outcome.is_up

  var reply = Reply { answer: :received(outcome.reaction, request.number) }
  if outcome.sends_done { reply.sent.push(@network.send(name, :done(request.number))) }
  reply
}

fn Cluster.deliver_done(edit self, name: Str, number: Number) -> Answer {
  proved require is_genuine(@coordinator, @servers, name, :done(number))

  if not @coordinator.is_up { return :lost }
  if @coordinator.receive_done(name, number) { :closed(number) } else { :stale_done }
}

fn Cluster.duplicate(edit self, id: MessageId) -> Reply {
  original = @network.find(id)
  Reply { answer: :ok, sent: [@network.send(original.server, original.body)] }
}

fn Cluster.drop_message(edit self, id: MessageId) -> Reply {
  @network.remove(@network.find(id))
  Reply { answer: :ok }
}

fn Cluster.crash(edit self, node: Node) -> Reply {
  match node {
    :coordinator => @coordinator.crash()
    :server(name) => {
      edit target = @servers.get(name) else fail Refusal.unknown
      if not target.is_up { fail Refusal.down }
      target.is_up = false
    }
  }

  Reply { answer: :down }
}

fn Cluster.boot(edit self, node: Node) -> Reply {
  var reply = Reply { answer: :up }
  match node {
    :coordinator => {
      @coordinator.boot()
      reply.sent = @resend_tickets()
    }
    :server(name) => {
      edit target = @servers.get(name) else fail Refusal.unknown
      if target.is_up { fail Refusal.up }
      target.is_up = true
      if target.last > 0 { reply.sent.push(@network.send(name, :done(target.last))) }
    }
  }

  reply
}

fn Cluster.cut(edit self, name: Str) -> Reply {
  edit target = @servers.get(name) else fail Refusal.unknown
  if target.is_cut { fail Refusal.cut }
  target.is_cut = true
  Reply { answer: :ok }
}

fn Cluster.heal(edit self, name: Str) -> Reply {
  edit target = @servers.get(name) else fail Refusal.unknown
  if not target.is_cut { fail Refusal.whole }
  target.is_cut = false
  Reply { answer: :ok }
}

fn Cluster.replace_server(edit self, name: Str) -> Reply {
  if not @coordinator.is_up { fail Refusal.down }
  edit target = @servers.get(name) else fail Refusal.unknown
  if target.is_up { fail Refusal.up }

  // Any restart that was sent to the old machine may still arrive, even one that it never got. The
  // new one's last covers them all, or it would go down with no ticket open (P4, P5).
  held = @coordinator.replace_server(name)
  last = if held is some(Ticket { kind: :restart, number }) { number } else { target.last }
  target = Server { last }
  Reply { answer: :ok }
}
