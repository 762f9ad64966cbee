// Words the lines that the program prints.
import ./cluster { Cluster, Progress, Reply }
import ./coordinator { Coordinator }
import ./network { Message }
import ./refusal { Refusal }
import ./ticket { Ticket }

pub fn refusal_text(reason: Refusal) -> Text { "refused {reason.name}" }

// Returns the answer and then a line for each message sent, without the last line's LF.
pub fn reply_text(reply: Reply, cluster: Cluster) -> Text {
  var text: Text = match reply.answer {
    :ok => "ok"
    :opened(Ticket { kind: :restart, number }) => "granted {number}"
    :opened(Ticket { kind: :probe, number }) => "probing {number}"
    :held => "held"
    :lost => "lost"
    :received(:ignored, _) | :stale_done => "ignored"
    :received(:restarting, number) => "restarting {number}"
    :received(:repeated, number) => "repeated {number}"
    :received(:alive, number) => "alive {number}"
    :closed(number) => "closed {number}"
    :down => "down"
    :up => "up"
    :state => state_text(cluster)
    :rolling(servers) => "rolling {servers}"
    :status => status_text(cluster.coordinator)
  }

  add_sends(edit text, reply.sent)
  text
}

// Adds the lines that follow a reply, each with an LF before it.
pub fn add_progress(edit text: Text, progress: Progress) {
  match progress {
    :rolled(totals) => text.add("\nrolled {totals.finished} {totals.skipped}")
    :sent(messages) => add_sends(edit text, messages)
  }
}

fn add_sends(edit text: Text, messages: [Message]) {
  for message in messages { text.add("\nsend {message_text(message)}") }
}

fn state_text(cluster: Cluster) -> Text {
  coordinator = cluster.coordinator
  var text = "C {up_or_down(coordinator.is_up)} next {coordinator.next}"
  for name, member in coordinator.roster.members {
    server = cluster.servers[name]
    link = if server.is_cut { "cut" } else { "linked" }
    open = if member.ticket is some(ticket) { ticket_text(ticket) } else { "none" }
    text.add("\n{member.group} {name} {up_or_down(server.is_up)} {link}")
    text.add(" last {server.last} open {open}")
  }

  for message in cluster.network.messages() { text.add("\n{message_text(message)}") }
  text
}

fn status_text(coordinator: Coordinator) -> Text {
  var text: Text = if coordinator.roll is some(roll) {
    state = if roll.is_paused { "paused" } else { "rolling" }
    "{state} {roll.lineup.finished} {roll.lineup.skipped} {roll.lineup.left()}"
  } else {
    "idle"
  }

  for (name, ticket) in coordinator.tickets_for_status() {
    text.add("\nopen {coordinator.roster.members[name].group} {name} {ticket_text(ticket)}")
  }

  text
}

fn up_or_down(is_up: Bool) -> Str {
  if is_up { "up" } else { "down" }
}

fn ticket_text(ticket: Ticket) -> Text { "{ticket.kind.name} {ticket.number}" }

fn message_text(message: Message) -> Text {
  match message.body {
    :request(ticket) => "m{message.id} C {message.server} {ticket_text(ticket)}"
    :done(number) => "m{message.id} {message.server} C done {number}"
  }
}
