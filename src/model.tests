// A slow, plain model of SPEC.md's rules (P6). It shares no code with the program.

type Node { group: Text, name: Text, is_up: Bool = true, is_cut: Bool = false, last: Int = 0 }
type Open { server: Text, kind: Text, number: Int }
type Packet { id: Text, from: Text, to: Text, kind: Text, number: Int }

type Rolled { group: Text, name: Text, stage: Text = "waiting" }

pub type Model {
  is_up: Bool = true,
  next: Int = 1,
  nodes: List<Node> = [],
  tickets: List<Open> = [],  // in the order they were opened
  packets: List<Packet> = [],
  sent: Int = 0,
  sends: Text = "",     // the lines that follow the current answer
  roll: Text = "idle",  // or "rolling" or "paused"
  rolled: List<Rolled> = [],
  checked: List<Text> = [],
}

pub fn Model.new() -> Model { Model {} }

// Returns what a well-formed line prints, without the last LF.
pub fn Model.respond(edit self, line: Str) -> Text {
  @sends = ""
  answer: Text = match line.words().list() {
    ["group", group, ..] => @group(group, line.words().list()[2..])
    ["restart", server] => @open("restart", server)
    ["probe", server] => @open("probe", server)
    ["tick"] => @tick()
    ["show"] => @show()
    ["status"] => @status()
    ["replace", server] => @replace_server(server)
    ["roll" | "skip" | "pause" | "resume" | "halt", ..] if not @is_up => "refused down"
    ["roll", ..] => @start_roll(line.words().list()[1..])
    ["skip" | "pause" | "resume" | "halt", ..] if @roll == "idle" => "refused idle"
    ["skip", server] => if @move(server, "waiting", "skipped") { "ok" } else { "refused unknown" }
    ["pause"] => @switch_roll("paused")
    ["resume"] => @switch_roll("rolling")
    ["halt"] => @switch_roll("idle")
    [verb, "C"] => @switch_coordinator(verb)
    ["deliver" | "copy" | "drop", id] => @handle(line.cut(' ').0, id)
    [verb, server] => @switch_server(verb, server)
    else => panic("the tests only give the model good lines")
  }

  if not answer.starts_with("refused") { @advance() }
  answer + @sends
}

fn Packet.line(self) -> Text { "{@id} {@from} {@to} {@kind} {@number}" }

fn Model.send(edit self, from: Str, to: Str, kind: Str, number: Int) {
  @sent += 1
  packet = Packet { id: "m{@sent}", from, to, kind, number }
  @sends.add("\nsend {packet.line()}")
  @packets.push(packet)
}

fn Model.has_ticket(self, server: Str) -> Bool { @tickets.any(open => open.server == server) }

fn Model.group(edit self, group: Str, servers: [Str]) -> Text {
  if not @is_up { return "refused down" }
  if @nodes.any(node => node.group == group or servers.has(node.name)) { return "refused exists" }
  if servers.any(a => servers.count(b => a == b) > 1) { return "refused exists" }
  for name in servers { @nodes.push(Node { group, name }) }
  "ok"
}

fn Model.open(edit self, kind: Str, server: Str) -> Text {
  if not @is_up { return "refused down" }
  node = @nodes.first_where(each => each.name == server) else return "refused unknown"
  if @has_ticket(server) { return "refused pending" }
  if kind == "restart" {
    members = @nodes.filter(each => each.group == node.group).map(each => each.name)
    if @tickets.any(open => open.kind == "restart" and not members.has(open.server)) {
      return "refused busy"
    }

    left = members.count(name => name != server and not @has_ticket(name))
    if 2 * left <= members.size { return "refused quorum" }
  }

  number = @next
  @next += 1
  @tickets.push(Open { server, kind, number })
  if kind == "restart" { _ = @move(server, "waiting", "restarting") } else { @checked.push(server) }
  @send("C", server, kind, number)
  if kind == "restart" { "granted {number}" } else { "probing {number}" }
}

fn Model.tick(edit self) -> Text {
  if not @is_up { return "refused down" }
  for open in copy @tickets { @send("C", open.server, open.kind, open.number) }
  @checked = []
  "ok"
}

fn Model.handle(edit self, verb: Str, id: Str) -> Text {
  at = @packets.find_where(packet => packet.id == id) else return "refused unknown"
  packet = @packets[at]
  if verb == "copy" {
    @send(packet.from, packet.to, packet.kind, packet.number)
    return "ok"
  }

  is_cut = @nodes.any(node => node.is_cut and (node.name == packet.from or node.name == packet.to))
  if verb == "deliver" and is_cut { return "held" }
  _ = @packets.remove(at)
  if verb == "drop" { return "ok" }
  if packet.to == "C" { @reach_coordinator(packet) } else { @reach_server(packet) }
}

fn Model.reach_coordinator(edit self, packet: Packet) -> Text {
  if not @is_up { return "lost" }
  at = @tickets.find_where(open => open.server == packet.from and open.number == packet.number)
    else return "ignored"
  if @tickets.remove(at).kind == "restart" {
    _ = @move(packet.from, "restarting", "finished")
    @checked = []
  }

  "closed {packet.number}"
}

fn Model.reach_server(edit self, packet: Packet) -> Text {
  at = @nodes.find_where(node => node.name == packet.to) else panic("servers are never removed")
  before = @nodes[at].last
  if not @nodes[at].is_up { return "lost" }
  if packet.number < before { return "ignored" }
  @nodes[at].last = packet.number
  if packet.kind == "restart" and packet.number > before {
    @nodes[at].is_up = false
    return "restarting {packet.number}"
  }

  @send(packet.to, "C", "done", packet.number)
  if packet.kind == "restart" { "repeated {packet.number}" } else { "alive {packet.number}" }
}

fn Model.switch_coordinator(edit self, verb: Str) -> Text {
  state = if verb == "boot" { "up" } else { "down" }
  if @is_up == (verb == "boot") { return "refused {state}" }
  @is_up = not @is_up
  if @is_up { _ = @tick() }
  state
}

fn Model.switch_server(edit self, verb: Str, server: Str) -> Text {
  at = @nodes.find_where(node => node.name == server) else return "refused unknown"
  node = @nodes[at]
  match verb {
    "crash" if not node.is_up => "refused down"
    "crash" => {
      @nodes[at].is_up = false
      "down"
    }
    "boot" if node.is_up => "refused up"
    "boot" => {
      @nodes[at].is_up = true
      if node.last > 0 { @send(server, "C", "done", node.last) }
      "up"
    }
    "cut" if node.is_cut => "refused cut"
    "heal" if not node.is_cut => "refused whole"
    else => {
      @nodes[at].is_cut = verb == "cut"
      "ok"
    }
  }
}

fn Model.replace_server(edit self, server: Str) -> Text {
  if not @is_up { return "refused down" }
  at = @nodes.find_where(node => node.name == server) else return "refused unknown"
  if @nodes[at].is_up { return "refused up" }
  @nodes[at].is_up = true
  @nodes[at].is_cut = false
  for open in @tickets {
    if open.server == server and open.kind == "restart" { @nodes[at].last = open.number }
  }

  @tickets.retain(open => open.server != server)
  _ = @move(server, "restarting", "skipped")
  @checked = []
  "ok"
}

fn Model.show(self) -> Text {
  var lines: List<Text> = [if @is_up { "C up next {@next}" } else { "C down next {@next}" }]
  for node in @nodes {
    state = if node.is_up { "up" } else { "down" }
    link = if node.is_cut { "cut" } else { "linked" }
    ticket = @tickets.first_where(open => open.server == node.name)
    open = ticket.map(found => "{found.kind} {found.number}") else "none"
    lines.push("{node.group} {node.name} {state} {link} last {node.last} open {open}")
  }

  for packet in @packets { lines.push(packet.line()) }
  lines.join("\n")
}

fn Model.start_roll(edit self, listed: [Str]) -> Text {
  if @roll != "idle" { return "refused rolling" }
  var groups = listed.map(group => "{group}")
  if listed.is_empty() {
    for node in @nodes { _ = groups.push_unique(node.group) }
  }

  sizes = groups.map(group => @nodes.count(node => node.group == group))
  if sizes.has(0) { return "refused unknown" }
  if groups.any(a => groups.count(b => a == b) > 1) { return "refused exists" }
  if sizes.has(1) or sizes.has(2) { return "refused quorum" }

  @rolled = groups.flat_map(group => {
    @nodes.filter(node => node.group == group).map(node => Rolled { group, name: node.name })
  })

  @roll = "rolling"
  @checked = []
  "rolling {@rolled.size}"
}

fn Model.switch_roll(edit self, state: Str) -> Text {
  if @roll == state { return "refused {state}" }
  @roll = state
  if state == "rolling" { @checked = [] }
  "ok"
}

fn Model.move(edit self, server: Str, from: Str, to: Str) -> Bool {
  at = @rolled.find_where(each => each.name == server and each.stage == from) else return false
  @rolled[at].stage = to
  true
}

fn Model.advance(edit self) {
  if @roll != "idle" and @count("finished") + @count("skipped") == @rolled.size {
    @roll = "idle"
    @sends.add("\nrolled {@count("finished")} {@count("skipped")}")
  }

  if @roll != "rolling" or not @is_up or @tickets.any(open => open.kind == "restart") { return }
  members = @current_group()
  for each in members {
    if not @checked.has(each.name) and not @has_ticket(each.name) { _ = @open("probe", each.name) }
  }

  for each in members {
    if each.stage == "waiting" and @open("restart", each.name).starts_with("granted") { return }
  }
}

fn Model.current_group(self) -> List<Rolled> {
  if @roll == "idle" { return [] }
  first = @rolled.first_where(each => each.stage == "waiting") else return []
  @rolled.filter(each => each.group == first.group)
}

fn Model.count(self, stage: Str) -> Int { @rolled.count(each => each.stage == stage) }

fn Model.status(self) -> Text {
  left = @count("waiting") + @count("restarting")
  var lines: List<Text> = ["{@roll} {@count("finished")} {@count("skipped")} {left}"]
  if @roll == "idle" { lines = ["idle"] }
  for open in @tickets {
    node =
      @nodes.first_where(each => each.name == open.server) else panic("servers are never removed")
    if open.kind == "restart" or @current_group().any(each => each.name == open.server) {
      lines.push("open {node.group} {open.server} {open.kind} {open.number}")
    }
  }

  lines.join("\n")
}
