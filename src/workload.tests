// Makes long runs of well-formed events, with every kind of fault.
import random
import ./cluster { Cluster }

// Some look like other fields, and the two longest differ only in their last byte.
const names: List<Text> = ["a", "b", "c", "d", "-", "0", "00", "m1", "none", "tick"]
  + ["z".repeat(31) + "1", "z".repeat(31) + "2"]

// What a run has besides the plain events of R1 to R13.
pub table Mix  | has_rolls: Bool | has_replacements: Bool {
  plain        | false           | false
  rolls        | true            | false
  replacements | false           | true
  everything   | true            | true
}

pub type Workload { rng: random.Rng, mix: Mix }

pub fn Workload.new(seed: u32, mix: Mix) -> Workload { Workload { rng: random.new(seed), mix } }

pub fn Workload.next_line(edit self, cluster: Cluster) -> Text {
  if @mix.has_replacements and @rng.below(10) == 0 { return @replacement_line(cluster) }
  if @mix.has_rolls { @roll_line(cluster) } else { @plain_line(cluster) }
}

// Usually replaces a server that's down, if there is one, and sometimes kills another.
fn Workload.replacement_line(edit self, cluster: Cluster) -> Text {
  down = cluster.servers.filter((_, server) => not server.is_up).keys()
  match @rng.below(4) {
    0 => "crash {@name()}"
    1..=2 if not down.is_empty() => "replace {down[@rng.below(down.size)]}"
    else => "replace {@name()}"
  }
}

// Most lines deliver a message or boot a server, since a roll needs many of those to get anywhere.
fn Workload.roll_line(edit self, cluster: Cluster) -> Text {
  match @rng.below(200) {
    0..=9 => "roll" + List.filled_by(@rng.below(4), _ => " {@group(cluster)}").join("")
    10 => "halt"
    11..=14 => "status"
    15..=20 => "skip {@name()}"
    21..=22 => "pause"
    23..=29 => "resume"
    30..=69 => @plain_line(cluster)
    70..=89 =>
      "boot {cluster.servers.keys().first_where(name => not cluster.servers[name].is_up) else "C"}"
    else => "deliver {@message(cluster)}"
  }
}

// Usually names a group that exists.
fn Workload.group(edit self, cluster: Cluster) -> Text {
  name = @name()
  cluster.coordinator.roster.members.get(name)?.group else name
}

// Recovery is likelier than a fault, so that a run keeps getting through restarts.
fn Workload.plain_line(edit self, cluster: Cluster) -> Text {
  match @rng.below(100) {
    0..=5 => @group_line(cluster)
    6..=20 => "restart {@name()}"
    21..=24 => "probe {@name()}"
    25..=28 => "tick"
    29..=59 => "deliver {@message(cluster)}"
    60..=64 => "copy {@message(cluster)}"
    65..=68 => "drop {@message(cluster)}"
    69..=70 => "crash {@name()}"
    71..=85 => "boot {@name()}"
    86 => "crash C"
    87..=91 => "boot C"
    92 => "cut {@name()}"
    93..=98 => "heal {@name()}"
    else => "show"
  }
}

fn Workload.name(edit self) -> Text { names[@rng.below(names.size)] }

// Lists from one to six unused names, and sometimes another that may be taken or repeated.
fn Workload.group_line(edit self, cluster: Cluster) -> Text {
  var servers = names.filter(name => not cluster.servers.has(name))
  @rng.shuffle(edit servers)
  servers.truncate(1 + @rng.below(6))
  if servers.is_empty() or @rng.below(4) == 0 { servers.push(@name()) }
  "group {@name()} {servers.join(" ")}"
}

// Usually names a message that's in flight, whether old or new.
fn Workload.message(edit self, cluster: Cluster) -> Text {
  in_flight = cluster.network.messages()
  if in_flight.is_empty() or @rng.below(10) == 0 { return "m{1 + @rng.below(50)}" }
  "m{in_flight[@rng.below(in_flight.size)].id}"
}
