// A roll's servers, in the order that it takes them, and how far each has got (R15).

pub type Stage = waiting | restarting | finished | skipped

// The places from `start` up to `end`, which hold one group.
pub data Span { start: Int, end: Int }

pub data Entry { group: Span, stage: Stage }

pub type Lineup {
  // By server name. A server's position in the map is its place in the roll.
  pub readonly entries: Map<Text, Entry> = Map(),
  pub readonly finished: Int = 0,
  pub readonly skipped: Int = 0,
}

pub fn Lineup.new() -> Lineup { Lineup {} }

pub fn Lineup.add_group(edit self, servers: [Text]) {
  group = Span { start: @entries.size, end: @entries.size + servers.size }
  for server in servers { @entries[server] = Entry { group, stage: :waiting } }
}

// How many servers are neither finished nor skipped.
pub fn Lineup.left(self) -> Int { @entries.size - @finished - @skipped }

// Returns none if the server isn't in the roll.
pub fn Lineup.stage_of(self, server: Str) -> Stage? { @entries.get(server)?.stage }

pub fn Lineup.set_stage(edit self, server: Str, stage: Stage) {
  require @stage_of(server) is some(:waiting | :restarting)

  @entries[server].stage = stage
  if stage == :finished { @finished += 1 }
  if stage == :skipped { @skipped += 1 }
}
