import ./main { handle }
import ./workload { Workload }

// How many of the roll's records were added, changed or dropped.
fn records_changed(was: Cluster, now: Cluster) -> Int {
  before = was.coordinator.roll else return now.coordinator.roll?.lineup.entries.size else 0
  before.lineup.entries.count(
    (name, entry) => now.coordinator.roll?.lineup.entries.get(name) != entry
  )
}

test "an event's estimates cover the lines that it prints and the records that it changes" (
  seed: u32,
) {
  var cluster = Cluster(), workload = Workload(seed, :everything)
  for _ in 0..600 {
    parsed = event.parse(workload.next_line(cluster))
    was = copy cluster
    var estimate: i128 = 0
    text = handle(edit cluster, parsed, amount => { estimate += amount })

    // Any event may answer, send a message for one server, and let the roll restart another.
    expect text.lines().size <= estimate + 3 and records_changed(was, cluster) <= estimate + 2
  }
}
