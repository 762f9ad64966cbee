// Reads events from standard input, one a line, and prints the answer to each.
must only panic explicitly

import io
import ./cluster { Cluster }
import ./event { Event }
import ./output

fn respond(edit cluster: Cluster, event: Event) -> Text {
  reply = cluster.apply(event) catch reason { return output.refusal_text(reason) }
  var text = output.reply_text(reply, cluster)
  output.add_progress(edit text, cluster.advance_roll())
  text
}

// Returns the exit code.
fn run() -> u8 {
  var cluster = Cluster(), input = io.stdin(), line_number = 0

  // `read_line` would drop a CR or a byte-order mark, and those make a line bad.
  while input.read_until('\n') is some(line) {
    line_number += 1
    if line.is_empty() { continue }
    parsed = event.parse(line) catch problem {
      io.print_error("line {line_number}: {problem.name}")
      return 2
    }

    // What's printed is flushed before the program reads again, so no answer waits for more input.
    Console.print(respond(edit cluster, parsed))
  }

  0
}

fn main() -> u8 {
  if not Env.args().is_empty() {
    io.print_error("malformed arguments")
    return 2
  }

  run() catch e { io.report(1, "can't read the input: {e}") }
}
