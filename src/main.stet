// Reads events from standard input, one a line, and prints the answer to each.
must only panic explicitly

// These are parts, and not modules of their own, so that only main may use ports (package.stet).
part answers, input

import io
import streams
import system
import ./cluster { Cluster }
import ./event { Event }
import ./output
import ./work { Work }

// Tells `before_work` the size of each piece of work before doing it.
pub fn handle(edit cluster: Cluster, event: Event, before_work: fn(Work)) -> Text {
  before_work(work.of_event(cluster, event))
  reply = cluster.apply(event) catch reason { return output.refusal_text(reason) }
  var text = output.reply_text(reply, cluster)

  before_work(work.of_roll_steps(cluster.coordinator))
  output.add_progress(edit text, cluster.advance_roll())
  text
}

// Returns the exit code.
fn run() -> u8 {
  var cluster = Cluster(), input = Input.open(), lines = streams.LineReader.new(system.no_limit)
  var answers = Answers {}
  loop {
    has_line = lines.next(() => {
      answers.flush()  // There's no telling how long the next line will take to read.
      input.next_chunk()
    })

    if not has_line { return 0 }

    // `lines.line()` would drop a CR, which makes a line bad.
    whole = lines.line_with_ending()
    line = whole.strip_suffix("\n") else whole
    if line.is_empty() { continue }
    parsed = event.parse(line) catch problem {
      io.print_error("line {lines.number}: {problem.name}")
      return 2
    }

    Console.print(handle(edit cluster, parsed, estimate => answers.before_work(estimate)))
  }
}

fn main() -> u8 {
  if not Env.args().is_empty() {
    io.print_error("malformed arguments")
    return 2
  }

  run() catch e { io.report(1, "can't read the input: {e}") }
}
