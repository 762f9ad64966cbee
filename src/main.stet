// Reads events from standard input, one a line, and prints the answer to each.
must only panic explicitly

import io
import streams
import system
import ./cluster { Cluster }
import ./event { Event }
import ./output

// A file on standard input, which is read to the end that it has when the program gets there.
// `io.stdin` would stop at the size that it had at the start, even in the middle of a line.
type InputFile { file: io.File, size: Size, at: Size = 0, has_shrunk: Bool = false }

// Once the file has shrunk, neither its end nor anything that's added can finish a line.
fn InputFile.next_chunk(edit self) -> List<u8>? {
  chunk = @file.next_at(edit @at)
  size = @file.size()
  if size < @size { @has_shrunk = true }
  if @has_shrunk and (chunk is none or size > @size) { fail @file.error(:busy) }
  @size = size
  chunk
}

type Input { file: InputFile? }  // none for a pipe or a terminal

fn Input.open() -> Input {
  file = io.open_stdin() else return Input { file: none }
  size = file.size()
  Input { file: InputFile { file, size } }
}

fn Input.next_chunk(edit self) -> List<u8>? {
  if edit @file is some(file) { file.next_chunk() } else { io.read_stdin_chunk() }
}

fn respond(edit cluster: Cluster, event: Event) -> Text {
  reply = cluster.apply(event) catch reason { return output.refusal_text(reason) }
  var text = output.reply_text(reply, cluster)
  output.add_progress(edit text, cluster.advance_roll())
  text
}

// Returns the exit code.
fn run() -> u8 {
  var cluster = Cluster(), input = Input.open(), lines = streams.LineReader.new(system.no_limit)
  while lines.next(() => input.next_chunk()) {
    // `lines.line()` would drop a CR, which makes a line bad.
    whole = lines.line_with_ending()
    line = whole.strip_suffix("\n") else whole
    if line.is_empty() { continue }
    parsed = event.parse(line) catch problem {
      io.print_error("line {lines.number}: {problem.name}")
      return 2
    }

    // What's printed is flushed before the program reads again, so no answer waits for more input.
    Console.print(respond(edit cluster, parsed))
  }

  0
}

fn main() -> u8 {
  if not Env.args().is_empty() {
    io.print_error("malformed arguments")
    return 2
  }

  run() catch e { io.report(1, "can't read the input: {e}") }
}
