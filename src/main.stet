// Reads events from standard input, one a line, and prints the answer to each.
must only panic explicitly

import io
import streams
import system
import ./cluster { Cluster }
import ./event { Event }
import ./output
import ./work { Work }

// The most work that an answer waits for, which takes a few milliseconds.
const max_work = 10_000

// Answers are buffered, since a write for each would make long runs several times slower.
type Answers { work_left: Work = max_work }

fn Answers.flush(edit self) {
  _ = Stdout.flush()  // Lost output is reported as the program exits.
  @work_left = max_work
}

fn Answers.before_work(edit self, amount: Work) {
  if amount < @work_left { @work_left -= amount + 1 } else { @flush() }
}

// A file on standard input, which is read to the end that it has when the program gets there.
// `io.stdin` would stop at the size that it had at the start, even in the middle of a line.
type InputFile { file: io.File, size: Size, at: Size = 0, has_shrunk: Bool = false }

// Once the file has shrunk, neither its end nor anything that's added can finish a line.
fn InputFile.next_chunk(edit self) -> List<u8>? {
  chunk = @file.next_at(edit @at)
  size = @file.size()
  if size < @size { @has_shrunk = true }
  if @has_shrunk and (chunk is none or size > @size) { fail @file.error(:busy) }
  @size = size
  chunk
}

type Input { file: InputFile? }  // none for a pipe or a terminal

fn Input.open() -> Input {
  file = io.open_stdin() else return Input { file: none }
  size = file.size()
  Input { file: InputFile { file, size } }
}

fn Input.next_chunk(edit self) -> List<u8>? {
  if edit @file is some(file) { file.next_chunk() } else { io.read_stdin_chunk() }
}

// Tells `before_work` the size of each piece of work before doing it.
pub fn handle(edit cluster: Cluster, event: Event, before_work: fn(Work)) -> Text {
  before_work(work.of_event(cluster, event))
  reply = cluster.apply(event) catch reason { return output.refusal_text(reason) }
  var text = output.reply_text(reply, cluster)

  before_work(work.of_roll_steps(cluster.coordinator))
  output.add_progress(edit text, cluster.advance_roll())
  text
}

// Returns the exit code.
fn run() -> u8 {
  var cluster = Cluster(), input = Input.open(), lines = streams.LineReader.new(system.no_limit)
  var answers = Answers {}
  loop {
    has_line = lines.next(() => {
      answers.flush()  // There's no telling how long the next line will take to read.
      input.next_chunk()
    })

    if not has_line { return 0 }

    // `lines.line()` would drop a CR, which makes a line bad.
    whole = lines.line_with_ending()
    line = whole.strip_suffix("\n") else whole
    if line.is_empty() { continue }
    parsed = event.parse(line) catch problem {
      io.print_error("line {lines.number}: {problem.name}")
      return 2
    }

    Console.print(handle(edit cluster, parsed, amount => answers.before_work(amount)))
  }
}

fn main() -> u8 {
  if not Env.args().is_empty() {
    io.print_error("malformed arguments")
    return 2
  }

  run() catch e { io.report(1, "can't read the input: {e}") }
}
