// Reads standard input a chunk at a time, and follows a file that grows or shrinks (P15).
part of main

// `file` is none if the input can only be read as a stream, so that shrinking can't be noticed: a
// pipe, a terminal, or a file that was already partly read or is open for writing too.
type Input { file: InputFile? }

fn Input.open() -> Input {
  file = io.open_stdin() else return Input { file: none }
  size = file.size()
  Input { file: InputFile { file, size } }
}

// Returns none at the end of the input.
fn Input.next_chunk(edit self) -> List<u8>? {
  if edit @file is some(file) { file.next_chunk() } else { io.read_stdin_chunk() }
}

// A file on standard input, which is read to the end that it has when the program gets there.
// `io.stdin` would stop at the size that it had at the start, even in the middle of a line.
type InputFile { file: io.File, size: Size, at: Size = 0, has_shrunk: Bool = false }

fn InputFile.next_chunk(edit self) -> List<u8>? {
  chunk = @file.next_at(edit @at)
  size = @file.size()
  if size < @size { @has_shrunk = true }

  // Once the file has shrunk, neither its end nor anything that's added can finish a line. The
  // reason is `:busy`, meaning that something else is using the file, because that's how `io.stdin`
  // reports one that shrinks. The user sees it in the message.
  if @has_shrunk and (chunk is none or size > @size) { fail @file.error(:busy) }
  @size = size
  chunk
}
