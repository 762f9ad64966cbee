// Decides when the answers that have been printed are written out (P16). They're buffered, since a
// write for each would make long runs several times slower.
part of main

// The most work that an answer waits for, which takes a few milliseconds.
const max_work = 10_000

type Answers { work_left: Work = max_work }

fn Answers.flush(edit self) {
  _ = Stdout.flush()  // Lost output is reported as the program exits.
  @work_left = max_work
}

fn Answers.before_work(edit self, estimate: Work) {
  // An estimate leaves out the little that any event needs, so it's often 0. Charging 1 for that
  // keeps a long run of such events from holding an answer back.
  if estimate < @work_left { @work_left -= estimate + 1 } else { @flush() }
}
