// These tests run the real main on a simulated machine.
import server/scenarios { CommandResult, becomes_true, run_command, start_command }
import ./model { Model }
import ./workload { Workload }

fn with_tool(scene: fn()) { scenarios.run(main, autostart: false, scene) }

// In a transcript, the lines that begin with "> " are the input, and the others are the output.
pub fn expect_transcript(transcript: Str) {
  var input = "", stdout = ""
  for line in transcript.lines() {
    if line.strip_prefix("> ") is some(typed) {
      input.add("{typed}\n")
    } else {
      stdout.add("{line}\n")
    }
  }

  with_tool(() => {
    expect run_command("", input: input) == CommandResult { stdout }
  })
}

test "a bad line stops the run, and empty lines count towards its number" with scenarios {
  with_tool(() => {
    expect run_command("", input: "group g a b c\nrestart\ntick\n")
      == CommandResult { exit_code: 2, stdout: "ok\n", stderr: "line 2: missing\n" }
    expect run_command("", input: "tick\n\nrestart C\n")
      == CommandResult { exit_code: 2, stdout: "ok\n", stderr: "line 3: malformed\n" }
  })
}

test "a bad line stops the run during a roll" with scenarios {
  with_tool(() => {
    expect run_command("", input: "group g a b c\nroll g\nroll g C\nstatus\n") == CommandResult {
      exit_code: 2,
      stdout: "ok\nrolling 3\nsend m1 C a probe 1\nsend m2 C b probe 2\nsend m3 C c probe 3\n",
      stderr: "line 3: malformed\n",
    }
  })
}

test "replace needs a server, and C can't be replaced" with scenarios {
  (line, problem) = each(("replace", "missing"), ("replace C", "malformed"))
  with_tool(() => {
    expect run_command("", input: "group g a b c\ncrash a\n{line}\nshow\n")
      == CommandResult { exit_code: 2, stdout: "ok\ndown\n", stderr: "line 3: {problem}\n" }
  })
}

test "a CR or a byte-order mark makes a line bad" with scenarios {
  with_tool(() => {
    expect run_command("", input: each("tick\r\n", "\r\n", "\u{feff}tick\n"))
      == CommandResult { exit_code: 2, stderr: "line 1: malformed\n" }
  })
}

test "main trims no byte from a line, and skips no line that has one" with scenarios {
  with_tool(() => {
    for code in 0..256 {
      byte = u8(code)
      if byte == '\n' { continue }
      for (before, after) in [("", ""), ("", "tick"), ("tick", "")] {
        expect (code, run_command("", input: concat([before, [byte], after, "\ntick\n"])))
          == (code, CommandResult { exit_code: 2, stderr: "line 1: malformed\n" })
      }
    }
  })
}

test "empty input prints nothing, and the last LF is optional" with scenarios {
  with_tool(() => {
    expect run_command("", input: "") == CommandResult {}
    expect run_command("", input: "\n\n") == CommandResult {}
    expect run_command("", input: "tick") == CommandResult { stdout: "ok\n" }
  })
}

test "any argument is refused before reading" with scenarios {
  with_tool(() => {
    expect run_command(each("x", "--help", "--", "''"), input: "tick\n")
      == CommandResult { exit_code: 2, stderr: "malformed arguments\n" }
  })
}

test "an answer is printed before the next line arrives" with scenarios {
  with_tool(() => {
    process = start_command("")
    process.type_text("tick\nsh")
    expect becomes_true(1s, () => process.stdout() == "ok\n")
    process.type_text("ow\n")
    expect becomes_true(1s, () => process.stdout() == "ok\nC up next 1\n")
    process.close_input()
    expect process.wait_for_exit(1s) == 0
  })
}

fn respond(edit cluster: Cluster, next: Event) -> Text {
  handle(edit cluster, next, _ => {})
}

// Checks each answer and the state after it, and returns the answers without their numbers.
fn compare_with_model(
  seed: u32,
  events: Int,
  has_rolls: Bool = false,
  has_replacements: Bool = false,
) -> Set<Text> {
  var real = Cluster(), model = Model(), answers = Set<Text>()
  var workload = Workload(seed, has_rolls, has_replacements)
  for _ in 0..events {
    line = workload.next_line(real)
    answer = respond(edit real, event.parse(line))
    expect (line, answer) == (line, model.respond(line))
    expect respond(edit real, :show) == model.respond("show")
    expect respond(edit real, :status) == model.respond("status")
    answers.add(answer.cut('\n').0.trim_chars(digits_and_space))
  }

  answers
}

const digits_and_space = ascii_set("0123456789 ")

test "any run agrees with a simple model (P6)" (seed: u32) { _ = compare_with_model(seed, 400) }

test "the runs that are compared with the model reach every answer" {
  var answers = Set<Text>()
  for seed in 0..20 { answers.add_all(compare_with_model(u32(seed), 400)) }
  expected = "ok,granted,probing,held,lost,ignored,restarting,repeated,alive,closed,down,up,"
    + "C up next,C down next,refused down,refused up,refused unknown,refused exists,"
    + "refused pending,refused busy,refused quorum,refused cut,refused whole"
  expect answers.keys().sorted() == expected.split(',').map(answer => "{answer}").sorted()
}

test "any run with rolls agrees with the model" (seed: u32) {
  _ = compare_with_model(seed, 600, has_rolls: true)
}

test "the runs with rolls reach every answer about a roll" {
  var answers = Set<Text>()
  for seed in 0..20 {
    answers.add_all(compare_with_model(u32(seed), 600, has_rolls: true))
  }

  expected = "rolling,idle,paused,refused rolling,refused idle,refused paused"
  for answer in expected.split(',') { expect answers.has(answer) }
}

test "any run with replacements agrees with the model" (seed: u32) {
  _ = compare_with_model(seed, 600, has_rolls: each(false, true), has_replacements: true)
}

test "status always lists the same restarts as show (P14)" (seed: u32) {
  var cluster = Cluster(), workload = Workload(seed, each(false, true), has_replacements: true)
  for _ in 0..400 {
    _ = respond(edit cluster, event.parse(workload.next_line(cluster)))
    shown = respond(edit cluster, :show).lines().filter_map(line => {
      [group, server, _, _, "last", _, "open", "restart", number] =
        line.words().list() else return none
      "open {group} {server} restart {number}"
    })

    status = respond(edit cluster, :status)
    listed = status.lines().filter(line => line.contains(" restart "))
    expect listed.sorted().join("\n") == shown.sorted().join("\n")
  }
}

// How many of the roll's records were added, changed or dropped.
fn records_changed(was: Cluster, now: Cluster) -> Int {
  before = was.coordinator.roll else return now.coordinator.roll?.lineup.entries.size else 0
  before.lineup.entries.count(
    (name, entry) => now.coordinator.roll?.lineup.entries.get(name) != entry
  )
}

test "an event's estimates cover the lines that it prints and the records that it changes" (
  seed: u32,
) {
  var cluster = Cluster(), workload = Workload(seed, has_rolls: true, has_replacements: true)
  for _ in 0..600 {
    next = event.parse(workload.next_line(cluster))
    was = copy cluster
    var estimate: i128 = 0
    text = handle(edit cluster, next, amount => { estimate += amount })

    // Any event may answer, send a message for one server, and let the roll restart another.
    expect text.lines().size <= estimate + 3 and records_changed(was, cluster) <= estimate + 2
  }
}

test "a long run through main prints the model's answers, up to its first bad line" (seed: u32)
    with scenarios {
  var cluster = Cluster(), model = Model(), workload = Workload(seed), input = "", stdout = ""
  for at in 0..200 {
    line = workload.next_line(cluster)
    _ = respond(edit cluster, event.parse(line))
    input.add(if at % 10 == 0 { "{line}\n\n" } else { "{line}\n" })
    stdout.add("{model.respond(line)}\n")
  }

  with_tool(() => {
    expect run_command("", input: input) == CommandResult { stdout }
    expect run_command("", input: "{input}boot\nshow\n")
      == CommandResult { exit_code: 2, stdout, stderr: "line 221: missing\n" }
  })
}
