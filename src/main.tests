// Runs the real main on a simulated machine, to test its lines, arguments and exit codes. The tests
// of each event are in transcripts/.
import server/scenarios { CommandResult, becomes_true, run_command, start_command }
import ./model { Model }
import ./workload { Workload }

fn with_tool(scene: fn()) { scenarios.run(main, autostart: false, scene) }

// In a transcript, the lines that begin with "> " are the input, and the others are the output.
pub fn expect_transcript(transcript: Str) {
  var input = "", stdout = ""
  for line in transcript.lines() {
    if line.strip_prefix("> ") is some(typed) {
      input.add("{typed}\n")
    } else {
      stdout.add("{line}\n")
    }
  }

  with_tool(() => {
    expect run_command("", input: input) == CommandResult { stdout }
  })
}

// Returns what main prints for one event.
pub fn respond(edit cluster: Cluster, event: Event) -> Text {
  handle(edit cluster, event, _ => {})
}

test "a bad line stops the run, and empty lines count towards its number" with scenarios {
  with_tool(() => {
    expect run_command("", input: "group g a b c\nrestart\ntick\n")
      == CommandResult { exit_code: 2, stdout: "ok\n", stderr: "line 2: missing\n" }
    expect run_command("", input: "tick\n\nrestart C\n")
      == CommandResult { exit_code: 2, stdout: "ok\n", stderr: "line 3: malformed\n" }
  })
}

test "a bad line stops the run during a roll" with scenarios {
  with_tool(() => {
    expect run_command("", input: "group g a b c\nroll g\nroll g C\nstatus\n") == CommandResult {
      exit_code: 2,
      stdout: "ok\nrolling 3\nsend m1 C a probe 1\nsend m2 C b probe 2\nsend m3 C c probe 3\n",
      stderr: "line 3: malformed\n",
    }
  })
}

test "replace needs a server, and C can't be replaced" with scenarios {
  (line, problem) = each(("replace", "missing"), ("replace C", "malformed"))
  with_tool(() => {
    expect run_command("", input: "group g a b c\ncrash a\n{line}\nshow\n")
      == CommandResult { exit_code: 2, stdout: "ok\ndown\n", stderr: "line 3: {problem}\n" }
  })
}

test "a CR or a byte-order mark makes a line bad" with scenarios {
  with_tool(() => {
    expect run_command("", input: each("tick\r\n", "\r\n", "\u{feff}tick\n"))
      == CommandResult { exit_code: 2, stderr: "line 1: malformed\n" }
    expect run_command("", input: "group g a b c\nrestart a\r\nshow\n")
      == CommandResult { exit_code: 2, stdout: "ok\n", stderr: "line 2: malformed\n" }
  })
}

test "main trims no byte from a line, and skips no line that has one" with scenarios {
  with_tool(() => {
    for code in 0..256 {
      byte = u8(code)
      if byte == '\n' { continue }
      for (before, after) in [("", ""), ("", "tick"), ("tick", "")] {
        expect (code, run_command("", input: concat([before, [byte], after, "\ntick\n"])))
          == (code, CommandResult { exit_code: 2, stderr: "line 1: malformed\n" })
      }
    }
  })
}

test "empty input prints nothing, and the last LF is optional" with scenarios {
  with_tool(() => {
    expect run_command("", input: "") == CommandResult {}
    expect run_command("", input: "\n\n") == CommandResult {}
    expect run_command("", input: "tick") == CommandResult { stdout: "ok\n" }
  })
}

test "the oddest names are printed whole, and a message id may be of any size" with scenarios {
  longest = "z".repeat(32)
  input = """
    group m1 m1 - {longest}
    restart {longest}
    deliver m9223372036854775808
    drop m18446744073709551617
    copy m2
    show
    """

  stdout = """
    ok
    granted 1
    send m1 C {longest} restart 1
    refused unknown
    refused unknown
    refused unknown
    C up next 2
    m1 m1 up linked last 0 open none
    m1 - up linked last 0 open none
    m1 {longest} up linked last 0 open restart 1
    m1 C {longest} restart 1

    """

  with_tool(() => {
    expect run_command("", input: input) == CommandResult { stdout }
  })
}

test "any argument is refused before reading" with scenarios {
  with_tool(() => {
    expect run_command(each("x", "--help", "--", "''"), input: "tick\n")
      == CommandResult { exit_code: 2, stderr: "malformed arguments\n" }
  })
}

test "an answer is printed before the next line arrives" with scenarios {
  with_tool(() => {
    process = start_command("")
    process.type_text("tick\nsh")
    expect becomes_true(1s, () => process.stdout() == "ok\n")
    process.type_text("ow\n")
    expect becomes_true(1s, () => process.stdout() == "ok\nC up next 1\n")
    process.close_input()
    expect process.wait_for_exit(1s) == 0
  })
}

test "a long run through main prints the model's answers, up to its first bad line" (seed: u32)
    with scenarios {
  var cluster = Cluster(), model = Model(), workload = Workload(seed, :plain)
  var input = "", stdout = ""
  for at in 0..200 {
    line = workload.next_line(cluster)
    _ = respond(edit cluster, event.parse(line))
    input.add(if at % 10 == 0 { "{line}\n\n" } else { "{line}\n" })
    stdout.add("{model.respond(line)}\n")
  }

  with_tool(() => {
    expect run_command("", input: input) == CommandResult { stdout }
    expect run_command("", input: "{input}boot\nshow\n")
      == CommandResult { exit_code: 2, stdout, stderr: "line 221: missing\n" }
  })
}
