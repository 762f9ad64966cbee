// Compares what the program prints in random runs with the model's answers (P6), and `status` with
// `show` (P14).
import ./cluster { Cluster }
import ./event
import ./main { respond }
import ./model { Model }
import ./workload { Mix, Workload }

// Checks each answer and the state after it, and returns the answers without their numbers.
fn compare_with_model(seed: u32, events: Int, mix: Mix) -> Set<Text> {
  var real = Cluster(), model = Model(), answers = Set<Text>()
  var workload = Workload(seed, mix)
  for _ in 0..events {
    line = workload.next_line(real)
    answer = respond(edit real, event.parse(line))
    expect (line, answer) == (line, model.respond(line))
    expect respond(edit real, :show) == model.respond("show")
    expect respond(edit real, :status) == model.respond("status")
    answers.add(answer.cut('\n').0.trim_chars(digits_and_space))
  }

  answers
}

const digits_and_space = ascii_set("0123456789 ")

test "any run agrees with a simple model (P6)" (seed: u32) {
  _ = compare_with_model(seed, 400, :plain)
}

test "the runs that are compared with the model reach every answer" {
  var answers = Set<Text>()
  for seed in 0..20 { answers.add_all(compare_with_model(u32(seed), 400, :plain)) }
  expected = "ok,granted,probing,held,lost,ignored,restarting,repeated,alive,closed,down,up,"
    + "C up next,C down next,refused down,refused up,refused unknown,refused exists,"
    + "refused pending,refused busy,refused quorum,refused cut,refused whole"
  expect answers.keys().sorted() == expected.split(',').map(answer => "{answer}").sorted()
}

test "any run with rolls agrees with the model" (seed: u32) {
  _ = compare_with_model(seed, 600, :rolls)
}

test "the runs with rolls reach every answer about a roll" {
  var answers = Set<Text>()
  for seed in 0..20 { answers.add_all(compare_with_model(u32(seed), 600, :rolls)) }

  expected = "rolling,idle,paused,refused rolling,refused idle,refused paused"
  for answer in expected.split(',') { expect answers.has(answer) }
}

test "any run with replacements agrees with the model" (seed: u32) {
  _ = compare_with_model(seed, 600, each(:replacements, :everything))
}

test "status always lists the same restarts as show (P14)" (seed: u32) {
  var cluster = Cluster(), workload = Workload(seed, each(:replacements, :everything))
  for _ in 0..400 {
    _ = respond(edit cluster, event.parse(workload.next_line(cluster)))
    shown = respond(edit cluster, :show).lines().filter_map(line => {
      [group, server, _, _, "last", _, "open", "restart", number] =
        line.words().list() else return none
      "open {group} {server} restart {number}"
    })

    status = respond(edit cluster, :status)
    listed = status.lines().filter(line => line.contains(" restart "))
    expect listed.sorted().join("\n") == shown.sorted().join("\n")
  }
}
