test "each event is read" {
  expect parse("group g-1 a 2 -") == :group("g-1", ["a", "2", "-"])
  expect parse("restart a") == :restart("a")
  expect parse("probe a") == :probe("a")
  expect parse("tick") == :tick
  expect parse("deliver m10") == :deliver(10)
  expect parse("copy m2") == :duplicate(2)
  expect parse("drop m3") == :drop(3)
  expect parse("crash C") == :crash(:coordinator)
  expect parse("boot c") == :boot(:server("c"))
  expect parse("cut a") == :cut("a")
  expect parse("heal a") == :heal("a")
  expect parse("show") == :show
  expect parse("roll") == :roll([])
  expect parse("roll h g h") == :roll(["h", "g", "h"])
  expect parse("skip a") == :control(:skip("a"))
  expect parse("pause") == :control(:pause)
  expect parse("resume") == :control(:resume)
  expect parse("halt") == :control(:halt)
  expect parse("status") == :status
  expect parse("replace a") == :replace("a")
}

test "bad spacing and an unknown event come before too few fields" {
  line = each(" ", " tick", "tick ", "restart ", "group  g", "group g ", "reboot", "Tick", "tick\r")
  expect parse(line) fails :malformed
}

test "too few fields come before a bad name" {
  expect parse(each("restart", "probe", "deliver", "copy", "drop")) fails :missing
  expect parse(each("crash", "boot", "cut", "heal")) fails :missing
  expect parse(each("group", "group g", "group C", "group g\ta")) fails :missing
  expect parse(concat(["group ", [u8(255)]])) fails :missing
}

test "too many fields are malformed" {
  line = each("tick a", "show a", "restart a b", "crash C a", "drop m1 m2")
  expect parse(line) fails :malformed
}

test "a name is 1 to 32 lower-case letters, digits and hyphens" {
  longest = "z".repeat(32)
  expect parse("cut {longest}") == :cut(longest)
  expect parse("cut {longest}z") fails :malformed
  expect parse("crash {each("A", "CC", "a_b", "a\r", "é", "`", "\{", "/", ":")}") fails :malformed
}

test "C is only a name for crash and boot" {
  line = each("restart C", "probe C", "cut C", "heal C", "group C a", "group g a C")
  expect parse(line) fails :malformed
}

test "a message id is a positive decimal of any size" {
  expect parse("drop m9223372036854775807") == :drop(Int.max_value())
  expect parse("drop m{each("9223372036854775808", "18446744073709551617")}") == :drop(none)
  field = each("m", "m0", "m01", "m-1", "m+1", "m1_0", "1", "M1", "m99999999999999999999x")
  expect parse("drop {field}") fails :malformed
}

const forms =
  "group G S,restart S,probe S,tick,deliver M,copy M,drop M,crash X,boot X,cut S,heal S,show"
    + ",roll,skip S,pause,resume,halt,status,replace S"

// SPEC.md's checks on a line, in their order. It shares no code with the parser.
fn problem_with(line: Str) -> BadLine? {
  if line.starts_with(" ") or line.ends_with(" ") or line.contains("  ") { return :malformed }
  fields = line.split(' ').list()
  form = forms.split(',').first_where(each => each.cut(' ').0 == fields[0]) else return :malformed
  if form == "roll" and fields[1..].all(field => fits(field, "G")) { return none }
  slots = form.split(' ').list()
  if fields.size < slots.size { return :missing }
  if fields.size > slots.size and fields[0] != "group" { return :malformed }
  for at in 1..fields.size {
    if not fits(fields[at], slots[min(at, slots.size - 1)]) { return :malformed }
  }

  none
}

const name_bytes = "abcdefghijklmnopqrstuvwxyz0123456789-"

fn fits(field: Str, slot: Str) -> Bool {
  match slot {
    "M" => field.size >= 2
      and field[0] == 'm'
      and field[1] != '0'
      and field.bytes[1..].all(b => "0123456789".bytes.has(b))
    "X" if field == "C" => true
    else => field.size <= 32 and field.bytes.all(b => name_bytes.bytes.has(b))
  }
}

// The one line that stands for this event.
fn spell(event: Event) -> Text {
  match event {
    :group(name, servers) => "group {name} {servers.join(" ")}"
    :restart(name) => "restart {name}"
    :probe(name) => "probe {name}"
    :tick => "tick"
    :deliver(id) => "deliver {spell_id(id)}"
    :duplicate(id) => "copy {spell_id(id)}"
    :drop(id) => "drop {spell_id(id)}"
    :crash(node) => "crash {spell_node(node)}"
    :boot(node) => "boot {spell_node(node)}"
    :cut(name) => "cut {name}"
    :heal(name) => "heal {name}"
    :show => "show"
    :roll(groups) => "roll" + groups.map(group => " {group}").join("")
    :control(:skip(name)) => "skip {name}"
    :control(:pause) => "pause"
    :control(:resume) => "resume"
    :control(:halt) => "halt"
    :status => "status"
    :replace(name) => "replace {name}"
  }
}

fn spell_id(id: MessageId) -> Text { "m{id else panic("these lines have small ids")}" }

fn spell_node(node: Node) -> Text {
  if node is :server(name) { name } else { "C" }
}

// Checks the line, and all that can be made by adding up to `more` fields to it.
fn compare_lines_from(line: Str, fields: [Text], more: Int) {
  var problem: BadLine? = none
  _ = parse(line) catch e { problem = e }
  expect (line, problem) == (line, problem_with(line))
  if problem is none { expect spell(parse(line)) == line }
  if more == 0 { return }
  for field in fields { compare_lines_from("{line} {field}", fields, more - 1) }
}

test "every short line of good and bad fields is judged as the spec says" {
  fields: List<Text> = ["", "a", "C", "m1", "m0", "m", "a_", "z".repeat(32), "z".repeat(33)]
  verbs = "group restart probe tick deliver copy drop crash boot cut heal show Show a"
    + " roll skip pause resume halt status replace"
  for verb in verbs.words() { compare_lines_from(verb, fields, 4) }
}

test "a name of any length is read whole, wherever it stands" {
  for size in 1..=32 {
    for byte in name_bytes.bytes {
      name = "{Char(byte)}".repeat(size)
      compare_lines_from("group {name} {name} a {name}", [], 0)
      for verb in "restart probe crash boot cut heal roll skip replace".words() {
        compare_lines_from(verb, [name], 1)
      }
    }
  }
}

test "each byte is allowed in a name or a message id only if the spec lists it" {
  for code in 0..256 {
    byte = u8(code)
    for (before, after) in [("cut ", ""), ("crash a", "a"), ("group g a ", "a")] {
      if byte == ' ' { continue }
      expect is_accepted(concat([before, [byte], after])) == name_bytes.bytes.has(byte)
    }

    expect is_accepted(concat(["drop m", [byte]])) == "123456789".bytes.has(byte)
    expect is_accepted(concat(["drop m1", [byte]])) == "0123456789".bytes.has(byte)
  }
}

fn is_accepted(line: [u8]) -> Bool {
  _ = parse(line) catch _ { return false }
  true
}
