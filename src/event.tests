test "each event is read" {
  expect parse("group g-1 a 2 -") == :group("g-1", ["a", "2", "-"])
  expect parse("restart a") == :restart("a")
  expect parse("probe a") == :probe("a")
  expect parse("tick") == :tick
  expect parse("deliver m10") == :deliver(10)
  expect parse("copy m2") == :duplicate(2)
  expect parse("drop m3") == :drop(3)
  expect parse("crash C") == :crash(:coordinator)
  expect parse("boot c") == :boot(:server("c"))
  expect parse("cut a") == :cut("a")
  expect parse("heal a") == :heal("a")
  expect parse("show") == :show
}

test "bad spacing and an unknown event come before too few fields" {
  line = each(" ", " tick", "tick ", "restart ", "group  g", "group g ", "reboot", "Tick", "tick\r")
  expect parse(line) fails :malformed
}

test "too few fields come before a bad name" {
  expect parse(each("restart", "probe", "deliver", "copy", "drop")) fails :missing
  expect parse(each("crash", "boot", "cut", "heal")) fails :missing
  expect parse(each("group", "group g", "group C", "group g\ta")) fails :missing
  expect parse(concat(["group ", [u8(255)]])) fails :missing
}

test "too many fields are malformed" {
  line = each("tick a", "show a", "restart a b", "crash C a", "drop m1 m2")
  expect parse(line) fails :malformed
}

test "a name is 1 to 32 lower-case letters, digits and hyphens" {
  longest = "z".repeat(32)
  expect parse("cut {longest}") == :cut(longest)
  expect parse("cut {longest}z") fails :malformed
  expect parse("crash {each("A", "CC", "a_b", "a\r", "é", "`", "\{", "/", ":")}") fails :malformed
}

test "C is only a name for crash and boot" {
  line = each("restart C", "probe C", "cut C", "heal C", "group C a", "group g a C")
  expect parse(line) fails :malformed
}

test "a message id is a positive decimal of any size" {
  expect parse("drop m9223372036854775807") == :drop(Int.max_value())
  expect parse("drop m{each("9223372036854775808", "18446744073709551617")}") == :drop(none)
  field = each("m", "m0", "m01", "m-1", "m+1", "m1_0", "1", "M1", "m99999999999999999999x")
  expect parse("drop {field}") fails :malformed
}
