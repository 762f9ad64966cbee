test "a new restart ticket takes the server down, and its copy only repeats done" {
  expect receipt(0, :restart, 3)
    == Receipt { last: 3, is_up: false, reaction: :restarting, sends_done: false }
  expect receipt(3, :restart, 3)
    == Receipt { last: 3, is_up: true, reaction: :repeated, sends_done: true }
}

test "a new or repeated probe is answered" {
  expect receipt(each(0, 2, 3), :probe, 3)
    == Receipt { last: 3, is_up: true, reaction: :alive, sends_done: true }
}

test "an older ticket is ignored" {
  expect receipt(4, each(Kind.all), 3)
    == Receipt { last: 4, is_up: true, reaction: :ignored, sends_done: false }
}
