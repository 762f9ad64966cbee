// These tests run the real main on a simulated machine.
import server/scenarios { CommandResult, becomes_true, run_command, start_command }
import ./model { Model }
import ./workload { Workload }

fn with_tool(scene: fn()) { scenarios.run(main, autostart: false, scene) }

// In a transcript, the lines that begin with "> " are the input, and the others are the output.
fn expect_transcript(transcript: Str) {
  var input = "", stdout = ""
  for line in transcript.lines() {
    if line.strip_prefix("> ") is some(typed) {
      input.add("{typed}\n")
    } else {
      stdout.add("{line}\n")
    }
  }

  with_tool(() => {
    expect run_command("", input: input) == CommandResult { stdout }
  })
}

test "a second restart waits for the first one's done" with scenarios {
  expect_transcript("""
    > group g a b c
    ok
    > restart a
    granted 1
    send m1 C a restart 1
    > restart b
    refused quorum
    > deliver m1
    restarting 1
    > boot a
    up
    send m2 a C done 1
    > deliver m2
    closed 1
    > restart b
    granted 2
    send m3 C b restart 2
    > show
    C up next 3
    g a up linked last 1 open none
    g b up linked last 0 open restart 2
    g c up linked last 0 open none
    m3 C b restart 2
    """)
}

test "a group of five permits two restarts, and keeps other groups waiting" with scenarios {
  expect_transcript("""
    > group g a b c d e
    ok
    > group h x y z
    ok
    > restart a
    granted 1
    send m1 C a restart 1
    > restart b
    granted 2
    send m2 C b restart 2
    > restart c
    refused quorum
    > restart a
    refused pending
    > restart x
    refused busy
    > restart q
    refused unknown
    """)
}

test "a copied permission doesn't restart a server again" with scenarios {
  expect_transcript("""
    > group g a b c
    ok
    > restart a
    granted 1
    send m1 C a restart 1
    > copy m1
    ok
    send m2 C a restart 1
    > deliver m1
    restarting 1
    > boot a
    up
    send m3 a C done 1
    > deliver m2
    repeated 1
    send m4 a C done 1
    > deliver m3
    closed 1
    > deliver m4
    ignored
    > show
    C up next 2
    g a up linked last 1 open none
    g b up linked last 0 open none
    g c up linked last 0 open none
    """)
}

test "a dropped permission is resent by a boot or a tick" with scenarios {
  expect_transcript("""
    > group g a b c
    ok
    > restart a
    granted 1
    send m1 C a restart 1
    > drop m1
    ok
    > crash C
    down
    > restart b
    refused down
    > tick
    refused down
    > boot C
    up
    send m2 C a restart 1
    > restart b
    refused quorum
    > tick
    ok
    send m3 C a restart 1
    > deliver m1
    refused unknown
    """)
}

test "a probed server is unavailable until it answers" with scenarios {
  expect_transcript("""
    > group g a b c
    ok
    > crash c
    down
    > probe c
    probing 1
    send m1 C c probe 1
    > restart a
    refused quorum
    > deliver m1
    lost
    > boot c
    up
    > tick
    ok
    send m2 C c probe 1
    > cut c
    ok
    > deliver m2
    held
    > heal c
    ok
    > deliver m2
    alive 1
    send m3 c C done 1
    > deliver m3
    closed 1
    > restart a
    granted 2
    send m4 C a restart 2
    """)
}

test "refusals change nothing" with scenarios {
  expect_transcript("""
    > group g a b
    ok
    > restart a
    refused quorum
    > group g x
    refused exists
    > group h x x
    refused exists
    > boot a
    refused up
    > heal a
    refused whole
    > crash q
    refused unknown
    > show
    C up next 1
    g a up linked last 0 open none
    g b up linked last 0 open none
    """)
}

test "a roll probes its group before each restart, and ends after the last" with scenarios {
  expect_transcript("""
    > group g a b c
    ok
    > status
    idle
    > roll g
    rolling 3
    send m1 C a probe 1
    send m2 C b probe 2
    send m3 C c probe 3
    > deliver m1
    alive 1
    send m4 a C done 1
    > deliver m2
    alive 2
    send m5 b C done 2
    > deliver m3
    alive 3
    send m6 c C done 3
    > deliver m4
    closed 1
    > deliver m5
    closed 2
    > deliver m6
    closed 3
    send m7 C a restart 4
    > deliver m7
    restarting 4
    > status
    rolling 0 0 3
    open g a restart 4
    > boot a
    up
    send m8 a C done 4
    > deliver m8
    closed 4
    send m9 C a probe 5
    send m10 C b probe 6
    send m11 C c probe 7
    > deliver m9
    alive 5
    send m12 a C done 5
    > deliver m10
    alive 6
    send m13 b C done 6
    > deliver m11
    alive 7
    send m14 c C done 7
    > deliver m12
    closed 5
    > deliver m13
    closed 6
    > deliver m14
    closed 7
    send m15 C b restart 8
    > deliver m15
    restarting 8
    > boot b
    up
    send m16 b C done 8
    > deliver m16
    closed 8
    send m17 C a probe 9
    send m18 C b probe 10
    send m19 C c probe 11
    > deliver m17
    alive 9
    send m20 a C done 9
    > deliver m18
    alive 10
    send m21 b C done 10
    > deliver m19
    alive 11
    send m22 c C done 11
    > deliver m20
    closed 9
    > deliver m21
    closed 10
    > deliver m22
    closed 11
    send m23 C c restart 12
    > deliver m23
    restarting 12
    > boot c
    up
    send m24 c C done 12
    > deliver m24
    closed 12
    rolled 3 0
    > status
    idle
    > show
    C up next 13
    g a up linked last 9 open none
    g b up linked last 10 open none
    g c up linked last 12 open none
    """)
}

test "a roll waits for a crashed fellow, and stops at its first victim" with scenarios {
  expect_transcript("""
    > group g a b c
    ok
    > crash b
    down
    > roll
    rolling 3
    send m1 C a probe 1
    send m2 C b probe 2
    send m3 C c probe 3
    > deliver m1
    alive 1
    send m4 a C done 1
    > deliver m2
    lost
    > deliver m3
    alive 3
    send m5 c C done 3
    > deliver m4
    closed 1
    > deliver m5
    closed 3
    > status
    rolling 0 0 3
    open g b probe 2
    > boot b
    up
    > tick
    ok
    send m6 C b probe 2
    send m7 C a probe 4
    send m8 C c probe 5
    > deliver m6
    alive 2
    send m9 b C done 2
    > deliver m7
    alive 4
    send m10 a C done 4
    > deliver m8
    alive 5
    send m11 c C done 5
    > deliver m9
    closed 2
    send m12 C b probe 6
    > deliver m10
    closed 4
    > deliver m11
    closed 5
    > deliver m12
    alive 6
    send m13 b C done 6
    > deliver m13
    closed 6
    send m14 C a restart 7
    > deliver m14
    restarting 7
    > boot a
    up
    send m15 a C done 7
    > crash a
    down
    > deliver m15
    closed 7
    send m16 C a probe 8
    send m17 C b probe 9
    send m18 C c probe 10
    > deliver m16
    lost
    > deliver m17
    alive 9
    send m19 b C done 9
    > deliver m18
    alive 10
    send m20 c C done 10
    > deliver m19
    closed 9
    > deliver m20
    closed 10
    > status
    rolling 1 0 2
    open g a probe 8
    """)
}

test "a server that answers a resent probe is probed again before a restart" with scenarios {
  expect_transcript("""
    > group g a b c
    ok
    > crash b
    down
    > roll
    rolling 3
    send m1 C a probe 1
    send m2 C b probe 2
    send m3 C c probe 3
    > deliver m1
    alive 1
    send m4 a C done 1
    > deliver m2
    lost
    > deliver m3
    alive 3
    send m5 c C done 3
    > deliver m4
    closed 1
    > deliver m5
    closed 3
    > status
    rolling 0 0 3
    open g b probe 2
    > boot b
    up
    > tick
    ok
    send m6 C b probe 2
    send m7 C a probe 4
    send m8 C c probe 5
    > deliver m6
    alive 2
    send m9 b C done 2
    > deliver m7
    alive 4
    send m10 a C done 4
    > deliver m8
    alive 5
    send m11 c C done 5
    > boot a
    refused up
    > crash a
    down
    > deliver m9
    closed 2
    send m12 C b probe 6
    > deliver m10
    closed 4
    > deliver m11
    closed 5
    > deliver m12
    alive 6
    send m13 b C done 6
    > deliver m13
    closed 6
    send m14 C a restart 7
    > deliver m14
    lost
    > status
    rolling 0 0 3
    open g a restart 7
    """)
}

test "a roll passes over a server that's down, until it's skipped" with scenarios {
  expect_transcript("""
    > group g a b c d e
    ok
    > crash a
    down
    > roll g
    rolling 5
    send m1 C a probe 1
    send m2 C b probe 2
    send m3 C c probe 3
    send m4 C d probe 4
    send m5 C e probe 5
    > deliver m1
    lost
    > deliver m2
    alive 2
    send m6 b C done 2
    > deliver m3
    alive 3
    send m7 c C done 3
    > deliver m4
    alive 4
    send m8 d C done 4
    > deliver m5
    alive 5
    send m9 e C done 5
    > deliver m6
    closed 2
    > deliver m7
    closed 3
    > deliver m8
    closed 4
    > deliver m9
    closed 5
    send m10 C b restart 6
    > skip c
    ok
    > skip d
    ok
    > skip e
    ok
    > deliver m10
    restarting 6
    > boot b
    up
    send m11 b C done 6
    > deliver m11
    closed 6
    send m12 C b probe 7
    send m13 C c probe 8
    send m14 C d probe 9
    send m15 C e probe 10
    > status
    rolling 1 3 1
    open g a probe 1
    open g b probe 7
    open g c probe 8
    open g d probe 9
    open g e probe 10
    > skip a
    ok
    rolled 1 4
    > status
    idle
    > tick
    ok
    send m16 C a probe 1
    send m17 C b probe 7
    send m18 C c probe 8
    send m19 C d probe 9
    send m20 C e probe 10
    """)
}

test "a roll's events are refused in R14's order" with scenarios {
  expect_transcript("""
    > roll
    rolling 0
    rolled 0 0
    > skip a
    refused idle
    > pause
    refused idle
    > resume
    refused idle
    > halt
    refused idle
    > group g a b c
    ok
    > group p x y
    ok
    > roll
    refused quorum
    > roll p p q
    refused unknown
    > roll p p
    refused exists
    > roll g p
    refused quorum
    > roll g
    rolling 3
    send m1 C a probe 1
    send m2 C b probe 2
    send m3 C c probe 3
    > roll q
    refused rolling
    > skip x
    refused unknown
    > skip q
    refused unknown
    > resume
    refused rolling
    > pause
    ok
    > pause
    refused paused
    > roll g
    refused rolling
    > skip a
    ok
    > skip a
    refused unknown
    > crash C
    down
    > roll g
    refused down
    > skip b
    refused down
    > pause
    refused down
    > resume
    refused down
    > halt
    refused down
    > status
    paused 0 1 2
    open g a probe 1
    open g b probe 2
    open g c probe 3
    """)
}

test "a roll follows its own order of groups, and can end while it's paused" with scenarios {
  expect_transcript("""
    > group g a b c
    ok
    > group h x y z
    ok
    > restart a
    granted 1
    send m1 C a restart 1
    > roll h g
    rolling 6
    > status
    rolling 0 0 6
    open g a restart 1
    > deliver m1
    restarting 1
    > boot a
    up
    send m2 a C done 1
    > pause
    ok
    > deliver m2
    closed 1
    > restart b
    granted 2
    send m3 C b restart 2
    > skip b
    refused unknown
    > deliver m3
    restarting 2
    > boot b
    up
    send m4 b C done 2
    > deliver m4
    closed 2
    > status
    paused 1 0 5
    > resume
    ok
    send m5 C x probe 3
    send m6 C y probe 4
    send m7 C z probe 5
    > skip x
    ok
    > skip y
    ok
    > skip z
    ok
    send m8 C a probe 6
    send m9 C b probe 7
    send m10 C c probe 8
    > pause
    ok
    > restart a
    refused pending
    > status
    paused 1 3 2
    open g a probe 6
    open g b probe 7
    open g c probe 8
    > skip a
    ok
    > skip c
    ok
    rolled 1 5
    """)
}

test "a probe from before the roll or C's boot doesn't check its server" with scenarios {
  expect_transcript("""
    > group g a b c
    ok
    > probe c
    probing 1
    send m1 C c probe 1
    > roll g
    rolling 3
    send m2 C a probe 2
    send m3 C b probe 3
    > deliver m1
    alive 1
    send m4 c C done 1
    > deliver m2
    alive 2
    send m5 a C done 2
    > deliver m3
    alive 3
    send m6 b C done 3
    > deliver m4
    closed 1
    send m7 C c probe 4
    > deliver m5
    closed 2
    > crash C
    down
    > deliver m6
    lost
    > boot C
    up
    send m8 C b probe 3
    send m9 C c probe 4
    send m10 C a probe 5
    > deliver m7
    alive 4
    send m11 c C done 4
    > deliver m8
    alive 3
    send m12 b C done 3
    > deliver m9
    alive 4
    send m13 c C done 4
    > deliver m10
    alive 5
    send m14 a C done 5
    > deliver m11
    closed 4
    send m15 C c probe 6
    > deliver m12
    closed 3
    send m16 C b probe 7
    > deliver m13
    ignored
    > status
    rolling 0 0 3
    open g a probe 5
    open g c probe 6
    open g b probe 7
    """)
}

test "a stalled roll waits for a fellow that crashed before the latest tick" with scenarios {
  expect_transcript("""
    > group g a b c
    ok
    > cut c
    ok
    > roll
    rolling 3
    send m1 C a probe 1
    send m2 C b probe 2
    send m3 C c probe 3
    > deliver m1
    alive 1
    send m4 a C done 1
    > deliver m2
    alive 2
    send m5 b C done 2
    > deliver m4
    closed 1
    > deliver m5
    closed 2
    > crash b
    down
    > tick
    ok
    send m6 C c probe 3
    send m7 C a probe 4
    send m8 C b probe 5
    > tick
    ok
    send m9 C c probe 3
    send m10 C a probe 4
    send m11 C b probe 5
    > heal c
    ok
    > deliver m3
    alive 3
    send m12 c C done 3
    > deliver m12
    closed 3
    send m13 C c probe 6
    > deliver m7
    alive 4
    send m14 a C done 4
    > deliver m14
    closed 4
    send m15 C a probe 7
    > deliver m8
    lost
    > deliver m13
    alive 6
    send m16 c C done 6
    > deliver m15
    alive 7
    send m17 a C done 7
    > deliver m16
    closed 6
    > deliver m17
    closed 7
    > status
    rolling 0 0 3
    open g b probe 5
    > boot b
    up
    send m18 b C done 2
    > deliver m18
    ignored
    > deliver m11
    alive 5
    send m19 b C done 5
    > deliver m19
    closed 5
    send m20 C b probe 8
    > deliver m20
    alive 8
    send m21 b C done 8
    > deliver m21
    closed 8
    send m22 C a restart 9
    > status
    rolling 0 0 3
    open g a restart 9
    """)
}

test "a probe from before a tick doesn't count, even if it's answered afterwards" with scenarios {
  expect_transcript("""
    > group g a b c
    ok
    > roll
    rolling 3
    send m1 C a probe 1
    send m2 C b probe 2
    send m3 C c probe 3
    > deliver m1
    alive 1
    send m4 a C done 1
    > deliver m2
    alive 2
    send m5 b C done 2
    > deliver m3
    alive 3
    send m6 c C done 3
    > tick
    ok
    send m7 C a probe 1
    send m8 C b probe 2
    send m9 C c probe 3
    > deliver m4
    closed 1
    send m10 C a probe 4
    > deliver m5
    closed 2
    send m11 C b probe 5
    > deliver m6
    closed 3
    send m12 C c probe 6
    > status
    rolling 0 0 3
    open g a probe 4
    open g b probe 5
    open g c probe 6
    > deliver m10
    alive 4
    send m13 a C done 4
    > deliver m11
    alive 5
    send m14 b C done 5
    > deliver m12
    alive 6
    send m15 c C done 6
    > deliver m13
    closed 4
    > deliver m14
    closed 5
    > deliver m15
    closed 6
    send m16 C a restart 7
    > tick
    ok
    send m17 C a restart 7
    > status
    rolling 0 0 3
    open g a restart 7
    """)
}

test "a tick leaves a paused roll paused" with scenarios {
  expect_transcript("""
    > group g a b c
    ok
    > group h x y z
    ok
    > roll
    rolling 6
    send m1 C a probe 1
    send m2 C b probe 2
    send m3 C c probe 3
    > deliver m1
    alive 1
    send m4 a C done 1
    > deliver m4
    closed 1
    > pause
    ok
    > tick
    ok
    send m5 C b probe 2
    send m6 C c probe 3
    > status
    paused 0 0 6
    open g b probe 2
    open g c probe 3
    > resume
    ok
    send m7 C a probe 4
    > deliver m2
    alive 2
    send m8 b C done 2
    > deliver m8
    closed 2
    send m9 C b probe 5
    > tick
    ok
    send m10 C c probe 3
    send m11 C a probe 4
    send m12 C b probe 5
    > status
    rolling 0 0 6
    open g c probe 3
    open g a probe 4
    open g b probe 5
    """)
}

test "after a tick, a roll goes on once a quorum has answered again" with scenarios {
  expect_transcript("""
    > group g a b c d e
    ok
    > crash e
    down
    > roll
    rolling 5
    send m1 C a probe 1
    send m2 C b probe 2
    send m3 C c probe 3
    send m4 C d probe 4
    send m5 C e probe 5
    > deliver m1
    alive 1
    send m6 a C done 1
    > deliver m2
    alive 2
    send m7 b C done 2
    > deliver m3
    alive 3
    send m8 c C done 3
    > deliver m6
    closed 1
    > deliver m7
    closed 2
    > deliver m8
    closed 3
    > tick
    ok
    send m9 C d probe 4
    send m10 C e probe 5
    send m11 C a probe 6
    send m12 C b probe 7
    send m13 C c probe 8
    > deliver m4
    alive 4
    send m14 d C done 4
    > deliver m14
    closed 4
    send m15 C d probe 9
    > deliver m11
    alive 6
    send m16 a C done 6
    > deliver m12
    alive 7
    send m17 b C done 7
    > deliver m13
    alive 8
    send m18 c C done 8
    > deliver m15
    alive 9
    send m19 d C done 9
    > deliver m16
    closed 6
    > deliver m17
    closed 7
    > deliver m18
    closed 8
    > deliver m19
    closed 9
    send m20 C a restart 10
    > status
    rolling 0 0 5
    open g e probe 5
    open g a restart 10
    """)
}

test "halt leaves the roll's restart open, and another roll can follow" with scenarios {
  expect_transcript("""
    > group g a b c
    ok
    > group h x y z
    ok
    > roll
    rolling 6
    send m1 C a probe 1
    send m2 C b probe 2
    send m3 C c probe 3
    > deliver m1
    alive 1
    send m4 a C done 1
    > deliver m2
    alive 2
    send m5 b C done 2
    > deliver m3
    alive 3
    send m6 c C done 3
    > deliver m4
    closed 1
    > deliver m5
    closed 2
    > deliver m6
    closed 3
    send m7 C a restart 4
    > halt
    ok
    > status
    idle
    open g a restart 4
    > restart x
    refused busy
    > tick
    ok
    send m8 C a restart 4
    > deliver m7
    restarting 4
    > boot a
    up
    send m9 a C done 4
    > deliver m9
    closed 4
    > roll h
    rolling 3
    send m10 C x probe 5
    send m11 C y probe 6
    send m12 C z probe 7
    > skip y
    ok
    > skip z
    ok
    > deliver m10
    alive 5
    send m13 x C done 5
    > deliver m11
    alive 6
    send m14 y C done 6
    > deliver m12
    alive 7
    send m15 z C done 7
    > deliver m13
    closed 5
    > deliver m14
    closed 6
    > deliver m15
    closed 7
    send m16 C x restart 8
    > pause
    ok
    > deliver m16
    restarting 8
    > boot x
    up
    send m17 x C done 8
    > deliver m17
    closed 8
    rolled 1 2
    > status
    idle
    """)
}

test "a bad line stops the run during a roll" with scenarios {
  with_tool(() => {
    expect run_command("", input: "group g a b c\nroll g\nroll g C\nstatus\n") == CommandResult {
      exit_code: 2,
      stdout: "ok\nrolling 3\nsend m1 C a probe 1\nsend m2 C b probe 2\nsend m3 C c probe 3\n",
      stderr: "line 3: malformed\n",
    }
  })
}

test "a roll probes again any server whose probe is older than a restart's close" with scenarios {
  expect_transcript("""
    > group g a b c
    ok
    > group h x y z
    ok
    > restart x
    granted 1
    send m1 C x restart 1
    > roll g
    rolling 3
    > probe b
    probing 2
    send m2 C b probe 2
    > deliver m1
    restarting 1
    > boot x
    up
    send m3 x C done 1
    > deliver m3
    closed 1
    send m4 C a probe 3
    send m5 C c probe 4
    > deliver m2
    alive 2
    send m6 b C done 2
    > deliver m6
    closed 2
    send m7 C b probe 5
    """)
}

test "status lists restarts and the current group's tickets by number, and no others"
    with scenarios {
  expect_transcript("""
    > group g a b c
    ok
    > group h v w x y z
    ok
    > probe c
    probing 1
    send m1 C c probe 1
    > restart x
    granted 2
    send m2 C x restart 2
    > probe y
    probing 3
    send m3 C y probe 3
    > probe a
    probing 4
    send m4 C a probe 4
    > roll
    rolling 8
    > status
    rolling 0 0 8
    open g c probe 1
    open h x restart 2
    open g a probe 4
    """)
}

test "status shows a halted roll's restart until it closes" with scenarios {
  expect_transcript("""
    > group g a b c
    ok
    > roll
    rolling 3
    send m1 C a probe 1
    send m2 C b probe 2
    send m3 C c probe 3
    > deliver m1
    alive 1
    send m4 a C done 1
    > deliver m2
    alive 2
    send m5 b C done 2
    > deliver m3
    alive 3
    send m6 c C done 3
    > deliver m4
    closed 1
    > deliver m5
    closed 2
    > deliver m6
    closed 3
    send m7 C a restart 4
    > drop m7
    ok
    > halt
    ok
    > status
    idle
    open g a restart 4
    > tick
    ok
    send m8 C a restart 4
    > deliver m8
    restarting 4
    > status
    idle
    open g a restart 4
    > boot a
    up
    send m9 a C done 4
    > deliver m9
    closed 4
    > status
    idle
    """)
}

test "with no roll, status lists restarts and no probes, even while C is down" with scenarios {
  expect_transcript("""
    > group g a b c d e
    ok
    > group h x y z
    ok
    > probe x
    probing 1
    send m1 C x probe 1
    > status
    idle
    > tick
    ok
    send m2 C x probe 1
    > restart d
    granted 2
    send m3 C d restart 2
    > restart b
    granted 3
    send m4 C b restart 3
    > probe e
    probing 4
    send m5 C e probe 4
    > status
    idle
    open g d restart 2
    open g b restart 3
    > crash C
    down
    > status
    idle
    open g d restart 2
    open g b restart 3
    > boot C
    up
    send m6 C x probe 1
    send m7 C d restart 2
    send m8 C b restart 3
    send m9 C e probe 4
    > crash d
    down
    > replace d
    ok
    > status
    idle
    open g b restart 3
    """)
}

test "a paused roll counts restarts by hand, but not one from before it" with scenarios {
  expect_transcript("""
    > group g a b c
    ok
    > restart a
    granted 1
    send m1 C a restart 1
    > roll
    rolling 3
    > pause
    ok
    > deliver m1
    restarting 1
    > boot a
    up
    send m2 a C done 1
    > deliver m2
    closed 1
    > status
    paused 0 0 3
    > skip a
    ok
    > skip b
    ok
    > restart c
    granted 2
    send m3 C c restart 2
    > skip c
    refused unknown
    > deliver m3
    restarting 2
    > boot c
    up
    send m4 c C done 2
    > deliver m4
    closed 2
    rolled 1 2
    > status
    idle
    """)
}

test "a replaced server's restart ticket no longer holds up other groups" with scenarios {
  expect_transcript("""
    > group g a b c
    ok
    > group h x y z
    ok
    > restart a
    granted 1
    send m1 C a restart 1
    > deliver m1
    restarting 1
    > restart x
    refused busy
    > restart b
    refused quorum
    > replace a
    ok
    > tick
    ok
    > restart x
    granted 2
    send m2 C x restart 2
    > probe a
    probing 3
    send m3 C a probe 3
    > deliver m3
    alive 3
    send m4 a C done 3
    > deliver m4
    closed 3
    """)
}

test "replace is refused in R18's order" with scenarios {
  expect_transcript("""
    > group g a b c
    ok
    > replace q
    refused unknown
    > replace b
    refused up
    > cut b
    ok
    > replace b
    refused up
    > crash b
    down
    > crash c
    down
    > crash C
    down
    > replace q
    refused down
    > replace b
    refused down
    > boot C
    up
    > replace b
    ok
    > replace b
    refused up
    > show
    C up next 1
    g a up linked last 0 open none
    g b up linked last 0 open none
    g c down linked last 0 open none
    """)
}

test "a replacement closes its own server's probe, and no other" with scenarios {
  expect_transcript("""
    > group g a b c d e
    ok
    > crash b
    down
    > probe b
    probing 1
    send m1 C b probe 1
    > probe c
    probing 2
    send m2 C c probe 2
    > deliver m1
    lost
    > restart a
    refused quorum
    > replace b
    ok
    > tick
    ok
    send m3 C c probe 2
    > restart b
    granted 3
    send m4 C b restart 3
    > restart a
    refused quorum
    """)
}

test "a roll probes its whole group again after a replacement" with scenarios {
  expect_transcript("""
    > group g a b c
    ok
    > crash b
    down
    > roll
    rolling 3
    send m1 C a probe 1
    send m2 C b probe 2
    send m3 C c probe 3
    > deliver m1
    alive 1
    send m4 a C done 1
    > deliver m2
    lost
    > deliver m3
    alive 3
    send m5 c C done 3
    > deliver m4
    closed 1
    > deliver m5
    closed 3
    > status
    rolling 0 0 3
    open g b probe 2
    > replace b
    ok
    send m6 C a probe 4
    send m7 C b probe 5
    send m8 C c probe 6
    > status
    rolling 0 0 3
    open g a probe 4
    open g b probe 5
    open g c probe 6
    > deliver m6
    alive 4
    send m9 a C done 4
    > deliver m7
    alive 5
    send m10 b C done 5
    > deliver m8
    alive 6
    send m11 c C done 6
    > deliver m9
    closed 4
    > deliver m10
    closed 5
    > deliver m11
    closed 6
    send m12 C a restart 7
    > status
    rolling 0 0 3
    open g a restart 7
    """)
}

test "a server that's replaced during its restart is skipped" with scenarios {
  expect_transcript("""
    > group g a b c
    ok
    > roll
    rolling 3
    send m1 C a probe 1
    send m2 C b probe 2
    send m3 C c probe 3
    > deliver m1
    alive 1
    send m4 a C done 1
    > deliver m2
    alive 2
    send m5 b C done 2
    > deliver m3
    alive 3
    send m6 c C done 3
    > deliver m4
    closed 1
    > deliver m5
    closed 2
    > deliver m6
    closed 3
    send m7 C a restart 4
    > deliver m7
    restarting 4
    > replace a
    ok
    send m8 C a probe 5
    send m9 C b probe 6
    send m10 C c probe 7
    > status
    rolling 0 1 2
    open g a probe 5
    open g b probe 6
    open g c probe 7
    > skip b
    ok
    > deliver m8
    alive 5
    send m11 a C done 5
    > deliver m9
    alive 6
    send m12 b C done 6
    > deliver m10
    alive 7
    send m13 c C done 7
    > deliver m11
    closed 5
    > deliver m12
    closed 6
    > deliver m13
    closed 7
    send m14 C c restart 8
    > deliver m14
    restarting 8
    > pause
    ok
    > replace c
    ok
    rolled 0 3
    > status
    idle
    """)
}

test "a replaced server stays waiting, finished or skipped, and its roll stays paused"
    with scenarios {
  expect_transcript("""
    > group g a b c
    ok
    > restart a
    granted 1
    send m1 C a restart 1
    > deliver m1
    restarting 1
    > roll
    rolling 3
    > pause
    ok
    > replace a
    ok
    > status
    paused 0 0 3
    > restart b
    granted 2
    send m2 C b restart 2
    > deliver m2
    restarting 2
    > boot b
    up
    send m3 b C done 2
    > deliver m3
    closed 2
    > skip c
    ok
    > crash b
    down
    > crash c
    down
    > replace b
    ok
    > replace c
    ok
    > status
    paused 1 1 1
    > resume
    ok
    send m4 C a probe 3
    send m5 C b probe 4
    send m6 C c probe 5
    """)
}

test "a replacement outside the roll leaves no server checked" with scenarios {
  input = "group g a b c\ngroup h x\nroll g\ndeliver m1\ndeliver m4\ncrash x\nreplace x\nstatus\n"
  stdout = """
    ok
    ok
    rolling 3
    send m1 C a probe 1
    send m2 C b probe 2
    send m3 C c probe 3
    alive 1
    send m4 a C done 1
    closed 1
    down
    ok
    send m5 C a probe 4
    rolling 0 0 3
    open g b probe 2
    open g c probe 3
    open g a probe 4
    """

  with_tool(() => {
    expect run_command("", input: "{input}replace\n")
      == CommandResult { exit_code: 2, stdout: "{stdout}\n", stderr: "line 9: missing\n" }
  })
}

test "C can't be replaced" with scenarios {
  with_tool(() => {
    expect run_command("", input: "group g a b c\ncrash a\nreplace C\nshow\n")
      == CommandResult { exit_code: 2, stdout: "ok\ndown\n", stderr: "line 3: malformed\n" }
  })
}

test "a bad line stops the run, and empty lines count towards its number" with scenarios {
  with_tool(() => {
    expect run_command("", input: "group g a b c\nrestart\ntick\n")
      == CommandResult { exit_code: 2, stdout: "ok\n", stderr: "line 2: missing\n" }
    expect run_command("", input: "tick\n\nrestart C\n")
      == CommandResult { exit_code: 2, stdout: "ok\n", stderr: "line 3: malformed\n" }
  })
}

test "a CR or a byte-order mark makes a line bad" with scenarios {
  with_tool(() => {
    expect run_command("", input: each("tick\r\n", "\r\n", "\u{feff}tick\n"))
      == CommandResult { exit_code: 2, stderr: "line 1: malformed\n" }
  })
}

test "main trims no byte from a line, and skips no line that has one" with scenarios {
  with_tool(() => {
    for code in 0..256 {
      byte = u8(code)
      if byte == '\n' { continue }
      for (before, after) in [("", ""), ("", "tick"), ("tick", "")] {
        expect (code, run_command("", input: concat([before, [byte], after, "\ntick\n"])))
          == (code, CommandResult { exit_code: 2, stderr: "line 1: malformed\n" })
      }
    }
  })
}

test "empty input prints nothing, and the last LF is optional" with scenarios {
  with_tool(() => {
    expect run_command("", input: "") == CommandResult {}
    expect run_command("", input: "\n\n") == CommandResult {}
    expect run_command("", input: "tick") == CommandResult { stdout: "ok\n" }
  })
}

test "any argument is refused before reading" with scenarios {
  with_tool(() => {
    expect run_command(each("x", "--help", "--", "''"), input: "tick\n")
      == CommandResult { exit_code: 2, stderr: "malformed arguments\n" }
  })
}

test "an answer is printed before the next line arrives" with scenarios {
  with_tool(() => {
    process = start_command("")
    process.type_text("tick\nsh")
    expect becomes_true(1s, () => process.stdout() == "ok\n")
    process.type_text("ow\n")
    expect becomes_true(1s, () => process.stdout() == "ok\nC up next 1\n")
    process.close_input()
    expect process.wait_for_exit(1s) == 0
  })
}

fn respond(edit cluster: Cluster, next: Event) -> Text {
  handle(edit cluster, next, _ => {})
}

// Checks each answer and the state after it, and returns the answers without their numbers.
fn compare_with_model(
  seed: u32,
  events: Int,
  has_rolls: Bool = false,
  has_replacements: Bool = false,
) -> Set<Text> {
  var real = Cluster(), model = Model(), answers = Set<Text>()
  var workload = Workload(seed, has_rolls, has_replacements)
  for _ in 0..events {
    line = workload.next_line(real)
    answer = respond(edit real, event.parse(line))
    expect (line, answer) == (line, model.respond(line))
    expect respond(edit real, :show) == model.respond("show")
    expect respond(edit real, :status) == model.respond("status")
    answers.add(answer.cut('\n').0.trim_chars(digits_and_space))
  }

  answers
}

const digits_and_space = ascii_set("0123456789 ")

test "any run agrees with a simple model (P6)" (seed: u32) { _ = compare_with_model(seed, 400) }

test "the runs that are compared with the model reach every answer" {
  var answers = Set<Text>()
  for seed in 0..20 { answers.add_all(compare_with_model(u32(seed), 400)) }
  expected = "ok,granted,probing,held,lost,ignored,restarting,repeated,alive,closed,down,up,"
    + "C up next,C down next,refused down,refused up,refused unknown,refused exists,"
    + "refused pending,refused busy,refused quorum,refused cut,refused whole"
  expect answers.keys().sorted() == expected.split(',').map(answer => "{answer}").sorted()
}

test "any run with rolls agrees with the model" (seed: u32) {
  _ = compare_with_model(seed, 600, has_rolls: true)
}

test "the runs with rolls reach every answer about a roll" {
  var answers = Set<Text>()
  for seed in 0..20 {
    answers.add_all(compare_with_model(u32(seed), 600, has_rolls: true))
  }

  expected = "rolling,idle,paused,refused rolling,refused idle,refused paused"
  for answer in expected.split(',') { expect answers.has(answer) }
}

test "any run with replacements agrees with the model" (seed: u32) {
  _ = compare_with_model(seed, 600, has_rolls: each(false, true), has_replacements: true)
}

test "status always lists the same restarts as show (P14)" (seed: u32) {
  var cluster = Cluster(), workload = Workload(seed, each(false, true), has_replacements: true)
  for _ in 0..400 {
    _ = respond(edit cluster, event.parse(workload.next_line(cluster)))
    shown = respond(edit cluster, :show).lines().filter_map(line => {
      [group, server, _, _, "last", _, "open", "restart", number] =
        line.words().list() else return none
      "open {group} {server} restart {number}"
    })

    status = respond(edit cluster, :status)
    listed = status.lines().filter(line => line.contains(" restart "))
    expect listed.sorted().join("\n") == shown.sorted().join("\n")
  }
}

// How many of the roll's records were added, changed or dropped.
fn records_changed(was: Cluster, now: Cluster) -> Int {
  before = was.coordinator.roll else return now.coordinator.roll?.lineup.entries.size else 0
  before.lineup.entries.count(
    (name, entry) => now.coordinator.roll?.lineup.entries.get(name) != entry
  )
}

test "an event's estimates cover the lines that it prints and the records that it changes" (
  seed: u32,
) {
  var cluster = Cluster(), workload = Workload(seed, has_rolls: true, has_replacements: true)
  for _ in 0..600 {
    next = event.parse(workload.next_line(cluster))
    was = copy cluster
    var estimate: i128 = 0
    text = handle(edit cluster, next, amount => { estimate += amount })

    // Any event may answer, send a message for one server, and let the roll restart another.
    expect text.lines().size <= estimate + 3 and records_changed(was, cluster) <= estimate + 2
  }
}

test "a long run through main prints the model's answers, up to its first bad line" (seed: u32)
    with scenarios {
  var cluster = Cluster(), model = Model(), workload = Workload(seed), input = "", stdout = ""
  for at in 0..200 {
    line = workload.next_line(cluster)
    _ = respond(edit cluster, event.parse(line))
    input.add(if at % 10 == 0 { "{line}\n\n" } else { "{line}\n" })
    stdout.add("{model.respond(line)}\n")
  }

  with_tool(() => {
    expect run_command("", input: input) == CommandResult { stdout }
    expect run_command("", input: "{input}boot\nshow\n")
      == CommandResult { exit_code: 2, stdout, stderr: "line 221: missing\n" }
  })
}
