// Replacing a dead server (R18, R19).
import server/scenarios
import ../main { expect_transcript }

// What a replacement does to its server and its ticket (R18, P10, P11).

test "replace is refused in R18's order" with scenarios {
  expect_transcript("""
    > group g a b c
    ok
    > replace q
    refused unknown
    > replace b
    refused up
    > cut b
    ok
    > replace b
    refused up
    > crash b
    down
    > crash c
    down
    > crash C
    down
    > replace q
    refused down
    > replace b
    refused down
    > boot C
    up
    > replace b
    ok
    > replace b
    refused up
    > show
    C up next 1
    g a up linked last 0 open none
    g b up linked last 0 open none
    g c down linked last 0 open none
    """)
}

test "a replaced server's restart ticket no longer holds up other groups" with scenarios {
  expect_transcript("""
    > group g a b c
    ok
    > group h x y z
    ok
    > restart a
    granted 1
    send m1 C a restart 1
    > deliver m1
    restarting 1
    > restart x
    refused busy
    > restart b
    refused quorum
    > replace a
    ok
    > tick
    ok
    > restart x
    granted 2
    send m2 C x restart 2
    > probe a
    probing 3
    send m3 C a probe 3
    > deliver m3
    alive 3
    send m4 a C done 3
    > deliver m4
    closed 3
    """)
}

test "a replacement closes its own server's probe, and no other" with scenarios {
  expect_transcript("""
    > group g a b c d e
    ok
    > crash b
    down
    > probe b
    probing 1
    send m1 C b probe 1
    > probe c
    probing 2
    send m2 C c probe 2
    > deliver m1
    lost
    > restart a
    refused quorum
    > replace b
    ok
    > tick
    ok
    send m3 C c probe 2
    > restart b
    granted 3
    send m4 C b restart 3
    > restart a
    refused quorum
    """)
}

test "a replacement's last covers a restart that the dead machine never got" with scenarios {
  expect_transcript("""
    > group g a b c
    ok
    > restart a
    granted 1
    send m1 C a restart 1
    > crash a
    down
    > replace a
    ok
    > show
    C up next 2
    g a up linked last 1 open none
    g b up linked last 0 open none
    g c up linked last 0 open none
    m1 C a restart 1
    > deliver m1
    repeated 1
    send m2 a C done 1
    > deliver m2
    ignored
    > restart a
    granted 2
    send m3 C a restart 2
    > deliver m3
    restarting 2
    > show
    C up next 3
    g a down linked last 2 open restart 2
    g b up linked last 0 open none
    g c up linked last 0 open none
    """)
}

// What it does to a roll (R19, P12).

test "a server that's replaced during its restart is skipped" with scenarios {
  expect_transcript("""
    > group g a b c
    ok
    > roll
    rolling 3
    send m1 C a probe 1
    send m2 C b probe 2
    send m3 C c probe 3
    > deliver m1
    alive 1
    send m4 a C done 1
    > deliver m2
    alive 2
    send m5 b C done 2
    > deliver m3
    alive 3
    send m6 c C done 3
    > deliver m4
    closed 1
    > deliver m5
    closed 2
    > deliver m6
    closed 3
    send m7 C a restart 4
    > deliver m7
    restarting 4
    > replace a
    ok
    send m8 C a probe 5
    send m9 C b probe 6
    send m10 C c probe 7
    > status
    rolling 0 1 2
    open g a probe 5
    open g b probe 6
    open g c probe 7
    > skip b
    ok
    > deliver m8
    alive 5
    send m11 a C done 5
    > deliver m9
    alive 6
    send m12 b C done 6
    > deliver m10
    alive 7
    send m13 c C done 7
    > deliver m11
    closed 5
    > deliver m12
    closed 6
    > deliver m13
    closed 7
    send m14 C c restart 8
    > deliver m14
    restarting 8
    > pause
    ok
    > replace c
    ok
    rolled 0 3
    > status
    idle
    """)
}

test "a replaced server stays waiting, finished or skipped, and its roll stays paused"
    with scenarios {
  expect_transcript("""
    > group g a b c
    ok
    > restart a
    granted 1
    send m1 C a restart 1
    > deliver m1
    restarting 1
    > roll
    rolling 3
    > pause
    ok
    > replace a
    ok
    > status
    paused 0 0 3
    > restart b
    granted 2
    send m2 C b restart 2
    > deliver m2
    restarting 2
    > boot b
    up
    send m3 b C done 2
    > deliver m3
    closed 2
    > skip c
    ok
    > crash b
    down
    > crash c
    down
    > replace b
    ok
    > replace c
    ok
    > status
    paused 1 1 1
    > resume
    ok
    send m4 C a probe 3
    send m5 C b probe 4
    send m6 C c probe 5
    """)
}

test "a roll probes its whole group again after a replacement" with scenarios {
  expect_transcript("""
    > group g a b c
    ok
    > crash b
    down
    > roll
    rolling 3
    send m1 C a probe 1
    send m2 C b probe 2
    send m3 C c probe 3
    > deliver m1
    alive 1
    send m4 a C done 1
    > deliver m2
    lost
    > deliver m3
    alive 3
    send m5 c C done 3
    > deliver m4
    closed 1
    > deliver m5
    closed 3
    > status
    rolling 0 0 3
    open g b probe 2
    > replace b
    ok
    send m6 C a probe 4
    send m7 C b probe 5
    send m8 C c probe 6
    > status
    rolling 0 0 3
    open g a probe 4
    open g b probe 5
    open g c probe 6
    > deliver m6
    alive 4
    send m9 a C done 4
    > deliver m7
    alive 5
    send m10 b C done 5
    > deliver m8
    alive 6
    send m11 c C done 6
    > deliver m9
    closed 4
    > deliver m10
    closed 5
    > deliver m11
    closed 6
    send m12 C a restart 7
    > status
    rolling 0 0 3
    open g a restart 7
    """)
}

test "a replacement outside the roll leaves no server checked" with scenarios {
  expect_transcript("""
    > group g a b c
    ok
    > group h x
    ok
    > roll g
    rolling 3
    send m1 C a probe 1
    send m2 C b probe 2
    send m3 C c probe 3
    > deliver m1
    alive 1
    send m4 a C done 1
    > deliver m4
    closed 1
    > crash x
    down
    > replace x
    ok
    send m5 C a probe 4
    > status
    rolling 0 0 3
    open g b probe 2
    open g c probe 3
    open g a probe 4
    """)
}
