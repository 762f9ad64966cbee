// Which probes check a server, and what makes a roll forget its checks (R15). For a replacement,
// see replacements.tests.
import server/scenarios
import ../main { expect_transcript }

// The roll's start, C's boot and the close of a restart (P7).

test "a probe from before the roll or C's boot doesn't check its server" with scenarios {
  expect_transcript("""
    > group g a b c
    ok
    > probe c
    probing 1
    send m1 C c probe 1
    > roll g
    rolling 3
    send m2 C a probe 2
    send m3 C b probe 3
    > deliver m1
    alive 1
    send m4 c C done 1
    > deliver m2
    alive 2
    send m5 a C done 2
    > deliver m3
    alive 3
    send m6 b C done 3
    > deliver m4
    closed 1
    send m7 C c probe 4
    > deliver m5
    closed 2
    > crash C
    down
    > deliver m6
    lost
    > boot C
    up
    send m8 C b probe 3
    send m9 C c probe 4
    send m10 C a probe 5
    > deliver m7
    alive 4
    send m11 c C done 4
    > deliver m8
    alive 3
    send m12 b C done 3
    > deliver m9
    alive 4
    send m13 c C done 4
    > deliver m10
    alive 5
    send m14 a C done 5
    > deliver m11
    closed 4
    send m15 C c probe 6
    > deliver m12
    closed 3
    send m16 C b probe 7
    > deliver m13
    ignored
    > status
    rolling 0 0 3
    open g a probe 5
    open g c probe 6
    open g b probe 7
    """)
}

test "a roll probes again any server whose probe is older than a restart's close" with scenarios {
  expect_transcript("""
    > group g a b c
    ok
    > group h x y z
    ok
    > restart x
    granted 1
    send m1 C x restart 1
    > roll g
    rolling 3
    > probe b
    probing 2
    send m2 C b probe 2
    > deliver m1
    restarting 1
    > boot x
    up
    send m3 x C done 1
    > deliver m3
    closed 1
    send m4 C a probe 3
    send m5 C c probe 4
    > deliver m2
    alive 2
    send m6 b C done 2
    > deliver m6
    closed 2
    send m7 C b probe 5
    """)
}

// A tick (R6, P13).

test "a probe from before a tick doesn't count, even if it's answered afterwards" with scenarios {
  expect_transcript("""
    > group g a b c
    ok
    > roll
    rolling 3
    send m1 C a probe 1
    send m2 C b probe 2
    send m3 C c probe 3
    > deliver m1
    alive 1
    send m4 a C done 1
    > deliver m2
    alive 2
    send m5 b C done 2
    > deliver m3
    alive 3
    send m6 c C done 3
    > tick
    ok
    send m7 C a probe 1
    send m8 C b probe 2
    send m9 C c probe 3
    > deliver m4
    closed 1
    send m10 C a probe 4
    > deliver m5
    closed 2
    send m11 C b probe 5
    > deliver m6
    closed 3
    send m12 C c probe 6
    > status
    rolling 0 0 3
    open g a probe 4
    open g b probe 5
    open g c probe 6
    > deliver m10
    alive 4
    send m13 a C done 4
    > deliver m11
    alive 5
    send m14 b C done 5
    > deliver m12
    alive 6
    send m15 c C done 6
    > deliver m13
    closed 4
    > deliver m14
    closed 5
    > deliver m15
    closed 6
    send m16 C a restart 7
    > tick
    ok
    send m17 C a restart 7
    > status
    rolling 0 0 3
    open g a restart 7
    """)
}

test "a server that answers a resent probe is probed again before a restart" with scenarios {
  expect_transcript("""
    > group g a b c
    ok
    > crash b
    down
    > roll
    rolling 3
    send m1 C a probe 1
    send m2 C b probe 2
    send m3 C c probe 3
    > deliver m1
    alive 1
    send m4 a C done 1
    > deliver m2
    lost
    > deliver m3
    alive 3
    send m5 c C done 3
    > deliver m4
    closed 1
    > deliver m5
    closed 3
    > status
    rolling 0 0 3
    open g b probe 2
    > boot b
    up
    > tick
    ok
    send m6 C b probe 2
    send m7 C a probe 4
    send m8 C c probe 5
    > deliver m6
    alive 2
    send m9 b C done 2
    > deliver m7
    alive 4
    send m10 a C done 4
    > deliver m8
    alive 5
    send m11 c C done 5
    > boot a
    refused up
    > crash a
    down
    > deliver m9
    closed 2
    send m12 C b probe 6
    > deliver m10
    closed 4
    > deliver m11
    closed 5
    > deliver m12
    alive 6
    send m13 b C done 6
    > deliver m13
    closed 6
    send m14 C a restart 7
    > deliver m14
    lost
    > status
    rolling 0 0 3
    open g a restart 7
    """)
}

test "a stalled roll waits for a fellow that crashed before the latest tick" with scenarios {
  expect_transcript("""
    > group g a b c
    ok
    > cut c
    ok
    > roll
    rolling 3
    send m1 C a probe 1
    send m2 C b probe 2
    send m3 C c probe 3
    > deliver m1
    alive 1
    send m4 a C done 1
    > deliver m2
    alive 2
    send m5 b C done 2
    > deliver m4
    closed 1
    > deliver m5
    closed 2
    > crash b
    down
    > tick
    ok
    send m6 C c probe 3
    send m7 C a probe 4
    send m8 C b probe 5
    > tick
    ok
    send m9 C c probe 3
    send m10 C a probe 4
    send m11 C b probe 5
    > heal c
    ok
    > deliver m3
    alive 3
    send m12 c C done 3
    > deliver m12
    closed 3
    send m13 C c probe 6
    > deliver m7
    alive 4
    send m14 a C done 4
    > deliver m14
    closed 4
    send m15 C a probe 7
    > deliver m8
    lost
    > deliver m13
    alive 6
    send m16 c C done 6
    > deliver m15
    alive 7
    send m17 a C done 7
    > deliver m16
    closed 6
    > deliver m17
    closed 7
    > status
    rolling 0 0 3
    open g b probe 5
    > boot b
    up
    send m18 b C done 2
    > deliver m18
    ignored
    > deliver m11
    alive 5
    send m19 b C done 5
    > deliver m19
    closed 5
    send m20 C b probe 8
    > deliver m20
    alive 8
    send m21 b C done 8
    > deliver m21
    closed 8
    send m22 C a restart 9
    > status
    rolling 0 0 3
    open g a restart 9
    """)
}

test "after a tick, a roll goes on once a quorum has answered again" with scenarios {
  expect_transcript("""
    > group g a b c d e
    ok
    > crash e
    down
    > roll
    rolling 5
    send m1 C a probe 1
    send m2 C b probe 2
    send m3 C c probe 3
    send m4 C d probe 4
    send m5 C e probe 5
    > deliver m1
    alive 1
    send m6 a C done 1
    > deliver m2
    alive 2
    send m7 b C done 2
    > deliver m3
    alive 3
    send m8 c C done 3
    > deliver m6
    closed 1
    > deliver m7
    closed 2
    > deliver m8
    closed 3
    > tick
    ok
    send m9 C d probe 4
    send m10 C e probe 5
    send m11 C a probe 6
    send m12 C b probe 7
    send m13 C c probe 8
    > deliver m4
    alive 4
    send m14 d C done 4
    > deliver m14
    closed 4
    send m15 C d probe 9
    > deliver m11
    alive 6
    send m16 a C done 6
    > deliver m12
    alive 7
    send m17 b C done 7
    > deliver m13
    alive 8
    send m18 c C done 8
    > deliver m15
    alive 9
    send m19 d C done 9
    > deliver m16
    closed 6
    > deliver m17
    closed 7
    > deliver m18
    closed 8
    > deliver m19
    closed 9
    send m20 C a restart 10
    > status
    rolling 0 0 5
    open g e probe 5
    open g a restart 10
    """)
}

test "a tick leaves a paused roll paused" with scenarios {
  expect_transcript("""
    > group g a b c
    ok
    > group h x y z
    ok
    > roll
    rolling 6
    send m1 C a probe 1
    send m2 C b probe 2
    send m3 C c probe 3
    > deliver m1
    alive 1
    send m4 a C done 1
    > deliver m4
    closed 1
    > pause
    ok
    > tick
    ok
    send m5 C b probe 2
    send m6 C c probe 3
    > status
    paused 0 0 6
    open g b probe 2
    open g c probe 3
    > resume
    ok
    send m7 C a probe 4
    > deliver m2
    alive 2
    send m8 b C done 2
    > deliver m8
    closed 2
    send m9 C b probe 5
    > tick
    ok
    send m10 C c probe 3
    send m11 C a probe 4
    send m12 C b probe 5
    > status
    rolling 0 0 6
    open g c probe 3
    open g a probe 4
    open g b probe 5
    """)
}
