// How a roll goes through its servers, and how it's controlled (R14 to R16).
import server/scenarios
import ../main { expect_transcript }

// A roll's steps (R16).

test "a roll probes its group before each restart, and ends after the last" with scenarios {
  expect_transcript("""
    > group g a b c
    ok
    > status
    idle
    > roll g
    rolling 3
    send m1 C a probe 1
    send m2 C b probe 2
    send m3 C c probe 3
    > deliver m1
    alive 1
    send m4 a C done 1
    > deliver m2
    alive 2
    send m5 b C done 2
    > deliver m3
    alive 3
    send m6 c C done 3
    > deliver m4
    closed 1
    > deliver m5
    closed 2
    > deliver m6
    closed 3
    send m7 C a restart 4
    > deliver m7
    restarting 4
    > status
    rolling 0 0 3
    open g a restart 4
    > boot a
    up
    send m8 a C done 4
    > deliver m8
    closed 4
    send m9 C a probe 5
    send m10 C b probe 6
    send m11 C c probe 7
    > deliver m9
    alive 5
    send m12 a C done 5
    > deliver m10
    alive 6
    send m13 b C done 6
    > deliver m11
    alive 7
    send m14 c C done 7
    > deliver m12
    closed 5
    > deliver m13
    closed 6
    > deliver m14
    closed 7
    send m15 C b restart 8
    > deliver m15
    restarting 8
    > boot b
    up
    send m16 b C done 8
    > deliver m16
    closed 8
    send m17 C a probe 9
    send m18 C b probe 10
    send m19 C c probe 11
    > deliver m17
    alive 9
    send m20 a C done 9
    > deliver m18
    alive 10
    send m21 b C done 10
    > deliver m19
    alive 11
    send m22 c C done 11
    > deliver m20
    closed 9
    > deliver m21
    closed 10
    > deliver m22
    closed 11
    send m23 C c restart 12
    > deliver m23
    restarting 12
    > boot c
    up
    send m24 c C done 12
    > deliver m24
    closed 12
    rolled 3 0
    > status
    idle
    > show
    C up next 13
    g a up linked last 9 open none
    g b up linked last 10 open none
    g c up linked last 12 open none
    """)
}

test "a roll waits for a crashed fellow, and stops at its first victim" with scenarios {
  expect_transcript("""
    > group g a b c
    ok
    > crash b
    down
    > roll
    rolling 3
    send m1 C a probe 1
    send m2 C b probe 2
    send m3 C c probe 3
    > deliver m1
    alive 1
    send m4 a C done 1
    > deliver m2
    lost
    > deliver m3
    alive 3
    send m5 c C done 3
    > deliver m4
    closed 1
    > deliver m5
    closed 3
    > status
    rolling 0 0 3
    open g b probe 2
    > boot b
    up
    > tick
    ok
    send m6 C b probe 2
    send m7 C a probe 4
    send m8 C c probe 5
    > deliver m6
    alive 2
    send m9 b C done 2
    > deliver m7
    alive 4
    send m10 a C done 4
    > deliver m8
    alive 5
    send m11 c C done 5
    > deliver m9
    closed 2
    send m12 C b probe 6
    > deliver m10
    closed 4
    > deliver m11
    closed 5
    > deliver m12
    alive 6
    send m13 b C done 6
    > deliver m13
    closed 6
    send m14 C a restart 7
    > deliver m14
    restarting 7
    > boot a
    up
    send m15 a C done 7
    > crash a
    down
    > deliver m15
    closed 7
    send m16 C a probe 8
    send m17 C b probe 9
    send m18 C c probe 10
    > deliver m16
    lost
    > deliver m17
    alive 9
    send m19 b C done 9
    > deliver m18
    alive 10
    send m20 c C done 10
    > deliver m19
    closed 9
    > deliver m20
    closed 10
    > status
    rolling 1 0 2
    open g a probe 8
    """)
}

test "a roll passes over a server that's down, until it's skipped" with scenarios {
  expect_transcript("""
    > group g a b c d e
    ok
    > crash a
    down
    > roll g
    rolling 5
    send m1 C a probe 1
    send m2 C b probe 2
    send m3 C c probe 3
    send m4 C d probe 4
    send m5 C e probe 5
    > deliver m1
    lost
    > deliver m2
    alive 2
    send m6 b C done 2
    > deliver m3
    alive 3
    send m7 c C done 3
    > deliver m4
    alive 4
    send m8 d C done 4
    > deliver m5
    alive 5
    send m9 e C done 5
    > deliver m6
    closed 2
    > deliver m7
    closed 3
    > deliver m8
    closed 4
    > deliver m9
    closed 5
    send m10 C b restart 6
    > skip c
    ok
    > skip d
    ok
    > skip e
    ok
    > deliver m10
    restarting 6
    > boot b
    up
    send m11 b C done 6
    > deliver m11
    closed 6
    send m12 C b probe 7
    send m13 C c probe 8
    send m14 C d probe 9
    send m15 C e probe 10
    > status
    rolling 1 3 1
    open g a probe 1
    open g b probe 7
    open g c probe 8
    open g d probe 9
    open g e probe 10
    > skip a
    ok
    rolled 1 4
    > status
    idle
    > tick
    ok
    send m16 C a probe 1
    send m17 C b probe 7
    send m18 C c probe 8
    send m19 C d probe 9
    send m20 C e probe 10
    """)
}

test "skipping a dead server doesn't free a roll, but skipping its fellows too does"
    with scenarios {
  expect_transcript("""
    > group g a b c
    ok
    > group h x y z
    ok
    > crash c
    down
    > roll
    rolling 6
    send m1 C a probe 1
    send m2 C b probe 2
    send m3 C c probe 3
    > deliver m1
    alive 1
    send m4 a C done 1
    > deliver m2
    alive 2
    send m5 b C done 2
    > deliver m3
    lost
    > deliver m4
    closed 1
    > deliver m5
    closed 2
    > skip c
    ok
    > status
    rolling 0 1 5
    open g c probe 3
    > skip a
    ok
    > skip b
    ok
    send m6 C x probe 4
    send m7 C y probe 5
    send m8 C z probe 6
    > status
    rolling 0 3 3
    open h x probe 4
    open h y probe 5
    open h z probe 6
    > deliver m6
    alive 4
    send m9 x C done 4
    > deliver m7
    alive 5
    send m10 y C done 5
    > deliver m8
    alive 6
    send m11 z C done 6
    > deliver m9
    closed 4
    > deliver m10
    closed 5
    > deliver m11
    closed 6
    send m12 C x restart 7
    > status
    rolling 0 3 3
    open h x restart 7
    """)
}

// Starting and controlling a roll (R14).

test "a roll's events are refused in R14's order" with scenarios {
  expect_transcript("""
    > roll
    rolling 0
    rolled 0 0
    > skip a
    refused idle
    > pause
    refused idle
    > resume
    refused idle
    > halt
    refused idle
    > group g a b c
    ok
    > group p x y
    ok
    > roll
    refused quorum
    > roll p p q
    refused unknown
    > roll p p
    refused exists
    > roll g p
    refused quorum
    > roll g
    rolling 3
    send m1 C a probe 1
    send m2 C b probe 2
    send m3 C c probe 3
    > roll q
    refused rolling
    > skip x
    refused unknown
    > skip q
    refused unknown
    > resume
    refused rolling
    > pause
    ok
    > pause
    refused paused
    > roll g
    refused rolling
    > skip a
    ok
    > skip a
    refused unknown
    > crash C
    down
    > roll g
    refused down
    > skip b
    refused down
    > pause
    refused down
    > resume
    refused down
    > halt
    refused down
    > status
    paused 0 1 2
    open g a probe 1
    open g b probe 2
    open g c probe 3
    """)
}

test "a roll follows its own order of groups, and can end while it's paused" with scenarios {
  expect_transcript("""
    > group g a b c
    ok
    > group h x y z
    ok
    > restart a
    granted 1
    send m1 C a restart 1
    > roll h g
    rolling 6
    > status
    rolling 0 0 6
    open g a restart 1
    > deliver m1
    restarting 1
    > boot a
    up
    send m2 a C done 1
    > pause
    ok
    > deliver m2
    closed 1
    > restart b
    granted 2
    send m3 C b restart 2
    > skip b
    refused unknown
    > deliver m3
    restarting 2
    > boot b
    up
    send m4 b C done 2
    > deliver m4
    closed 2
    > status
    paused 1 0 5
    > resume
    ok
    send m5 C x probe 3
    send m6 C y probe 4
    send m7 C z probe 5
    > skip x
    ok
    > skip y
    ok
    > skip z
    ok
    send m8 C a probe 6
    send m9 C b probe 7
    send m10 C c probe 8
    > pause
    ok
    > restart a
    refused pending
    > status
    paused 1 3 2
    open g a probe 6
    open g b probe 7
    open g c probe 8
    > skip a
    ok
    > skip c
    ok
    rolled 1 5
    """)
}

test "halt leaves the roll's restart open, and another roll can follow" with scenarios {
  expect_transcript("""
    > group g a b c
    ok
    > group h x y z
    ok
    > roll
    rolling 6
    send m1 C a probe 1
    send m2 C b probe 2
    send m3 C c probe 3
    > deliver m1
    alive 1
    send m4 a C done 1
    > deliver m2
    alive 2
    send m5 b C done 2
    > deliver m3
    alive 3
    send m6 c C done 3
    > deliver m4
    closed 1
    > deliver m5
    closed 2
    > deliver m6
    closed 3
    send m7 C a restart 4
    > halt
    ok
    > status
    idle
    open g a restart 4
    > restart x
    refused busy
    > tick
    ok
    send m8 C a restart 4
    > deliver m7
    restarting 4
    > boot a
    up
    send m9 a C done 4
    > deliver m9
    closed 4
    > roll h
    rolling 3
    send m10 C x probe 5
    send m11 C y probe 6
    send m12 C z probe 7
    > skip y
    ok
    > skip z
    ok
    > deliver m10
    alive 5
    send m13 x C done 5
    > deliver m11
    alive 6
    send m14 y C done 6
    > deliver m12
    alive 7
    send m15 z C done 7
    > deliver m13
    closed 5
    > deliver m14
    closed 6
    > deliver m15
    closed 7
    send m16 C x restart 8
    > pause
    ok
    > deliver m16
    restarting 8
    > boot x
    up
    send m17 x C done 8
    > deliver m17
    closed 8
    rolled 1 2
    > status
    idle
    """)
}

test "halt forgets who had finished, so the next roll restarts them again" with scenarios {
  expect_transcript("""
    > group g a b c
    ok
    > roll
    rolling 3
    send m1 C a probe 1
    send m2 C b probe 2
    send m3 C c probe 3
    > deliver m1
    alive 1
    send m4 a C done 1
    > deliver m2
    alive 2
    send m5 b C done 2
    > deliver m3
    alive 3
    send m6 c C done 3
    > deliver m4
    closed 1
    > deliver m5
    closed 2
    > deliver m6
    closed 3
    send m7 C a restart 4
    > deliver m7
    restarting 4
    > pause
    ok
    > boot a
    up
    send m8 a C done 4
    > deliver m8
    closed 4
    > status
    paused 1 0 2
    > halt
    ok
    > status
    idle
    > roll
    rolling 3
    send m9 C a probe 5
    send m10 C b probe 6
    send m11 C c probe 7
    > deliver m9
    alive 5
    send m12 a C done 5
    > deliver m10
    alive 6
    send m13 b C done 6
    > deliver m11
    alive 7
    send m14 c C done 7
    > deliver m12
    closed 5
    > deliver m13
    closed 6
    > deliver m14
    closed 7
    send m15 C a restart 8
    > status
    rolling 0 0 3
    open g a restart 8
    """)
}

// When a server is finished (R15).

test "a paused roll counts restarts by hand, but not one from before it" with scenarios {
  expect_transcript("""
    > group g a b c
    ok
    > restart a
    granted 1
    send m1 C a restart 1
    > roll
    rolling 3
    > pause
    ok
    > deliver m1
    restarting 1
    > boot a
    up
    send m2 a C done 1
    > deliver m2
    closed 1
    > status
    paused 0 0 3
    > skip a
    ok
    > skip b
    ok
    > restart c
    granted 2
    send m3 C c restart 2
    > skip c
    refused unknown
    > deliver m3
    restarting 2
    > boot c
    up
    send m4 c C done 2
    > deliver m4
    closed 2
    rolled 1 2
    > status
    idle
    """)
}

test "a skipped server stays so if it's restarted by hand, and a new group stays out"
    with scenarios {
  expect_transcript("""
    > group g a b c
    ok
    > roll
    rolling 3
    send m1 C a probe 1
    send m2 C b probe 2
    send m3 C c probe 3
    > pause
    ok
    > group h x y z
    ok
    > skip x
    refused unknown
    > deliver m1
    alive 1
    send m4 a C done 1
    > deliver m2
    alive 2
    send m5 b C done 2
    > deliver m3
    alive 3
    send m6 c C done 3
    > deliver m4
    closed 1
    > deliver m5
    closed 2
    > deliver m6
    closed 3
    > skip a
    ok
    > restart a
    granted 4
    send m7 C a restart 4
    > status
    paused 0 1 2
    open g a restart 4
    > deliver m7
    restarting 4
    > boot a
    up
    send m8 a C done 4
    > deliver m8
    closed 4
    > status
    paused 0 1 2
    > skip b
    ok
    > skip c
    ok
    rolled 0 3
    > status
    idle
    """)
}
