// Restarts and probes by hand, and the faults that they meet (R1 to R13).
import server/scenarios
import ../main { expect_transcript }

// Permission to restart (R2 to R4).

test "a second restart waits for the first one's done" with scenarios {
  expect_transcript("""
    > group g a b c
    ok
    > restart a
    granted 1
    send m1 C a restart 1
    > restart b
    refused quorum
    > deliver m1
    restarting 1
    > boot a
    up
    send m2 a C done 1
    > deliver m2
    closed 1
    > restart b
    granted 2
    send m3 C b restart 2
    > show
    C up next 3
    g a up linked last 1 open none
    g b up linked last 0 open restart 2
    g c up linked last 0 open none
    m3 C b restart 2
    """)
}

test "a group of five permits two restarts, and keeps other groups waiting" with scenarios {
  expect_transcript("""
    > group g a b c d e
    ok
    > group h x y z
    ok
    > restart a
    granted 1
    send m1 C a restart 1
    > restart b
    granted 2
    send m2 C b restart 2
    > restart c
    refused quorum
    > restart a
    refused pending
    > restart x
    refused busy
    > restart q
    refused unknown
    """)
}

test "refusals change nothing" with scenarios {
  expect_transcript("""
    > group g a b
    ok
    > restart a
    refused quorum
    > group g x
    refused exists
    > group h x x
    refused exists
    > boot a
    refused up
    > heal a
    refused whole
    > crash q
    refused unknown
    > show
    C up next 1
    g a up linked last 0 open none
    g b up linked last 0 open none
    """)
}

// Probes, and servers that have crashed or are cut (R5, R7, R12, R13).

test "a probed server is unavailable until it answers" with scenarios {
  expect_transcript("""
    > group g a b c
    ok
    > crash c
    down
    > probe c
    probing 1
    send m1 C c probe 1
    > restart a
    refused quorum
    > deliver m1
    lost
    > boot c
    up
    > tick
    ok
    send m2 C c probe 1
    > cut c
    ok
    > deliver m2
    held
    > heal c
    ok
    > deliver m2
    alive 1
    send m3 c C done 1
    > deliver m3
    closed 1
    > restart a
    granted 2
    send m4 C a restart 2
    """)
}

// Messages that are repeated or lost (R6, R8 to R11).

test "a copied permission doesn't restart a server again" with scenarios {
  expect_transcript("""
    > group g a b c
    ok
    > restart a
    granted 1
    send m1 C a restart 1
    > copy m1
    ok
    send m2 C a restart 1
    > deliver m1
    restarting 1
    > boot a
    up
    send m3 a C done 1
    > deliver m2
    repeated 1
    send m4 a C done 1
    > deliver m3
    closed 1
    > deliver m4
    ignored
    > show
    C up next 2
    g a up linked last 1 open none
    g b up linked last 0 open none
    g c up linked last 0 open none
    """)
}

test "a dropped permission is resent by a boot or a tick" with scenarios {
  expect_transcript("""
    > group g a b c
    ok
    > restart a
    granted 1
    send m1 C a restart 1
    > drop m1
    ok
    > crash C
    down
    > restart b
    refused down
    > tick
    refused down
    > boot C
    up
    send m2 C a restart 1
    > restart b
    refused quorum
    > tick
    ok
    send m3 C a restart 1
    > deliver m1
    refused unknown
    """)
}

test "a restart that was lost stays open through an older done and a late probe" with scenarios {
  expect_transcript("""
    > group g a b c d
    ok
    > probe a
    probing 1
    send m1 C a probe 1
    > copy m1
    ok
    send m2 C a probe 1
    > deliver m1
    alive 1
    send m3 a C done 1
    > deliver m3
    closed 1
    > restart a
    granted 2
    send m4 C a restart 2
    > restart b
    refused quorum
    > crash a
    down
    > deliver m4
    lost
    > boot a
    up
    send m5 a C done 1
    > deliver m5
    ignored
    > tick
    ok
    send m6 C a restart 2
    > deliver m6
    restarting 2
    > boot a
    up
    send m7 a C done 2
    > deliver m2
    ignored
    > cut a
    ok
    > cut a
    refused cut
    > boot C
    refused up
    > show
    C up next 3
    g a up cut last 2 open restart 2
    g b up linked last 0 open none
    g c up linked last 0 open none
    g d up linked last 0 open none
    m7 a C done 2
    """)
}
