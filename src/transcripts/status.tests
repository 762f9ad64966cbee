// What `status` lists (R17, P14).
import server/scenarios
import ../main { expect_transcript }

test "status lists restarts and the current group's tickets by number, and no others"
    with scenarios {
  expect_transcript("""
    > group g a b c
    ok
    > group h v w x y z
    ok
    > probe c
    probing 1
    send m1 C c probe 1
    > restart x
    granted 2
    send m2 C x restart 2
    > probe y
    probing 3
    send m3 C y probe 3
    > probe a
    probing 4
    send m4 C a probe 4
    > roll
    rolling 8
    > status
    rolling 0 0 8
    open g c probe 1
    open h x restart 2
    open g a probe 4
    """)
}

test "status shows a halted roll's restart until it closes" with scenarios {
  expect_transcript("""
    > group g a b c
    ok
    > roll
    rolling 3
    send m1 C a probe 1
    send m2 C b probe 2
    send m3 C c probe 3
    > deliver m1
    alive 1
    send m4 a C done 1
    > deliver m2
    alive 2
    send m5 b C done 2
    > deliver m3
    alive 3
    send m6 c C done 3
    > deliver m4
    closed 1
    > deliver m5
    closed 2
    > deliver m6
    closed 3
    send m7 C a restart 4
    > drop m7
    ok
    > halt
    ok
    > status
    idle
    open g a restart 4
    > tick
    ok
    send m8 C a restart 4
    > deliver m8
    restarting 4
    > status
    idle
    open g a restart 4
    > boot a
    up
    send m9 a C done 4
    > deliver m9
    closed 4
    > status
    idle
    """)
}

test "with no roll, status lists restarts and no probes, even while C is down" with scenarios {
  expect_transcript("""
    > group g a b c d e
    ok
    > group h x y z
    ok
    > probe x
    probing 1
    send m1 C x probe 1
    > status
    idle
    > tick
    ok
    send m2 C x probe 1
    > restart d
    granted 2
    send m3 C d restart 2
    > restart b
    granted 3
    send m4 C b restart 3
    > probe e
    probing 4
    send m5 C e probe 4
    > status
    idle
    open g d restart 2
    open g b restart 3
    > crash C
    down
    > status
    idle
    open g d restart 2
    open g b restart 3
    > boot C
    up
    send m6 C x probe 1
    send m7 C d restart 2
    send m8 C b restart 3
    send m9 C e probe 4
    > crash d
    down
    > replace d
    ok
    > status
    idle
    open g b restart 3
    """)
}
