// Whole reports for the checks that say how long a table is.
import server/scenarios { CommandResult }
import ../command { run_on }

test "a byte needs only a signed upper check" with scenarios {
  source = """
    .byte 0x74, 6; .word 0  # The long form of ldb r0, [r6].
    cmp r0, 2; out r7, 194; jgt.s done
    shl r0, 2; ldw r1, [r0+table]; jmp r1
    table: .word a, b, c
    a: ret; b: ret; c: ret; done: ret
    """
  expected = """
    bytes      39 (27 code, 12 data, 0 unknown)
    functions  1 (0 never returning)
    blocks     6
    indirect   1 (0 unresolved)
    conflicts  0
    dead ends  0

    map
      0x00001000-0x00001016  code     23
      0x00001017-0x00001022  data     12
      0x00001023-0x00001026  code     4

    function 0x00001000 (entry, may return)
      block 0x00001000
        0x00001000  740600000000  ldb r0, [r6]
        0x00001006  590002        cmp r0, 2
        0x00001009  37c2          out r7, 194
        0x0000100b  8919          jgt 0x00001026
        -> jump 0x00001026
        -> next 0x0000100d
      block 0x0000100d
        0x0000100d  560002        shl r0, 2
        0x00001010  761017100000  ldw r1, [r0+0x1017]
        0x00001016  19            jmp r1
        table: 3 entries of 4 bytes
          0x00001017  0x00001023
          0x0000101b  0x00001024
          0x0000101f  0x00001025
        -> case 0x00001023
        -> case 0x00001024
        -> case 0x00001025
      block 0x00001023
        0x00001023  03            ret
      block 0x00001024
        0x00001024  03            ret
      block 0x00001025
        0x00001025  03            ret
      block 0x00001026
        0x00001026  03            ret

    """
  expect run_on(source) == CommandResult { stdout: expected }
}

test "numbers that are ruled out before the bounds check have no slot at either end"
    with scenarios {
  source = """
    in r0, 0; cmp r0, 0; out r7, 194; jeq.s done
    cmp r0, 3; out r7, 194; jeq.s done; out r7, 194; ja.s done
    sub r0, 1; shl r0, 2; ldw r1, [r0+table]; jmp r1
    done: halt; a: halt; b: halt
    .word text; table: .word a, b; .word text
    text: .text Hello
    """
  expected = """
    bytes      57 (36 code, 8 data, 13 unknown)
    functions  1 (1 never returning)
    blocks     7
    indirect   1 (0 unresolved)
    conflicts  0
    dead ends  0

    map
      0x00001000-0x00001023  code     36
      0x00001024-0x00001027  unknown  4
      0x00001028-0x0000102f  data     8
      0x00001030-0x00001038  unknown  9

    function 0x00001000 (entry, never returns)
      block 0x00001000
        0x00001000  2800          in r0, 0
        0x00001002  590000        cmp r0, 0
        0x00001005  37c2          out r7, 194
        0x00001007  8018          jeq 0x00001021
        -> jump 0x00001021
        -> next 0x00001009
      block 0x00001009
        0x00001009  590003        cmp r0, 3
        0x0000100c  37c2          out r7, 194
        0x0000100e  8011          jeq 0x00001021
        -> jump 0x00001021
        -> next 0x00001010
      block 0x00001010
        0x00001010  37c2          out r7, 194
        0x00001012  850d          ja 0x00001021
        -> jump 0x00001021
        -> next 0x00001014
      block 0x00001014
        0x00001014  520001        sub r0, 1
        0x00001017  560002        shl r0, 2
        0x0000101a  761028100000  ldw r1, [r0+0x1028]
        0x00001020  19            jmp r1
        table: 2 entries of 4 bytes
          0x00001028  0x00001022
          0x0000102c  0x00001023
        -> case 0x00001022
        -> case 0x00001023
      block 0x00001021
        0x00001021  02            halt
      block 0x00001022
        0x00001022  02            halt
      block 0x00001023
        0x00001023  02            halt

    """
  expect run_on(source) == CommandResult { stdout: expected }
}

test "an unsigned lower check counts among signed ones" with scenarios {
  source = """
    in r0, 0; cmp r0, 1; out r7, 194; jb.s done
    cmp r0, 2; out r7, 194; jgt.s done
    cmp r0, 0; out r7, 194; jlt.s done
    sub r0, 1; shl r0, 2; ldw r1, [r0+table]; jmp r1
    done: halt; a: halt; b: halt
    .word text; table: .word a, b
    text: .text Hello
    """
  expected = """
    bytes      56 (39 code, 8 data, 9 unknown)
    functions  1 (1 never returning)
    blocks     7
    indirect   1 (0 unresolved)
    conflicts  0
    dead ends  0

    map
      0x00001000-0x00001026  code     39
      0x00001027-0x0000102a  unknown  4
      0x0000102b-0x00001032  data     8
      0x00001033-0x00001037  unknown  5

    function 0x00001000 (entry, never returns)
      block 0x00001000
        0x00001000  2800          in r0, 0
        0x00001002  590001        cmp r0, 1
        0x00001005  37c2          out r7, 194
        0x00001007  821b          jb 0x00001024
        -> jump 0x00001024
        -> next 0x00001009
      block 0x00001009
        0x00001009  590002        cmp r0, 2
        0x0000100c  37c2          out r7, 194
        0x0000100e  8914          jgt 0x00001024
        -> jump 0x00001024
        -> next 0x00001010
      block 0x00001010
        0x00001010  590000        cmp r0, 0
        0x00001013  37c2          out r7, 194
        0x00001015  860d          jlt 0x00001024
        -> jump 0x00001024
        -> next 0x00001017
      block 0x00001017
        0x00001017  520001        sub r0, 1
        0x0000101a  560002        shl r0, 2
        0x0000101d  76102b100000  ldw r1, [r0+0x102b]
        0x00001023  19            jmp r1
        table: 2 entries of 4 bytes
          0x0000102b  0x00001025
          0x0000102f  0x00001026
        -> case 0x00001025
        -> case 0x00001026
      block 0x00001024
        0x00001024  02            halt
      block 0x00001025
        0x00001025  02            halt
      block 0x00001026
        0x00001026  02            halt

    """
  expect run_on(source) == CommandResult { stdout: expected }
}

test "checks that contradict each other keep the latest check's table" with scenarios {
  source = """
    in r0, 0; cmp r0, 5; out r7, 194; jb.s done
    cmp r0, 1; out r7, 194; ja.s done
    shl r0, 2; ldw r1, [r0+table]; jmp r1
    done: halt; a: halt; b: halt
    table: .word a, b
    """
  expected = """
    bytes      37 (29 code, 8 data, 0 unknown)
    functions  1 (1 never returning)
    blocks     6
    indirect   1 (0 unresolved)
    conflicts  0
    dead ends  0

    map
      0x00001000-0x0000101c  code     29
      0x0000101d-0x00001024  data     8

    function 0x00001000 (entry, never returns)
      block 0x00001000
        0x00001000  2800          in r0, 0
        0x00001002  590005        cmp r0, 5
        0x00001005  37c2          out r7, 194
        0x00001007  8211          jb 0x0000101a
        -> jump 0x0000101a
        -> next 0x00001009
      block 0x00001009
        0x00001009  590001        cmp r0, 1
        0x0000100c  37c2          out r7, 194
        0x0000100e  850a          ja 0x0000101a
        -> jump 0x0000101a
        -> next 0x00001010
      block 0x00001010
        0x00001010  560002        shl r0, 2
        0x00001013  76101d100000  ldw r1, [r0+0x101d]
        0x00001019  19            jmp r1
        table: 2 entries of 4 bytes
          0x0000101d  0x0000101b
          0x00001021  0x0000101c
        -> case 0x0000101b
        -> case 0x0000101c
      block 0x0000101a
        0x0000101a  02            halt
      block 0x0000101b
        0x0000101b  02            halt
      block 0x0000101c
        0x0000101c  02            halt

    """
  expect run_on(source) == CommandResult { stdout: expected }
}
