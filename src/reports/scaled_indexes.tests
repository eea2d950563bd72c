// Whole reports for tables whose index is copied or multiplied on its way to the jump.
import server/scenarios { CommandResult }
import ../command { run_on }

test "a table may be of five-byte jumps" with scenarios {
  source = """
    in r0, 0; cmp r0, 2; out r7, 194; ja.s done
    mul r0, 5; add r0, table; jmp r0; .byte 0xc2
    table: jmp 0xc2002040; jmp 0xc2003040; jmp stop
    stop: halt
    done: ret
    """
  expected = """
    bytes      37 (36 code, 0 data, 1 unknown)
    functions  1 (0 never returning)
    blocks     7
    indirect   1 (0 unresolved)
    conflicts  0
    dead ends  2

    dead ends
      0x00001014 leads to 0xc2002040, which is outside the image
      0x00001019 leads to 0xc2003040, which is outside the image

    map
      0x00001000-0x00001012  code     19
      0x00001013-0x00001013  unknown  1
      0x00001014-0x00001024  code     17

    function 0x00001000 (entry, may return)
      block 0x00001000
        0x00001000  2800          in r0, 0
        0x00001002  590002        cmp r0, 2
        0x00001005  37c2          out r7, 194
        0x00001007  851b          ja 0x00001024
        -> jump 0x00001024
        -> next 0x00001009
      block 0x00001009
        0x00001009  580005        mul r0, 5
        0x0000100c  610014100000  add r0, 0x1014
        0x00001012  18            jmp r0
        table: 3 jumps
          0x00001014  0x00001014
          0x00001019  0x00001019
          0x0000101e  0x0000101e
        -> case 0x00001014
        -> case 0x00001019
        -> case 0x0000101e
      block 0x00001014
        0x00001014  a1271000c2    jmp 0xc2002040
        -> jump 0xc2002040
      block 0x00001019
        0x00001019  a1222000c2    jmp 0xc2003040
        -> jump 0xc2003040
      block 0x0000101e
        0x0000101e  a100000000    jmp 0x00001023
        -> jump 0x00001023
      block 0x00001023
        0x00001023  02            halt
      block 0x00001024
        0x00001024  03            ret

    """
  expect run_on(source) == CommandResult { stdout: expected }
}

test "only the entries of twelve-byte records are data" with scenarios {
  source = """
    in r0, 0; cmp r0, 2; out r7, 194; ja.s done
    mul r0, 12; ldw r1, [r0+table+4]; call r1
    done: ret
    table: .word 1, f, 7; .word 2, g, 8; .word 3, f, 9
    f: ret
    g: halt
    """
  expected = """
    bytes      58 (22 code, 12 data, 24 unknown)
    functions  3 (1 never returning)
    blocks     5
    indirect   1 (0 unresolved)
    conflicts  0
    dead ends  0

    map
      0x00001000-0x00001013  code     20
      0x00001014-0x00001017  unknown  4
      0x00001018-0x0000101b  data     4
      0x0000101c-0x00001023  unknown  8
      0x00001024-0x00001027  data     4
      0x00001028-0x0000102f  unknown  8
      0x00001030-0x00001033  data     4
      0x00001034-0x00001037  unknown  4
      0x00001038-0x00001039  code     2

    function 0x00001000 (entry, may return)
      block 0x00001000
        0x00001000  2800          in r0, 0
        0x00001002  590002        cmp r0, 2
        0x00001005  37c2          out r7, 194
        0x00001007  850a          ja 0x00001013
        -> jump 0x00001013
        -> next 0x00001009
      block 0x00001009
        0x00001009  58000c        mul r0, 12
        0x0000100c  761018100000  ldw r1, [r0+0x1018]
        0x00001012  21            call r1
        table: 3 entries of 4 bytes
          0x00001018  0x00001038
          0x00001024  0x00001039
          0x00001030  0x00001038
        -> call 0x00001038
        -> call 0x00001039
        -> resume 0x00001013
      block 0x00001013
        0x00001013  03            ret

    function 0x00001038 (called, may return)
      block 0x00001038
        0x00001038  03            ret

    function 0x00001039 (called, never returns)
      block 0x00001039
        0x00001039  02            halt

    """
  expect run_on(source) == CommandResult { stdout: expected }
}

test "an index may be copied and scaled before its check" with scenarios {
  source = """
    in r0, 0; mov r2, r0; shl r2, 2; cmp r0, 2; out r7, 194; ja.s done
    ldw r1, [r2+table]; jmp r1
    table: .word a, b, c
    a: ret; b: ret; c: ret; done: ret
    """
  expected = """
    bytes      37 (25 code, 12 data, 0 unknown)
    functions  1 (0 never returning)
    blocks     6
    indirect   1 (0 unresolved)
    conflicts  0
    dead ends  0

    map
      0x00001000-0x00001014  code     21
      0x00001015-0x00001020  data     12
      0x00001021-0x00001024  code     4

    function 0x00001000 (entry, may return)
      block 0x00001000
        0x00001000  2800          in r0, 0
        0x00001002  4020          mov r2, r0
        0x00001004  560202        shl r2, 2
        0x00001007  590002        cmp r0, 2
        0x0000100a  37c2          out r7, 194
        0x0000100c  8516          ja 0x00001024
        -> jump 0x00001024
        -> next 0x0000100e
      block 0x0000100e
        0x0000100e  761215100000  ldw r1, [r2+0x1015]
        0x00001014  19            jmp r1
        table: 3 entries of 4 bytes
          0x00001015  0x00001021
          0x00001019  0x00001022
          0x0000101d  0x00001023
        -> case 0x00001021
        -> case 0x00001022
        -> case 0x00001023
      block 0x00001021
        0x00001021  03            ret
      block 0x00001022
        0x00001022  03            ret
      block 0x00001023
        0x00001023  03            ret
      block 0x00001024
        0x00001024  03            ret

    """
  expect run_on(source) == CommandResult { stdout: expected }
}

test "an index may be scaled between its cmp and its branch" with scenarios {
  source = """
    in r0, 0; cmp r0, 2; shl r0, 2; out r7, 194; ja.s done
    ldw r1, [r0+table]; jmp r1
    table: .word a, b, c
    a: ret; b: ret; c: ret; done: ret
    """
  expected = """
    bytes      35 (23 code, 12 data, 0 unknown)
    functions  1 (0 never returning)
    blocks     6
    indirect   1 (0 unresolved)
    conflicts  0
    dead ends  0

    map
      0x00001000-0x00001012  code     19
      0x00001013-0x0000101e  data     12
      0x0000101f-0x00001022  code     4

    function 0x00001000 (entry, may return)
      block 0x00001000
        0x00001000  2800          in r0, 0
        0x00001002  590002        cmp r0, 2
        0x00001005  560002        shl r0, 2
        0x00001008  37c2          out r7, 194
        0x0000100a  8516          ja 0x00001022
        -> jump 0x00001022
        -> next 0x0000100c
      block 0x0000100c
        0x0000100c  761013100000  ldw r1, [r0+0x1013]
        0x00001012  19            jmp r1
        table: 3 entries of 4 bytes
          0x00001013  0x0000101f
          0x00001017  0x00001020
          0x0000101b  0x00001021
        -> case 0x0000101f
        -> case 0x00001020
        -> case 0x00001021
      block 0x0000101f
        0x0000101f  03            ret
      block 0x00001020
        0x00001020  03            ret
      block 0x00001021
        0x00001021  03            ret
      block 0x00001022
        0x00001022  03            ret

    """
  expect run_on(source) == CommandResult { stdout: expected }
}

test "a check of a register that has been overwritten since the copy bounds nothing"
    with scenarios {
  source = """
    in r0, 0; mov r2, r0; shl r2, 2; in r0, 1; cmp r0, 2; out r7, 194; ja.s done
    ldw r1, [r2+table]; jmp r1
    table: .word a, b, c
    a: ret; b: ret; c: ret; done: ret
    """
  expected = """
    bytes      39 (24 code, 0 data, 15 unknown)
    functions  1 (0 never returning)
    blocks     3
    indirect   1 (1 unresolved)
    conflicts  0
    dead ends  0

    unresolved
      0x00001016: its target isn't bounded in the same way on every path

    map
      0x00001000-0x00001016  code     23
      0x00001017-0x00001025  unknown  15
      0x00001026-0x00001026  code     1

    function 0x00001000 (entry, may return)
      block 0x00001000
        0x00001000  2800          in r0, 0
        0x00001002  4020          mov r2, r0
        0x00001004  560202        shl r2, 2
        0x00001007  2801          in r0, 1
        0x00001009  590002        cmp r0, 2
        0x0000100c  37c2          out r7, 194
        0x0000100e  8516          ja 0x00001026
        -> jump 0x00001026
        -> next 0x00001010
      block 0x00001010
        0x00001010  761217100000  ldw r1, [r2+0x1017]
        0x00001016  19            jmp r1
        unresolved: its target isn't bounded in the same way on every path
      block 0x00001026
        0x00001026  03            ret

    """
  expect run_on(source) == CommandResult { stdout: expected }
}

test "a byte that's multiplied by three and then checked has only the multiples for slots"
    with scenarios {
  source = """
    ldb r0, [r6]; mul r0, 3; cmp r0, 3; out r7, 194; ja.s done
    ldb r1, [r0+table]; add r1, a; jmp r1
    done: halt; a: halt; b: halt; text: .text Hello
    table: .byte 0, text-a, text-a, b-a
    """
  expected = """
    bytes      38 (29 code, 2 data, 7 unknown)
    functions  1 (1 never returning)
    blocks     5
    indirect   1 (0 unresolved)
    conflicts  0
    dead ends  0

    map
      0x00001000-0x0000101c  code     29
      0x0000101d-0x00001021  unknown  5
      0x00001022-0x00001022  data     1
      0x00001023-0x00001024  unknown  2
      0x00001025-0x00001025  data     1

    function 0x00001000 (entry, never returns)
      block 0x00001000
        0x00001000  700600        ldb r0, [r6]
        0x00001003  580003        mul r0, 3
        0x00001006  590003        cmp r0, 3
        0x00001009  37c2          out r7, 194
        0x0000100b  850d          ja 0x0000101a
        -> jump 0x0000101a
        -> next 0x0000100d
      block 0x0000100d
        0x0000100d  741022100000  ldb r1, [r0+0x1022]
        0x00001013  61011b100000  add r1, 0x101b
        0x00001019  19            jmp r1
        table: 2 entries of 1 byte
          0x00001022  0x0000101b
          0x00001025  0x0000101c
        -> case 0x0000101b
        -> case 0x0000101c
      block 0x0000101a
        0x0000101a  02            halt
      block 0x0000101b
        0x0000101b  02            halt
      block 0x0000101c
        0x0000101c  02            halt

    """
  expect run_on(source) == CommandResult { stdout: expected }
}
