// Whole reports for entries that are compared, or are loaded through a pointer.
import server/scenarios { CommandResult }
import ../command { run_on }

test "the entries that two tests for equality rule out are passed over" with scenarios {
  source = """
    in r0, 0; cmp r0, 3; out r7, 194; ja.s done
    shl r0, 2; ldw r1, [r0+table]
    cmp r1, 0; out r7, 194; jeq.s done
    cmp r1, 1; out r7, 194; jeq.s done
    jmp r1
    table: .word a, 0, 1, b
    a: ret; b: ret; done: ret
    """
  expected = """
    bytes      52 (36 code, 16 data, 0 unknown)
    functions  1 (0 never returning)
    blocks     7
    indirect   1 (0 unresolved)
    conflicts  0
    dead ends  0

    map
      0x00001000-0x00001020  code     33
      0x00001021-0x00001030  data     16
      0x00001031-0x00001033  code     3

    function 0x00001000 (entry, may return)
      block 0x00001000
        0x00001000  2800          in r0, 0
        0x00001002  590003        cmp r0, 3
        0x00001005  37c2          out r7, 194
        0x00001007  852a          ja 0x00001033
        -> jump 0x00001033
        -> next 0x00001009
      block 0x00001009
        0x00001009  560002        shl r0, 2
        0x0000100c  761021100000  ldw r1, [r0+0x1021]
        0x00001012  590100        cmp r1, 0
        0x00001015  37c2          out r7, 194
        0x00001017  801a          jeq 0x00001033
        -> jump 0x00001033
        -> next 0x00001019
      block 0x00001019
        0x00001019  590101        cmp r1, 1
        0x0000101c  37c2          out r7, 194
        0x0000101e  8013          jeq 0x00001033
        -> jump 0x00001033
        -> next 0x00001020
      block 0x00001020
        0x00001020  19            jmp r1
        table: 4 entries of 4 bytes
          0x00001021  0x00001031
          0x00001025  passed over
          0x00001029  passed over
          0x0000102d  0x00001032
        -> case 0x00001031
        -> case 0x00001032
      block 0x00001031
        0x00001031  03            ret
      block 0x00001032
        0x00001032  03            ret
      block 0x00001033
        0x00001033  03            ret

    """
  expect run_on(source) == CommandResult { stdout: expected }
}

test "an entry that a range check rules out is passed over" with scenarios {
  source = """
    in r0, 0; cmp r0, 3; out r7, 194; ja.s done
    shl r0, 2; ldw r1, [r0+table]
    cmp r1, 0x2000; out r7, 194; jae.s done
    jmp r1
    table: .word a, 0x7f7f7f7f, b, a
    a: ret; b: ret; done: ret
    """
  expected = """
    bytes      48 (32 code, 16 data, 0 unknown)
    functions  1 (0 never returning)
    blocks     6
    indirect   1 (0 unresolved)
    conflicts  0
    dead ends  0

    map
      0x00001000-0x0000101c  code     29
      0x0000101d-0x0000102c  data     16
      0x0000102d-0x0000102f  code     3

    function 0x00001000 (entry, may return)
      block 0x00001000
        0x00001000  2800          in r0, 0
        0x00001002  590003        cmp r0, 3
        0x00001005  37c2          out r7, 194
        0x00001007  8526          ja 0x0000102f
        -> jump 0x0000102f
        -> next 0x00001009
      block 0x00001009
        0x00001009  560002        shl r0, 2
        0x0000100c  76101d100000  ldw r1, [r0+0x101d]
        0x00001012  690100200000  cmp r1, 0x2000
        0x00001018  37c2          out r7, 194
        0x0000101a  8313          jae 0x0000102f
        -> jump 0x0000102f
        -> next 0x0000101c
      block 0x0000101c
        0x0000101c  19            jmp r1
        table: 4 entries of 4 bytes
          0x0000101d  0x0000102d
          0x00001021  passed over
          0x00001025  0x0000102e
          0x00001029  0x0000102d
        -> case 0x0000102d
        -> case 0x0000102e
      block 0x0000102d
        0x0000102d  03            ret
      block 0x0000102e
        0x0000102e  03            ret
      block 0x0000102f
        0x0000102f  03            ret

    """
  expect run_on(source) == CommandResult { stdout: expected }
}

test "a pointer that steps through a table of words leaves its call unresolved" with scenarios {
  source = """
    mov r4, table
    top: ldw r1, [r4]; push r4; call r1; pop r4; add r4, 4
    {"nop; ".repeat(14)}
    cmp r4, end; out r7, 194; jb.s top
    jmp.s stop
    stop: halt
    f: ret; g: ret
    table: .word f, g; end:
    """
  expected = """
    bytes      52 (42 code, 0 data, 10 unknown)
    functions  1 (1 never returning)
    blocks     5
    indirect   1 (1 unresolved)
    conflicts  0
    dead ends  0

    unresolved
      0x0000100a: the entries of its table aren't proven to lie apart

    map
      0x00001000-0x00001029  code     42
      0x0000102a-0x00001033  unknown  10

    function 0x00001000 (entry, never returns)
      block 0x00001000
        0x00001000  60042c100000  mov r4, 0x102c
        -> next 0x00001006
      block 0x00001006
        0x00001006  721400        ldw r1, [r4]
        0x00001009  0c            push r4
        0x0000100a  21            call r1
        unresolved: the entries of its table aren't proven to lie apart
        -> resume 0x0000100b
      block 0x0000100b
        0x0000100b  14            pop r4
        0x0000100c  510404        add r4, 4
        0x0000100f  01            nop
        0x00001010  01            nop
        0x00001011  01            nop
        0x00001012  01            nop
        0x00001013  01            nop
        0x00001014  01            nop
        0x00001015  01            nop
        0x00001016  01            nop
        0x00001017  01            nop
        0x00001018  01            nop
        0x00001019  01            nop
        0x0000101a  01            nop
        0x0000101b  01            nop
        0x0000101c  01            nop
        0x0000101d  690434100000  cmp r4, 0x1034
        0x00001023  37c2          out r7, 194
        0x00001025  82df          jb 0x00001006
        -> jump 0x00001006
        -> next 0x00001027
      block 0x00001027
        0x00001027  a000          jmp 0x00001029
        -> jump 0x00001029
      block 0x00001029
        0x00001029  02            halt

    """
  expect run_on(source) == CommandResult { stdout: expected }
}

test "a known pointer that's checked against a range reads only its own entry" with scenarios {
  source = """
    mov r2, table
    cmp r2, table; out r7, 194; jb.s done
    cmp r2, end; out r7, 194; jae.s done
    ldb r1, [r2]; add r1, a; jmp r1
    done: halt; a: halt; b: ret
    table: .byte 0, b-a; end:
    """
  expected = """
    bytes      41 (38 code, 1 data, 2 unknown)
    functions  1 (1 never returning)
    blocks     5
    indirect   1 (0 unresolved)
    conflicts  0
    dead ends  0

    map
      0x00001000-0x00001025  code     38
      0x00001026-0x00001026  unknown  1
      0x00001027-0x00001027  data     1
      0x00001028-0x00001028  unknown  1

    function 0x00001000 (entry, never returns)
      block 0x00001000
        0x00001000  600227100000  mov r2, 0x1027
        0x00001006  690227100000  cmp r2, 0x1027
        0x0000100c  37c2          out r7, 194
        0x0000100e  8214          jb 0x00001024
        -> jump 0x00001024
        -> next 0x00001010
      block 0x00001010
        0x00001010  690229100000  cmp r2, 0x1029
        0x00001016  37c2          out r7, 194
        0x00001018  830a          jae 0x00001024
        -> jump 0x00001024
        -> next 0x0000101a
      block 0x0000101a
        0x0000101a  701200        ldb r1, [r2]
        0x0000101d  610125100000  add r1, 0x1025
        0x00001023  19            jmp r1
        table: 1 entry of 1 byte
          0x00001027  0x00001025
        -> case 0x00001025
      block 0x00001024
        0x00001024  02            halt
      block 0x00001025
        0x00001025  02            halt

    """
  expect run_on(source) == CommandResult { stdout: expected }
}
