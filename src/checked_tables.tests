// Whole reports for the kinds of table that have a check. In each image, `out r7, 194` does
// nothing.
import codec
import ./analysis { analyze }
import ./image { Image }
import ./text_report

fn report_of(hex: Str) -> Text {
  image = Image { base: 0x1000, bytes: codec.from_hex(hex) else panic("that isn't hex") }
  var report = List<u8>()
  text_report.write(analyze(image, [image.base]), piece => report.extend(piece))
  report.into_text() else panic("that isn't text")
}

test "a table of five-byte jumps" {
  image = "280059000237c2851b58000561001410000018c2a1271000c2a1222000c2a1000000000203"
  expect report_of(image) == """
    bytes      37 (36 code, 0 data, 1 unknown)
    functions  1 (0 never returning)
    blocks     7
    indirect   1 (0 unresolved)
    conflicts  0
    dead ends  2

    dead ends
      0x00001014 leads to 0xc2002040, which is outside the image
      0x00001019 leads to 0xc2003040, which is outside the image

    map
      0x00001000-0x00001012  code     19
      0x00001013-0x00001013  unknown  1
      0x00001014-0x00001024  code     17

    function 0x00001000 (entry, may return)
      block 0x00001000
        0x00001000  2800          in r0, 0
        0x00001002  590002        cmp r0, 2
        0x00001005  37c2          out r7, 194
        0x00001007  851b          ja 0x00001024
        -> jump 0x00001024
        -> next 0x00001009
      block 0x00001009
        0x00001009  580005        mul r0, 5
        0x0000100c  610014100000  add r0, 0x1014
        0x00001012  18            jmp r0
        table: 3 jumps
          0x00001014  0x00001014
          0x00001019  0x00001019
          0x0000101e  0x0000101e
        -> case 0x00001014
        -> case 0x00001019
        -> case 0x0000101e
      block 0x00001014
        0x00001014  a1271000c2    jmp 0xc2002040
        -> jump 0xc2002040
      block 0x00001019
        0x00001019  a1222000c2    jmp 0xc2003040
        -> jump 0xc2003040
      block 0x0000101e
        0x0000101e  a100000000    jmp 0x00001023
        -> jump 0x00001023
      block 0x00001023
        0x00001023  02            halt
      block 0x00001024
        0x00001024  03            ret

    """
}

test "a table of twelve-byte records" {
  image = "280059000237c2850a58000c761018100000210301000000381000000700000002000000"
    + "39100000080000000300000038100000090000000302"
  expect report_of(image) == """
    bytes      58 (22 code, 12 data, 24 unknown)
    functions  3 (1 never returning)
    blocks     5
    indirect   1 (0 unresolved)
    conflicts  0
    dead ends  0

    map
      0x00001000-0x00001013  code     20
      0x00001014-0x00001017  unknown  4
      0x00001018-0x0000101b  data     4
      0x0000101c-0x00001023  unknown  8
      0x00001024-0x00001027  data     4
      0x00001028-0x0000102f  unknown  8
      0x00001030-0x00001033  data     4
      0x00001034-0x00001037  unknown  4
      0x00001038-0x00001039  code     2

    function 0x00001000 (entry, may return)
      block 0x00001000
        0x00001000  2800          in r0, 0
        0x00001002  590002        cmp r0, 2
        0x00001005  37c2          out r7, 194
        0x00001007  850a          ja 0x00001013
        -> jump 0x00001013
        -> next 0x00001009
      block 0x00001009
        0x00001009  58000c        mul r0, 12
        0x0000100c  761018100000  ldw r1, [r0+0x1018]
        0x00001012  21            call r1
        table: 3 entries of 4 bytes
          0x00001018  0x00001038
          0x00001024  0x00001039
          0x00001030  0x00001038
        -> call 0x00001038
        -> call 0x00001039
        -> resume 0x00001013
      block 0x00001013
        0x00001013  03            ret

    function 0x00001038 (called, may return)
      block 0x00001038
        0x00001038  03            ret

    function 0x00001039 (called, never returns)
      block 0x00001039
        0x00001039  02            halt

    """
}

test "a byte with only a signed upper check" {
  image = "74060000000059000237c289195600027610171000001923100000241000002510000003030303"
  expect report_of(image) == """
    bytes      39 (27 code, 12 data, 0 unknown)
    functions  1 (0 never returning)
    blocks     6
    indirect   1 (0 unresolved)
    conflicts  0
    dead ends  0

    map
      0x00001000-0x00001016  code     23
      0x00001017-0x00001022  data     12
      0x00001023-0x00001026  code     4

    function 0x00001000 (entry, may return)
      block 0x00001000
        0x00001000  740600000000  ldb r0, [r6]
        0x00001006  590002        cmp r0, 2
        0x00001009  37c2          out r7, 194
        0x0000100b  8919          jgt 0x00001026
        -> jump 0x00001026
        -> next 0x0000100d
      block 0x0000100d
        0x0000100d  560002        shl r0, 2
        0x00001010  761017100000  ldw r1, [r0+0x1017]
        0x00001016  19            jmp r1
        table: 3 entries of 4 bytes
          0x00001017  0x00001023
          0x0000101b  0x00001024
          0x0000101f  0x00001025
        -> case 0x00001023
        -> case 0x00001024
        -> case 0x00001025
      block 0x00001023
        0x00001023  03            ret
      block 0x00001024
        0x00001024  03            ret
      block 0x00001025
        0x00001025  03            ret
      block 0x00001026
        0x00001026  03            ret

    """
}

test "an index that's copied and scaled before its check" {
  image = "2800402056020259000237c285167612151000001921100000221000002310000003030303"
  expect report_of(image) == """
    bytes      37 (25 code, 12 data, 0 unknown)
    functions  1 (0 never returning)
    blocks     6
    indirect   1 (0 unresolved)
    conflicts  0
    dead ends  0

    map
      0x00001000-0x00001014  code     21
      0x00001015-0x00001020  data     12
      0x00001021-0x00001024  code     4

    function 0x00001000 (entry, may return)
      block 0x00001000
        0x00001000  2800          in r0, 0
        0x00001002  4020          mov r2, r0
        0x00001004  560202        shl r2, 2
        0x00001007  590002        cmp r0, 2
        0x0000100a  37c2          out r7, 194
        0x0000100c  8516          ja 0x00001024
        -> jump 0x00001024
        -> next 0x0000100e
      block 0x0000100e
        0x0000100e  761215100000  ldw r1, [r2+0x1015]
        0x00001014  19            jmp r1
        table: 3 entries of 4 bytes
          0x00001015  0x00001021
          0x00001019  0x00001022
          0x0000101d  0x00001023
        -> case 0x00001021
        -> case 0x00001022
        -> case 0x00001023
      block 0x00001021
        0x00001021  03            ret
      block 0x00001022
        0x00001022  03            ret
      block 0x00001023
        0x00001023  03            ret
      block 0x00001024
        0x00001024  03            ret

    """
}

test "an index that's scaled between its cmp and its branch" {
  image = "280059000256000237c28516761013100000191f100000201000002110000003030303"
  expect report_of(image) == """
    bytes      35 (23 code, 12 data, 0 unknown)
    functions  1 (0 never returning)
    blocks     6
    indirect   1 (0 unresolved)
    conflicts  0
    dead ends  0

    map
      0x00001000-0x00001012  code     19
      0x00001013-0x0000101e  data     12
      0x0000101f-0x00001022  code     4

    function 0x00001000 (entry, may return)
      block 0x00001000
        0x00001000  2800          in r0, 0
        0x00001002  590002        cmp r0, 2
        0x00001005  560002        shl r0, 2
        0x00001008  37c2          out r7, 194
        0x0000100a  8516          ja 0x00001022
        -> jump 0x00001022
        -> next 0x0000100c
      block 0x0000100c
        0x0000100c  761013100000  ldw r1, [r0+0x1013]
        0x00001012  19            jmp r1
        table: 3 entries of 4 bytes
          0x00001013  0x0000101f
          0x00001017  0x00001020
          0x0000101b  0x00001021
        -> case 0x0000101f
        -> case 0x00001020
        -> case 0x00001021
      block 0x0000101f
        0x0000101f  03            ret
      block 0x00001020
        0x00001020  03            ret
      block 0x00001021
        0x00001021  03            ret
      block 0x00001022
        0x00001022  03            ret

    """
}

test "a check of a register that has been overwritten since the copy" {
  image = "28004020560202280159000237c285167612171000001923100000241000002510000003030303"
  expect report_of(image) == """
    bytes      39 (24 code, 0 data, 15 unknown)
    functions  1 (0 never returning)
    blocks     3
    indirect   1 (1 unresolved)
    conflicts  0
    dead ends  0

    unresolved
      0x00001016: its target isn't bounded in the same way on every path

    map
      0x00001000-0x00001016  code     23
      0x00001017-0x00001025  unknown  15
      0x00001026-0x00001026  code     1

    function 0x00001000 (entry, may return)
      block 0x00001000
        0x00001000  2800          in r0, 0
        0x00001002  4020          mov r2, r0
        0x00001004  560202        shl r2, 2
        0x00001007  2801          in r0, 1
        0x00001009  590002        cmp r0, 2
        0x0000100c  37c2          out r7, 194
        0x0000100e  8516          ja 0x00001026
        -> jump 0x00001026
        -> next 0x00001010
      block 0x00001010
        0x00001010  761217100000  ldw r1, [r2+0x1017]
        0x00001016  19            jmp r1
        unresolved: its target isn't bounded in the same way on every path
      block 0x00001026
        0x00001026  03            ret

    """
}

test "an entry that's tested against two numbers" {
  image = "280059000337c2852a56000276102110000059010037c2801a59010137c2801319311000"
    + "00000000000100000032100000030303"
  expect report_of(image) == """
    bytes      52 (36 code, 16 data, 0 unknown)
    functions  1 (0 never returning)
    blocks     7
    indirect   1 (0 unresolved)
    conflicts  0
    dead ends  0

    map
      0x00001000-0x00001020  code     33
      0x00001021-0x00001030  data     16
      0x00001031-0x00001033  code     3

    function 0x00001000 (entry, may return)
      block 0x00001000
        0x00001000  2800          in r0, 0
        0x00001002  590003        cmp r0, 3
        0x00001005  37c2          out r7, 194
        0x00001007  852a          ja 0x00001033
        -> jump 0x00001033
        -> next 0x00001009
      block 0x00001009
        0x00001009  560002        shl r0, 2
        0x0000100c  761021100000  ldw r1, [r0+0x1021]
        0x00001012  590100        cmp r1, 0
        0x00001015  37c2          out r7, 194
        0x00001017  801a          jeq 0x00001033
        -> jump 0x00001033
        -> next 0x00001019
      block 0x00001019
        0x00001019  590101        cmp r1, 1
        0x0000101c  37c2          out r7, 194
        0x0000101e  8013          jeq 0x00001033
        -> jump 0x00001033
        -> next 0x00001020
      block 0x00001020
        0x00001020  19            jmp r1
        table: 4 entries of 4 bytes
          0x00001021  0x00001031
          0x00001025  passed over
          0x00001029  passed over
          0x0000102d  0x00001032
        -> case 0x00001031
        -> case 0x00001032
      block 0x00001031
        0x00001031  03            ret
      block 0x00001032
        0x00001032  03            ret
      block 0x00001033
        0x00001033  03            ret

    """
}

test "an entry that's checked against a range" {
  image = "280059000337c2852656000276101d10000069010020000037c28313192d1000007f7f7f"
    + "7f2e1000002d100000030303"
  expect report_of(image) == """
    bytes      48 (32 code, 16 data, 0 unknown)
    functions  1 (0 never returning)
    blocks     6
    indirect   1 (0 unresolved)
    conflicts  0
    dead ends  0

    map
      0x00001000-0x0000101c  code     29
      0x0000101d-0x0000102c  data     16
      0x0000102d-0x0000102f  code     3

    function 0x00001000 (entry, may return)
      block 0x00001000
        0x00001000  2800          in r0, 0
        0x00001002  590003        cmp r0, 3
        0x00001005  37c2          out r7, 194
        0x00001007  8526          ja 0x0000102f
        -> jump 0x0000102f
        -> next 0x00001009
      block 0x00001009
        0x00001009  560002        shl r0, 2
        0x0000100c  76101d100000  ldw r1, [r0+0x101d]
        0x00001012  690100200000  cmp r1, 0x2000
        0x00001018  37c2          out r7, 194
        0x0000101a  8313          jae 0x0000102f
        -> jump 0x0000102f
        -> next 0x0000101c
      block 0x0000101c
        0x0000101c  19            jmp r1
        table: 4 entries of 4 bytes
          0x0000101d  0x0000102d
          0x00001021  passed over
          0x00001025  0x0000102e
          0x00001029  0x0000102d
        -> case 0x0000102d
        -> case 0x0000102e
      block 0x0000102d
        0x0000102d  03            ret
      block 0x0000102e
        0x0000102e  03            ret
      block 0x0000102f
        0x0000102f  03            ret

    """
}

test "a pointer that steps through a table of words" {
  image = "60042c1000007214000c2114510404010101010101010101010101010169043410000037c282dfa0"
    + "000203032a1000002b100000"
  expect report_of(image) == """
    bytes      52 (42 code, 0 data, 10 unknown)
    functions  1 (1 never returning)
    blocks     5
    indirect   1 (1 unresolved)
    conflicts  0
    dead ends  0

    unresolved
      0x0000100a: the entries of its table aren't proven to lie apart

    map
      0x00001000-0x00001029  code     42
      0x0000102a-0x00001033  unknown  10

    function 0x00001000 (entry, never returns)
      block 0x00001000
        0x00001000  60042c100000  mov r4, 0x102c
        -> next 0x00001006
      block 0x00001006
        0x00001006  721400        ldw r1, [r4]
        0x00001009  0c            push r4
        0x0000100a  21            call r1
        unresolved: the entries of its table aren't proven to lie apart
        -> resume 0x0000100b
      block 0x0000100b
        0x0000100b  14            pop r4
        0x0000100c  510404        add r4, 4
        0x0000100f  01            nop
        0x00001010  01            nop
        0x00001011  01            nop
        0x00001012  01            nop
        0x00001013  01            nop
        0x00001014  01            nop
        0x00001015  01            nop
        0x00001016  01            nop
        0x00001017  01            nop
        0x00001018  01            nop
        0x00001019  01            nop
        0x0000101a  01            nop
        0x0000101b  01            nop
        0x0000101c  01            nop
        0x0000101d  690434100000  cmp r4, 0x1034
        0x00001023  37c2          out r7, 194
        0x00001025  82df          jb 0x00001006
        -> jump 0x00001006
        -> next 0x00001027
      block 0x00001027
        0x00001027  a000          jmp 0x00001029
        -> jump 0x00001029
      block 0x00001029
        0x00001029  02            halt

    """
}

test "a known pointer that is checked against a range" {
  image = "60022710000069022710000037c2821469022910000037c2830a701200610125100000190202030001"
  expect report_of(image) == """
    bytes      41 (38 code, 1 data, 2 unknown)
    functions  1 (1 never returning)
    blocks     5
    indirect   1 (0 unresolved)
    conflicts  0
    dead ends  0

    map
      0x00001000-0x00001025  code     38
      0x00001026-0x00001026  unknown  1
      0x00001027-0x00001027  data     1
      0x00001028-0x00001028  unknown  1

    function 0x00001000 (entry, never returns)
      block 0x00001000
        0x00001000  600227100000  mov r2, 0x1027
        0x00001006  690227100000  cmp r2, 0x1027
        0x0000100c  37c2          out r7, 194
        0x0000100e  8214          jb 0x00001024
        -> jump 0x00001024
        -> next 0x00001010
      block 0x00001010
        0x00001010  690229100000  cmp r2, 0x1029
        0x00001016  37c2          out r7, 194
        0x00001018  830a          jae 0x00001024
        -> jump 0x00001024
        -> next 0x0000101a
      block 0x0000101a
        0x0000101a  701200        ldb r1, [r2]
        0x0000101d  610125100000  add r1, 0x1025
        0x00001023  19            jmp r1
        table: 1 entry of 1 byte
          0x00001027  0x00001025
        -> case 0x00001025
      block 0x00001024
        0x00001024  02            halt
      block 0x00001025
        0x00001025  02            halt

    """
}

test "a byte that is multiplied by three and then checked" {
  image = "70060058000359000337c2850d74102210000061011b1000001902020248656c6c6f00020201"
  expect report_of(image) == """
    bytes      38 (29 code, 2 data, 7 unknown)
    functions  1 (1 never returning)
    blocks     5
    indirect   1 (0 unresolved)
    conflicts  0
    dead ends  0

    map
      0x00001000-0x0000101c  code     29
      0x0000101d-0x00001021  unknown  5
      0x00001022-0x00001022  data     1
      0x00001023-0x00001024  unknown  2
      0x00001025-0x00001025  data     1

    function 0x00001000 (entry, never returns)
      block 0x00001000
        0x00001000  700600        ldb r0, [r6]
        0x00001003  580003        mul r0, 3
        0x00001006  590003        cmp r0, 3
        0x00001009  37c2          out r7, 194
        0x0000100b  850d          ja 0x0000101a
        -> jump 0x0000101a
        -> next 0x0000100d
      block 0x0000100d
        0x0000100d  741022100000  ldb r1, [r0+0x1022]
        0x00001013  61011b100000  add r1, 0x101b
        0x00001019  19            jmp r1
        table: 2 entries of 1 byte
          0x00001022  0x0000101b
          0x00001025  0x0000101c
        -> case 0x0000101b
        -> case 0x0000101c
      block 0x0000101a
        0x0000101a  02            halt
      block 0x0000101b
        0x0000101b  02            halt
      block 0x0000101c
        0x0000101c  02            halt

    """
}

test "numbers that are ruled out before the bounds check, at both ends" {
  image = "280059000037c2801859000337c2801137c2850d5200015600027610281000001902020234100000"
    + "22100000231000003410000048656c6c6f"
  expect report_of(image) == """
    bytes      57 (36 code, 8 data, 13 unknown)
    functions  1 (1 never returning)
    blocks     7
    indirect   1 (0 unresolved)
    conflicts  0
    dead ends  0

    map
      0x00001000-0x00001023  code     36
      0x00001024-0x00001027  unknown  4
      0x00001028-0x0000102f  data     8
      0x00001030-0x00001038  unknown  9

    function 0x00001000 (entry, never returns)
      block 0x00001000
        0x00001000  2800          in r0, 0
        0x00001002  590000        cmp r0, 0
        0x00001005  37c2          out r7, 194
        0x00001007  8018          jeq 0x00001021
        -> jump 0x00001021
        -> next 0x00001009
      block 0x00001009
        0x00001009  590003        cmp r0, 3
        0x0000100c  37c2          out r7, 194
        0x0000100e  8011          jeq 0x00001021
        -> jump 0x00001021
        -> next 0x00001010
      block 0x00001010
        0x00001010  37c2          out r7, 194
        0x00001012  850d          ja 0x00001021
        -> jump 0x00001021
        -> next 0x00001014
      block 0x00001014
        0x00001014  520001        sub r0, 1
        0x00001017  560002        shl r0, 2
        0x0000101a  761028100000  ldw r1, [r0+0x1028]
        0x00001020  19            jmp r1
        table: 2 entries of 4 bytes
          0x00001028  0x00001022
          0x0000102c  0x00001023
        -> case 0x00001022
        -> case 0x00001023
      block 0x00001021
        0x00001021  02            halt
      block 0x00001022
        0x00001022  02            halt
      block 0x00001023
        0x00001023  02            halt

    """
}

test "an unsigned lower check among signed ones" {
  image = "280059000137c2821b59000237c2891459000037c2860d52000156000276102b1000001902020233"
    + "100000251000002610000048656c6c6f"
  expect report_of(image) == """
    bytes      56 (39 code, 8 data, 9 unknown)
    functions  1 (1 never returning)
    blocks     7
    indirect   1 (0 unresolved)
    conflicts  0
    dead ends  0

    map
      0x00001000-0x00001026  code     39
      0x00001027-0x0000102a  unknown  4
      0x0000102b-0x00001032  data     8
      0x00001033-0x00001037  unknown  5

    function 0x00001000 (entry, never returns)
      block 0x00001000
        0x00001000  2800          in r0, 0
        0x00001002  590001        cmp r0, 1
        0x00001005  37c2          out r7, 194
        0x00001007  821b          jb 0x00001024
        -> jump 0x00001024
        -> next 0x00001009
      block 0x00001009
        0x00001009  590002        cmp r0, 2
        0x0000100c  37c2          out r7, 194
        0x0000100e  8914          jgt 0x00001024
        -> jump 0x00001024
        -> next 0x00001010
      block 0x00001010
        0x00001010  590000        cmp r0, 0
        0x00001013  37c2          out r7, 194
        0x00001015  860d          jlt 0x00001024
        -> jump 0x00001024
        -> next 0x00001017
      block 0x00001017
        0x00001017  520001        sub r0, 1
        0x0000101a  560002        shl r0, 2
        0x0000101d  76102b100000  ldw r1, [r0+0x102b]
        0x00001023  19            jmp r1
        table: 2 entries of 4 bytes
          0x0000102b  0x00001025
          0x0000102f  0x00001026
        -> case 0x00001025
        -> case 0x00001026
      block 0x00001024
        0x00001024  02            halt
      block 0x00001025
        0x00001025  02            halt
      block 0x00001026
        0x00001026  02            halt

    """
}
