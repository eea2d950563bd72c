// Whole reports for the hints that give entry points, names, data and targets.
import server/scenarios { CommandResult }
import ../command { run_on }

test "hints add data, entry points and a name" with scenarios {
  source = """
    mov r0, text; out r0, 1; ret
    text: .text Hi; .byte 0, 0
    on_timer: nop; halt
    """
  hints = """
    entry 0x100d
    entry 0x1000
    data 0x1009 3
    data 0x1005 2
    data 0x1002 4
    name 0x100d on_timer

    """
  expected = """
    bytes      15 (11 code, 3 data, 1 unknown)
    functions  2 (1 never returning)
    blocks     2
    indirect   0 (0 unresolved)
    conflicts  2
    dead ends  0

    conflicts
      0x00001000 is code, and a hint says it's data
      0x00001006 is code, and a hint says it's data

    map
      0x00001000-0x00001008  code     9
      0x00001009-0x0000100b  data     3
      0x0000100c-0x0000100c  unknown  1
      0x0000100d-0x0000100e  code     2

    function 0x00001000 (entry, may return)
      block 0x00001000
        0x00001000  600009100000  mov r0, 0x1009
        0x00001006  3001          out r0, 1
        0x00001008  03            ret

    function 0x0000100d on_timer (entry, never returns)
      block 0x0000100d
        0x0000100d  01            nop
        0x0000100e  02            halt

    """
  expect run_on(source, hints) == CommandResult { stdout: expected }
}

test "several hints for one jump add up" with scenarios {
  source = """
    ldw r1, [0x20000000]; jmp r1
    idle: out r0, 1; out r7, 194; jmp.s stop
    busy: out r0, 2
    stop: halt
    spare: ret
    """
  hints = """
    # The state machine\r
    name 4096 main\r
    \r
    targets 0x1006 0x100d 0x1007  # two states\r
    \ttargets\t0x1006\t0x1007\r
    name 0x1007 idle\r
    name 0x1007 idle\r
    name 0x1010 spare
    """
  expected = """
    bytes      17 (16 code, 0 data, 1 unknown)
    functions  1 (0 never returning)
    blocks     4
    indirect   1 (1 unresolved)
    conflicts  0
    dead ends  0

    unresolved
      0x00001006: its target is read from outside the image (2 targets given)

    map
      0x00001000-0x0000100f  code     16
      0x00001010-0x00001010  unknown  1

    function 0x00001000 main (entry, may return)
      block 0x00001000
        0x00001000  761800000020  ldw r1, [0x20000000]
        0x00001006  19            jmp r1
        unresolved: its target is read from outside the image (2 targets given)
        -> case 0x00001007 idle
        -> case 0x0000100d
      block 0x00001007
        0x00001007  3001          out r0, 1
        0x00001009  37c2          out r7, 194
        0x0000100b  a002          jmp 0x0000100f
        -> jump 0x0000100f
      block 0x0000100d
        0x0000100d  3002          out r0, 2
        -> next 0x0000100f
      block 0x0000100f
        0x0000100f  02            halt

    """
  expect run_on(source, hints) == CommandResult { stdout: expected }
}

test "a given case may prove a table beyond it, or be a dead end" with scenarios {
  source = """
    in r0, 0; and r0, 1; ldw r1, [0x20000000]; jmp r1
    given: shl r0, 2; ldw r1, [r0+table]; jmp r1
    table: .word a, b
    a: ret; b: halt
    """
  hints = """
    targets 0x100b 0x90000 0x100c
    name 0x90000 boot_rom

    """
  expected = """
    bytes      32 (24 code, 8 data, 0 unknown)
    functions  1 (0 never returning)
    blocks     4
    indirect   2 (1 unresolved)
    conflicts  0
    dead ends  1

    unresolved
      0x0000100b: its target is read from outside the image (2 targets given)

    dead ends
      0x0000100b leads to 0x00090000, which is outside the image

    map
      0x00001000-0x00001015  code     22
      0x00001016-0x0000101d  data     8
      0x0000101e-0x0000101f  code     2

    function 0x00001000 (entry, may return)
      block 0x00001000
        0x00001000  2800          in r0, 0
        0x00001002  530001        and r0, 1
        0x00001005  761800000020  ldw r1, [0x20000000]
        0x0000100b  19            jmp r1
        unresolved: its target is read from outside the image (2 targets given)
        -> case 0x0000100c
        -> case 0x00090000 boot_rom
      block 0x0000100c
        0x0000100c  560002        shl r0, 2
        0x0000100f  761016100000  ldw r1, [r0+0x1016]
        0x00001015  19            jmp r1
        table: 2 entries of 4 bytes
          0x00001016  0x0000101e
          0x0000101a  0x0000101f
        -> case 0x0000101e
        -> case 0x0000101f
      block 0x0000101e
        0x0000101e  03            ret
      block 0x0000101f
        0x0000101f  02            halt

    """
  expect run_on(source, hints) == CommandResult { stdout: expected }
}

test "a given case may undo another jump's check" with scenarios {
  source = """
    in r0, 0; cmp r0, 1; out r7, 194; ja.s other
    go: shl r0, 2; ldw r1, [r0+table]; jmp r1
    other: in r0, 1; ldw r1, [0x20000000]; jmp r1
    table: .word a, b
    a: ret; b: halt
    """
  hints = """
    targets 0x1012 0x1025
    targets 0x101b 0x1009

    """
  expected = """
    bytes      38 (29 code, 0 data, 9 unknown)
    functions  1 (0 never returning)
    blocks     4
    indirect   2 (2 unresolved)
    conflicts  0
    dead ends  0

    unresolved
      0x00001012: its target isn't bounded in the same way on every path (1 target given)
      0x0000101b: its target is read from outside the image (1 target given)

    map
      0x00001000-0x0000101b  code     28
      0x0000101c-0x00001024  unknown  9
      0x00001025-0x00001025  code     1

    function 0x00001000 (entry, may return)
      block 0x00001000
        0x00001000  2800          in r0, 0
        0x00001002  590001        cmp r0, 1
        0x00001005  37c2          out r7, 194
        0x00001007  850a          ja 0x00001013
        -> jump 0x00001013
        -> next 0x00001009
      block 0x00001009
        0x00001009  560002        shl r0, 2
        0x0000100c  76101c100000  ldw r1, [r0+0x101c]
        0x00001012  19            jmp r1
        unresolved: its target isn't bounded in the same way on every path (1 target given)
        -> case 0x00001025
      block 0x00001013
        0x00001013  2801          in r0, 1
        0x00001015  761800000020  ldw r1, [0x20000000]
        0x0000101b  19            jmp r1
        unresolved: its target is read from outside the image (1 target given)
        -> case 0x00001009
      block 0x00001025
        0x00001025  02            halt

    """
  expect run_on(source, hints) == CommandResult { stdout: expected }
}

const records = """
  in r0, 0; mul r0, 8; ldw r1, [r0+table+4]; call r1; ret
  stop: halt
  f: out r0, 1; halt
  table: .word 0x61, f; .word 0x62, 0; .word 0x63, stop
  """

test "a table of records gives a call its targets" with scenarios {
  hints = """
    table 0x100b 0x1015 3 8
    name 0x100d stop

    """
  expected = """
    bytes      41 (17 code, 12 data, 12 unknown)
    functions  3 (2 never returning)
    blocks     4
    indirect   1 (1 unresolved)
    conflicts  0
    dead ends  0

    unresolved
      0x0000100b: its target isn't bounded in the same way on every path (2 targets given)

    map
      0x00001000-0x00001010  code     17
      0x00001011-0x00001014  unknown  4
      0x00001015-0x00001018  data     4
      0x00001019-0x0000101c  unknown  4
      0x0000101d-0x00001020  data     4
      0x00001021-0x00001024  unknown  4
      0x00001025-0x00001028  data     4

    function 0x00001000 (entry, may return)
      block 0x00001000
        0x00001000  2800          in r0, 0
        0x00001002  580008        mul r0, 8
        0x00001005  761015100000  ldw r1, [r0+0x1015]
        0x0000100b  21            call r1
        unresolved: its target isn't bounded in the same way on every path (2 targets given)
        -> call 0x0000100d stop
        -> call 0x0000100e
        -> resume 0x0000100c
      block 0x0000100c
        0x0000100c  03            ret

    function 0x0000100d stop (called, never returns)
      block 0x0000100d
        0x0000100d  02            halt

    function 0x0000100e (called, never returns)
      block 0x0000100e
        0x0000100e  3001          out r0, 1
        0x00001010  02            halt

    """
  expect run_on(records, hints) == CommandResult { stdout: expected }
}

test "a table that runs past the image is refused, before a later mistake" with scenarios {
  hints = "name 0x1000 main\n# One record too many\ntable 0x100b 0x1015 4 8\nname 0x1000 start\n"
  expect run_on(records, hints) == CommandResult {
    exit_code: 2,
    stderr: "flowmap: line 3 of the hints: the table's entries aren't all in the image\n",
  }
}

test "hints for sites that are resolved or not found are listed, and their entries are data"
    with scenarios {
  source = """
    in r0, 0; and r0, 1; shl r0, 2; ldw r1, [r0+table]; jmp r1
    table: .word a, b, c
    a: ret; b: ret; c: jmp r2
    """
  hints = """
    # None of these is followed
    targets 0x101d 0x101b
    table 0x100e 0x100f 3

    targets 0x1000 0x101d

    """
  expected = """
    bytes      30 (17 code, 12 data, 1 unknown)
    functions  1 (0 never returning)
    blocks     3
    indirect   1 (0 unresolved)
    conflicts  0
    dead ends  0

    unused hints
      line 2: no indirect jump or call was found at 0x0000101d
      line 3: 0x0000100e is resolved without it
      line 5: no indirect jump or call was found at 0x00001000

    map
      0x00001000-0x0000100e  code     15
      0x0000100f-0x0000101a  data     12
      0x0000101b-0x0000101c  code     2
      0x0000101d-0x0000101d  unknown  1

    function 0x00001000 (entry, may return)
      block 0x00001000
        0x00001000  2800          in r0, 0
        0x00001002  530001        and r0, 1
        0x00001005  560002        shl r0, 2
        0x00001008  76100f100000  ldw r1, [r0+0x100f]
        0x0000100e  19            jmp r1
        table: 2 entries of 4 bytes
          0x0000100f  0x0000101b
          0x00001013  0x0000101c
        -> case 0x0000101b
        -> case 0x0000101c
      block 0x0000101b
        0x0000101b  03            ret
      block 0x0000101c
        0x0000101c  03            ret

    """
  expect run_on(source, hints) == CommandResult { stdout: expected }
}

test "JSON has the names, the conflicts and the unused hints" with scenarios {
  source = """
    ldw r1, [0x20000000]; call r1; halt
    callback: and r0, 1; shl r0, 2; ldw r1, [r0+table]; jmp r1
    table: .word a, a
    a: ret; .text A
    """
  hints = """
    targets 0x1006 0x1008
    name 0x1008 callback
    data 0x101d 2
    targets 0x1014 0x1007
    targets 0x1007 0x1008

    """
  expected = """
    \{"base":4096,"size":31,
    "map":[
    \{"start":4096,"size":21,"class":"code"},
    \{"start":4117,"size":8,"class":"data"},
    \{"start":4125,"size":1,"class":"code"},
    \{"start":4126,"size":1,"class":"data"}],
    "conflicts":[
    \{"kind":"hinted_data","instruction":4125}],
    "dead_ends":[],
    "unused_hints":[
    \{"line":4,"site":4116,"reason":"resolved"},
    \{"line":5,"site":4103,"reason":"not_found"}],
    "functions":[
    \{"start":4096,"origin":"entry","may_return":false,"blocks":[\{"start":4096,"instructions":[\{"address":4096,"size":6,"text":"ldw r1, [0x20000000]"},\{"address":4102,"size":1,"text":"call r1"}],"edges":[\{"kind":"call","target":4104,"name":"callback"},\{"kind":"resume","target":4103}],"unresolved":"outside_image"},\{"start":4103,"instructions":[\{"address":4103,"size":1,"text":"halt"}],"edges":[]}]},
    \{"start":4104,"origin":"called","may_return":true,"blocks":[\{"start":4104,"instructions":[\{"address":4104,"size":3,"text":"and r0, 1"},\{"address":4107,"size":3,"text":"shl r0, 2"},\{"address":4110,"size":6,"text":"ldw r1, [r0+0x1015]"},\{"address":4116,"size":1,"text":"jmp r1"}],"edges":[\{"kind":"case","target":4125}],"table":\{"start":4117,"stride":4,"entry_size":4,"cases":[4125,4125]}},\{"start":4125,"instructions":[\{"address":4125,"size":1,"text":"ret"}],"edges":[]}],"name":"callback"}]}

    """
  expect run_on(source, hints, "--format json") == CommandResult { stdout: expected }
}

test "a given case that undoes one jump may leave another resolved" with scenarios {
  source = """
    in r0, 0; cmp r0, 1; out r7, 194; ja.s second
    first_go: shl r0, 2; ldw r1, [r0+first_table]; jmp r1
    a: in r0, 0; out r7, 194; jmp.s second_go
    second: in r0, 0; cmp r0, 1; out r7, 194; ja.s other
    second_go: shl r0, 2; ldw r1, [r0+second_table]; jmp r1
    b: halt
    other: ldw r1, [0x20000000]; jmp r1
    first_table: .word a, a
    second_table: .word b, b
    """
  expected = """
    bytes      68 (46 code, 8 data, 14 unknown)
    functions  1 (0 never returning)
    blocks     6
    indirect   3 (2 unresolved)
    conflicts  0
    dead ends  0

    unresolved
      0x00001012: its target isn't bounded in the same way on every path
      0x00001033: its target is read from outside the image (1 target given)

    map
      0x00001000-0x00001012  code     19
      0x00001013-0x00001018  unknown  6
      0x00001019-0x00001033  code     27
      0x00001034-0x0000103b  unknown  8
      0x0000103c-0x00001043  data     8

    function 0x00001000 (entry, may return)
      block 0x00001000
        0x00001000  2800          in r0, 0
        0x00001002  590001        cmp r0, 1
        0x00001005  37c2          out r7, 194
        0x00001007  8510          ja 0x00001019
        -> jump 0x00001019
        -> next 0x00001009
      block 0x00001009
        0x00001009  560002        shl r0, 2
        0x0000100c  761034100000  ldw r1, [r0+0x1034]
        0x00001012  19            jmp r1
        unresolved: its target isn't bounded in the same way on every path
      block 0x00001019
        0x00001019  2800          in r0, 0
        0x0000101b  590001        cmp r0, 1
        0x0000101e  37c2          out r7, 194
        0x00001020  850b          ja 0x0000102d
        -> jump 0x0000102d
        -> next 0x00001022
      block 0x00001022
        0x00001022  560002        shl r0, 2
        0x00001025  76103c100000  ldw r1, [r0+0x103c]
        0x0000102b  19            jmp r1
        table: 2 entries of 4 bytes
          0x0000103c  0x0000102c
          0x00001040  0x0000102c
        -> case 0x0000102c
      block 0x0000102c
        0x0000102c  02            halt
      block 0x0000102d
        0x0000102d  761800000020  ldw r1, [0x20000000]
        0x00001033  19            jmp r1
        unresolved: its target is read from outside the image (1 target given)
        -> case 0x00001009

    """
  expect run_on(source, "targets 0x1033 0x1009\n") == CommandResult { stdout: expected }
}
