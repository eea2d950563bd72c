// Whole reports from the command with a file of hints. In each image, `out r7, 194` does nothing.
import codec
import server/scenarios { CommandResult, run_command, write_file }
import ./main

fn run_with_hints(image_hex: Str, hints: Str, options: Str = "") -> CommandResult {
  var result = CommandResult {}
  scenarios.run(main.main, autostart: false, () => {
    write_file("image", codec.from_hex(image_hex) else panic("that isn't hex"))
    write_file("hints", hints)
    result = run_command("image --base 0x1000 --hints hints {options}")
  })

  result
}

test "data, entry points and a name" with scenarios {
  image = "600009100000300103486900000102"
  hints = """
    entry 0x100d
    entry 0x1000
    data 0x1009 3
    data 0x1005 2
    data 0x1002 4
    name 0x100d on_timer

    """
  expected = """
    bytes      15 (11 code, 3 data, 1 unknown)
    functions  2 (1 never returning)
    blocks     2
    indirect   0 (0 unresolved)
    conflicts  2
    dead ends  0

    conflicts
      0x00001000 is code, and a hint says it's data
      0x00001006 is code, and a hint says it's data

    map
      0x00001000-0x00001008  code     9
      0x00001009-0x0000100b  data     3
      0x0000100c-0x0000100c  unknown  1
      0x0000100d-0x0000100e  code     2

    function 0x00001000 (entry, may return)
      block 0x00001000
        0x00001000  600009100000  mov r0, 0x1009
        0x00001006  3001          out r0, 1
        0x00001008  03            ret

    function 0x0000100d on_timer (entry, never returns)
      block 0x0000100d
        0x0000100d  01            nop
        0x0000100e  02            halt

    """
  expect run_with_hints(image, hints) == CommandResult { stdout: expected }
}

test "several hints for one jump add up" with scenarios {
  image = "76180000002019300137c2a00230020203"
  hints = """
    # The state machine\r
    name 4096 main\r
    \r
    targets 0x1006 0x100d 0x1007  # two states\r
    \ttargets\t0x1006\t0x1007\r
    name 0x1007 idle\r
    name 0x1007 idle\r
    name 0x1010 spare
    """
  expected = """
    bytes      17 (16 code, 0 data, 1 unknown)
    functions  1 (0 never returning)
    blocks     4
    indirect   1 (1 unresolved)
    conflicts  0
    dead ends  0

    unresolved
      0x00001006: its target is read from outside the image (2 targets given)

    map
      0x00001000-0x0000100f  code     16
      0x00001010-0x00001010  unknown  1

    function 0x00001000 main (entry, may return)
      block 0x00001000
        0x00001000  761800000020  ldw r1, [0x20000000]
        0x00001006  19            jmp r1
        unresolved: its target is read from outside the image (2 targets given)
        -> case 0x00001007 idle
        -> case 0x0000100d
      block 0x00001007
        0x00001007  3001          out r0, 1
        0x00001009  37c2          out r7, 194
        0x0000100b  a002          jmp 0x0000100f
        -> jump 0x0000100f
      block 0x0000100d
        0x0000100d  3002          out r0, 2
        -> next 0x0000100f
      block 0x0000100f
        0x0000100f  02            halt

    """
  expect run_with_hints(image, hints) == CommandResult { stdout: expected }
}

test "a given case may prove a table beyond it, or be a dead end" with scenarios {
  image = "280053000176180000002019560002761016100000191e1000001f1000000302"
  hints = """
    targets 0x100b 0x90000 0x100c
    name 0x90000 boot_rom

    """
  expected = """
    bytes      32 (24 code, 8 data, 0 unknown)
    functions  1 (0 never returning)
    blocks     4
    indirect   2 (1 unresolved)
    conflicts  0
    dead ends  1

    unresolved
      0x0000100b: its target is read from outside the image (2 targets given)

    dead ends
      0x0000100b leads to 0x00090000, which is outside the image

    map
      0x00001000-0x00001015  code     22
      0x00001016-0x0000101d  data     8
      0x0000101e-0x0000101f  code     2

    function 0x00001000 (entry, may return)
      block 0x00001000
        0x00001000  2800          in r0, 0
        0x00001002  530001        and r0, 1
        0x00001005  761800000020  ldw r1, [0x20000000]
        0x0000100b  19            jmp r1
        unresolved: its target is read from outside the image (2 targets given)
        -> case 0x0000100c
        -> case 0x00090000 boot_rom
      block 0x0000100c
        0x0000100c  560002        shl r0, 2
        0x0000100f  761016100000  ldw r1, [r0+0x1016]
        0x00001015  19            jmp r1
        table: 2 entries of 4 bytes
          0x00001016  0x0000101e
          0x0000101a  0x0000101f
        -> case 0x0000101e
        -> case 0x0000101f
      block 0x0000101e
        0x0000101e  03            ret
      block 0x0000101f
        0x0000101f  02            halt

    """
  expect run_with_hints(image, hints) == CommandResult { stdout: expected }
}

test "a given case may undo another jump's check" with scenarios {
  image = "280059000137c2850a56000276101c1000001928017618000000201924100000251000000302"
  hints = """
    targets 0x1012 0x1025
    targets 0x101b 0x1009

    """
  expected = """
    bytes      38 (29 code, 0 data, 9 unknown)
    functions  1 (0 never returning)
    blocks     4
    indirect   2 (2 unresolved)
    conflicts  0
    dead ends  0

    unresolved
      0x00001012: its target isn't bounded in the same way on every path (1 target given)
      0x0000101b: its target is read from outside the image (1 target given)

    map
      0x00001000-0x0000101b  code     28
      0x0000101c-0x00001024  unknown  9
      0x00001025-0x00001025  code     1

    function 0x00001000 (entry, may return)
      block 0x00001000
        0x00001000  2800          in r0, 0
        0x00001002  590001        cmp r0, 1
        0x00001005  37c2          out r7, 194
        0x00001007  850a          ja 0x00001013
        -> jump 0x00001013
        -> next 0x00001009
      block 0x00001009
        0x00001009  560002        shl r0, 2
        0x0000100c  76101c100000  ldw r1, [r0+0x101c]
        0x00001012  19            jmp r1
        unresolved: its target isn't bounded in the same way on every path (1 target given)
        -> case 0x00001025
      block 0x00001013
        0x00001013  2801          in r0, 1
        0x00001015  761800000020  ldw r1, [0x20000000]
        0x0000101b  19            jmp r1
        unresolved: its target is read from outside the image (1 target given)
        -> case 0x00001009
      block 0x00001025
        0x00001025  02            halt

    """
  expect run_with_hints(image, hints) == CommandResult { stdout: expected }
}

test "a table of records gives a call its targets" with scenarios {
  image = "2800580008761015100000210302300102610000000e1000006200000000000000630000000d100000"
  hints = """
    table 0x100b 0x1015 3 8
    name 0x100d stop

    """
  expected = """
    bytes      41 (17 code, 12 data, 12 unknown)
    functions  3 (2 never returning)
    blocks     4
    indirect   1 (1 unresolved)
    conflicts  0
    dead ends  0

    unresolved
      0x0000100b: its target isn't bounded in the same way on every path (2 targets given)

    map
      0x00001000-0x00001010  code     17
      0x00001011-0x00001014  unknown  4
      0x00001015-0x00001018  data     4
      0x00001019-0x0000101c  unknown  4
      0x0000101d-0x00001020  data     4
      0x00001021-0x00001024  unknown  4
      0x00001025-0x00001028  data     4

    function 0x00001000 (entry, may return)
      block 0x00001000
        0x00001000  2800          in r0, 0
        0x00001002  580008        mul r0, 8
        0x00001005  761015100000  ldw r1, [r0+0x1015]
        0x0000100b  21            call r1
        unresolved: its target isn't bounded in the same way on every path (2 targets given)
        -> call 0x0000100d stop
        -> call 0x0000100e
        -> resume 0x0000100c
      block 0x0000100c
        0x0000100c  03            ret

    function 0x0000100d stop (called, never returns)
      block 0x0000100d
        0x0000100d  02            halt

    function 0x0000100e (called, never returns)
      block 0x0000100e
        0x0000100e  3001          out r0, 1
        0x00001010  02            halt

    """
  expect run_with_hints(image, hints) == CommandResult { stdout: expected }
}

test "a table that runs past the image is refused, before a later mistake" with scenarios {
  image = "2800580008761015100000210302300102610000000e1000006200000000000000630000000d100000"
  hints = "name 0x1000 main\n# One record too many\ntable 0x100b 0x1015 4 8\nname 0x1000 start\n"
  expect run_with_hints(image, hints) == CommandResult {
    exit_code: 2,
    stderr: "flowmap: line 3 of the hints: the table's entries aren't all in the image\n",
  }
}

test "hints for sites that are resolved or not found are listed, and their entries are data"
    with scenarios {
  image = "280053000156000276100f100000191b1000001c1000001d10000003031a"
  hints = """
    # None of these is followed
    targets 0x101d 0x101b
    table 0x100e 0x100f 3

    targets 0x1000 0x101d

    """
  expected = """
    bytes      30 (17 code, 12 data, 1 unknown)
    functions  1 (0 never returning)
    blocks     3
    indirect   1 (0 unresolved)
    conflicts  0
    dead ends  0

    unused hints
      line 2: no indirect jump or call was found at 0x0000101d
      line 3: 0x0000100e is resolved without it
      line 5: no indirect jump or call was found at 0x00001000

    map
      0x00001000-0x0000100e  code     15
      0x0000100f-0x0000101a  data     12
      0x0000101b-0x0000101c  code     2
      0x0000101d-0x0000101d  unknown  1

    function 0x00001000 (entry, may return)
      block 0x00001000
        0x00001000  2800          in r0, 0
        0x00001002  530001        and r0, 1
        0x00001005  560002        shl r0, 2
        0x00001008  76100f100000  ldw r1, [r0+0x100f]
        0x0000100e  19            jmp r1
        table: 2 entries of 4 bytes
          0x0000100f  0x0000101b
          0x00001013  0x0000101c
        -> case 0x0000101b
        -> case 0x0000101c
      block 0x0000101b
        0x0000101b  03            ret
      block 0x0000101c
        0x0000101c  03            ret

    """
  expect run_with_hints(image, hints) == CommandResult { stdout: expected }
}

test "JSON has the names, the conflicts and the unused hints" with scenarios {
  image = "7618000000202102530001560002761015100000191d1000001d1000000341"
  hints = """
    targets 0x1006 0x1008
    name 0x1008 callback
    data 0x101d 2
    targets 0x1014 0x1007
    targets 0x1007 0x1008

    """
  expected = """
    \{"base":4096,"size":31,
    "map":[
    \{"start":4096,"size":21,"class":"code"},
    \{"start":4117,"size":8,"class":"data"},
    \{"start":4125,"size":1,"class":"code"},
    \{"start":4126,"size":1,"class":"data"}],
    "conflicts":[
    \{"kind":"hinted_data","instruction":4125}],
    "dead_ends":[],
    "unused_hints":[
    \{"line":4,"site":4116,"reason":"resolved"},
    \{"line":5,"site":4103,"reason":"not_found"}],
    "functions":[
    \{"start":4096,"origin":"entry","may_return":false,"blocks":[\{"start":4096,"instructions":[\{"address":4096,"size":6,"text":"ldw r1, [0x20000000]"},\{"address":4102,"size":1,"text":"call r1"}],"edges":[\{"kind":"call","target":4104,"name":"callback"},\{"kind":"resume","target":4103}],"unresolved":"outside_image"},\{"start":4103,"instructions":[\{"address":4103,"size":1,"text":"halt"}],"edges":[]}]},
    \{"start":4104,"origin":"called","may_return":true,"blocks":[\{"start":4104,"instructions":[\{"address":4104,"size":3,"text":"and r0, 1"},\{"address":4107,"size":3,"text":"shl r0, 2"},\{"address":4110,"size":6,"text":"ldw r1, [r0+0x1015]"},\{"address":4116,"size":1,"text":"jmp r1"}],"edges":[\{"kind":"case","target":4125}],"table":\{"start":4117,"stride":4,"entry_size":4,"cases":[4125,4125]}},\{"start":4125,"instructions":[\{"address":4125,"size":1,"text":"ret"}],"edges":[]}],"name":"callback"}]}

    """
  expect run_with_hints(image, hints, "--format json") == CommandResult { stdout: expected }
}

test "a call to a `noreturn` routine keeps its edge and its dead end, but doesn't resume"
    with scenarios {
  image = "280059000037c2800837c2a2634261640003"
  hints = """
    name 0x1070 rom_reset
    noreturn 0x1070

    """
  expected = """
    bytes      18 (14 code, 0 data, 4 unknown)
    functions  1 (0 never returning)
    blocks     3
    indirect   0 (0 unresolved)
    conflicts  0
    dead ends  1

    dead ends
      0x0000100b leads to 0x00001070, which is outside the image

    map
      0x00001000-0x0000100c  code     13
      0x0000100d-0x00001010  unknown  4
      0x00001011-0x00001011  code     1

    function 0x00001000 (entry, may return)
      block 0x00001000
        0x00001000  2800          in r0, 0
        0x00001002  590000        cmp r0, 0
        0x00001005  37c2          out r7, 194
        0x00001007  8008          jeq 0x00001011
        -> jump 0x00001011
        -> next 0x00001009
      block 0x00001009
        0x00001009  37c2          out r7, 194
        0x0000100b  a263          call 0x00001070
        -> call 0x00001070 rom_reset
      block 0x00001011
        0x00001011  03            ret

    """
  expect run_with_hints(image, hints) == CommandResult { stdout: expected }
}

test "a `noreturn` line is unused just if no call leads to its routine" with scenarios {
  image = "280059000037c2800437c2a26359010037c2800537c2a20201030202"
  hints = """
    noreturn 0x101b
    targets 0x101b 0x101a
    noreturn 4208
    noreturn 0x101a
    noreturn 0

    """
  expected = """
    bytes      28 (26 code, 0 data, 2 unknown)
    functions  2 (1 never returning)
    blocks     6
    indirect   0 (0 unresolved)
    conflicts  0
    dead ends  1

    dead ends
      0x0000100b leads to 0x00001070, which is outside the image

    unused hints
      line 1: no call leads to 0x0000101b
      line 2: no indirect jump or call was found at 0x0000101b
      line 5: no call leads to 0x00000000

    map
      0x00001000-0x00001017  code     24
      0x00001018-0x00001018  unknown  1
      0x00001019-0x0000101a  code     2
      0x0000101b-0x0000101b  unknown  1

    function 0x00001000 (entry, may return)
      block 0x00001000
        0x00001000  2800          in r0, 0
        0x00001002  590000        cmp r0, 0
        0x00001005  37c2          out r7, 194
        0x00001007  8004          jeq 0x0000100d
        -> jump 0x0000100d
        -> next 0x00001009
      block 0x00001009
        0x00001009  37c2          out r7, 194
        0x0000100b  a263          call 0x00001070
        -> call 0x00001070
      block 0x0000100d
        0x0000100d  590100        cmp r1, 0
        0x00001010  37c2          out r7, 194
        0x00001012  8005          jeq 0x00001019
        -> jump 0x00001019
        -> next 0x00001014
      block 0x00001014
        0x00001014  37c2          out r7, 194
        0x00001016  a202          call 0x0000101a
        -> call 0x0000101a
      block 0x00001019
        0x00001019  03            ret

    function 0x0000101a (called, never returns)
      block 0x0000101a
        0x0000101a  02            halt

    """
  expect run_with_hints(image, hints) == CommandResult { stdout: expected }
}

test "an unresolved call resumes, whatever its given targets are" with scenarios {
  image = "7618000000202103"
  hints = """
    targets 0x1006 0x8000
    noreturn 0x8000

    """
  expected = """
    bytes      8 (8 code, 0 data, 0 unknown)
    functions  1 (0 never returning)
    blocks     2
    indirect   1 (1 unresolved)
    conflicts  0
    dead ends  1

    unresolved
      0x00001006: its target is read from outside the image (1 target given)

    dead ends
      0x00001006 leads to 0x00008000, which is outside the image

    map
      0x00001000-0x00001007  code     8

    function 0x00001000 (entry, may return)
      block 0x00001000
        0x00001000  761800000020  ldw r1, [0x20000000]
        0x00001006  21            call r1
        unresolved: its target is read from outside the image (1 target given)
        -> call 0x00008000
        -> resume 0x00001007
      block 0x00001007
        0x00001007  03            ret

    """
  expect run_with_hints(image, hints) == CommandResult { stdout: expected }
}

test "a `noreturn` line with two addresses is refused" with scenarios {
  image = "280059000037c2800837c2a2634261640003"
  hints = """
    noreturn 0x1070

    noreturn 0x1070 0x1074

    """
  expect run_with_hints(image, hints) == CommandResult {
    exit_code: 2,
    stderr: "flowmap: line 3 of the hints: expected noreturn ADDRESS\n",
  }
}

test "a main loop is assumed not to return, and isn't counted as never returning" with scenarios {
  image = "280059000037c2800737c2a2044261000376180000002019300202"
  hints = """
    noreturn 0x1011  # the main loop
    name 0x1011 main
    targets 0x1017 0x1011 0x1018
    data 0x100d 3
    noreturn 0x1011

    """
  expected = """
    bytes      27 (24 code, 3 data, 0 unknown)
    functions  2 (0 never returning)
    blocks     5
    indirect   1 (1 unresolved)
    conflicts  0
    dead ends  0

    unresolved
      0x00001017: its target is read from outside the image (2 targets given)

    map
      0x00001000-0x0000100c  code     13
      0x0000100d-0x0000100f  data     3
      0x00001010-0x0000101a  code     11

    function 0x00001000 (entry, may return)
      block 0x00001000
        0x00001000  2800          in r0, 0
        0x00001002  590000        cmp r0, 0
        0x00001005  37c2          out r7, 194
        0x00001007  8007          jeq 0x00001010
        -> jump 0x00001010
        -> next 0x00001009
      block 0x00001009
        0x00001009  37c2          out r7, 194
        0x0000100b  a204          call 0x00001011
        -> call 0x00001011 main
      block 0x00001010
        0x00001010  03            ret

    function 0x00001011 main (called, assumed not to return)
      block 0x00001011
        0x00001011  761800000020  ldw r1, [0x20000000]
        0x00001017  19            jmp r1
        unresolved: its target is read from outside the image (2 targets given)
        -> case 0x00001011 main
        -> case 0x00001018
      block 0x00001018
        0x00001018  3002          out r0, 2
        0x0000101a  02            halt

    """
  expect run_with_hints(image, hints) == CommandResult { stdout: expected }
}

test "JSON has what's assumed not to return, and the routines that aren't called" with scenarios {
  image = "280059000037c2800737c2a2044261000376180000002019300202"
  hints = """
    noreturn 0x1011
    name 0x1011 main
    noreturn 0xffff0000

    """
  expected = """
    \{"base":4096,"size":27,
    "map":[
    \{"start":4096,"size":13,"class":"code"},
    \{"start":4109,"size":3,"class":"unknown"},
    \{"start":4112,"size":8,"class":"code"},
    \{"start":4120,"size":3,"class":"unknown"}],
    "conflicts":[],
    "dead_ends":[],
    "unused_hints":[
    \{"line":3,"site":4294901760,"reason":"not_called"}],
    "functions":[
    \{"start":4096,"origin":"entry","may_return":true,"blocks":[\{"start":4096,"instructions":[\{"address":4096,"size":2,"text":"in r0, 0"},\{"address":4098,"size":3,"text":"cmp r0, 0"},\{"address":4101,"size":2,"text":"out r7, 194"},\{"address":4103,"size":2,"text":"jeq 0x00001010"}],"edges":[\{"kind":"jump","target":4112},\{"kind":"next","target":4105}]},\{"start":4105,"instructions":[\{"address":4105,"size":2,"text":"out r7, 194"},\{"address":4107,"size":2,"text":"call 0x00001011"}],"edges":[\{"kind":"call","target":4113,"name":"main"}]},\{"start":4112,"instructions":[\{"address":4112,"size":1,"text":"ret"}],"edges":[]}]},
    \{"start":4113,"origin":"called","may_return":true,"assumed_not_to_return":true,"blocks":[\{"start":4113,"instructions":[\{"address":4113,"size":6,"text":"ldw r1, [0x20000000]"},\{"address":4119,"size":1,"text":"jmp r1"}],"edges":[],"unresolved":"outside_image"}],"name":"main"}]}

    """
  expect run_with_hints(image, hints, "--format json") == CommandResult { stdout: expected }
}

test "a resolved call resumes if one of its targets has no `noreturn` line" with scenarios {
  image = "280059000137c2850c56000276101e1000002130020337c2a05637c2a056161000001a100000"
  hints = """
    noreturn 0x1016

    """
  expected = """
    bytes      38 (30 code, 8 data, 0 unknown)
    functions  3 (0 never returning)
    blocks     6
    indirect   1 (0 unresolved)
    conflicts  0
    dead ends  2

    dead ends
      0x00001018 leads to 0x00001070, which is outside the image
      0x0000101c leads to 0x00001074, which is outside the image

    map
      0x00001000-0x0000101d  code     30
      0x0000101e-0x00001025  data     8

    function 0x00001000 (entry, may return)
      block 0x00001000
        0x00001000  2800          in r0, 0
        0x00001002  590001        cmp r0, 1
        0x00001005  37c2          out r7, 194
        0x00001007  850c          ja 0x00001015
        -> jump 0x00001015
        -> next 0x00001009
      block 0x00001009
        0x00001009  560002        shl r0, 2
        0x0000100c  76101e100000  ldw r1, [r0+0x101e]
        0x00001012  21            call r1
        table: 2 entries of 4 bytes
          0x0000101e  0x00001016
          0x00001022  0x0000101a
        -> call 0x00001016
        -> call 0x0000101a
        -> resume 0x00001013
      block 0x00001013
        0x00001013  3002          out r0, 2
        -> next 0x00001015
      block 0x00001015
        0x00001015  03            ret

    function 0x00001016 (called, assumed not to return)
      block 0x00001016
        0x00001016  37c2          out r7, 194
        0x00001018  a056          jmp 0x00001070
        -> jump 0x00001070

    function 0x0000101a (called, may return)
      block 0x0000101a
        0x0000101a  37c2          out r7, 194
        0x0000101c  a056          jmp 0x00001074
        -> jump 0x00001074

    """
  expect run_with_hints(image, hints) == CommandResult { stdout: expected }
}

test "a resolved call doesn't resume if all of its targets have one" with scenarios {
  image = "280059000137c2850c56000276101e1000002130020337c2a05637c2a056161000001a100000"
  hints = """
    noreturn 0x101a
    noreturn 0x1016

    """
  expected = """
    bytes      38 (28 code, 8 data, 2 unknown)
    functions  3 (0 never returning)
    blocks     5
    indirect   1 (0 unresolved)
    conflicts  0
    dead ends  2

    dead ends
      0x00001018 leads to 0x00001070, which is outside the image
      0x0000101c leads to 0x00001074, which is outside the image

    map
      0x00001000-0x00001012  code     19
      0x00001013-0x00001014  unknown  2
      0x00001015-0x0000101d  code     9
      0x0000101e-0x00001025  data     8

    function 0x00001000 (entry, may return)
      block 0x00001000
        0x00001000  2800          in r0, 0
        0x00001002  590001        cmp r0, 1
        0x00001005  37c2          out r7, 194
        0x00001007  850c          ja 0x00001015
        -> jump 0x00001015
        -> next 0x00001009
      block 0x00001009
        0x00001009  560002        shl r0, 2
        0x0000100c  76101e100000  ldw r1, [r0+0x101e]
        0x00001012  21            call r1
        table: 2 entries of 4 bytes
          0x0000101e  0x00001016
          0x00001022  0x0000101a
        -> call 0x00001016
        -> call 0x0000101a
      block 0x00001015
        0x00001015  03            ret

    function 0x00001016 (called, assumed not to return)
      block 0x00001016
        0x00001016  37c2          out r7, 194
        0x00001018  a056          jmp 0x00001070
        -> jump 0x00001070

    function 0x0000101a (called, assumed not to return)
      block 0x0000101a
        0x0000101a  37c2          out r7, 194
        0x0000101c  a056          jmp 0x00001074
        -> jump 0x00001074

    """
  expect run_with_hints(image, hints) == CommandResult { stdout: expected }
}

test "a `noreturn` line resolves no jump" with scenarios {
  image = "280059000137c2840437c2a2635600027610191000001902021710000018100000"
  expected = """
    bytes      33 (23 code, 0 data, 10 unknown)
    functions  1 (0 never returning)
    blocks     3
    indirect   1 (1 unresolved)
    conflicts  0
    dead ends  1

    unresolved
      0x00001016: its target isn't bounded in the same way on every path

    dead ends
      0x0000100b leads to 0x00001070, which is outside the image

    map
      0x00001000-0x00001016  code     23
      0x00001017-0x00001020  unknown  10

    function 0x00001000 (entry, may return)
      block 0x00001000
        0x00001000  2800          in r0, 0
        0x00001002  590001        cmp r0, 1
        0x00001005  37c2          out r7, 194
        0x00001007  8404          jbe 0x0000100d
        -> jump 0x0000100d
        -> next 0x00001009
      block 0x00001009
        0x00001009  37c2          out r7, 194
        0x0000100b  a263          call 0x00001070
        -> call 0x00001070
      block 0x0000100d
        0x0000100d  560002        shl r0, 2
        0x00001010  761019100000  ldw r1, [r0+0x1019]
        0x00001016  19            jmp r1
        unresolved: its target isn't bounded in the same way on every path

    """
  expect run_with_hints(image, "noreturn 0x1070\n") == CommandResult { stdout: expected }
}

test "a `noreturn` line shortens no table" with scenarios {
  image = "280059000137c2840737c2a26353000356000276101e10000019020202021a1000001b1000001c10"
    + "00001d100000"
  expected = """
    bytes      46 (27 code, 16 data, 3 unknown)
    functions  1 (1 never returning)
    blocks     7
    indirect   1 (0 unresolved)
    conflicts  0
    dead ends  1

    dead ends
      0x0000100b leads to 0x00001070, which is outside the image

    map
      0x00001000-0x0000100c  code     13
      0x0000100d-0x0000100f  unknown  3
      0x00001010-0x0000101d  code     14
      0x0000101e-0x0000102d  data     16

    function 0x00001000 (entry, never returns)
      block 0x00001000
        0x00001000  2800          in r0, 0
        0x00001002  590001        cmp r0, 1
        0x00001005  37c2          out r7, 194
        0x00001007  8407          jbe 0x00001010
        -> jump 0x00001010
        -> next 0x00001009
      block 0x00001009
        0x00001009  37c2          out r7, 194
        0x0000100b  a263          call 0x00001070
        -> call 0x00001070
      block 0x00001010
        0x00001010  560002        shl r0, 2
        0x00001013  76101e100000  ldw r1, [r0+0x101e]
        0x00001019  19            jmp r1
        table: 4 entries of 4 bytes
          0x0000101e  0x0000101a
          0x00001022  0x0000101b
          0x00001026  0x0000101c
          0x0000102a  0x0000101d
        -> case 0x0000101a
        -> case 0x0000101b
        -> case 0x0000101c
        -> case 0x0000101d
      block 0x0000101a
        0x0000101a  02            halt
      block 0x0000101b
        0x0000101b  02            halt
      block 0x0000101c
        0x0000101c  02            halt
      block 0x0000101d
        0x0000101d  02            halt

    """
  expect run_with_hints(image, "noreturn 0x1070\n") == CommandResult { stdout: expected }
}

test "a `noreturn` line whose routine gets to a ret is listed, in line order" with scenarios {
  image = "37c2a2010230000303"
  expected = """
    bytes      9 (8 code, 0 data, 1 unknown)
    functions  2 (1 never returning)
    blocks     3
    indirect   0 (0 unresolved)
    conflicts  0
    dead ends  0

    unused hints
      line 1: no call leads to 0x00001008
      line 2: 0x00001005 gets to a ret
      line 3: no indirect jump or call was found at 0x00001008

    map
      0x00001000-0x00001007  code     8
      0x00001008-0x00001008  unknown  1

    function 0x00001000 (entry, never returns)
      block 0x00001000
        0x00001000  37c2          out r7, 194
        0x00001002  a201          call 0x00001005
        -> call 0x00001005
        -> resume 0x00001004
      block 0x00001004
        0x00001004  02            halt

    function 0x00001005 (called, may return)
      block 0x00001005
        0x00001005  3000          out r0, 0
        0x00001007  03            ret

    """
  expect run_with_hints(image, "noreturn 0x1008\nnoreturn 0x1005\ntargets 0x1008 0x1005\n")
    == CommandResult { stdout: expected }
}
