// Whole reports for the `noreturn` hint.
import server/scenarios { CommandResult }
import ../command { run_on }

const call_to_rom = """
  in r0, 0; cmp r0, 0; out r7, 194; jeq.s done
  out r7, 194; call.s 0x1070; .text Bad; .byte 0
  done: ret
  """

test "a call to a `noreturn` routine keeps its edge and its dead end, but doesn't resume"
    with scenarios {
  hints = """
    name 0x1070 rom_reset
    noreturn 0x1070

    """
  expected = """
    bytes      18 (14 code, 0 data, 4 unknown)
    functions  1 (0 never returning)
    blocks     3
    indirect   0 (0 unresolved)
    conflicts  0
    dead ends  1

    dead ends
      0x0000100b leads to 0x00001070, which is outside the image

    map
      0x00001000-0x0000100c  code     13
      0x0000100d-0x00001010  unknown  4
      0x00001011-0x00001011  code     1

    function 0x00001000 (entry, may return)
      block 0x00001000
        0x00001000  2800          in r0, 0
        0x00001002  590000        cmp r0, 0
        0x00001005  37c2          out r7, 194
        0x00001007  8008          jeq 0x00001011
        -> jump 0x00001011
        -> next 0x00001009
      block 0x00001009
        0x00001009  37c2          out r7, 194
        0x0000100b  a263          call 0x00001070
        -> call 0x00001070 rom_reset
      block 0x00001011
        0x00001011  03            ret

    """
  expect run_on(call_to_rom, hints) == CommandResult { stdout: expected }
}

test "a `noreturn` line is unused just if no call leads to its routine" with scenarios {
  source = """
    in r0, 0; cmp r0, 0; out r7, 194; jeq.s second
    out r7, 194; call.s 0x1070
    second: cmp r1, 0; out r7, 194; jeq.s done
    out r7, 194; call.s f; nop
    done: ret
    f: halt
    g: halt
    """
  hints = """
    noreturn 0x101b
    targets 0x101b 0x101a
    noreturn 4208
    noreturn 0x101a
    noreturn 0

    """
  expected = """
    bytes      28 (26 code, 0 data, 2 unknown)
    functions  2 (1 never returning)
    blocks     6
    indirect   0 (0 unresolved)
    conflicts  0
    dead ends  1

    dead ends
      0x0000100b leads to 0x00001070, which is outside the image

    unused hints
      line 1: no call leads to 0x0000101b
      line 2: no indirect jump or call was found at 0x0000101b
      line 5: no call leads to 0x00000000

    map
      0x00001000-0x00001017  code     24
      0x00001018-0x00001018  unknown  1
      0x00001019-0x0000101a  code     2
      0x0000101b-0x0000101b  unknown  1

    function 0x00001000 (entry, may return)
      block 0x00001000
        0x00001000  2800          in r0, 0
        0x00001002  590000        cmp r0, 0
        0x00001005  37c2          out r7, 194
        0x00001007  8004          jeq 0x0000100d
        -> jump 0x0000100d
        -> next 0x00001009
      block 0x00001009
        0x00001009  37c2          out r7, 194
        0x0000100b  a263          call 0x00001070
        -> call 0x00001070
      block 0x0000100d
        0x0000100d  590100        cmp r1, 0
        0x00001010  37c2          out r7, 194
        0x00001012  8005          jeq 0x00001019
        -> jump 0x00001019
        -> next 0x00001014
      block 0x00001014
        0x00001014  37c2          out r7, 194
        0x00001016  a202          call 0x0000101a
        -> call 0x0000101a
      block 0x00001019
        0x00001019  03            ret

    function 0x0000101a (called, never returns)
      block 0x0000101a
        0x0000101a  02            halt

    """
  expect run_on(source, hints) == CommandResult { stdout: expected }
}

test "an unresolved call resumes, whatever its given targets are" with scenarios {
  source = "ldw r1, [0x20000000]; call r1; ret"
  hints = """
    targets 0x1006 0x8000
    noreturn 0x8000

    """
  expected = """
    bytes      8 (8 code, 0 data, 0 unknown)
    functions  1 (0 never returning)
    blocks     2
    indirect   1 (1 unresolved)
    conflicts  0
    dead ends  1

    unresolved
      0x00001006: its target is read from outside the image (1 target given)

    dead ends
      0x00001006 leads to 0x00008000, which is outside the image

    map
      0x00001000-0x00001007  code     8

    function 0x00001000 (entry, may return)
      block 0x00001000
        0x00001000  761800000020  ldw r1, [0x20000000]
        0x00001006  21            call r1
        unresolved: its target is read from outside the image (1 target given)
        -> call 0x00008000
        -> resume 0x00001007
      block 0x00001007
        0x00001007  03            ret

    """
  expect run_on(source, hints) == CommandResult { stdout: expected }
}

test "a `noreturn` line with two addresses is refused" with scenarios {
  hints = """
    noreturn 0x1070

    noreturn 0x1070 0x1074

    """
  expect run_on(call_to_rom, hints) == CommandResult {
    exit_code: 2,
    stderr: "flowmap: line 3 of the hints: expected noreturn ADDRESS\n",
  }
}

const call_to_main_loop = """
  in r0, 0; cmp r0, 0; out r7, 194; jeq.s done
  out r7, 194; call.s main; .text Ba; .byte 0
  done: ret
  main: ldw r1, [0x20000000]; jmp r1
  stop: out r0, 2; halt
  """

test "a main loop is assumed not to return, and isn't counted as never returning" with scenarios {
  hints = """
    noreturn 0x1011  # the main loop
    name 0x1011 main
    targets 0x1017 0x1011 0x1018
    data 0x100d 3
    noreturn 0x1011

    """
  expected = """
    bytes      27 (24 code, 3 data, 0 unknown)
    functions  2 (0 never returning)
    blocks     5
    indirect   1 (1 unresolved)
    conflicts  0
    dead ends  0

    unresolved
      0x00001017: its target is read from outside the image (2 targets given)

    map
      0x00001000-0x0000100c  code     13
      0x0000100d-0x0000100f  data     3
      0x00001010-0x0000101a  code     11

    function 0x00001000 (entry, may return)
      block 0x00001000
        0x00001000  2800          in r0, 0
        0x00001002  590000        cmp r0, 0
        0x00001005  37c2          out r7, 194
        0x00001007  8007          jeq 0x00001010
        -> jump 0x00001010
        -> next 0x00001009
      block 0x00001009
        0x00001009  37c2          out r7, 194
        0x0000100b  a204          call 0x00001011
        -> call 0x00001011 main
      block 0x00001010
        0x00001010  03            ret

    function 0x00001011 main (called, assumed not to return)
      block 0x00001011
        0x00001011  761800000020  ldw r1, [0x20000000]
        0x00001017  19            jmp r1
        unresolved: its target is read from outside the image (2 targets given)
        -> case 0x00001011 main
        -> case 0x00001018
      block 0x00001018
        0x00001018  3002          out r0, 2
        0x0000101a  02            halt

    """
  expect run_on(call_to_main_loop, hints) == CommandResult { stdout: expected }
}

test "JSON has what's assumed not to return, and the routines that aren't called" with scenarios {
  hints = """
    noreturn 0x1011
    name 0x1011 main
    noreturn 0xffff0000

    """
  expected = """
    \{"base":4096,"size":27,
    "map":[
    \{"start":4096,"size":13,"class":"code"},
    \{"start":4109,"size":3,"class":"unknown"},
    \{"start":4112,"size":8,"class":"code"},
    \{"start":4120,"size":3,"class":"unknown"}],
    "conflicts":[],
    "dead_ends":[],
    "unused_hints":[
    \{"line":3,"site":4294901760,"reason":"not_called"}],
    "functions":[
    \{"start":4096,"origin":"entry","may_return":true,"blocks":[\{"start":4096,"instructions":[\{"address":4096,"size":2,"text":"in r0, 0"},\{"address":4098,"size":3,"text":"cmp r0, 0"},\{"address":4101,"size":2,"text":"out r7, 194"},\{"address":4103,"size":2,"text":"jeq 0x00001010"}],"edges":[\{"kind":"jump","target":4112},\{"kind":"next","target":4105}]},\{"start":4105,"instructions":[\{"address":4105,"size":2,"text":"out r7, 194"},\{"address":4107,"size":2,"text":"call 0x00001011"}],"edges":[\{"kind":"call","target":4113,"name":"main"}]},\{"start":4112,"instructions":[\{"address":4112,"size":1,"text":"ret"}],"edges":[]}]},
    \{"start":4113,"origin":"called","may_return":true,"assumed_not_to_return":true,"blocks":[\{"start":4113,"instructions":[\{"address":4113,"size":6,"text":"ldw r1, [0x20000000]"},\{"address":4119,"size":1,"text":"jmp r1"}],"edges":[],"unresolved":"outside_image"}],"name":"main"}]}

    """
  expect run_on(call_to_main_loop, hints, "--format json") == CommandResult { stdout: expected }
}

const call_through_table = """
  in r0, 0; cmp r0, 1; out r7, 194; ja.s done
  shl r0, 2; ldw r1, [r0+table]; call r1; out r0, 2
  done: ret
  f: out r7, 194; jmp.s 0x1070
  g: out r7, 194; jmp.s 0x1074
  table: .word f, g
  """

test "a resolved call resumes if one of its targets has no `noreturn` line" with scenarios {
  hints = """
    noreturn 0x1016

    """
  expected = """
    bytes      38 (30 code, 8 data, 0 unknown)
    functions  3 (0 never returning)
    blocks     6
    indirect   1 (0 unresolved)
    conflicts  0
    dead ends  2

    dead ends
      0x00001018 leads to 0x00001070, which is outside the image
      0x0000101c leads to 0x00001074, which is outside the image

    map
      0x00001000-0x0000101d  code     30
      0x0000101e-0x00001025  data     8

    function 0x00001000 (entry, may return)
      block 0x00001000
        0x00001000  2800          in r0, 0
        0x00001002  590001        cmp r0, 1
        0x00001005  37c2          out r7, 194
        0x00001007  850c          ja 0x00001015
        -> jump 0x00001015
        -> next 0x00001009
      block 0x00001009
        0x00001009  560002        shl r0, 2
        0x0000100c  76101e100000  ldw r1, [r0+0x101e]
        0x00001012  21            call r1
        table: 2 entries of 4 bytes
          0x0000101e  0x00001016
          0x00001022  0x0000101a
        -> call 0x00001016
        -> call 0x0000101a
        -> resume 0x00001013
      block 0x00001013
        0x00001013  3002          out r0, 2
        -> next 0x00001015
      block 0x00001015
        0x00001015  03            ret

    function 0x00001016 (called, assumed not to return)
      block 0x00001016
        0x00001016  37c2          out r7, 194
        0x00001018  a056          jmp 0x00001070
        -> jump 0x00001070

    function 0x0000101a (called, may return)
      block 0x0000101a
        0x0000101a  37c2          out r7, 194
        0x0000101c  a056          jmp 0x00001074
        -> jump 0x00001074

    """
  expect run_on(call_through_table, hints) == CommandResult { stdout: expected }
}

test "a resolved call doesn't resume if each of its targets has a `noreturn` line" with scenarios {
  hints = """
    noreturn 0x101a
    noreturn 0x1016

    """
  expected = """
    bytes      38 (28 code, 8 data, 2 unknown)
    functions  3 (0 never returning)
    blocks     5
    indirect   1 (0 unresolved)
    conflicts  0
    dead ends  2

    dead ends
      0x00001018 leads to 0x00001070, which is outside the image
      0x0000101c leads to 0x00001074, which is outside the image

    map
      0x00001000-0x00001012  code     19
      0x00001013-0x00001014  unknown  2
      0x00001015-0x0000101d  code     9
      0x0000101e-0x00001025  data     8

    function 0x00001000 (entry, may return)
      block 0x00001000
        0x00001000  2800          in r0, 0
        0x00001002  590001        cmp r0, 1
        0x00001005  37c2          out r7, 194
        0x00001007  850c          ja 0x00001015
        -> jump 0x00001015
        -> next 0x00001009
      block 0x00001009
        0x00001009  560002        shl r0, 2
        0x0000100c  76101e100000  ldw r1, [r0+0x101e]
        0x00001012  21            call r1
        table: 2 entries of 4 bytes
          0x0000101e  0x00001016
          0x00001022  0x0000101a
        -> call 0x00001016
        -> call 0x0000101a
      block 0x00001015
        0x00001015  03            ret

    function 0x00001016 (called, assumed not to return)
      block 0x00001016
        0x00001016  37c2          out r7, 194
        0x00001018  a056          jmp 0x00001070
        -> jump 0x00001070

    function 0x0000101a (called, assumed not to return)
      block 0x0000101a
        0x0000101a  37c2          out r7, 194
        0x0000101c  a056          jmp 0x00001074
        -> jump 0x00001074

    """
  expect run_on(call_through_table, hints) == CommandResult { stdout: expected }
}

test "a `noreturn` line resolves no jump" with scenarios {
  source = """
    in r0, 0; cmp r0, 1; out r7, 194; jbe.s go
    out r7, 194; call.s 0x1070
    go: shl r0, 2; ldw r1, [r0+table]; jmp r1
    a: halt; b: halt
    table: .word a, b
    """
  expected = """
    bytes      33 (23 code, 0 data, 10 unknown)
    functions  1 (0 never returning)
    blocks     3
    indirect   1 (1 unresolved)
    conflicts  0
    dead ends  1

    unresolved
      0x00001016: its target isn't bounded in the same way on every path

    dead ends
      0x0000100b leads to 0x00001070, which is outside the image

    map
      0x00001000-0x00001016  code     23
      0x00001017-0x00001020  unknown  10

    function 0x00001000 (entry, may return)
      block 0x00001000
        0x00001000  2800          in r0, 0
        0x00001002  590001        cmp r0, 1
        0x00001005  37c2          out r7, 194
        0x00001007  8404          jbe 0x0000100d
        -> jump 0x0000100d
        -> next 0x00001009
      block 0x00001009
        0x00001009  37c2          out r7, 194
        0x0000100b  a263          call 0x00001070
        -> call 0x00001070
      block 0x0000100d
        0x0000100d  560002        shl r0, 2
        0x00001010  761019100000  ldw r1, [r0+0x1019]
        0x00001016  19            jmp r1
        unresolved: its target isn't bounded in the same way on every path

    """
  expect run_on(source, "noreturn 0x1070\n") == CommandResult { stdout: expected }
}

test "a `noreturn` line shortens no table" with scenarios {
  source = """
    in r0, 0; cmp r0, 1; out r7, 194; jbe.s go
    out r7, 194; call.s 0x1070; and r0, 3
    go: shl r0, 2; ldw r1, [r0+table]; jmp r1
    a: halt; b: halt; c: halt; d: halt
    table: .word a, b, c, d
    """
  expected = """
    bytes      46 (27 code, 16 data, 3 unknown)
    functions  1 (1 never returning)
    blocks     7
    indirect   1 (0 unresolved)
    conflicts  0
    dead ends  1

    dead ends
      0x0000100b leads to 0x00001070, which is outside the image

    map
      0x00001000-0x0000100c  code     13
      0x0000100d-0x0000100f  unknown  3
      0x00001010-0x0000101d  code     14
      0x0000101e-0x0000102d  data     16

    function 0x00001000 (entry, never returns)
      block 0x00001000
        0x00001000  2800          in r0, 0
        0x00001002  590001        cmp r0, 1
        0x00001005  37c2          out r7, 194
        0x00001007  8407          jbe 0x00001010
        -> jump 0x00001010
        -> next 0x00001009
      block 0x00001009
        0x00001009  37c2          out r7, 194
        0x0000100b  a263          call 0x00001070
        -> call 0x00001070
      block 0x00001010
        0x00001010  560002        shl r0, 2
        0x00001013  76101e100000  ldw r1, [r0+0x101e]
        0x00001019  19            jmp r1
        table: 4 entries of 4 bytes
          0x0000101e  0x0000101a
          0x00001022  0x0000101b
          0x00001026  0x0000101c
          0x0000102a  0x0000101d
        -> case 0x0000101a
        -> case 0x0000101b
        -> case 0x0000101c
        -> case 0x0000101d
      block 0x0000101a
        0x0000101a  02            halt
      block 0x0000101b
        0x0000101b  02            halt
      block 0x0000101c
        0x0000101c  02            halt
      block 0x0000101d
        0x0000101d  02            halt

    """
  expect run_on(source, "noreturn 0x1070\n") == CommandResult { stdout: expected }
}

test "a `noreturn` line whose routine gets to a ret is listed, in line order" with scenarios {
  source = """
    out r7, 194; call.s f; halt
    f: out r0, 0; ret
    g: ret
    """
  expected = """
    bytes      9 (8 code, 0 data, 1 unknown)
    functions  2 (1 never returning)
    blocks     3
    indirect   0 (0 unresolved)
    conflicts  0
    dead ends  0

    unused hints
      line 1: no call leads to 0x00001008
      line 2: 0x00001005 gets to a ret
      line 3: no indirect jump or call was found at 0x00001008

    map
      0x00001000-0x00001007  code     8
      0x00001008-0x00001008  unknown  1

    function 0x00001000 (entry, never returns)
      block 0x00001000
        0x00001000  37c2          out r7, 194
        0x00001002  a201          call 0x00001005
        -> call 0x00001005
        -> resume 0x00001004
      block 0x00001004
        0x00001004  02            halt

    function 0x00001005 (called, may return)
      block 0x00001005
        0x00001005  3000          out r0, 0
        0x00001007  03            ret

    """
  expect run_on(source, "noreturn 0x1008\nnoreturn 0x1005\ntargets 0x1008 0x1005\n")
    == CommandResult { stdout: expected }
}
