// Whole reports for shared code, conflicts and dead ends, and for the ways to print a function.
import server/scenarios { CommandResult }
import ../command { run_on }

const shared_tail = """
  first: out r0, 1; out r7, 194; jmp.s tail; .byte 0
  second: out r0, 2
  tail: ret
  """

test "Graphviz has a graph for each function, with its cases, calls and names" with scenarios {
  source = """
    in r0, 0; cmp r0, 1; out r7, 194; ja.s done
    shl r0, 2; ldw r1, [r0+table]; jmp r1
    done: ret
    a: halt
    b: out r7, 194; call.s run_handler; ret
    run_handler: jmp r2
    table: .word a, b
    """
  expected = """
    digraph "0x00001000" \{
      label="function 0x00001000 (entry, may return)"; labelloc=t
      node [fontname=monospace]
      "0x00001000" [shape=box, label="0x00001000:\\lin r0, 0\\lcmp r0, 1\\lout r7, 194\\lja 0x00001013\\l"]
      "0x00001000" -> "0x00001013" [color=darkgreen]
      "0x00001000" -> "0x00001009"
      "0x00001009" [shape=box, label="0x00001009:\\lshl r0, 2\\lldw r1, [r0+0x101b]\\ljmp r1\\l"]
      "0x00001009" -> "0x00001014" [color=blue]
      "0x00001009" -> "0x00001015" [color=blue]
      "0x00001013" [shape=box, label="0x00001013:\\lret\\l"]
      "0x00001014" [shape=box, label="0x00001014:\\lhalt\\l"]
      "0x00001015" [shape=box, label="0x00001015:\\lout r7, 194\\lcall 0x0000101a\\l"]
      "0x00001015" -> "0x0000101a" [style=dashed]
      "0x00001015" -> "0x00001019"
      "0x00001019" [shape=box, label="0x00001019:\\lret\\l"]
    }
    digraph "0x0000101a" \{
      label="function 0x0000101a run_handler (called, may return)"; labelloc=t
      node [fontname=monospace]
      "0x0000101a" [shape=box, label="0x0000101a:\\ljmp r2\\l(unresolved)\\l", color=red]
    }

    """
  expect run_on(source, "name 0x101a run_handler\n", options: "--format dot")
    == CommandResult { stdout: expected }
}

test "code that two functions run into is listed once, as shared" with scenarios {
  expected = """
    bytes      10 (9 code, 0 data, 1 unknown)
    functions  3 (0 never returning)
    blocks     3
    indirect   0 (0 unresolved)
    conflicts  0
    dead ends  0

    map
      0x00001000-0x00001005  code     6
      0x00001006-0x00001006  unknown  1
      0x00001007-0x00001009  code     3

    function 0x00001000 (entry, may return)
      block 0x00001000
        0x00001000  3001          out r0, 1
        0x00001002  37c2          out r7, 194
        0x00001004  a003          jmp 0x00001009
        -> jump 0x00001009

    function 0x00001007 (entry, may return)
      block 0x00001007
        0x00001007  3002          out r0, 2
        -> next 0x00001009

    function 0x00001009 (shared, may return)
      block 0x00001009
        0x00001009  03            ret

    """
  expect run_on(shared_tail, options: "--entry 0x1007 --entry 0x1000")
    == CommandResult { stdout: expected }
}

test "--function may name shared code" with scenarios {
  expected = """
    \{"start":4105,"origin":"shared","may_return":true,"blocks":[\{"start":4105,"instructions":[\{"address":4105,"size":1,"text":"ret"}],"edges":[]}]}

    """
  expect run_on(shared_tail, options: "-e 0x1007 -e 0x1000 --function 0x1009 --format json")
    == CommandResult { stdout: expected }
}

test "--function refuses the same code if only one function reaches it" with scenarios {
  expect run_on(shared_tail, options: "--function 0x1009")
    == CommandResult { exit_code: 2, stderr: "flowmap: no function starts at 0x00001009\n" }
}

test "overlapping instructions, and code that's read as data, are conflicts" with scenarios {
  source = """
    start: ldh r1, [text]; ldb r2, [start]; out r7, 194; jeq.s outer+2
    outer: mov r0, 2; ret
    text: .text Hi; .byte 0
    """
  expected = """
    bytes      23 (20 code, 2 data, 1 unknown)
    functions  1 (0 never returning)
    blocks     3
    indirect   0 (0 unresolved)
    conflicts  2
    dead ends  0

    conflicts
      0x00001012 starts inside the instruction at 0x00001010
      0x00001000 is code, and 0x00001006 reads it as data

    map
      0x00001000-0x00001013  code     20
      0x00001014-0x00001015  data     2
      0x00001016-0x00001016  unknown  1

    function 0x00001000 (entry, may return)
      block 0x00001000
        0x00001000  751814100000  ldh r1, [0x00001014]
        0x00001006  742800100000  ldb r2, [0x00001000]
        0x0000100c  37c2          out r7, 194
        0x0000100e  8002          jeq 0x00001012
        -> jump 0x00001012
        -> next 0x00001010
      block 0x00001010
        0x00001010  500002        mov r0, 2
        0x00001013  03            ret
      block 0x00001012
        0x00001012  02            halt

    """
  expect run_on(source) == CommandResult { stdout: expected }
}

test "an entry point or an edge that leads to no whole instruction is a dead end" with scenarios {
  source = """
    out r7, 194; call.s f; out r0, 1; .byte 0
    f: nop; .byte 0x60, 0
    """
  expected = """
    bytes      10 (7 code, 0 data, 3 unknown)
    functions  2 (1 never returning)
    blocks     3
    indirect   0 (0 unresolved)
    conflicts  0
    dead ends  3

    dead ends
      an entry point leads to 0x00001006, which is not an instruction
      0x00001004 leads to 0x00001006, which is not an instruction
      0x00001007 leads to 0x00001008, which is an instruction that the end of the image cuts short

    map
      0x00001000-0x00001005  code     6
      0x00001006-0x00001006  unknown  1
      0x00001007-0x00001007  code     1
      0x00001008-0x00001009  unknown  2

    function 0x00001000 (entry, never returns)
      block 0x00001000
        0x00001000  37c2          out r7, 194
        0x00001002  a203          call 0x00001007
        -> call 0x00001007
        -> resume 0x00001004
      block 0x00001004
        0x00001004  3001          out r0, 1
        -> next 0x00001006

    function 0x00001007 (called, may return)
      block 0x00001007
        0x00001007  01            nop
        -> next 0x00001008

    """
  expect run_on(source, options: "-e 0x1000 -e 0x1006") == CommandResult { stdout: expected }
}
