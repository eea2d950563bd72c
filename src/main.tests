// These tests run the real main on a simulated machine.
import json
import server/scenarios { CommandResult, run_command, start_command, write_file }
import ./assembler { assemble }
import ./command { run_on, with_image }

fn refusal(message: Str) -> CommandResult {
  CommandResult { exit_code: 2, stderr: "flowmap: {message}\n" }
}

const sample = "jeq.s inner; call.s stop; .text hi; stop: .byte 0x50, 0; inner: halt; .byte 0xff"

test "the report has a summary, the problems, the map and the functions" with scenarios {
  expected = """
    bytes      10 (7 code, 0 data, 3 unknown)
    functions  2 (2 never returning)
    blocks     4
    indirect   0 (0 unresolved)
    conflicts  1
    dead ends  1

    conflicts
      0x00001008 starts inside the instruction at 0x00001006

    dead ends
      0x00001006 leads to 0x00001009, which is not an instruction

    map
      0x00001000-0x00001003  code     4
      0x00001004-0x00001005  unknown  2
      0x00001006-0x00001008  code     3
      0x00001009-0x00001009  unknown  1

    function 0x00001000 (entry, never returns)
      block 0x00001000
        0x00001000  8006          jeq 0x00001008
        -> jump 0x00001008
        -> next 0x00001002
      block 0x00001002
        0x00001002  a202          call 0x00001006
        -> call 0x00001006
      block 0x00001008
        0x00001008  02            halt

    function 0x00001006 (called, never returns)
      block 0x00001006
        0x00001006  500002        mov r0, 2
        -> next 0x00001009

    """
  with_image(sample, () => {
    expect run_command("image --base 0x1000") == CommandResult { stdout: expected }
  })
}

test "entry points replace the default, in any order and notation" with scenarios {
  with_image("halt; ret; ret; .byte 0", () => {
    result = run_command("image -b 16 -e 0x11 -e 18 -e 19")
    expect result.stdout.starts_with("bytes      4 (2 code, 0 data, 2 unknown)\nfunctions  2 ")
    expect result.stdout.contains("an entry point leads to 0x00000013, which is not an instruction")
    expect run_command("image -b 0X10 -e 19 -e 0x12 -e 17 -e 17") == result
  })
}

test "input that can't be analyzed is refused" with scenarios {
  with_image("nop; ret", () => {
    write_file("empty", "")
    expect run_command("missing") == refusal(`"missing": no such file or folder`)
    expect run_command("empty") == refusal("the image is empty")
    expect run_command("image -e 2")
      == refusal("the entry point 0x00000002 is outside the image, 0x00000000-0x00000001")
    expect run_command("image -b 0xffffffff")
      == refusal("at 0xffffffff, the image would run past the last address")
    expect run_command("image -b 0xfffffffe").exit_code == 0
    for address in ["0x100000000", "-1", "0x", "ten"] {
      result = run_command("image --base={address}")
      expect result.exit_code == 2 and result.stderr.contains("must be an address")
    }
  })
}

test "a reader that goes away ends the tool with 141" with scenarios {
  with_image(sample, () => {
    process = start_command("image")
    process.close_output()
    expect process.wait_for_exit(1m) == 141
  })
}

const thermostat_source: Str = embed "../examples/thermostat.s"
const thermostat_image: [u8] = embed "../examples/thermostat.bin"
const thermostat_report: Str = embed "../examples/thermostat.txt"
const thermostat_hints: Str = embed "../examples/thermostat.hints"

test "the example's image and report match its source" with scenarios {
  expect assemble(thermostat_source).image.bytes == thermostat_image
  with_image(thermostat_source, () => {
    expect run_command("image --base 0x1000") == CommandResult { stdout: thermostat_report }
  })
}

test "the example's hints give its unresolved call the edges that README.md shows" with scenarios {
  expect run_on(thermostat_source, thermostat_hints).stdout.contains("""
    call r1
        unresolved: its target is read from outside the image (2 targets given)
        -> call 0x0000104d self_test
        -> call 0x00001058 panic
        -> resume 0x0000103e
    """)
}

test "a table of jumps is code, and is listed with its jump" with scenarios {
  with_image("and r0, 2; add r0, a; jmp r0; a: jmp.s a; jmp.s a", () => {
    report = run_command("image --base 0x1000").stdout
    expect report.contains("(14 code, 0 data, 0 unknown)")
    expect report.contains("jmp r0\n    table: 2 jumps\n      0x0000100a  0x0000100a\n")
  })
}

test "--format json prints one JSON document" with scenarios {
  with_image(thermostat_source, () => {
    report = json.parse(run_command("image --base 0x1000 --format json").stdout)
    expect report.at("base").int() == 0x1000 and report.at("size").int() == 97
    expect report.at("functions").items().map(each => each.at("start").int())
      == [0x1000, 0x104d, 0x1058]
  })
}

test "--format dot prints a graph for each function" with scenarios {
  with_image("call.s f; halt; f: jmp r0", () => {
    expect run_command("image --format dot").stdout.lines() == [
      `digraph "0x00000000" {`,
      `  label="function 0x00000000 (entry, never returns)"; labelloc=t`,
      `  node [fontname=monospace]`,
      `  "0x00000000" [shape=box, label="0x00000000:\lcall 0x00000003\l"]`,
      `  "0x00000000" -> "0x00000003" [style=dashed]`,
      `  "0x00000000" -> "0x00000002"`,
      `  "0x00000002" [shape=box, label="0x00000002:\lhalt\l"]`,
      `}`,
      `digraph "0x00000003" {`,
      `  label="function 0x00000003 (called, may return)"; labelloc=t`,
      `  node [fontname=monospace]`,
      `  "0x00000003" [shape=box, label="0x00000003:\ljmp r0\l(unresolved)\l", color=red]`,
      `}`,
    ]
  })
}

test "--function prints just that function, in each format" with scenarios {
  with_image("call.s f; halt; f: jmp r0", () => {
    for format in ["text", "json", "dot"] {
      one = run_command("image --function 3 --format {format}").stdout
      expect one.contains("jmp r0") and not one.contains("halt")
      expect run_command("image --format {format}").stdout.contains(one.trim())
    }

    expect run_command("image --function 2") == refusal("no function starts at 0x00000002")
  })
}

test "a case that lands in its own table is a conflict, and that byte is code" with scenarios {
  // The second entry, 02, is also a halt.
  with_image("and r0, 1; ldb r0, [r0+table]; add r0, table; jmp r0; table: .byte 1, 2; ret", () => {
    report = run_command("image --base 0x1000").stdout
    expect report.starts_with("bytes      19 (18 code, 1 data, 0 unknown)")
    expect report.contains("conflicts\n  0x00001011 is code, and 0x0000100f reads it as data\n")
  })
}

test "an entry that's passed over is data, and is listed with no target" with scenarios {
  lookup = "and r0, 4; ldw r0, [r0+table]; cmp r0, 0; jeq.s a; jmp r0"
  with_image("{lookup}; a: ret; table: .word 0, a", () => {
    report = run_command("image --base 0x1000").stdout
    expect report.contains("8 data") and report.contains("0x00001010  passed over\n")
    expect run_command("image --base 0x1000 --format json").stdout.contains(`"cases":[null,4111]`)
  })
}

test "an entry hint is the same as --entry" with scenarios {
  with_image("halt; ret; ret; .byte 0", () => {
    write_file("hints", "entry 3\r\nentry 0x1")
    expect run_command("image --hints hints") == run_command("image -e 1 -e 3")
    expect run_command("image --hints hints -e 2 -e 3") == run_command("image -e 1 -e 2 -e 3")
  })
}

test "a byte-order mark, and a comment in any encoding, change nothing" with scenarios {
  with_image(sample, () => {
    write_file("hints", concat(["\u{feff}# caf", [0xe9], "\n"]))
    expect run_command("image --hints hints") == run_command("image")
  })
}

test "hints that are unreadable or wrong are refused, with no report" with scenarios {
  with_image("nop; ret", () => {
    expect run_command("image --hints missing") == refusal(`"missing": no such file or folder`)
    write_file("hints", "entry 1\r\n\r\nentry 2\r\nexit 0\r\n")
    expect run_command("image --hints hints")
      == refusal("line 3 of the hints: the entry point 0x00000002 is outside the image")
    write_file("hints", concat(["\n", [0xff]]))
    expect run_command("image --hints hints")
      == refusal("line 2 of the hints: \"\u{fffd}\" isn't a kind of hint")
  })
}

test "a name is in headings and edges only, and makes nothing code" with scenarios {
  with_image(sample, () => {
    write_file("hints", "name 6 stop\nname 9 junk\nname 4 greeting")
    expect run_command("image --hints hints").stdout
      == run_command("image").stdout
        .replace("function 0x00000006", "function 0x00000006 stop")
        .replace("-> call 0x00000006", "-> call 0x00000006 stop")
        .replace("-> next 0x00000009", "-> next 0x00000009 junk")
    expect run_command("image --hints hints -f dot").stdout
      == run_command("image -f dot").stdout
        .replace("function 0x00000006", "function 0x00000006 stop")
    expect run_command("image --hints hints -f json --function 6").stdout
      .trim()
      .ends_with(`"edges":[{"kind":"next","target":9,"name":"junk"}]}],"name":"stop"}`)
  })
}

test "given targets are counted plainly, and drawn as edges" with scenarios {
  with_image("jmp r0; ret", () => {
    write_file("hints", "targets 0 {List.filled_by(1000, n => "{n}").join(" ")}")
    expect run_command("image --hints hints").stdout.count("path (1000 targets given)\n") == 2
    graph = run_command("image --hints hints --format dot").stdout
    expect graph.contains(`"0x00000000" -> "0x00000001" [color=blue]`)
    expect graph.contains(`(unresolved)\l", color=red]`)
  })
}

test "JSON lists the unused hints whenever there's a file of hints" with scenarios {
  with_image(sample, () => {
    write_file("empty", "")
    plain = run_command("image --format json").stdout
    expect not plain.contains("unused_hints")
    expect run_command("image --format json --hints empty").stdout
      == plain.replace(`"functions":`, "\"unused_hints\":[],\n\"functions\":")
  })
}

test "a table of zeros gives no targets, and is only unused if its site is" with scenarios {
  with_image("call r0; .word 0", () => {
    write_file("hints", "table 0 1 1\ntable 1 1 1\ntable 1 1 1")
    report = run_command("image --hints hints").stdout
    expect report.contains("4 data") and not report.contains("given")
    expect report.contains("""
      which is not an instruction

      unused hints
        line 2: no indirect jump or call was found at 0x00000001
        line 3: no indirect jump or call was found at 0x00000001

      map
      """)
  })
}

test "an entry point is only assumed not to return if it's called, even by a given edge"
    with scenarios {
  with_image("call r0; jmp r0", () => {
    write_file("hints", "noreturn 0\ntargets 1 0\nnoreturn 0")
    report = run_command("image --hints hints").stdout
    expect report.contains("(entry, may return)") and report.count("no call leads to") == 2

    write_file("hints", "noreturn 0\ntargets 0 0")
    expect not run_command("image --hints hints").stdout.contains("unused")
    expect run_command("image --hints hints --format dot").stdout
      .contains(`label="function 0x00000000 (entry, assumed not to return)"`)
  })
}

test "a routine that halts is reported as if it had no `noreturn` line" with scenarios {
  with_image("call.s f; ret; f: {each("halt", ".byte 0xff")}", () => {
    write_file("hints", "noreturn 3")
    expect run_command("image --hints hints") == run_command("image")
  })
}

test "the `noreturn` lines of a routine that gets to a ret are listed, and change nothing else"
    with scenarios {
  with_image("call.s f; ret; f: ret", () => {
    write_file("hints", "noreturn 3\nnoreturn 3")
    listed = "unused hints\n  line 1: 0x00000003 gets to a ret\n  line 2: 0x00000003 gets to a ret"
    plain = run_command("image").stdout
    expect run_command("image --hints hints")
      == CommandResult { stdout: plain.replace("\nmap\n", "\n{listed}\n\nmap\n") }
    expect run_command("image --hints hints --format json").stdout
      .contains(`{"line":2,"site":3,"reason":"returns"}`)
  })
}
