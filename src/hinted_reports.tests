// Whole reports from the command with a file of hints. In each image, `out r7, 194` does nothing.
import codec
import server/scenarios { CommandResult, run_command, write_file }
import ./main

fn run_with_hints(image_hex: Str, hints: Str, options: Str = "") -> CommandResult {
  var result = CommandResult {}
  scenarios.run(main.main, autostart: false, () => {
    write_file("image", codec.from_hex(image_hex) else panic("that isn't hex"))
    write_file("hints", hints)
    result = run_command("image --base 0x1000 --hints hints {options}")
  })

  result
}

test "data, entry points and a name" with scenarios {
  image = "600009100000300103486900000102"
  hints = """
    entry 0x100d
    entry 0x1000
    data 0x1009 3
    data 0x1005 2
    data 0x1002 4
    name 0x100d on_timer

    """
  expected = """
    bytes      15 (11 code, 3 data, 1 unknown)
    functions  2 (1 never returning)
    blocks     2
    indirect   0 (0 unresolved)
    conflicts  2
    dead ends  0

    conflicts
      0x00001000 is code, and a hint says it's data
      0x00001006 is code, and a hint says it's data

    map
      0x00001000-0x00001008  code     9
      0x00001009-0x0000100b  data     3
      0x0000100c-0x0000100c  unknown  1
      0x0000100d-0x0000100e  code     2

    function 0x00001000 (entry, may return)
      block 0x00001000
        0x00001000  600009100000  mov r0, 0x1009
        0x00001006  3001          out r0, 1
        0x00001008  03            ret

    function 0x0000100d on_timer (entry, never returns)
      block 0x0000100d
        0x0000100d  01            nop
        0x0000100e  02            halt

    """
  expect run_with_hints(image, hints) == CommandResult { stdout: expected }
}
