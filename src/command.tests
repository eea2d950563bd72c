// Runs the real main on a simulated machine, with an image that's assembled for the base 0x1000.
//
// The tests in reports/ compare all that it prints. Their images are the owner's, byte for byte,
// and in those `out r7, 194` does nothing.
import server/scenarios { CommandResult, run_command, write_file }
import ./assembler { assemble }
import ./main

// Runs a test's commands beside a file named "image".
pub fn with_image(source: Str, scene: fn()) {
  scenarios.run(main.main, autostart: false, () => {
    write_file("image", assemble(source).image.bytes)
    scene()
  })
}

// Runs the command once, with a file of hints unless they're empty.
pub fn run_on(source: Str, hints: Str = "", options: Str = "") -> CommandResult {
  var result = CommandResult {}
  with_image(source, () => {
    write_file("hints", hints)
    hints_option = if hints.is_empty() { "" } else { "--hints hints" }
    result = run_command("image --base 0x1000 {hints_option} {options}")
  })

  result
}
