// Follows a program's direct edges, for the tests of the passes that read a Flow.
import ./assembler { Program }
import ./flow { Flow }

// Control begins at the first byte, unless another entry point is given.
pub fn settled_flow(program: Program, entry: u32? = none) -> Flow {
  from program

  var flow = Flow.new(program.image, [entry else program.image.base])
  flow.settle()
  flow
}
