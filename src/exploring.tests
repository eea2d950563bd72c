// Writes programs with switches, and sums up what exploring them finds.
import ./assembler { assemble }
import ./explore { explore }
import ./hint_text { labeled_hints }
import ./noreturn

// Lists what became of each indirect jump or call, and then the labels that are code.
pub fn explored(source: Str, given: Str = "") -> Text {
  program = assemble(source)
  hints = labeled_hints(program, given)
  var found = explore(program.image, [program.image.base], hints)
  _ = noreturn.apply(edit found, [program.image.base], hints.noreturn)
  flow = found.flow
  sites = flow.resolutions.keys().sorted().map(site => match flow.resolutions[site] {
    :resolved(addresses, _) => "[{addresses.map(target => program.name(target)).join(" ")}]"
    :unresolved(why) => "{why.name}"
  })

  code = program.labels.keys().filter(label => flow.is_instruction(program.at(label)))
  "{sites.join(" ")}: {code.join(" ")}"
}

// Jumps by r0, through a table that has one more entry than the tests' checks allow.
pub const dispatch = "shl r0, 2; ldw r1, [r0+table]; jmp r1; table: .word a, b, c"

// A switch whose first case runs `ending`. Jumping to `{name}_go` skips its check.
pub fn switch(name: Str, default: Str, ending: Str) -> Text {
  """
    {name}: in r0, 0; cmp r0, 1; ja {default}
    {name}_go: shl r0, 2; ldw r1, [r0+{name}_table]; jmp r1
    {name}_table: .word {name}0, {name}1
    {name}0: in r0, 0; {ending}; {name}1: ret

    """
}
