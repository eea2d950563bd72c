// Sums up the analysis of a program that has one indirect jump.
import ./analysis { analyze }
import ./assembler { Program }

// The labels that the jump goes to, or none if it's unresolved, and how many bytes are data.
pub data Found { targets: List<Text>?, data_size: Int }

// Control begins at the label `main`.
pub fn found_in(program: Program) -> Found {
  analysis = analyze(program.image, [program.at("main")])
  data_size = analysis.map.size_of(:data)
  [resolution] = analysis.resolutions.values() else panic("expected one indirect jump")
  :resolved(targets, _) = resolution else return Found { targets: none, data_size }
  Found { targets: targets.map(target => program.name(target)), data_size }
}
