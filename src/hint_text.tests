// Reads the tests' hints from text.
import ./assembler { Program }
import ./hints { HintReader, Hints }
import ./image { Image }

pub fn hints_for(image: Image, text: Str) -> Hints {
  var reader = HintReader.new(image)
  for line in text.lines() { reader.add_line(line) }
  reader.finish()
}

// The hints are separated by `;`, and may have the program's labels for numbers.
pub fn labeled_hints(program: Program, text: Str) -> Hints {
  lines = text.split(';').map(hint => {
    hint.words()
      .map(word => program.labels.get(word).map(address => "{address}") else "{word}")
      .join(" ")
  })

  hints_for(program.image, lines.join("\n"))
}
