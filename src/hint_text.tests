// Reads the tests' hints from text.
import ./hints { HintReader, Hints }
import ./image { Image }

pub fn hints_for(image: Image, text: Str) -> Hints {
  var reader = HintReader.new(image)
  for line in text.lines() { reader.add_line(line) }
  reader.finish()
}
