// The command: reads an image and its entry points, and prints what can be recovered from them.
import cli
import io
import system
import ./analysis { Analysis, analyze }
import ./dot_report
import ./functions { Function }
import ./hints { BadHint, HintReader, Hints, no_hints }
import ./image { Image, address_count }
import ./json_report
import ./listing { address_text, parse_address }
import ./text_report

// Recovers functions, basic blocks and jump tables from a firmware image for the Wren machine.
data Options {
  image: cli.File,
  base: Address = Address { value: 0 },  // where the image's first byte is loaded
  entries: List<Address>,                // where code is known to start; the base by default
  hints: cli.File?,                      // what you know about the image, one hint on each line
  format: Format = :text,                // how to print the result
  function: Address?,                    // print only the function that starts here
}

type Format = text | json | dot

Options is cli.Cli {
  image as "IMAGE",
  base as "-b --base ADDRESS",
  entries as "-e --entry ADDRESS",
  hints as "--hints FILE",
  format as "-f --format",
  function as "--function ADDRESS"
}

data Address { value: u32 }

Address is Shown {
  fn text(self) -> Text { address_text(@value) }
}

Address is FromText {
  misfit = "must be an address from 0 to 0xffffffff"

  fn read(text: Str) -> Address? { Address { value: try parse_address(text) } }
}

// Each case holds the message for the user.
type Failure = bad_input(Text) | write_failed(Text)

fn load_image(options: Options) -> Image {
  base = options.base.value
  bytes = io.reader(options.image.path()).read_all(max_bytes: address_count - base) catch e {
    if e.reason is not :too_large { fail Failure.bad_input("{e}") }
    fail Failure.bad_input("at {options.base}, the image would run past the last address")
  }

  if bytes.is_empty() { fail Failure.bad_input("the image is empty") }
  Image.at(base, bytes) else panic("no more was read than fits")
}

fn load_hints(options: Options, image: Image) -> Hints {
  file = options.hints else return no_hints
  var reader = HintReader.new(image)
  io.reader(file.path()).each_line(line => reader.add_line(line)) catch e {
    fail Failure.bad_input(match e {
      BadHint(bad) => "line {bad.line} of the hints: {bad.problem}"
      io.Error(reason) => "{reason}"
    })
  }

  reader.finish()
}

fn entry_points(options: Options, image: Image, hints: Hints) -> List<u32> {
  if options.entries.first_where(entry => not image.has(entry.value)) is some(entry) {
    last = address_text(image.base + u32(image.bytes.size - 1))
    fail Failure.bad_input("the entry point {entry} is outside the image, {options.base}-{last}")
  }

  entries = options.entries.map(entry => entry.value) + hints.entries
  if entries.is_empty() { [image.base] } else { entries }
}

fn function_at(analysis: Analysis, start: Address) -> read Function {
  from analysis

  analysis.functions.first_where(function => function.start == start.value)
    else fail Failure.bad_input("no function starts at {start}")
}

fn write_all(analysis: Analysis, format: Format) {
  io.with_stdout(add => match format {
    :text => text_report.write(analysis, add)
    :json => json_report.write(analysis, add)
    :dot => dot_report.write(analysis, add)
  })
}

fn write_function(analysis: Analysis, function: Function, format: Format) {
  io.with_stdout(add => match format {
    :text => text_report.write_function(analysis, function, add)
    :json => json_report.write_function(analysis, function, add)
    :dot => dot_report.write_function(analysis, function, add)
  })
}

fn run(options: Options) {
  image = load_image(options)
  hints = load_hints(options, image)
  analysis = analyze(image, entry_points(options, image, hints), hints)
  {
    match options.function {
      some(start) => write_function(analysis, function_at(analysis, start), options.format)
      none => write_all(analysis, options.format)
    }
  } catch io.Error(e) {
    fail Failure.write_failed("the output is incomplete: {e}")
  }
}

fn report_error(exit_code: u8, message: Str) -> u8 {
  io.report(exit_code, "flowmap: {system.unquoted_line(message)}")
}

fn main() -> u8 {
  options = cli.read<Options>("flowmap") catch e { return cli.report(e) }
  run(options) catch failure {
    return match failure {
      :bad_input(message) => report_error(2, message)
      :write_failed(message) => report_error(3, message)
    }
  }

  0
}
