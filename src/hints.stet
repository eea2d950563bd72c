// What the user knows about an image, read from a file that has one hint on each line.
import ./byte_map { HintedBytes }
import ./image { Image }
import ./listing { address_text, parse_address }

const entry_size: u32 = 4
const max_table_entries = 4_000_000  // This is for all the lines together.

// A line that's unused unless the analysis finds its subject.
pub data SubjectLine { line: Int, subject: Subject }

pub type Subject =
  | site(u32)     // The indirect jump or call of a `targets` or `table` line.
  | routine(u32)  // The routine of a `noreturn` line.

pub type Hints {
  pub readonly is_from_file: Bool,
  pub readonly entries: List<u32> = [],
  pub readonly names: Map<u32, Text> = Map(),
  pub readonly data: List<HintedBytes> = [],
  pub readonly noreturn: Set<u32> = Set(),
  pub readonly subject_lines: List<SubjectLine> = [],
  targets: Map<u32, List<u32>> = Map(),  // By the address of the jump or call.
}

pub const no_hints = Hints { is_from_file: false }

// They're sorted, and have no repeats.
pub fn Hints.targets_for(self, site: u32) -> [u32] {
  if @targets.get(site) is some(given) { given } else { [] }
}

pub data BadHint { line: Int, problem: Text }

// Takes the lines of a file in order, and fails at the first that's wrong.
pub type HintReader {
  image: read Image,
  line: Int = 0,
  hints: Hints = Hints { is_from_file: true },
  named: Map<Text, u32> = Map(),
  table_entries: Int = 0,
}

pub fn HintReader.new(image: Image) -> HintReader { HintReader { image } }

const blanks = ascii_set(" \t")
const name_letters = ascii_set_where(c => c is 'a'..='z' | 'A'..='Z' | '0'..='9' | '_')

// The line comes without its ending.
pub fn HintReader.add_line(edit self, line: [u8]) fails BadHint {
  @line += 1
  text = line.cut('#').0.utf8_lossy()
  words = text.split_in(blanks).filter(word => not word.is_empty())
  kind = words.first() else return
  operands = words[1..]
  match kind {
    "entry" => @add_entry(operands)
    "name" => @add_name(operands)
    "data" => @add_data(operands)
    "targets" => @add_targets(operands)
    "table" => @add_table(operands)
    "noreturn" => @add_noreturn(operands)
    else => fail @refusal("\"{kind}\" isn't a kind of hint")
  }
}

pub fn HintReader.finish(take self) -> Hints {
  for _, edit given in @hints.targets {
    given.sort()
    given.dedup()
  }

  take @hints
}

fn HintReader.add_entry(edit self, operands: [Str]) {
  [address] = operands else fail @refusal("expected entry ADDRESS")
  @hints.entries.push(@address_in_image(address, "the entry point"))
}

fn HintReader.add_name(edit self, operands: [Str]) {
  [number, name] = operands else fail @refusal("expected name ADDRESS NAME")
  address = @number(number)
  if name[0].is_digit() or not name.bytes.all(byte => name_letters.has(byte)) {
    fail @refusal("a name has only ASCII letters, digits and _, and doesn't start with a digit")
  }

  if @hints.names.get(address) is some(other) and other != name {
    fail @refusal("{address_text(address)} is already named {other}")
  }

  if @named.get(name) is some(other) and other != address {
    fail @refusal("{name} already names {address_text(other)}")
  }

  @hints.names[address] = name
  @named[name] = address
}

fn HintReader.add_data(edit self, operands: [Str]) {
  [start, size] = operands else fail @refusal("expected data START SIZE")
  hinted = HintedBytes { address: @number(start), size: @number(size) }
  if hinted.size == 0 { fail @refusal("SIZE can't be 0") }
  if not @image.has_all(hinted.address, hinted.size) {
    fail @refusal("the data isn't all in the image")
  }

  @hints.data.push(hinted)
}

fn HintReader.add_targets(edit self, operands: [Str]) {
  if operands.size < 2 { fail @refusal("expected targets SITE ADDRESS...") }
  site = @address_in_image(operands[0], "the site")
  @give(site, operands[1..].map(word => @number(word)))
}

fn HintReader.add_table(edit self, operands: [Str]) {
  if operands.size is not 3..=4 { fail @refusal("expected table SITE START COUNT [STRIDE]") }
  site = @address_in_image(operands[0], "the site")
  start = @number(operands[1])
  count = Int(@number(operands[2]))
  stride = if operands.get(3) is some(word) { @number(word) } else { entry_size }
  if count == 0 { fail @refusal("COUNT can't be 0") }
  if stride < entry_size { fail @refusal("STRIDE can't be under {entry_size}") }

  // This comes first, since it keeps the product below from overflowing.
  @table_entries += count
  if @table_entries > max_table_entries {
    fail @refusal("the tables have more than {max_table_entries.with_commas()} entries in all")
  }

  if not @image.has_all(start, (count - 1) * stride + entry_size) {
    fail @refusal("the table's entries aren't all in the image")
  }

  var targets = List<u32>()
  for index in 0..count {
    address = u32(start + index * stride)
    @hints.data.push(HintedBytes { address, size: entry_size })
    target = @image.load(address, :word) else panic("the entries are in the image")
    if target != 0 { targets.push(target) }
  }

  @give(site, targets)
}

fn HintReader.add_noreturn(edit self, operands: [Str]) {
  [address] = operands else fail @refusal("expected noreturn ADDRESS")
  routine = @number(address)
  @hints.noreturn.add(routine)
  @hints.subject_lines.push(SubjectLine { line: @line, subject: :routine(routine) })
}

fn HintReader.give(edit self, site: u32, targets: [u32]) {
  @hints.subject_lines.push(SubjectLine { line: @line, subject: :site(site) })
  @hints.targets.get_or_insert(site, []).extend(targets)
}

fn HintReader.number(self, word: Str) -> u32 {
  parse_address(word) else fail @refusal("\"{word}\" isn't a number from 0 to 0xffffffff")
}

fn HintReader.address_in_image(self, word: Str, role: Str) -> u32 {
  address = @number(word)
  if not @image.has(address) {
    fail @refusal("{role} {address_text(address)} is outside the image")
  }

  address
}

fn HintReader.refusal(self, problem: Str) -> BadHint { BadHint { line: @line, problem } }
