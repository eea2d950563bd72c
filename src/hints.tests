import ./hint_text { hints_for }

// Has the words 0x30, 0, 0x10 and 0x30, from 0x100 to 0x10f.
const sample = Image { base: 0x100, bytes: [48, 0, 0, 0, 0, 0, 0, 0, 16, 0, 0, 0, 48, 0, 0, 0] }

fn problem_in(text: Str, image: Image = sample) -> Text {
  _ = hints_for(image, text) catch bad { return "{bad.line}: {bad.problem}" }
  "none"
}

test "spaces and tabs separate words, and comments and blank lines are skipped" {
  text = "# entry 0x101\n\n \t\n\tentry \t0X10F#why\nentry 256  # entry 0"
  expect hints_for(sample, text).entries == [0x10f, 0x100]
}

test "the first wrong line is named, counting comments and blank lines" {
  expect problem_in("# a\n\nEntry 0x100\nentry") == `3: "Entry" isn't a kind of hint`
  expect problem_in("entry\u{c}0x100").starts_with("1: ")
}

test "an entry point is one number, in the image" {
  expect problem_in("entry") == "1: expected entry ADDRESS"
  expect problem_in("entry 256 257") == "1: expected entry ADDRESS"
  expect problem_in("entry 0xff") == "1: the entry point 0x000000ff is outside the image"
  expect problem_in("entry 0x110") == "1: the entry point 0x00000110 is outside the image"
  for word in ["0x100000100", "+256", "-1", "0x", "25_6", "main"] {
    expect problem_in("entry {word}") == "1: \"{word}\" isn't a number from 0 to 0xffffffff"
  }
}

test "a name is ASCII letters, digits and underscores, for any address" {
  expect hints_for(sample, "name 0xffffffff _aZ09").names
    == Map.of_pairs([(u32(0xffff_ffff), "_aZ09")])
  expect problem_in("name 0 {each("9a", "a-b", "a.b", "é", `a"`)}")
    .starts_with("1: a name has only")
  expect problem_in(each("name 0", "name 0 a b")) == "1: expected name ADDRESS NAME"
  expect problem_in("name a 0").starts_with(`1: "a" isn't a number`)
}

test "an address has one name, and a name one address" {
  expect problem_in("name 16 a\nname 0x10 a\nname 17 A") == "none"
  expect problem_in("name 16 a\nname 0x10 b") == "2: 0x00000010 is already named a"
  expect problem_in("name 16 a\nname 17 a") == "2: a already names 0x00000010"
}

test "data has at least one byte, and all of them in the image" {
  expect problem_in("data 0x100 0x10\ndata 0x10f 1") == "none"
  expect problem_in("data 0x100 0") == "1: SIZE can't be 0"
  expect problem_in(each("data 0x100", "data 0x100 1 1")) == "1: expected data START SIZE"
  expect problem_in("data {each("0xff 2", "0x100 17", "0x110 1", "0x102 0xffffffff")}")
    == "1: the data isn't all in the image"
}

test "data may end at the last address, but not wrap" {
  top = Image { ..sample, base: 0xffff_fff0 }
  expect problem_in("data 0xffffffff 1", top) == "none"
  expect problem_in("data 0xffffffff 2", top) == "1: the data isn't all in the image"
}

test "a site is in the image, and its targets may be anywhere" {
  hints = hints_for(sample, "targets 0x100 0xffffffff 7 7\ntargets 0x10f 1\ntargets 256 0 7")
  expect hints.targets_for(0x100) == [0, 7, 0xffff_ffff] and hints.targets_for(0x101).is_empty()
  expect problem_in(each("targets", "targets 0x100")) == "1: expected targets SITE ADDRESS..."
  expect problem_in("targets 0x110 0x100") == "1: the site 0x00000110 is outside the image"
  expect problem_in("targets 0x100 1 two").starts_with(`1: "two" isn't a number`)
}

test "a table means data for each entry, and targets for those that aren't 0" {
  expect hints_for(sample, "table 0x101 0x100 4").targets_for(0x101) == [0x10, 0x30]
  expect hints_for(sample, "table 0x101 0x104 1").targets_for(0x101).is_empty()
  hints = hints_for(sample, "table 0x101 0x104 2 7\ntargets 0x101 9")
  expect hints.targets_for(0x101) == [9, 0x3000]
  expect hints.data == hints_for(sample, "data 0x104 4\ndata 0x10b 4").data
}

test "a table has entries that don't overlap, and only they have to be in the image" {
  expect problem_in("table 256 0x104 2 8\ntable 256 0x10c 1 0xffffffff") == "none"
  expect problem_in("table 256 256 0") == "1: COUNT can't be 0"
  expect problem_in("table 256 256 1 3") == "1: STRIDE can't be under 4"
  expect problem_in("table 255 256 1") == "1: the site 0x000000ff is outside the image"
  for rest in ["", "1 4 4"] {
    expect problem_in("table 256 256 {rest}") == "1: expected table SITE START COUNT [STRIDE]"
  }

  for rest in ["0xff 1", "0x10d 1", "0x100 5", "0x104 2 0xfffffffc", "0x100 3 0x80000000"] {
    expect problem_in("table 256 {rest}") == "1: the table's entries aren't all in the image"
  }
}

test "the tables may have 4,000,000 entries in all, counting repeats" {
  zeros = Image { base: 0, bytes: List.filled(40_000, u8(0)) }
  too_many = "the tables have more than 4,000,000 entries in all"
  expect problem_in("table 0 0 10000\n".repeat(400) + "table 0 0 1", zeros) == "401: {too_many}"
  expect problem_in("table 256 256 0xffffffff 0xffffffff") == "1: {too_many}"
}

test "whatever a line's numbers are, it's refused or its data is in the image" {
  image = Image { ..sample, base: each(0, 0xffff_fff0) }
  numbers = [
    "0", "1", "4", "12", "13", "16", "0x80000000", "0xfffffff0", "0xfffffffc", "0xffffffff",
  ]
  for operands in numbers.flat_map(a => numbers.map(b => "{a} {b}")) {
    var lines = numbers.map(stride => "table {image.base} {operands} {stride}")
    lines.push("data {operands}")
    for line in lines {
      hints = hints_for(image, line) catch _ { continue }
      expect hints.data.all(
        each => image.base <= each.address and Int(each.address) + each.size <= Int(image.base) + 16
      )
    }
  }
}

test "a `noreturn` routine is one number, which may be anywhere and may be repeated" {
  hints = hints_for(sample, "noreturn 0xffffffff\nnoreturn 256\nnoreturn 0x100")
  expect hints.noreturn.keys() == [0xffff_ffff, 0x100] and hints.entries.is_empty()
  expect problem_in(each("noreturn", "noreturn 1 2")) == "1: expected noreturn ADDRESS"
  word = each("main", "-1", "0x100000000")
  expect problem_in("noreturn {word}") == "1: \"{word}\" isn't a number from 0 to 0xffffffff"
}
