// A firmware image: read-only bytes at a known place in the machine's address space.
must not panic

pub const address_count = 1 << 32

pub table Width | size: Int | suffix: Str | largest: u32 {
  byte          | 1         | "b"         | 0xff
  half          | 2         | "h"         | 0xffff
  word          | 4         | "w"         | 0xffff_ffff
}

pub data Image { base: u32, bytes: List<u8> } where base + bytes.size <= address_count

// Returns none if the bytes would run past the last address.
pub fn Image.at(base: u32, take bytes: List<u8>) -> Image? {
  if base + bytes.size > address_count { return none }
  Image { base, bytes }
}

// Returns the position of an address among the bytes, or none if it's outside the image.
pub fn Image.offset_of(self, address: u32) -> Size? {
  claim (result is not none) == (@base <= address < @base + @bytes.size)
  claim if result is some(offset) { @base + offset == address }

  offset = Int(address) - @base
  if 0 <= offset < @bytes.size { offset } else { none }
}

pub fn Image.has(self, address: u32) -> Bool { @offset_of(address) is not none }

// Whether the `size` bytes from an address on are in the image, without wrapping.
pub fn Image.has_all(self, address: u32, size: Int) -> Bool {
  @offset_of(address) is some(offset) and size <= @bytes.size - offset
}

// The limits on work are for each megabyte, or part of one.
pub fn Image.megabytes(self) -> Size { max(@bytes.size.ceil_div(1 << 20), 1) }

// Returns what a load gives, or none unless all of its bytes are in the image.
pub fn Image.load(self, address: u32, width: Width) -> u32? {
  spec start = Int(address) - @base
  claim (result is not none) == (0 <= start and start + width.size <= @bytes.size)
  claim if result is some(number) { number == little_endian(@bytes[start..start + width.size]) }

  offset = try @offset_of(address)
  match width {
    :byte => u32(@bytes[offset])
    :half => u32(try @bytes.le16(offset))
    :word => @bytes.le32(offset)
  }
}

test "a load has to lie wholly in the image" {
  image = try Image.at(0x100, [1, 2, 3, 4, 5])
  expect image.load(0x101, :word) == 0x0504_0302 and image.load(0x102, :word) is none
  expect image.load(0x103, :half) == 0x0504 and image.load(0x104, :half) is none
  expect image.load(0x100, :byte) == 1 and image.load(0xff, :byte) is none
}

test "an image may end at the last address, but not pass it" {
  expect Image.at(0xffff_fffe, [1, 2]) is not none
  expect Image.at(0xffff_fffe, [1, 2, 3]) is none
}
