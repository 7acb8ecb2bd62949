// A list of whole numbers that takes one byte for each if they're all small, and four if not. A map
// has one for each of its million locations, and they're nearly always small.
pub type Packed { pub readonly size: Size, pub readonly is_wide: Bool, bytes: List<u8> }
  claim @bytes.size == @size * width(@is_wide)

// Returns zeros, with room for numbers up to `greatest`.
pub fn Packed.new(size: Size, greatest: u32) -> Packed {
  claim result.size == size, result.is_wide or greatest <= u8.max_value()

  is_wide = greatest > 255
  Packed { size, is_wide, bytes: List.filled(size * width(is_wide), 0) }
}

pub fn Packed.of(numbers: [u32]) -> Packed {
  claim result.list() == numbers

  var packed = Packed(numbers.size, numbers.max() else 0)
  put(edit packed.bytes, packed.is_wide, 0, numbers)
  packed
}

pub fn Packed.of_bytes(take bytes: List<u8>) -> Packed {
  claim result.list() == bytes.map(byte => u32(byte))

  Packed { size: bytes.size, is_wide: false, bytes }
}

inline fn width(is_wide: Bool) -> Int {
  if is_wide { 4 } else { 1 }
}

pub inline fn Packed.at(self, index: Size) -> u32 {
  if @is_wide { @bytes.load_le32(4 * index) } else { @bytes[index] }
}

pub fn Packed.list(self) -> List<u32> {
  claim never panics
  claim result.size == @size, every i, number in result { number == @at(i) }

  List.filled_by(@size, index => @at(index))
}

pub simd fn Packed.sum(self) -> Int {
  claim result == @list().sum()

  if not @is_wide { return @bytes.sum(byte => Int(byte)) }

  var sum = 0
  for index in 0..@size { sum += @at(index) }
  sum
}

// How many of the numbers from `start` up to `end` aren't 0.
pub simd fn Packed.count_nonzero(self, start: Size, end: Size) -> Size {
  require start <= end <= @size
  claim result == @list()[start..end].count(number => number != 0)

  if not @is_wide { return @bytes[start..end].count(byte => byte != 0) }

  var count: Size = 0
  for index in start..end { count += Int(@at(index) != 0) }
  count
}

// Calls `fill` for every `count` numbers, on all cores. It gets the index of the first one, and
// their bytes to `put` them in.
pub inline fn Packed.parallel_chunks(edit self, count: Size, fill: pure fn(Size, edit [u8])) {
  claim @size == old @size

  each_width = width(@is_wide)
  @bytes.parallel_chunks(count * each_width, (first, edit chunk) => {
    fill(first / each_width, edit chunk)
  })
}

spec fn number_at(bytes: [u8], is_wide: Bool, index: Int) -> u32 {
  require 0 <= index, (index + 1) * width(is_wide) <= bytes.size

  if is_wide { bytes.load_le32(4 * index) } else { bytes[index] }
}

pub inline fn put(edit bytes: [u8], is_wide: Bool, index: Size, numbers: [u32]) {
  // The numbers read back as they were put, and no others change.
  claim every i, number in numbers { number_at(bytes, is_wide, index + i) == number }
  claim every i in 0..bytes.size / width(is_wide) {
    index <= i < index + numbers.size
      or number_at(bytes, is_wide, i) == number_at(old bytes, is_wide, i)
  }

  if is_wide {
    for i, number in numbers { bytes.store_le32(4 * (index + i), number) }
  } else {
    edit narrow = bytes[index..][..numbers.size]
    for i, number in numbers { narrow[i] = u8(number) }
  }
}

test "numbers come back as they were put" (large: List<u32>, small: List<u8>) {
  for numbers in [copy large, small.map(n => u32(n))] {
    packed = Packed.of(numbers)
    expect packed.list() == numbers and packed.sum() == numbers.sum(n => Int(n))
    expect packed.count_nonzero(0, numbers.size) == numbers.count(n => n != 0)
  }
}

expect Packed.of([255, 256]).list() == [255, 256]
