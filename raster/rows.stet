// Small arrays that the compiler keeps in vector registers.
//
// A row holds eight wide numbers. A block is two rows of pixels, and its sixteen narrow numbers are
// woven together, so that lane 2k is the upper row's pixel k, and lane 2k + 1 is the one below it.

must not panic

pub const lanes = 8
pub const block_lanes = 2 * lanes

pub type Row<T> = [T; lanes]
pub type Block<T> = [T; block_lanes]

pub type Lane = Int where 0 <= it < lanes
pub type BlockLane = Int where 0 <= it < block_lanes

pub type BlockColumn = i32 where 0 <= it < lanes
pub type BlockRow = i32 where 0 <= it <= 1

// Where each lane's pixel is in its block.
pub const block_columns: Block<BlockColumn> = [0, 0, 1, 1, 2, 2, 3, 3, 4, 4, 5, 5, 6, 6, 7, 7]
pub const block_rows: Block<BlockRow> = [0, 1, 0, 1, 0, 1, 0, 1, 0, 1, 0, 1, 0, 1, 0, 1]

pub inline fn row<T: Plain>(f: fn(Lane) -> T) -> Row<T> {
  claim every k in 0..lanes { identical(result[k], f(k)) }

  var items = [f(0); lanes]
  for k in 0..lanes { items[k] = f(k) }
  items
}

pub inline fn block<T: Plain>(f: fn(BlockLane) -> T) -> Block<T> {
  claim every k in 0..block_lanes { identical(result[k], f(k)) }

  var items = [f(0); block_lanes]
  for k in 0..block_lanes { items[k] = f(k) }
  items
}

// A bit for each lane of a block that passes a test.
pub inline fn bits(test: fn(BlockLane) -> Bool) -> u32 {
  claim result < 1 << block_lanes
  claim every k in 0..block_lanes { has_bit(result, k) == test(k) }

  var found = u16(0)
  for k in 0..block_lanes {
    found |= if test(k) { u16(1) << k } else { 0 }
  }

  found
}

pub inline fn any(test: fn(BlockLane) -> Bool) -> Bool { bits(test) != 0 }

pub inline fn row_bits(test: fn(Lane) -> Bool) -> u32 {
  claim result < 1 << lanes
  claim every k in 0..lanes { has_bit(result, k) == test(k) }

  var found = u8(0)
  for k in 0..lanes {
    found |= if test(k) { u8(1) << k } else { 0 }
  }

  found
}

pub inline fn all_of_row(test: fn(Lane) -> Bool) -> Bool { row_bits(test) == 0xff }

// One pass of a loop over a mask's bits.
pub proof fn first_bit_is_cleared(mask: u32) {
  require mask != 0

  spec first = mask.trailing_zeros()
  claim first < 32 and has_bit(mask, first) and every k in 0..first { not has_bit(mask, k) }
  claim every k in 0..32 {
    has_bit(mask & (mask - 1), k) == (has_bit(mask, k) and k != first)
  }
}

// Like `abs`, but it doesn't panic at the least Int, which a meaningless lane could hold.
pub inline fn size_of(number: Int) -> Int {
  if number < 0 { 0 -% number } else { number }
}

// Negates each number whose lane of `signs` is negative.
pub inline fn signed_as(numbers: Row<Int>, signs: Row<Int>) -> Row<Int> {
  row(k => if signs[k] < 0 { 0 -% numbers[k] } else { numbers[k] })
}

// The low 32 bits of two numbers, in one.
pub inline fn pair(low: Int, high: Int) -> Int {
  claim low_of(result) == i32.wrap(low) and high_of(result) == i32.wrap(high)

  (low & 0xffff_ffff) | (high <<% 32)
}

pub inline fn low_of(both: Int) -> i32 { i32.wrap(both) }
pub inline fn high_of(both: Int) -> i32 { i32(both >> 32) }

// Each column's two lanes as one number, with the lower row's in the high half. This is free.
pub inline fn columns_of(woven: Block<i32>) -> Row<Int> {
  row(k => Int(u32.wrap(woven[2 * k])) | (Int(woven[2 * k + 1]) << 32))
}

// The low 32 bits of each of two rows, as a block.
pub inline fn weave(upper: Row<Int>, lower: Row<Int>) -> Block<u32> {
  claim every k in 0..lanes { result[2 * k] == u32.wrap(upper[k]) }
  claim every k in 0..lanes { result[2 * k + 1] == u32.wrap(lower[k]) }

  block(k => if k % 2 == 0 { u32.wrap(upper[k / 2]) } else { u32.wrap(lower[k / 2]) })
}

// And their high 32 bits.
pub inline fn weave_high(upper: Row<Int>, lower: Row<Int>) -> Block<u32> {
  claim every k in 0..lanes { result[2 * k] == u32.wrap(upper[k] >> 32) }
  claim every k in 0..lanes { result[2 * k + 1] == u32.wrap(lower[k] >> 32) }

  above = block(k => u32.wrap(upper[k / 2] >> (32 * (k % 2))))
  below = block(k => u32.wrap(lower[k / 2] >> (32 * (k % 2))))
  block(k => if k % 2 == 0 { above[k | 1] } else { below[k] })
}

// Lanes multiply 32 bits by 32 bits, and take three times as long over anything wider. These use
// only the low half of each number, so they're for numbers that are known to fit in it.
pub inline fn times_unsigned(a: Int, b: Int) -> Int {
  Int.wrap(u64(u32.wrap(a)) * u64(u32.wrap(b)))
}

pub inline fn times_signed(a: Int, b: Int) -> Int { Int(i32.wrap(a)) * Int(i32.wrap(b)) }

pub inline fn determinant(a: Int, b: Int, c: Int, d: Int) -> Int {
  spec fits = a.abs() < 1 << 31 and b.abs() < 1 << 31 and c.abs() < 1 << 31 and d.abs() < 1 << 31
  claim if fits { result == a * b - c * d and result.abs() < (1 << 63) - 1 }

  times_signed(a, b) -% times_signed(c, d)
}

// A block's lanes, each as its low and its high 16 bits.
pub type Halves = [i16; 2 * block_lanes]
pub type HalfLane = Int where 0 <= it < 2 * block_lanes

pub inline fn halves(f: fn(HalfLane) -> i16) -> Halves {
  claim every k in 0..2 * block_lanes { result[k] == f(k) }

  var items = [i16(0); 2 * block_lanes]
  for k in 0..2 * block_lanes { items[k] = f(k) }
  items
}

// These two are free.
pub inline fn halves_of(values: Block<u32>) -> Halves {
  claim every k in 0..block_lanes {
    result[2 * k] == i16.wrap(values[k]) and result[2 * k + 1] == i16.wrap(values[k] >> 16)
  }

  halves(k => i16.wrap(values[k / 2] >> (16 * (k % 2))))
}

pub inline fn whole_of(parts: Halves) -> Block<u32> {
  block(k => u32(u16.wrap(parts[2 * k])) | (u32(u16.wrap(parts[2 * k + 1])) << 16))
}
