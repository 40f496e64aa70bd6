// Rough logarithms, for choosing a mipmap and thickening the haze.

must not panic

// A logarithm goes up by this much when its number doubles.
pub const octave = 64

// Exact at powers of two, and a straight line between them.
pub inline fn log2(n: Int) -> Int {
  require n > 0
  claim 0 <= result < 63 * octave

  top_bit = n.bit_width() - 1
  top_bit * octave + (((n <<% (62 - top_bit)) >> 56) & (octave - 1))
}

pub fn wide_log2(n: i128) -> Int {
  require n > 0
  claim 0 <= result < 128 * octave

  if n < 1 << 62 { return log2(Int(n)) }
  if n < 1 << 110 { log2(Int(n >> 48)) + 48 * octave } else { log2(Int(n >> 64)) + 64 * octave }
}

pub type Term = i128 where -1 << 90 < it < 1 << 90

// Of a² + b² + 1.
pub inline fn log_of_squares(a: Term, b: Term) -> Int {
  claim 0 <= result < 184 * octave

  shift = Int(max(a.abs(), b.abs()) >> 30).bit_width()
  log2(squared_top(a, shift) + squared_top(b, shift) + 1) + 2 * shift * octave
}

inline fn squared_top(term: Term, shift: Int) -> Int {
  proved require 0 <= shift <= 60, term.abs() < i128(1) << (30 + shift)
  claim 0 <= result < 1 << 60

  top = Int(term.abs() >> shift)
  top * top
}
