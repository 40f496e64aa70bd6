// Helps with things that come in threes, as a triangle's corners do.

// Unlike a list's `map`, this doesn't allocate.
pub inline fn map_three<T: Plain, U: Plain>(items: [T; 3], f: fn(T) -> U) -> [U; 3] {
  [f(items[0]), f(items[1]), f(items[2])]
}
