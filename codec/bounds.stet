// The range of one field, and the bits that it needs.

// The values from `low` to `high`, including both.
pub data Bounds { low: Int, high: Int } where low <= high

pub type Width = Int where 0 <= it <= 64

pub spec fn Bounds.has(self, value: Int) -> Bool { @low <= value <= @high }

// Returns the fewest bits that can tell the range's values apart. A single value needs none.
pub fn Bounds.width(self) -> Width {
  spec value_count = @high - @low + 1

  claim 1 << result >= value_count
  claim result == 0 or 1 << (result - 1) < value_count

  @to_code(@high).bit_width()
}

// Returns what's sent for a value, which is its distance above the lowest one.
internal fn Bounds.to_code(self, value: Int) -> u64 {
  require @low <= value <= @high

  u64(i128(value) - @low)
}

// Undoes `to_code`. A code from the network may stand for more than `high`, or than any Int.
internal fn Bounds.from_code(self, code: u64) -> i128 { i128(@low) + i128(code) }
