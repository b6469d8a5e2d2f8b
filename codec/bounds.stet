// The range of one field, the bits that it needs, and how a full number is wrapped into it.

// The values from `low` to `high`, including both.
pub data Bounds { low: Int, high: Int } where low <= high

pub type Width = Int where 0 <= it <= 64

pub spec fn Bounds.has(self, value: Int) -> Bool { @low <= value <= @high }

// Returns the fewest bits that can tell the range's values apart. A single value needs none.
pub fn Bounds.width(self) -> Width {
  spec value_count = @high - @low + 1

  claim 1 << result >= value_count
  claim result == 0 or 1 << (result - 1) < value_count

  @to_code(@high).bit_width()
}

// Returns what's sent for a value, which is its distance above the lowest one.
internal fn Bounds.to_code(self, value: Int) -> u64 {
  require @low <= value <= @high

  u64(i128(value) - @low)
}

// Undoes `to_code`. A code from the network may stand for more than `high`, or than any Int.
internal fn Bounds.from_code(self, code: u64) -> i128 { i128(@low) + i128(code) }

// ## Wrapping

// How many values the range has.
pub spec fn Bounds.cycle(self) -> Int { @high - @low + 1 }

// Whether moving the full number by whole cycles gives this value of the range.
pub spec fn Bounds.wraps_to(self, full: Int, value: Int) -> Bool {
  @has(value) and (full - value) % @cycle() == 0
}

// Whether the full number is within half a cycle of the hint. Of the two that are exactly half a
// cycle away, only the larger counts.
pub spec fn Bounds.is_near(self, full: Int, hint: Int) -> Bool {
  -@cycle() < 2 * (full - hint) <= @cycle()
}

// Moves a number by whole cycles until it's in range.
internal fn Bounds.wrap(self, full: Int) -> Int {
  claim @wraps_to(full, result)

  Int(@low + (i128(full) - @low).floor_mod(@value_count()))
}

// Returns the number nearest the hint that wraps to the value, or the larger of two. It may be past
// an Int's limits.
internal fn Bounds.unwrap(self, value: Int, hint: Int) -> i128 {
  proved require @has(value)
  claim @wraps_to(result, value) and @is_near(result, hint)
  claim every full: Int {
    if @wraps_to(full, value) and @is_near(full, hint) { result == full }
  }

  cycle = @value_count()
  ahead = (i128(value) - hint).floor_mod(cycle)
  if 2 * ahead <= cycle { hint + ahead } else { hint + ahead - cycle }
}

fn Bounds.value_count(self) -> i128 { i128(@high) - @low + 1 }
