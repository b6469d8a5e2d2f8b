// Reads the range of an integer type from its `where`, and converts its values to and from Int.

import type_parts { End, Refused, Rule }
import ./bounds { Bounds }

pub trait Ranged: Plain reads, builds {
  else "A report's numbers are integers with bounds, such as `Int where 1 <= it <= 256`. A Run can't be a distinct or refined type, so bound its length, as in `Run<RunLength>`."

  limits() -> Limits
  as_int(self) -> Int

  // Returns none if the number is outside the type's range.
  from_int(number: Int) -> Self?
}

// What the declarations that have been read so far say about a number. A limit may be past an
// Int, since a later one can tighten it.
pub data Limits {
  low: i128? = none,
  high: i128? = none,
  // A condition that can't be read as a range, as it was written.
  unreadable: Text? = none,
}

spec fn Limits.allow(self, number: Int) -> Bool {
  (@low else number) <= number <= (@high else number)
}

spec fn meets(number: Int, rule: Rule) -> Bool {
  is_inside(number, rule.range?.low, 1) and is_inside(number, rule.range?.high, -1)
}

// `inward` is 1 at a low end, and -1 at a high one.
spec fn is_inside(number: Int, limit: End?, inward: Int) -> Bool {
  end = limit else return true
  written: i128 = end.whole else (i128.parse(end.words) catch _ { return false })
  if number == written { not end.is_open } else { (number > written) == (inward > 0) }
}

// Adds a condition of a `where`. Of two limits on one side, the tighter one counts.
pub fn Limits.narrow(edit self, rule: Rule) {
  // No condition is forgotten, so no bits are spent on a number that one of them rules out.
  claim if @unreadable is none {
    (old @unreadable) is none and every number: Int {
      @allow(number) == ((old self).allow(number) and meets(number, rule))
    }
  }

  Limits { low, high, .. } = limits_in(rule) else {
    @unreadable = rule.source
    return
  }

  if low is some(limit) { @low = max(limit, @low else limit) }
  if high is some(limit) { @high = min(limit, @high else limit) }
}

// Returns none unless the condition is a range of integers.
fn limits_in(rule: Rule) -> Limits? {
  range = try rule.range
  if range.unit is not :number { return none }

  var found = Limits {}
  if range.low is some(end) { found.low = try last_inside(end, 1) }
  if range.high is some(end) { found.high = try last_inside(end, -1) }
  found
}

// Returns the last integer that an end allows. type_parts gives `it < 10` as a closed end of 9, but
// leaves `it < 1 << 63` open and in words, since an Int can't hold that number.
fn last_inside(end: End, inward: Int) -> i128? {
  written: i128 = end.whole else (i128.parse(end.words) catch _ { return none })
  if end.is_open { written.checked_add(inward) } else { written }
}

// Refuses limits that don't give a field one exact width. To ignore a condition would spend bits on
// values that can't occur, and let the decoder meet numbers that the field can't hold.
pub fn Limits.bounds(self, field: Str) -> Bounds fails Refused {
  claim succeeds
    == (@unreadable is none
      and @low is some(a)
      and @high is some(b)
      and Int.min_value() <= a <= b <= Int.max_value())
  claim if succeeds {
    every number: Int { result.has(number) == @allow(number) }
  }

  if @unreadable is some(source) { fail unreadable_rule("`{field}`", source) }

  low = @low else fail Refused { message: "`{field}` needs a lower bound." }
  high = @high else fail Refused { message: "`{field}` needs an upper bound." }
  if low > high {
    fail Refused { message: "`{field}` has no values from {low} to {high}." }
  }

  if low < Int.min_value() or high > Int.max_value() {
    fail Refused {
      message: "`{field}` is from {low} to {high}, but its bounds have to fit an Int.",
    }
  }

  Bounds { low: Int(low), high: Int(high) }
}

// type_parts doesn't say why a condition has no range, and it may be one that's written another
// way. So this says what can be read, and doesn't guess at what's wrong. Nor can the range be
// found by trying numbers, since that wouldn't show that it has no gaps.
pub fn unreadable_rule(owner: Str, source: Str) -> Refused {
  Refused {
    message: "{owner} has the rule `{source}`, which can't be read as a range. "
      + "Compare one number with its bounds by `<` or `<=`, and put commas between ranges. "
      + "Work each bound out from integers, by `+ - * / % << >>` and without calling a function. "
      + "It can name constants that are made the same way. If it depends on anything else, "
      + "such as a duration, a field or a type parameter, "
      + "replace the whole bound with its value, written as an integer.",
  }
}

// A refined or distinct type has the limits of the type beneath it, and then its own.
every wrapper of Ranged is Ranged {
  fn limits() -> Limits {
    var found = Limits {}
    for _<Base> in Self { found = Base.limits() }
    for rule in Self.facts.rules { found.narrow(rule) }
    found
  }

  fn as_int(self) -> Int {
    var number = 0
    for base in Self { number = self[base].as_int() }
    number
  }

  fn from_int(number: Int) -> Self? {
    Self { for _<Base> => try Base.from_int(number) } catch _ { return none }
  }
}

// An Int has no limits of its own, so that a forgotten bound is an error and not a 64-bit field.
Int is Ranged {
  fn limits() -> Limits { Limits {} }
  fn as_int(self) -> Int { self }
  fn from_int(number: Int) -> Int? { number }
}

// A WideInt is an `Int where true`, and as a wrapper it would be refused for that rule.
WideInt is Ranged {
  fn limits() -> Limits { Limits {} }
  fn as_int(self) -> Int { self }
  fn from_int(number: Int) -> WideInt? { number }
}

i128 is Ranged {
  fn limits() -> Limits { Limits {} }

  fn as_int(self) -> Int {
    Int.of(self) else panic("an i128 field has bounds that are Ints")
  }

  fn from_int(number: Int) -> i128? { number }
}

u64 is Ranged {
  fn limits() -> Limits { Limits { low: 0 } }

  fn as_int(self) -> Int {
    Int.of(self) else panic("a u64 field has an upper bound that's an Int")
  }

  fn from_int(number: Int) -> u64? { u64.of(number) }
}

u32 is Ranged {
  fn limits() -> Limits { Limits { low: 0, high: 4_294_967_295 } }
  fn as_int(self) -> Int { Int(self) }
  fn from_int(number: Int) -> u32? { u32.of(number) }
}

u16 is Ranged {
  fn limits() -> Limits { Limits { low: 0, high: 65_535 } }
  fn as_int(self) -> Int { Int(self) }
  fn from_int(number: Int) -> u16? { u16.of(number) }
}

u8 is Ranged {
  fn limits() -> Limits { Limits { low: 0, high: 255 } }
  fn as_int(self) -> Int { Int(self) }
  fn from_int(number: Int) -> u8? { u8.of(number) }
}

i32 is Ranged {
  fn limits() -> Limits { Limits { low: -2_147_483_648, high: 2_147_483_647 } }
  fn as_int(self) -> Int { Int(self) }
  fn from_int(number: Int) -> i32? { i32.of(number) }
}

i16 is Ranged {
  fn limits() -> Limits { Limits { low: -32_768, high: 32_767 } }
  fn as_int(self) -> Int { Int(self) }
  fn from_int(number: Int) -> i16? { i16.of(number) }
}

i8 is Ranged {
  fn limits() -> Limits { Limits { low: -128, high: 127 } }
  fn as_int(self) -> Int { Int(self) }
  fn from_int(number: Int) -> i8? { i8.of(number) }
}
