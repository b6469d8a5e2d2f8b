// Reads the range of an integer type from its `where`, and converts its values to and from Int.

import type_parts { End, Refused, Rule }
import ./bounds { Bounds }

pub trait Ranged: Plain reads, builds {
  else "A report's numbers are integers with bounds, such as `Int where 1 <= it <= 256`."

  limits() -> Limits
  as_int(self) -> Int

  // Returns none if the number is outside the type's range.
  from_int(number: Int) -> Self?
}

// What the declarations that have been read so far say about a number.
pub data Limits {
  low: Int? = none,
  high: Int? = none,
  // A condition that isn't a range, as it was written.
  unreadable: Text? = none,
}

spec fn Limits.allow(self, number: Int) -> Bool {
  (@low else number) <= number <= (@high else number)
}

spec fn meets(number: Int, rule: Rule) -> Bool {
  (rule.range?.low?.whole else number) <= number <= (rule.range?.high?.whole else number)
}

// Adds a condition of a `where`. Of two limits on one side, the tighter one counts.
pub fn Limits.narrow(edit self, rule: Rule) {
  // No condition is forgotten, so no bits are spent on a number that one of them rules out.
  claim if @unreadable is none {
    (old @unreadable) is none and every number: Int {
      @allow(number) == ((old self).allow(number) and meets(number, rule))
    }
  }

  if rule.range is some(range)
      and range.unit is :number
      and is_whole(range.low)
      and is_whole(range.high) {
    if range.low?.whole is some(low) { @low = max(low, @low else low) }
    if range.high?.whole is some(high) { @high = min(high, @high else high) }
  } else {
    @unreadable = rule.source
  }
}

// type_parts gives `it < 10` as a closed end of 9, so an integer's ends are never open.
fn is_whole(end: End?) -> Bool {
  limit = end else return true
  limit.whole is not none and not limit.is_open
}

// Refuses limits that don't give a field one exact width. To ignore a condition would spend bits on
// values that can't occur, and let the decoder meet numbers that the field can't hold.
pub fn Limits.bounds(self, field: Str) -> Bounds fails Refused {
  claim succeeds == (@unreadable is none and @low is some(a) and @high is some(b) and a <= b)
  claim if succeeds {
    every number: Int { result.has(number) == @allow(number) }
  }

  if @unreadable is some(source) {
    fail Refused {
      message: "`{field}` has the rule `{source}`. Write only ranges, as in `1 <= it <= 9`.",
    }
  }

  low = @low else fail Refused { message: "`{field}` needs a lower bound." }
  high = @high else fail Refused { message: "`{field}` needs an upper bound." }
  if low > high {
    fail Refused { message: "`{field}` has no values from {low} to {high}." }
  }

  Bounds { low, high }
}

// A refined or distinct type has the limits of the type beneath it, and then its own.
every wrapper of Ranged is Ranged {
  fn limits() -> Limits {
    var found = Limits {}
    for _<Base> in Self { found = Base.limits() }
    for rule in Self.facts.rules { found.narrow(rule) }
    found
  }

  fn as_int(self) -> Int {
    var number = 0
    for base in Self { number = self[base].as_int() }
    number
  }

  fn from_int(number: Int) -> Self? {
    Self { for _<Base> => try Base.from_int(number) } catch _ { return none }
  }
}

// An Int has no limits of its own, so that a forgotten bound is an error and not a 64-bit field.
Int is Ranged {
  fn limits() -> Limits { Limits {} }
  fn as_int(self) -> Int { self }
  fn from_int(number: Int) -> Int? { number }
}

u64 is Ranged {
  fn limits() -> Limits { Limits { low: 0 } }

  fn as_int(self) -> Int {
    Int.of(self) else panic("a u64 field has an upper bound that's an Int")
  }

  fn from_int(number: Int) -> u64? { u64.of(number) }
}

u32 is Ranged {
  fn limits() -> Limits { Limits { low: 0, high: 4_294_967_295 } }
  fn as_int(self) -> Int { Int(self) }
  fn from_int(number: Int) -> u32? { u32.of(number) }
}

u16 is Ranged {
  fn limits() -> Limits { Limits { low: 0, high: 65_535 } }
  fn as_int(self) -> Int { Int(self) }
  fn from_int(number: Int) -> u16? { u16.of(number) }
}

u8 is Ranged {
  fn limits() -> Limits { Limits { low: 0, high: 255 } }
  fn as_int(self) -> Int { Int(self) }
  fn from_int(number: Int) -> u8? { u8.of(number) }
}

i32 is Ranged {
  fn limits() -> Limits { Limits { low: -2_147_483_648, high: 2_147_483_647 } }
  fn as_int(self) -> Int { Int(self) }
  fn from_int(number: Int) -> i32? { i32.of(number) }
}

i16 is Ranged {
  fn limits() -> Limits { Limits { low: -32_768, high: 32_767 } }
  fn as_int(self) -> Int { Int(self) }
  fn from_int(number: Int) -> i16? { i16.of(number) }
}

i8 is Ranged {
  fn limits() -> Limits { Limits { low: -128, high: 127 } }
  fn as_int(self) -> Int { Int(self) }
  fn from_int(number: Int) -> i8? { i8.of(number) }
}
