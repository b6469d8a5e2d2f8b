import type_parts { Range }
import ./draft

// Returns the bounds that are read from a type, once it has checked that they're the type's own.
fn range_of<T: Ranged>() -> (Int, Int) {
  Bounds { low, high } = T.limits().bounds("n")
  expect T.from_int(low)?.as_int() == low and T.from_int(high)?.as_int() == high
  expect T.from_int(low - 1) is none and T.from_int(high + 1) is none
  (low, high)
}

fn complaint(limits: Limits) -> Text {
  _ = limits.bounds("n") catch refused { return refused.message }
  "accepted"
}

fn complaint_about<T: Ranged>() -> Text { complaint(T.limits()) }

const window = 50

type Closed = Int where -3 <= it <= 100
type Open = Int where 0 < it < 1 << 10
type Computed = Int where it >= -window, it <= 2 * window
type Single = Int where it == 5
type Narrower = Closed where -50 <= it < 10
type Distinct = distinct u16 where it > 4
type Micros = u64 where it < 1 << 48

test "a range is read however it's written" {
  expect range_of<Closed>() == (-3, 100)
  expect range_of<Open>() == (1, 1023)
  expect range_of<Computed>() == (-50, 100)
  expect range_of<Single>() == (5, 5)
}

const small: u8 = 200
const wide: i128 = 1 << 100
const below: Int = -7
const layered = (window + 200) * 2

type Added = Int where below - 1 <= it <= window + small
type Multiplied = Int where below * 3 <= it <= small * 10
type Divided = Int where below / 2 <= it <= 60_000 / 250
type Remainder = Int where below % 4 <= it <= small % 7
type Shifted = Int where (below >> 1) <= it <= (small << 2)
type Indirect = Int where -layered <= it <= (wide >> 90)
type Imported = Int where 0x10 <= it <= draft.max_span

test "a bound is read exactly if it's made of integers, their operators and such constants" {
  expect range_of<Added>() == (-8, 250)
  expect range_of<Multiplied>() == (-21, 2_000)
  expect range_of<Divided>() == (-3, 240)
  expect range_of<Remainder>() == (-3, 4)
  expect range_of<Shifted>() == (-4, 800)
  expect range_of<Indirect>() == (-500, 1_024)
  expect range_of<Imported>() == (16, 1_048_576)
}

test "a type has the limits of the one beneath it too" {
  expect range_of<Narrower>() == (-3, 9)
  expect range_of<Distinct>() == (5, 65_535)
  expect range_of<Micros>() == (0, (1 << 48) - 1)
}

type Looser = Closed where -50 <= it <= 500
type Wider = u8 where it < 1_000
type Twice = Int where 0 <= it <= 9, -5 <= it <= 99
type Layered = Looser where it > 0

test "a looser limit doesn't widen a tighter one that came before it" {
  expect range_of<Looser>() == (-3, 100)
  expect range_of<Wider>() == (0, 255)
  expect range_of<Twice>() == (0, 9)
  expect range_of<Layered>() == (1, 100)
}

test "a small integer type is its own range" {
  expect range_of<u8>() == (0, 255) and range_of<i8>() == (-128, 127)
  expect range_of<u16>() == (0, (1 << 16) - 1) and range_of<i16>() == (-(1 << 15), (1 << 15) - 1)
  expect range_of<u32>() == (0, (1 << 32) - 1) and range_of<i32>() == (-(1 << 31), (1 << 31) - 1)
}

type Nanos = Int where 0 <= it < 1 << 63
type UnsignedNanos = u64 where it < 1 << 63
type Debt = Int where -(1 << 63) - 1 < it <= 0

fn bounds_of<T: Ranged>() -> Bounds { T.limits().bounds("n") }

test "a range may stop just short of a number that an Int can't hold" {
  expect bounds_of<Nanos>() == Bounds { low: 0, high: Int.max_value() }
  expect bounds_of<UnsignedNanos>() == Bounds { low: 0, high: Int.max_value() }
  expect bounds_of<Debt>() == Bounds { low: Int.min_value(), high: 0 }
}

// Returns what type_parts gives for an end that's written as its last value, or as the number just
// outside. It only closes one that an Int can hold.
fn end_at(last: i128, written: Str) -> End {
  number = i128.parse(written)
  if Int.of(number) is not none and Int.of(last) is some(whole) {
    return End { words: written, whole, is_open: false }
  }

  End { words: written, whole: Int.of(number), is_open: number != last }
}

fn near_a_limit() -> i128 {
  each(i128(Int.min_value()), 0, i128(Int.max_value()), i128(u64.max_value())) + each(-2..=2)
}

test "a range is read exactly if an Int holds its values, however its ends are written" {
  low = near_a_limit()
  high = near_a_limit()
  if low > high { return }

  from = "{each(low, low - 1)}"
  to = "{each(high, high + 1)}"
  range = Range { part: "", unit: :number, low: end_at(low, from), high: end_at(high, to) }

  var limits = Limits {}
  limits.narrow(Rule { message: none, source: "the range", range })
  if Int.min_value() <= low and high <= Int.max_value() {
    expect limits.bounds("n") == Bounds { low: Int(low), high: Int(high) }
  } else {
    expect complaint(limits) == "`n` is from {low} to {high}, but its bounds have to fit an Int."
  }
}

type Positive = Int where it > 0
type Even = u8 where it % 2 == 0
type SmallEven = Even where it <= 10
type Empty = Closed where it > 200

test "a type that has no exact range is refused" {
  expect complaint_about<Int>() == "`n` needs a lower bound."
  expect complaint_about<Positive>() == "`n` needs an upper bound."
  expect complaint_about<u64>() == "`n` needs an upper bound."
  expect complaint_about<Empty>() == "`n` has no values from 201 to 100."
  expect complaint_about<Even>()
    == "`n` has the rule `it % 2 == 0`, which can't be read as a range. "
      + "Compare one number with its bounds by `<` or `<=`, and put commas between ranges. "
      + "Work each bound out from integers, by `+ - * / % << >>` and without calling a function. "
      + "It can name constants that are made the same way. If it depends on anything else, "
      + "such as a duration, a field or a type parameter, "
      + "replace the whole bound with its value, written as an integer."
  expect complaint_about<SmallEven>() == complaint_about<Even>()
}

type Huge = u64 where it <= 18_000_000_000_000_000_000
type Whole = u64 where it < 1 << 64

test "a range that goes past an Int is refused for that reason" {
  expect complaint_about<Huge>()
    == "`n` is from 0 to 18000000000000000000, but its bounds have to fit an Int."
  expect complaint_about<Whole>()
    == "`n` is from 0 to 18446744073709551615, but its bounds have to fit an Int."
}

type Largest = Int where 0 <= it <= Int.max_value()

test "a bound that calls a function is told not to" {
  expect complaint_about<Largest>().contains("without calling a function")
}
