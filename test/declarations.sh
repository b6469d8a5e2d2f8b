#!/bin/sh
# Builds declarations in a user's project, to see which take their bits and what the rest are told.
set -eu

. test/new_project.sh

# This has README.md's bounds. It sends the small report, and then a packet that's too late.
cat > program <<'END'
import codec
import media/arrivals { Arrivals, Run }

type Sequence = u16
type Tick = Int where 0 <= it < 1 << 24
type Span = Int where 1 <= it <= 1_000
type RunLength = Int where 1 <= it <= 128
type DeltaTicks = Int where -16 <= it <= 239
type Runs = List<Run<RunLength>>
type Deltas = List<DeltaTicks>

data Feedback { first_sequence: Sequence, start_tick: Tick, span: Span, runs: Runs, deltas: Deltas }

fn main() {
  ticks: List<Int?> = [5_000, 5_020, none, none, 5_080]
  seen = Arrivals { first_sequence: 700, start_tick: 5_000, ticks }
  bytes = arrivals.encode(arrivals.summarize<Feedback>(seen))
  told = arrivals.expand(arrivals.decode<Feedback>(bytes))
  Console.print("{codec.hex(bytes)}, exact: {told == seen}")

  late = Arrivals { ..seen, ticks: [5_800] }
  _ = arrivals.summarize<Feedback>(late) catch refusal { Console.print("{refusal}") }
}
END

# Runs the program with these declarations, each in place of any that has its name.
run_with() {
  cp program src/main.stet
  for declaration in "$@"; do
    name=$(echo "$declaration" | cut -d ' ' -f 2)
    sed -i.before -E "/^(type|data) $name /d" src/main.stet
    echo "$declaration" >> src/main.stet
  done

  stet run > said 2>&1
}

takes_its_bits() {
  run_with "$@" || give_up "the build stopped for: $*"
  grep -qx "bc02881300040c080440903001, exact: true" said || give_up "the bytes are wrong for: $*"
  grep -qxF "deltas[0] must be from -16 to 239, but is 800" said || give_up "no refusal for: $*"
}

is_told() {
  reason=$1
  shift
  if run_with "$@"; then give_up "the build didn't stop for: $*"; fi
  grep -qF "$reason" said || give_up "the reason isn't \"$reason\" for: $*"
}

# Each of these bounds is told to write out its value, and then takes its bits.
advice="such as a duration, a field or a type parameter, replace the whole bound with its value"

deltas="type DeltaTicks = Int where -16 <= it < max_delta"
is_told "$advice" "$deltas" "const max_delta = 60ms / 250us"
takes_its_bits "type DeltaTicks = Int where -16 <= it < 240"
takes_its_bits "$deltas" "const max_delta = 60_000 / 250"

profile="data Profile { max_span: Int }"
video="const video = Profile { max_span: 1_000 }"
span="type Span = Int where 1 <= it <= most"
is_told "$advice" "type Span = Int where 1 <= it <= video.max_span" "$profile" "$video"
is_told "$advice" "$span" "const most = video.max_span" "$profile" "$video"
takes_its_bits "type Span = Int where 1 <= it <= 1_000"
takes_its_bits "$span" "const most = 1_000" "$profile" "const video = Profile { max_span: most }"

is_told "$advice" "type Tick = Bits<24>" "type Bits<n> = Int where 0 <= it < 1 << n"
takes_its_bits "type Tick = Bits<24>" "type Bits<n> = Int where 0 <= it < 16_777_216"
takes_its_bits "type Tick = Int where 0 <= it < 1 << 24"

takes_its_bits "type Tick = WideInt where 0 <= it < 1 << 24"
takes_its_bits "type Tick = i128 where 0 <= it < 1 << 24"
takes_its_bits "type DeltaTicks = i128 where -16 <= it <= 239" \
  "type RunLength = WideInt where 1 <= it <= 128"

is_told '`start_tick` needs a lower bound.' "type Tick = WideInt"
is_told '`start_tick` needs a lower bound.' "type Tick = i128"
is_told '`start_tick` is from 0 to 18446744073709551615, but its bounds have to fit an Int.' \
  "type Tick = i128 where 0 <= it < 1 << 64"
is_told 'has the rule `it % 2 == 0`' "type Tick = WideInt where 0 <= it < 1 << 24, it % 2 == 0"

# Each of Stet's integer types is tried for each number that it can hold. A run of at most 127
# fits them all, and still takes 7 bits.
wide="Int SafeInt WideInt i128 i32"
for type in $wide Size u64 u32 i16 u16 i8 u8 Ascii; do
  takes_its_bits "type RunLength = $type where 1 <= it <= 127"
done

for type in $wide Size u64 u32 i16 u16; do
  takes_its_bits "type Span = $type where 1 <= it <= 1_000"
done

for type in $wide "distinct i128" Size u64 u32; do
  takes_its_bits "type Sequence = $type where 0 <= it <= 65_535" \
    "type Tick = $type where 0 <= it < 1 << 24"
done

for type in $wide "distinct i128" i16; do
  takes_its_bits "type DeltaTicks = $type where -16 <= it <= 239"
done

fields="first_sequence: Sequence, start_tick: Tick, span: Span, runs: Runs, deltas: Deltas"
for type in Int WideInt i128; do
  takes_its_bits "type Tick = $type" "data Feedback { $fields } where 0 <= start_tick < 1 << 24"
  is_told '`start_tick` needs an upper bound.' "type Tick = $type where 0 <= it"
done

# These have just the fields that a report needs, so they have to be told what else is in the way.
plain="The record, its lists and its runs can't be distinct or refined types."
is_told "$plain" "type Deltas = List<DeltaTicks> where it.size <= 1_000"
is_told "$plain" "type Deltas = distinct List<DeltaTicks>"
is_told "$plain" "type Feedback = Base where it.span <= 100" "data Base { $fields }"
is_told "A report is a \`data\` record" "type Feedback { $fields }"
is_told "A Run can't be a distinct or refined type" \
  "type Runs = List<Short>" "type Short = Run<RunLength> where it.length <= 100"
