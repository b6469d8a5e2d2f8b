import ./samples { sample, small_layout }

type Tick = Int where 100 <= it <= 115
type Length = u8 where 1 <= it <= 6
type Ticks = Int where -2 <= it <= 10

// Its fields are out of order, and the span is bounded by the record.
data Small {
  deltas: List<Ticks>,
  span: Int,
  first_sequence: u8,
  runs: List<Run<Length>>,
  start_tick: Tick,
} where 0 <= span <= 20

test "each field's bounds are read from the record" { expect layout<Small> == small_layout }

// The record tightens one side of each number, and is looser than its type on the other.
data Narrowed {
  first_sequence: u16,
  start_tick: Tick,
  span: u8,
  runs: List<Run<Length>>,
  deltas: List<Ticks>,
} where -5 <= first_sequence < 1_024, start_tick >= 112, start_tick <= 999, 1 <= span <= 4_000

test "the record's `where` bounds each of its numbers, and only the one that it names" {
  expect layout<Narrowed> == Layout {
    ..small_layout,
    first_sequence: Bounds { low: 0, high: 1_023 },
    start_tick: Bounds { low: 112, high: 115 },
    span: Bounds { low: 1, high: 255 },
  }
}

test "a record is copied to a draft, and back" {
  report = to_report<Small>(sample())
  expect report.first_sequence == 0xa5 and report.start_tick == 103 and report.span == 6
  expect report.runs.map(run => (run.is_received, run.length)) == [(true, 2), (false, 3), (true, 1)]
  expect report.deltas == [0, 10, -2]
  expect to_draft(report) == sample()
}

fn complaint_about<Report: record of ReportField>() -> Text {
  _ = read_layout<Report>() catch refused { return refused.message }
  "accepted"
}

data Shaped<Span, Runs, Deltas> {
  first_sequence: u8,
  start_tick: u8,
  span: Span,
  runs: Runs,
  deltas: Deltas,
}

type GoodRuns = List<Run<Length>>

test "a field with the wrong shape or range is refused" {
  expect complaint_about<Shaped<u8, GoodRuns, List<u8>>>() == "accepted"
  expect complaint_about<Shaped<u8, List<u8>, List<u8>>>() == "`runs` has to be a List of Run."
  expect complaint_about<Shaped<u8, GoodRuns, u8>>()
    == "`deltas` has to be a List of bounded integers."
  expect complaint_about<Shaped<u8, GoodRuns, List<Int>>>() == "`deltas` needs a lower bound."
  expect complaint_about<Shaped<i8, GoodRuns, List<u8>>>()
    == "`span` counts packets, so it can't be negative."
  expect complaint_about<Shaped<u8, List<Run<u8>>, List<u8>>>()
    == "A run's length needs a lower bound of 1."
}

type LongestSpan = Int where 0 <= it <= 1_048_576
type TooLongSpan = Int where 0 <= it <= 1_048_577
type AnyCount = Int where 1 <= it <= 9_223_372_036_854_775_807

test "a span that would let a few bytes use up memory is refused" {
  complaint = "`span` needs an upper bound of at most 1048576, or a peer could use up memory."
  expect complaint_about<Shaped<TooLongSpan, GoodRuns, List<u8>>>() == complaint
  expect complaint_about<Shaped<AnyCount, List<Run<AnyCount>>, List<u8>>>() == complaint

  // A run's length needs no such limit, since the runs have to add up to the span.
  expect complaint_about<Shaped<LongestSpan, List<Run<AnyCount>>, List<u8>>>() == "accepted"
}

type NegativeSpan = Int where -1 <= it <= 2_000_000
type HugeSpan = Int where 1 <= it <= 2_000_000
type LengthFromZero = Int where 0 <= it <= 128
type LengthFromOne = Int where 1 <= it <= 128
type EndlessDelta = Int where -16 <= it

test "a declaration with two faults is told of one" {
  expect complaint_about<Shaped<NegativeSpan, List<Run<LengthFromOne>>, List<u8>>>()
    == "`span` counts packets, so it can't be negative."
  expect complaint_about<Shaped<HugeSpan, List<Run<LengthFromZero>>, List<u8>>>()
    == "`span` needs an upper bound of at most 1048576, or a peer could use up memory."
  expect complaint_about<Shaped<HugeSpan, List<Run<LengthFromOne>>, List<EndlessDelta>>>()
    == "`deltas` needs an upper bound."
}

data Unfinished { first_sequence: u8, start_tick: u8 }
data Misspelled { first_sequence: u8, start_time: u8 }
data Entangled { first_sequence: u8, span: u8 } where span <= first_sequence
data Counted { deltas: List<u8> } where deltas.size <= 9
data Gapped { span: u8 } where span != 7

test "a record with other fields, or other rules, is refused" {
  expect complaint_about<Unfinished>() == "A report needs a field named `span`."
  expect complaint_about<Misspelled>() == "A report has no field named `start_time`."
  expect complaint_about<Entangled>()
    == unreadable_rule("A report", "span <= first_sequence").message
  expect complaint_about<Counted>()
    == "A report's `where` can only bound its numbers, unlike `deltas.size <= 9`."
  expect complaint_about<Gapped>() == unreadable_rule("A report", "span != 7").message
}

data Joined { first_sequence: u8, span: u8 } where first_sequence <= 7 and span <= 10

test "two fields' ranges that are joined by `and` are told to use a comma" {
  expect complaint_about<Joined>().contains("commas")
}

data Ticked<Start> {
  first_sequence: u8,
  start_tick: Start,
  span: u8,
  runs: GoodRuns,
  deltas: List<u8>,
}

data Profile { max_span: Int }

const computed = Int(2).pow(10)
const timed: Int = 60ms / 250us
const video = Profile { max_span: 1_000 }
const most = video.max_span
const spans = [100, 1_000]

type Called = Int where 0 <= it <= u16.max_value()
type Computed = Int where 0 <= it < computed
type Matched = Int where it is 0..=9
type Converted = u8 where Int(it) <= 9
type Doubled = u64 where it <= 9 and it < 1 << 63
type Timed = Int where 0 <= it < timed
type Profiled = Int where 0 <= it <= video.max_span
type Renamed = Int where 0 <= it <= most
type Indexed = Int where 0 <= it <= spans[1]
type Wrapped = Int where 0 <= it <= 3 +% 4
type Lettered = Int where 0 <= it <= 'z'
type Bits<n> = Int where 0 <= it < 1 << n

data CallingRecord { span: Int } where 0 <= span <= u16.max_value()
data ComputedRecord { span: Int } where 0 <= span < computed
data MatchedRecord { span: Int } where span is 0..=9
data TimedRecord { span: Int } where 0 <= span < 60ms / 250us
data ProfiledRecord { span: Int } where 0 <= span <= video.max_span
data GenericRecord<n> { span: Int } where 0 <= span <= n

// type_parts only gives a range for some ways of writing one, and doesn't say why it gave none. So
// whatever the rule, and wherever it is, the refusal has to say how to write one that can be read.
test "a range that can't be read is quoted, with how to write it" {
  (rule, complaint) = each(
    ("0 <= it <= u16.max_value()", complaint_about<Ticked<Called>>()),
    ("0 <= it < computed", complaint_about<Ticked<Computed>>()),
    ("it is 0..=9", complaint_about<Ticked<Matched>>()),
    ("Int(it) <= 9", complaint_about<Ticked<Converted>>()),
    ("it <= 9 and it < 1 << 63", complaint_about<Ticked<Doubled>>()),
    ("0 <= it < timed", complaint_about<Ticked<Timed>>()),
    ("0 <= it <= video.max_span", complaint_about<Ticked<Profiled>>()),
    ("0 <= it <= most", complaint_about<Ticked<Renamed>>()),
    ("0 <= it <= spans[1]", complaint_about<Ticked<Indexed>>()),
    ("0 <= it <= 3 +% 4", complaint_about<Ticked<Wrapped>>()),
    ("0 <= it <= 'z'", complaint_about<Ticked<Lettered>>()),
    ("0 <= it < 1 << n", complaint_about<Ticked<Bits<24>>>()),
    ("0 <= span <= u16.max_value()", complaint_about<CallingRecord>()),
    ("0 <= span < computed", complaint_about<ComputedRecord>()),
    ("span is 0..=9", complaint_about<MatchedRecord>()),
    ("0 <= span < 60ms / 250us", complaint_about<TimedRecord>()),
    ("0 <= span <= video.max_span", complaint_about<ProfiledRecord>()),
    ("0 <= span <= n", complaint_about<GenericRecord<9>>()),
    ("first_sequence <= 7 and span <= 10", complaint_about<Joined>()),
  )

  expect complaint.contains("`{rule}`, which can't be read as a range")
  for advice in ["`<` or `<=`", "commas", "without calling a function"] {
    expect complaint.contains(advice)
  }

  // No list of what can't be read is complete, so it has to list what can, and cover all the rest.
  for advice in ["`+ - * / % << >>`", "anything else", "its value, written as an integer"] {
    expect complaint.contains(advice)
  }
}
