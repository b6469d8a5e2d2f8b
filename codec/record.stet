// Reads the layout of a developer's report record, and copies such a record to and from a Draft.

import type_parts { Refused }
import ./bounds { Bounds }
import ./draft { Draft, Layout, Run, max_span }
import ./ranged { Limits, Ranged, unreadable_rule }

// What a field of the record holds.
pub table Shape | description: Str {
  number        | "a bounded integer"
  runs          | "a List of Run"
  numbers       | "a List of bounded integers"
}

// The fields that a record has, in any order.
table Slot       | shape: Shape {
  first_sequence | :number
  start_tick     | :number
  span           | :number
  runs           | :runs
  deltas         | :numbers
}

// The layout is worked out when the program is built, and a bad declaration stops the build.
pub const layout<Report: record of ReportField>: Layout = read_layout<Report>()

fn read_layout<Report: record of ReportField>() -> Layout fails Refused {
  for part in Report {
    if Slot.from_name(part.name) is none {
      fail Refused { message: "A report has no field named `{part.name}`.", at: part.place }
    }
  }

  for rule in Report.facts.rules {
    range = rule.range else fail unreadable_rule("A report", rule.source)
    if Slot.from_name(range.part)?.shape != :number {
      fail Refused {
        message: "A report's `where` can only bound its numbers, unlike `{rule.source}`.",
      }
    }
  }

  first_sequence = read_bounds<Report>(:first_sequence)
  start_tick = read_bounds<Report>(:start_tick)
  span = read_bounds<Report>(:span)
  run_length = read_bounds<Report>(:runs)
  delta = read_bounds<Report>(:deltas)
  if span.low < 0 {
    fail Refused { message: "`span` counts packets, so it can't be negative." }
  }

  if span.high > max_span {
    fail Refused {
      message: "`span` needs an upper bound of at most {max_span}, or a peer could use up memory.",
    }
  }

  // A lone packet needs a run of 1, and runs of 0 would leave no way to tell where the runs end.
  if run_length.low != 1 {
    fail Refused { message: "A run's length needs a lower bound of 1." }
  }

  Layout { first_sequence, start_tick, span, run_length, delta }
}

fn read_bounds<Report: record of ReportField>(slot: Slot) -> Bounds fails Refused {
  for part<F> in Report {
    if part.name == slot.name {
      if F.shape() != slot.shape {
        fail Refused {
          message: "`{slot.name}` has to be {slot.shape.description}.",
          at: part.place,
        }
      }

      var limits = F.number_limits()
      for rule in Report.facts.rules {
        if rule.range?.part == slot.name { limits.narrow(rule) }
      }

      return limits.bounds(slot.name) catch refused { fail Refused { ..refused, at: part.place } }
    }
  }

  fail Refused { message: "A report needs a field named `{slot.name}`." }
}

pub fn to_draft<Report: record of ReportField>(report: Report) -> Draft {
  var draft = Draft { first_sequence: 0, start_tick: 0, span: 0, runs: [], deltas: [] }
  for part in Report { report[part].store(part.name, edit draft) }
  draft
}

pub fn to_report<Report: record of ReportField>(draft: Draft) -> Report {
  proved require draft.is_within(layout<Report>)
  claim never panics
  claim terminates
  claim to_draft(result) == draft
  claim every report: Report {
    if to_draft(report) == draft { identical(result, report) }
  }

  Report { for part<F> => F.load(part.name, draft) } catch _ { outside_bounds() }
}

pub fn to_reports<Report: Owned + record of ReportField>(take drafts: List<Draft>) -> List<Report> {
  proved require every draft in drafts { draft.is_within(layout<Report>) }
  claim result.map(report => to_draft(report)) == old drafts
  claim every reports: List<Report> {
    if reports.map(report => to_draft(report)) == old drafts { identical(result, reports) }
  }

  var reports = List<Report>()
  for i, draft in take drafts {
    invariant reports.map(report => to_draft(report)) == (old drafts)[..i]

    reports.push(to_report<Report>(draft))
  }

  reports
}

fn to_number<T: Ranged>(number: Int) -> T { T.from_int(number) else outside_bounds() }

fn outside_bounds() -> never {
  panic("a draft is checked against the layout before it's copied")
}

// ## The types that a field may have

pub trait ReportField: Owned reads, builds {
  else "A report is a `data` record of bounded integers, a List of Run, and a List of bounded integers. The record, its lists and its runs can't be distinct or refined types."

  shape() -> Shape
  number_limits() -> Limits
  store(self, name: Str, edit draft: Draft)
  load(name: Str, draft: Draft) -> Self
}

every other Ranged is ReportField {
  fn shape() -> Shape { :number }
  fn number_limits() -> Limits { Self.limits() }

  fn store(self, name: Str, edit draft: Draft) {
    match name {
      "first_sequence" => draft.first_sequence = @as_int()
      "start_tick" => draft.start_tick = @as_int()
      "span" => draft.span = @as_int()
      else => panic("the layout refuses any other number")
    }
  }

  fn load(name: Str, draft: Draft) -> Self {
    match name {
      "first_sequence" => to_number<Self>(draft.first_sequence)
      "start_tick" => to_number<Self>(draft.start_tick)
      "span" => to_number<Self>(draft.span)
      else => panic("the layout refuses any other number")
    }
  }
}

// A record has one list of each kind, so the type of its items says which it is.
List<T: ListItem> is ReportField {
  fn shape() -> Shape { T.list_shape() }
  fn number_limits() -> Limits { T.item_limits() }
  fn store(self, _name: Str, edit draft: Draft) { T.store_all(self, edit draft) }
  fn load(_name: Str, draft: Draft) -> Self { T.load_all(draft) }
}

pub trait ListItem: Plain {
  list_shape() -> Shape
  item_limits() -> Limits
  store_all(items: [Self], edit draft: Draft)
  load_all(draft: Draft) -> List<Self>
}

Run<Length: Ranged> is ListItem {
  fn list_shape() -> Shape { :runs }
  fn item_limits() -> Limits { Length.limits() }

  fn store_all(items: [Self], edit draft: Draft) {
    draft.runs = items.map(run => Run { is_received: run.is_received, length: run.length.as_int() })
  }

  fn load_all(draft: Draft) -> List<Self> {
    draft.runs.map(run => Run {
      is_received: run.is_received,
      length: to_number<Length>(run.length),
    })
  }
}

every other Ranged is ListItem {
  fn list_shape() -> Shape { :numbers }
  fn item_limits() -> Limits { Self.limits() }

  fn store_all(items: [Self], edit draft: Draft) {
    draft.deltas = items.map(delta => delta.as_int())
  }

  fn load_all(draft: Draft) -> List<Self> { draft.deltas.map(delta => to_number<Self>(delta)) }
}
