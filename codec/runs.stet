// Turns each packet's status into runs, and back. A status is true if the packet arrived.

import ./draft { Run, arrivals_in, packets_in }

// The status of each packet that the runs cover.
pub spec fn statuses_in(runs: [Run<Int>]) -> List<Bool> {
  runs.flat_map(run => repeated(run.is_received, run.length))
}

spec fn repeated(status: Bool, count: Int) -> List<Bool> {
  decreases count
  claim result.size == max(count, 0) and every item in result { item == status }

  if count <= 0 { [] } else { repeated(status, count - 1) + [status] }
}

// Whether a stretch of packets with one status is only split where a run is full.
pub spec fn are_longest(runs: [Run<Int>], longest: Int) -> Bool {
  every i in 1..runs.size {
    runs[i - 1].is_received != runs[i].is_received or runs[i - 1].length == longest
  }
}

// How many packets the last run has, if a stretch is only split where a run is full.
pub spec fn last_run_length(statuses: [Bool], longest: Int) -> Int {
  claim result >= min(statuses.size, 1)

  if statuses.size <= 1 { return statuses.size }
  earlier = statuses[..statuses.size - 1]
  length = last_run_length(earlier, longest)
  if earlier[earlier.size - 1] == statuses[earlier.size] and length < longest {
    length + 1
  } else {
    1
  }
}

// How many such runs these packets take.
pub spec fn runs_needed(statuses: [Bool], longest: Int) -> Int {
  claim 0 <= result <= statuses.size

  if statuses.is_empty() { return 0 }
  count = runs_needed(statuses[..statuses.size - 1], longest)
  if last_run_length(statuses, longest) == 1 { count + 1 } else { count }
}

pub fn to_runs(statuses: [Bool], longest: Int) -> List<Run<Int>> {
  require longest >= 1
  claim statuses_in(result) == statuses
  claim every run in result { 1 <= run.length <= longest }
  claim are_longest(result, longest)

  var runs = List<Run<Int>>(), start = 0
  while start < statuses.size {
    decreases statuses.size - start

    // The runs so far cover the packets before `start`, and the last of them couldn't be longer.
    invariant 0 <= start <= statuses.size and statuses_in(runs) == statuses[..start]
    invariant if runs.last() is some(last) and start < statuses.size {
      last.is_received != statuses[start] or last.length == longest
    }

    run = first_run(statuses[start..], longest)
    runs.push(run)
    start += run.length
  }

  runs
}

fn first_run(statuses: [Bool], longest: Int) -> Run<Int> {
  require statuses.size >= 1, longest >= 1
  claim 1 <= result.length <= min(statuses.size, longest)
  claim statuses[..result.length] == repeated(result.is_received, result.length)
  claim result.length == min(statuses.size, longest)
    or statuses[result.length] != result.is_received

  is_received = statuses[0]
  reach = statuses.first_items(longest)
  Run { is_received, length: reach.find(not is_received) else reach.size }
}

pub fn from_runs(runs: [Run<Int>]) -> List<Bool> {
  proved require every run in runs { run.length >= 1 }
  claim result == statuses_in(runs)

  var statuses = List<Bool>()
  for run in runs { statuses.grow_by(run.length, run.is_received) }

  statuses
}

pub proof fn statuses_add_up(runs: [Run<Int>]) {
  require every run in runs { run.length >= 1 }
  claim statuses_in(runs).size == packets_in(runs)
  claim statuses_in(runs).count_of(true) == arrivals_in(runs)
}

// Counting a packet at a time finds as many runs as `to_runs` makes.
pub proof fn runs_are_counted(runs: [Run<Int>], longest: Int) {
  require are_longest(runs, longest), every run in runs { 1 <= run.length <= longest }
  claim runs_needed(statuses_in(runs), longest) == runs.size
  claim if runs.last() is some(last) {
    last_run_length(statuses_in(runs), longest) == last.length
      and statuses_in(runs).last() == last.is_received
  }

  if runs.last() is some(last) {
    earlier = runs[..runs.size - 1]
    runs_are_counted(earlier, longest)
    run_counts_once(statuses_in(earlier), last.is_received, last.length, longest)
  }
}

proof fn run_counts_once(before: [Bool], status: Bool, length: Int, longest: Int) {
  require 1 <= length <= longest
  require before.last() != status or last_run_length(before, longest) == longest
  decreases length
  claim last_run_length(before + repeated(status, length), longest) == length
  claim runs_needed(before + repeated(status, length), longest) == runs_needed(before, longest) + 1

  if length > 1 { run_counts_once(before, status, length - 1, longest) }
}
