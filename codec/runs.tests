import ./samples { lost, received }

// Reads a picture in which # is a packet that arrived.
fn statuses_of(picture: Str) -> List<Bool> { picture.bytes.map(mark => mark == '#') }

test "packets with the same status share a run" {
  expect to_runs(statuses_of("###..#"), 9) == [received(3), lost(2), received(1)]
  expect to_runs([], 9) == []
}

test "a stretch that's longer than a run is split" {
  expect to_runs(statuses_of("......#######"), 3)
    == [lost(3), lost(3), received(3), received(3), received(1)]
}

test "runs give each packet its status" {
  expect from_runs([lost(1), received(2), received(1), lost(2)]) == statuses_of(".###..")
}
