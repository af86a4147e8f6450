type Offset = Int where 0 <= it <= 24

fn runs_of(flags: [Bool]) -> List<Range> {
  var runs = List<Range>(), start = 0
  for run in flags.chunks_by(flag => flag) {
    if run[0] { runs.push(Range { start, end: start + run.size }) }
    start += run.size
  }

  runs
}

test "agrees with a flag for each byte" (size: Offset, arrivals: List<(Offset, Offset)>) {
  var missing = Missing(size), is_missing = List.filled(size, true)
  expect missing.ranges() == runs_of(is_missing)
  for (a, b) in arrivals {
    (start, end) = (min(a, b), max(a, b))
    is_new = List.filled_by(size, i => is_missing[i] and start <= i < end)
    is_missing = List.filled_by(size, i => is_missing[i] and not is_new[i])

    expect missing.fill(Range { start, end }) == runs_of(is_new)
    expect missing.ranges() == runs_of(is_missing)
    expect missing.is_empty() == not is_missing.has(true)
  }
}
