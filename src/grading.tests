// This stage trips at 49 Hz, and should shed 5% to 10%.
const first = Stage { stage: 1, threshold_mhz: 49_000, min_bp: 500, max_bp: 1_000 }

fn trace_of(points: [(Offset, Millihertz)]) -> List<Sample> {
  points.map(((at_ms, frequency_mhz)) => Sample { at_ms, frequency_mhz })
}

// It touches 49 Hz at 200 ms, recovers, and then falls below it.
fn dip() -> List<Sample> {
  trace_of([(0, 50_000), (100, 49_001), (200, 49_000), (300, 49_500), (400, 48_800)])
}

fn tripped(at_ms: Offset, shed_kw: Kilowatts, trace: [Sample] = dip()) -> Grade {
  trips: List<Trip> = [Trip { stage: 2, at_ms: 0, shed_kw: 7 }, Trip { stage: 1, at_ms, shed_kw }]
  grade(first, Recording { served_kw: 1_000_000, trace, trips })
}

fn untripped(stage: Stage, trace: [Sample]) -> Grade {
  grade(stage, Recording { served_kw: 1_000_000, trace, trips: [] })
}

test "both ends of the band pass, and a kilowatt beyond either fails" {
  expect tripped(250, 49_999) is Grade { verdict: :failed, share_bp: 499, .. }
  expect tripped(250, 50_000) is Grade { verdict: :passed, share_bp: 500, .. }
  expect tripped(250, 99_999) is Grade { verdict: :passed, share_bp: 999, .. }
  expect tripped(250, 100_000) is Grade { verdict: :passed, share_bp: 1_000, .. }
  expect tripped(250, 100_001) is Grade { verdict: :failed, share_bp: 1_001, .. }
}

test "a trip before the threshold is flagged, whatever it shed" {
  shed_kw = each(0, 70_000, 500_000)
  expect tripped(199, shed_kw).flagged
  expect not tripped(200, shed_kw).flagged
  expect not tripped(350, shed_kw).flagged  // Frequency has recovered, but it did get there.
  expect tripped(199, shed_kw).verdict == tripped(200, shed_kw).verdict
}

test "a trip is flagged if frequency never reached the threshold" {
  expect tripped(250, 70_000, trace_of([(0, 50_000), (900, 49_001)])).flagged
  expect tripped(250, 70_000, []).flagged
}

test "a stage that didn't trip fails only if its threshold was reached" {
  expect untripped(first, dip()) is Grade { verdict: :failed, shed_kw: 0, flagged: false, .. }
  expect untripped(Stage { ..first, min_bp: 0 }, dip()).verdict == :failed
  expect untripped(Stage { ..first, threshold_mhz: 48_799 }, dip()).verdict == :not_required
}

test "the largest loads don't overflow" {
  most = 10_000_000_000
  trips: List<Trip> = [Trip { stage: 1, at_ms: 200, shed_kw: most }]
  whole = Stage { ..first, min_bp: 10_000, max_bp: 10_000 }
  expect grade(whole, Recording { served_kw: most, trace: dip(), trips }).verdict == :passed
}

test "the order of the samples doesn't matter" (stage: Stage, recording: Recording) {
  backward = Recording { ..recording, trace: recording.trace.reversed() }
  expect grade(stage, backward) == grade(stage, recording)
}

expect tripped(250, 70_000, dip().reversed()).reached_at_ms == some(200)
