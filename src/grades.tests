type SampleCount = Int where 1 <= it <= 20

fn events_of(sizes: [SampleCount]) -> List<EventSize> {
  List.filled_by(sizes.size, id => EventSize { id, samples: sizes[id] })
}

test "batches have each event once, and stay within their limits" (sizes: List<SampleCount>) {
  events = events_of(sizes)
  batches = in_batches(events, 20)
  expect batches.flat_map(batch => batch) == events
  for batch in batches {
    expect 1 <= batch.size <= max_batch_events and batch.sum(event => event.samples) <= 20
  }
}

fn batch_sizes(sizes: [SampleCount]) -> List<Int> {
  in_batches(events_of(sizes), 20).map(batch => batch.size)
}

test "a batch is filled up to either limit" {
  expect batch_sizes([20, 1, 19, 10, 11]) == [1, 2, 1, 1]
  expect batch_sizes(List.filled(35, SampleCount(1))) == [16, 16, 3]
}
