// A host can report the memory that its values own, which the heap can't see for itself.
import shapes { ObjectHeap }
import sim
import tasks
import ./values { Value }

test "reported growth makes a collection due, and the collection forgets it" {
  var heap = ObjectHeap<Value>.new(1)
  stats = heap.stats()
  heap.report_growth(1_000_000)
  expect not heap.should_collect()
  heap.report_growth(100_000)
  expect heap.should_collect() and heap.stats() == stats
  heap.collect([])
  expect not heap.should_collect()
}

test "a negative size is refused" {
  sim.allow_panics(1)
  bytes = each(-1, Int.min_value())
  is_traced = each(false, true)
  expect tasks.isolated(() => {
    var heap = ObjectHeap<Value>.new(1)
    if is_traced { heap.collect([:buffer(bytes)]) } else { heap.report_growth(bytes) }
  }) fails tasks.StopReport { reason: :panic, .. }
}

test "dead objects with large buffers don't pile up" {
  var heap = ObjectHeap<Value>.new(1)
  for _ in 0..100_000 {
    heap.set(heap.new_object(), "data", :buffer(50_000))
    heap.report_growth(50_000)
    expect heap.stats().objects <= 21
    if heap.should_collect() { heap.collect([]) }
  }
}

test "a large array of numbers isn't scanned again for each megabyte of garbage" {
  var heap = ObjectHeap<Value>.new(1), collections = 0
  for _ in 0..500_000 {
    _ = heap.new_object()
    if heap.should_collect() {
      heap.collect([:buffer(8_000_000)])
      collections += 1
    }
  }

  expect 1 <= collections <= 3
  heap.collect([])
  heap.report_growth(1_100_000)
  expect heap.should_collect()
}
