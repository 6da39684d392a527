// A host can report the memory that its values own, which the heap can't see for itself.
import shapes { ObjectHeap }
import ./values { Value }

test "reported growth makes a collection due, and the collection forgets it" {
  var heap = ObjectHeap<Value>.new(1)
  stats = heap.stats()
  heap.report_growth(1_000_000)
  expect not heap.should_collect()
  heap.report_growth(100_000)
  expect heap.should_collect() and heap.stats() == stats
  heap.collect([])
  expect not heap.should_collect()
}

test "dead objects with large buffers don't pile up" {
  var heap = ObjectHeap<Value>.new(1)
  for _ in 0..100_000 {
    heap.set(heap.new_object(), "data", :buffer(50_000))
    heap.report_growth(50_000)
    expect heap.stats().objects <= 21
    if heap.should_collect() { heap.collect([]) }
  }
}

test "a large array of numbers isn't scanned again for each megabyte of garbage" {
  var heap = ObjectHeap<Value>.new(1), collections = 0
  for _ in 0..500_000 {
    _ = heap.new_object()
    if heap.should_collect() {
      heap.collect([:buffer(8_000_000)])
      collections += 1
    }
  }

  expect 1 <= collections <= 3
  heap.collect([])
  heap.report_growth(1_100_000)
  expect heap.should_collect()
}

type Place = root | property | replaced | removed | dead_object

// Puts a buffer of each size in its place, and returns the roots.
fn place_buffers(edit heap: ObjectHeap<Value>, buffers: [(Place, u32)]) -> List<Value> {
  object = heap.new_object()

  // The object is reached twice, and its buffers still count once.
  var roots = List.filled(2, Value.object(object))
  for n, (place, bytes) in buffers {
    buffer = Value.buffer(bytes)
    match place {
      :root => roots.push(buffer)
      :property => heap.set(object, "{n}", buffer)
      :replaced => for value in [buffer, :number(0)] { heap.set(object, "{n}", value) }
      :removed => {
        heap.set(object, "{n}", buffer)
        _ = heap.remove(object, "{n}")
      }
      :dead_object => heap.set(heap.new_object(), "{n}", buffer)
    }
  }

  roots
}

test "the wait follows what live values own now" (buffers: List<(Place, u32)>, forgotten: u32) {
  var heap = ObjectHeap<Value>.new(1)
  roots = place_buffers(edit heap, buffers)
  for _ in 0..each(1, 2) {
    heap.report_growth(forgotten)
    heap.collect(roots)
  }

  owned = buffers.filter(((place, _)) => place is :root | :property).sum(((_, size)) => Int(size))
  heap.report_growth(max(owned, 1 << 20) - 1)
  expect not heap.should_collect()

  // The heap's own data comes to less than this.
  heap.report_growth(1000 * (1 + buffers.size))
  expect heap.should_collect()
}

test "what a value owns counts however many references the collection follows" {
  var heap = ObjectHeap<Value>.new(1)
  root = heap.new_object()
  for n in 0..2000 { heap.set(root, "{n}", :object(heap.new_object())) }
  heap.set(root, "buffer", :buffer(50_000_000))

  // So many repeats have the object's values traced twice, and the buffer still counts once.
  repeats = each(0, 100_000)
  if repeats > 0 {
    heap.set(root, "repeats", :array(List.filled(repeats, root)))
  }

  heap.collect([:object(root)])
  heap.report_growth(40_000_000)
  expect not heap.should_collect()
  heap.report_growth(20_000_000)
  expect heap.should_collect()
}

test "a size that's reported from each of many properties puts off a collection by their sum" {
  var heap = ObjectHeap<Value>.new(1)
  root = heap.new_object()
  for n in 0..10_000 { heap.set(root, "{n}", :buffer(1_000_000)) }
  heap.collect([:object(root)])
  heap.report_growth(10_000_000_000)
  expect not heap.should_collect()
  heap.report_growth(2_000_000)
  expect heap.should_collect()
}

// Returns how many empty objects it takes to make a collection due.
fn objects_until_due(edit heap: ObjectHeap<Value>) -> Int {
  var made = 0
  while not heap.should_collect() {
    _ = heap.new_object()
    made += 1
  }

  made
}

test "reports add up with each other and with the heap's own growth" (sizes: List<u16>) {
  var heap = ObjectHeap<Value>.new(1), unreported = ObjectHeap<Value>.new(1)

  // An empty object counts as 28 bytes.
  for size in sizes { heap.report_growth(28 * Int(size)) }
  expect objects_until_due(edit heap)
    == max(objects_until_due(edit unreported) - sizes.sum(size => Int(size)), 0)
}

test "sizes that add up to more than an Int can hold still count" {
  var heap = ObjectHeap<Value>.new(1)
  heap.collect(List.filled(2, Value.buffer(Int.max_value())))
  for _ in 0..2 { heap.report_growth(Int.max_value()) }
  expect not heap.should_collect()
  for _ in 0..2 { heap.report_growth(Int.max_value()) }
  expect heap.should_collect()
}
