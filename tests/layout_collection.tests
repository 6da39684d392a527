// A layout collection frees layout data with no roots, and drops no object.
import shapes { Object, ObjectHeap, Stats, Traced, Tracer }
import ./values { Value, object_with, set_numbers }

test "a layout collection drops what an object has lost, and hands its list back" {
  var heap = ObjectHeap<Value>.new(1)
  a = heap.new_object()
  set_numbers(edit heap, a, [("x", 1), ("y", 2), ("z", 3)])
  for name in ["z", "y"] { _ = heap.remove(a, name) }
  heap.collect_layout()
  expect heap.stats() is Stats { objects: 1, shapes: 2, lists: 1, list_entries: 1, names: 1, .. }
  expect heap.get(a, "x") == Value.number(1)

  heap.set(a, "w", :number(4))
  expect heap.stats() is Stats { shapes: 3, lists: 1, list_entries: 2, .. }
}

test "a layout collection keeps an object that nothing refers to, and revives none" {
  var heap = ObjectHeap<Value>.new(1)
  b = heap.new_object()
  set_numbers(edit heap, b, [("p", 1), ("q", 2)])
  heap.collect_layout()
  expect heap.is_live(b)
  expect heap.get(b, "p") == Value.number(1) and heap.get(b, "q") == Value.number(2)
  expect heap.stats() is Stats { objects: 1, shapes: 3, lists: 1, list_entries: 2, names: 2, .. }

  heap.collect([])
  emptied = heap.stats()
  expect emptied is Stats { objects: 0, shapes: 1, lists: 1, list_entries: 0, names: 0, .. }

  heap.collect_layout()
  expect heap.stats() == emptied and not heap.is_live(b)
}

test "a held shape survives layout collections until it's released" {
  var heap = ObjectHeap<Value>.new(1)
  c = object_with(edit heap, ["a", "b"])
  handle = heap.hold_shape(c)
  _ = heap.remove(c, "a")
  heap.collect_layout()
  expect heap.stats() is Stats { shapes: 4, lists: 2, list_entries: 3, names: 2, .. }
  expect heap.shape_names(handle) == ["a", "b"]

  heap.release(handle)
  heap.collect_layout()
  expect heap.stats() is Stats { shapes: 2, lists: 1, list_entries: 1, names: 1, .. }
}

test "a layout collection gives a wide object that has lost a property its real shape" {
  var heap = ObjectHeap<Value>.new(1)
  d = heap.new_object()
  for n in 0..100 { heap.set(d, "k{n}", :number(n)) }
  _ = heap.remove(d, "k0")
  heap.collect_layout()
  expect heap.stats() is Stats { shapes: 100, lists: 1, list_entries: 99, names: 99, .. }
  expect heap.names(d) == List.filled_by(99, n => "k{n + 1}")
  for n in 1..100 { expect heap.get(d, "k{n}") == Value.number(n) }

  twin = heap.new_object()
  for n in 1..100 { heap.set(twin, "k{n}", :number(n)) }
  expect heap.same_shape(d, twin)
  heap.collect_layout()
  expect heap.stats() is Stats { shapes: 100, lists: 1, list_entries: 99, names: 99, .. }
}

data Untraceable { target: Object }

Untraceable is Traced {
  fn trace(self, edit _tracer: Tracer) { panic("this value mustn't be traced") }
}

test "a layout collection never traces a value" {
  var heap = ObjectHeap<Untraceable>.new(1)
  objects = List.filled_by(1000, _ => heap.new_object())
  for n, object in objects {
    heap.set(object, "own{n}", Untraceable { target: objects[0] })
  }

  heap.collect_layout()
  expect heap.stats()
    is Stats { objects: 1000, shapes: 1001, lists: 1000, list_entries: 1000, names: 1000, .. }
}

type Garbage = objects | reported_growth

test "layout collections don't put off a full one that other garbage calls for" {
  garbage = each(Garbage.all)
  waits = [false, true].map(collects_layout => {
    var heap = ObjectHeap<Value>.new(1), rounds = 0
    heap.collect([:buffer(2_000_000)])
    while not heap.should_collect() and rounds < 1000 {
      match garbage {
        :objects => for _ in 0..2000 { _ = heap.new_object() }
        :reported_growth => heap.report_growth(56_000)
      }

      if collects_layout { heap.collect_layout() }
      rounds += 1
    }

    rounds
  })

  expect waits == [36, 36]
}

test "what a layout collection frees no longer makes a full one due" {
  var heap = ObjectHeap<Value>.new(1)
  object = heap.new_object()
  name = "n".repeat(2_000_000)
  heap.set(object, name, :number(1))
  _ = heap.remove(object, name)
  expect heap.should_collect()
  heap.collect_layout()
  expect not heap.should_collect()
}

// Returns how much the layout data has to grow before a layout collection is due.
fn growth_until_due(edit heap: ObjectHeap<Value>) -> Int {
  object = heap.new_object()
  start = heap.stats().layout_bytes
  var count = 0
  while not heap.should_collect_layout() {
    name = "{count}".pad_start(1000)
    heap.set(object, name, :number(0))
    _ = heap.remove(object, name)
    count += 1
  }

  heap.stats().layout_bytes - start
}

type Kept = objects | values | handles | names

test "the wait for a layout collection is in proportion to what it has to keep" {
  var heap = ObjectHeap<Value>.new(1)
  count = each(0, 100_000, 300_000)
  object = object_with(edit heap, List.filled_by(10, n => "{n}").map(name => name[..]))
  handle = heap.hold_shape(object)
  match each(Kept.all) {
    :objects => for _ in 0..count { _ = heap.new_object() }
    :values => for _ in 0..count / 10 {
      _ = heap.new_object_with(handle, List.filled(10, Value.number(0)))
    }
    :handles => for _ in 0..count { _handle = heap.hold_shape(object) }
    :names => heap.set(object, "n".repeat(20 * count), :number(0))
  }

  heap.collect_layout()
  expect max(1 << 20, 16 * count) <= growth_until_due(edit heap) <= max(1_100_000, 40 * count)
}

test "neither reports nor what's no longer kept put off a layout collection" {
  var heap = ObjectHeap<Value>.new(1)
  for _ in 0..100_000 { _ = heap.new_object() }
  object = object_with(edit heap, ["n".repeat(2_000_000)])
  handles = List.filled_by(100_000, _ => heap.hold_shape(heap.new_object()))
  heap.collect_layout()
  heap.collect([:buffer(50_000_000)])
  for handle in take handles { heap.release(handle) }
  heap.report_growth(50_000_000)
  expect not heap.is_live(object) and 1 << 20 <= growth_until_due(edit heap) <= 1_100_000
}
