// When a collection of either kind is due.
import shapes { ObjectHeap }
import ./helpers {
  Value, add_numbered, chain_with_names, object_of_width, object_with, read_inherited,
}

// Returns how many empty objects it takes to make a collection due.
fn objects_until_due(edit heap: ObjectHeap<Value>) -> Int {
  var made = 0
  while not heap.should_collect() {
    _ = heap.new_object()
    made += 1
  }

  made
}

// These are about the growth that makes a full collection due.

test "one object that gains and loses endless names never has much layout data" {
  var heap = ObjectHeap<Value>.new(1), collections = 0
  object = object_with(edit heap, ["id"])
  for n in 0..50_000 {
    heap.set(object, "invented {n}", :number(n))
    _ = heap.remove(object, "invented {n}")
    if heap.should_collect() {
      heap.collect([:object(object)])
      collections += 1
    }

    expect heap.stats().layout_bytes < 1 << 20
  }

  expect 1 <= collections <= 10 and heap.get(object, "id") == Value.text("id")
}

test "a heap that's all live is collected less and less often" {
  var heap = ObjectHeap<Value>.new(1), collections = 0
  object = heap.new_object()
  for n in 0..100_000 {
    heap.set(object, "{n}", :number(n))
    if heap.should_collect() {
      heap.collect([:object(object)])
      collections += 1
    }
  }

  expect 1 <= collections <= 4
}

test "dead objects make a collection due, even if they have no layout data" {
  var heap = ObjectHeap<Value>.new(1)
  for _ in 0..50_000 { _ = heap.new_object() }
  expect heap.should_collect()
  heap.collect([])
  expect not heap.should_collect()
}

test "a few wide objects make a collection due, even if they share a shape" {
  var heap = ObjectHeap<Value>.new(1)
  for _ in 0..100 { _ = object_of_width(edit heap, 1000) }
  expect heap.should_collect()
}

test "handles that only a collection will release make one due, even if they share a shape" {
  var heap = ObjectHeap<Value>.new(1)
  function = heap.new_object()
  for _ in 0..20_000 { heap.release(heap.hold_shape(function, owner: function)) }
  expect not heap.should_collect()
  for _ in 0..20_000 { _ = heap.hold_shape(function, owner: function) }
  expect heap.should_collect()
  heap.collect(each([], [Value.object(function)]))
  expect not heap.should_collect()
}

test "new inherited reads make a collection due, and repeated ones don't" {
  var heap = ObjectHeap<Value>.new(1)
  chain = chain_with_names(edit heap)
  for _ in 0..50 { read_inherited(edit heap, chain, "k", 40) }
  expect not heap.should_collect()
  read_inherited(edit heap, chain, "missing", 1000)
  expect heap.should_collect()
  heap.collect([:object(chain[39])])
  expect not heap.should_collect()
}

// These are about how long the next one waits.

test "a host with very many roots is asked to collect less often" {
  var heap = ObjectHeap<Value>.new(1)
  heap.collect(List.filled(200_000, Value.number(0)))
  for _ in 0..50_000 { _ = heap.new_object() }
  expect not heap.should_collect()
}

test "a large array isn't traced again for each megabyte of garbage" {
  var heap = ObjectHeap<Value>.new(1), collections = 0
  grid = heap.new_object()
  heap.set(grid, "cells", :array(List.filled(500_000, heap.new_object())))
  for _ in 0..500_000 {
    _ = heap.new_object()
    if heap.should_collect() {
      heap.collect([:object(grid)])
      collections += 1
    }
  }

  expect 1 <= collections <= 3
}

type Load = roots | handles | properties | array_in_root | array_in_property | dead_references

// Returns roots that give each collection this many things to visit.
fn roots_with_load(edit heap: ObjectHeap<Value>, load: Load, size: Size) -> List<Value> {
  object = heap.new_object()
  match load {
    :roots => return List.filled(size, Value.object(object))
    :handles => for _ in 0..size { _handle = heap.hold_shape(object) }
    :properties => add_numbered(edit heap, object, 0, size)
    :array_in_root => return [:array(List.filled(size, object))]
    :array_in_property => heap.set(object, "items", :array(List.filled(size, object)))
    :dead_references => {
      heap.collect([])
      return [:array(List.filled(size, object))]
    }
  }

  [:object(object)]
}

test "the wait for a collection is in proportion to what the last one visited, wherever that was" {
  size = each(100_000, 250_000)
  var heap = ObjectHeap<Value>.new(1)
  heap.collect(roots_with_load(edit heap, each(Load.all), size))
  expect size / 2 <= objects_until_due(edit heap) <= 4 * size
}

// The million references fill the tracer, so their value is traced twice.
test "each reference counts once toward the wait, and so does each link to a prototype" {
  var heap = ObjectHeap<Value>.new(1)
  prototype = heap.new_object()
  heirs = List.filled_by(100_000, _ => heap.new_object(prototype))
  heap.collect([:array(List.filled_by(1_000_000, n => heirs[n % heirs.size]))])
  heap.report_growth(17_000_000)
  expect not heap.should_collect()
  heap.report_growth(1_000_000)
  expect heap.should_collect()
}

// These are about the memory that a host reports, which the heap can't see for itself.

test "reported growth makes a collection due, and the collection forgets it" {
  var heap = ObjectHeap<Value>.new(1)
  stats = heap.stats()
  heap.report_growth(1_000_000)
  expect not heap.should_collect()
  heap.report_growth(100_000)
  expect heap.should_collect() and heap.stats() == stats
  heap.collect([])
  expect not heap.should_collect()
}

test "dead objects with large buffers don't pile up" {
  var heap = ObjectHeap<Value>.new(1)
  for _ in 0..100_000 {
    heap.set(heap.new_object(), "data", :buffer(50_000))
    heap.report_growth(50_000)
    expect heap.stats().objects <= 21
    if heap.should_collect() { heap.collect([]) }
  }
}

test "a large array of numbers isn't scanned again for each megabyte of garbage" {
  var heap = ObjectHeap<Value>.new(1), collections = 0
  for _ in 0..500_000 {
    _ = heap.new_object()
    if heap.should_collect() {
      heap.collect([:buffer(8_000_000)])
      collections += 1
    }
  }

  expect 1 <= collections <= 3
  heap.collect([])
  heap.report_growth(1_100_000)
  expect heap.should_collect()
}

type Place = root | property | replaced | removed | dead_object

// Puts a buffer of each size in its place, and returns the roots.
fn place_buffers(edit heap: ObjectHeap<Value>, buffers: [(Place, u32)]) -> List<Value> {
  object = heap.new_object()

  // The object is reached twice, and its buffers still count once.
  var roots = List.filled(2, Value.object(object))
  for n, (place, bytes) in buffers {
    buffer = Value.buffer(bytes)
    match place {
      :root => roots.push(buffer)
      :property => heap.set(object, "{n}", buffer)
      :replaced => for value in [buffer, :number(0)] { heap.set(object, "{n}", value) }
      :removed => {
        heap.set(object, "{n}", buffer)
        _ = heap.remove(object, "{n}")
      }
      :dead_object => heap.set(heap.new_object(), "{n}", buffer)
    }
  }

  roots
}

test "the wait follows what live values own now" (buffers: List<(Place, u32)>, forgotten: u32) {
  var heap = ObjectHeap<Value>.new(1)
  roots = place_buffers(edit heap, buffers)
  for _ in 0..each(1, 2) {
    heap.report_growth(forgotten)
    heap.collect(roots)
  }

  owned = buffers.filter(((place, _)) => place is :root | :property).sum(((_, size)) => Int(size))
  heap.report_growth(max(owned, 1 << 20) - 1)
  expect not heap.should_collect()

  // The heap's own data comes to less than this.
  heap.report_growth(1000 * (1 + buffers.size))
  expect heap.should_collect()
}

test "what a value owns counts however many references the collection follows" {
  var heap = ObjectHeap<Value>.new(1)
  root = heap.new_object()
  for n in 0..2000 { heap.set(root, "{n}", :object(heap.new_object())) }
  heap.set(root, "buffer", :buffer(50_000_000))

  // So many repeats have the object's values traced twice, and the buffer still counts once.
  repeats = each(0, 100_000)
  if repeats > 0 {
    heap.set(root, "repeats", :array(List.filled(repeats, root)))
  }

  heap.collect([:object(root)])
  heap.report_growth(40_000_000)
  expect not heap.should_collect()
  heap.report_growth(20_000_000)
  expect heap.should_collect()
}

test "a size that's reported from each of many properties puts off a collection by their sum" {
  var heap = ObjectHeap<Value>.new(1)
  root = heap.new_object()
  for n in 0..10_000 { heap.set(root, "{n}", :buffer(1_000_000)) }
  heap.collect([:object(root)])
  heap.report_growth(10_000_000_000)
  expect not heap.should_collect()
  heap.report_growth(2_000_000)
  expect heap.should_collect()
}

test "reports add up with each other and with the heap's own growth" (sizes: List<u16>) {
  var heap = ObjectHeap<Value>.new(1), unreported = ObjectHeap<Value>.new(1)

  // An empty object counts as 28 bytes.
  for size in sizes { heap.report_growth(28 * Int(size)) }
  expect objects_until_due(edit heap)
    == max(objects_until_due(edit unreported) - sizes.sum(size => Int(size)), 0)
}

test "sizes that add up to more than an Int can hold still count" {
  var heap = ObjectHeap<Value>.new(1)
  heap.collect(List.filled(2, Value.buffer(Int.max_value())))
  for _ in 0..2 { heap.report_growth(Int.max_value()) }
  expect not heap.should_collect()
  for _ in 0..2 { heap.report_growth(Int.max_value()) }
  expect heap.should_collect()
}

// The rest are about layout collections.

type Garbage = objects | reported_growth

test "layout collections don't put off a full one that other garbage calls for" {
  garbage = each(Garbage.all)
  waits = [false, true].map(collects_layout => {
    var heap = ObjectHeap<Value>.new(1), rounds = 0
    heap.collect([:buffer(2_000_000)])
    while not heap.should_collect() and rounds < 1000 {
      match garbage {
        :objects => for _ in 0..2000 { _ = heap.new_object() }
        :reported_growth => heap.report_growth(56_000)
      }

      if collects_layout { heap.collect_layout() }
      rounds += 1
    }

    rounds
  })

  expect waits == [36, 36]
}

test "what a layout collection frees no longer makes a full one due" {
  var heap = ObjectHeap<Value>.new(1)
  object = heap.new_object()
  name = "n".repeat(2_000_000)
  heap.set(object, name, :number(1))
  _ = heap.remove(object, name)
  expect heap.should_collect()
  heap.collect_layout()
  expect not heap.should_collect()
}

// Returns how much the layout data has to grow before a layout collection is due.
fn growth_until_due(edit heap: ObjectHeap<Value>) -> Int {
  object = heap.new_object()
  start = heap.stats().layout_bytes
  var count = 0
  while not heap.should_collect_layout() {
    name = "{count}".pad_start(1000)
    heap.set(object, name, :number(0))
    _ = heap.remove(object, name)
    count += 1
  }

  heap.stats().layout_bytes - start
}

type Kept = objects | values | handles | names

test "the wait for a layout collection is in proportion to what it has to keep" {
  var heap = ObjectHeap<Value>.new(1)
  count = each(0, 100_000, 300_000)
  object = object_of_width(edit heap, 10)
  handle = heap.hold_shape(object)
  match each(Kept.all) {
    :objects => for _ in 0..count { _ = heap.new_object() }
    :values => for _ in 0..count / 10 {
      _ = heap.new_object_with(handle, List.filled(10, Value.number(0)))
    }
    :handles => for _ in 0..count { _handle = heap.hold_shape(object) }
    :names => heap.set(object, "n".repeat(20 * count), :number(0))
  }

  heap.collect_layout()
  expect max(1 << 20, 16 * count) <= growth_until_due(edit heap) <= max(1_100_000, 40 * count)
}

test "neither reports nor what's no longer kept put off a layout collection" {
  var heap = ObjectHeap<Value>.new(1)
  for _ in 0..100_000 { _ = heap.new_object() }
  object = object_with(edit heap, ["n".repeat(2_000_000)])
  handles = List.filled_by(100_000, _ => heap.hold_shape(heap.new_object()))
  heap.collect_layout()
  heap.collect([:buffer(50_000_000)])
  for handle in take handles { heap.release(handle) }
  heap.report_growth(50_000_000)
  expect not heap.is_live(object) and 1 << 20 <= growth_until_due(edit heap) <= 1_100_000
}

test "a full collection starts the wait for both kinds again" {
  var heap = ObjectHeap<Value>.new(1)
  object = object_with(edit heap, ["a".repeat(2_000_000)])
  expect heap.should_collect() and heap.should_collect_layout()
  heap.collect([:object(object)])
  expect not heap.should_collect() and not heap.should_collect_layout()
  heap.set(object, "b".repeat(1_500_000), :number(0))
  expect not heap.should_collect() and not heap.should_collect_layout()
  heap.set(object, "c".repeat(1_500_000), :number(0))
  expect heap.should_collect() and heap.should_collect_layout()
}

test "what inherited reads remember makes a layout collection due" {
  var heap = ObjectHeap<Value>.new(1)
  class = object_of_width(edit heap, 1000)
  heirs = List.filled_by(30, _ => heap.new_object(prototype: heap.new_object(prototype: class)))
  heap.collect_layout()
  for heir in heirs[..10] { read_inherited(edit heap, [heir], "k", 1000) }
  expect not heap.should_collect_layout()
  for heir in heirs[10..] { read_inherited(edit heap, [heir], "k", 1000) }
  expect heap.should_collect_layout()
}

// The first object has made every name and shape, so only drafts can add to the layout data.
test "what's held for wide objects' changes makes a layout collection due" {
  var heap = ObjectHeap<Value>.new(1)
  _ = object_of_width(edit heap, 1100)
  heap.collect_layout()
  loses_one = each(false, true)
  for _ in 0..100 {
    object = object_of_width(edit heap, 40)
    if loses_one { _ = heap.remove(object, "k0") }
    add_numbered(edit heap, object, 40, 1100)
  }

  expect heap.should_collect_layout() == loses_one
}
