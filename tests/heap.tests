import shapes { ObjectHeap, Stats }
import ./values { Value, object_with }

test "a property keeps its place when it's replaced, and goes last when it's added again" {
  var heap = ObjectHeap<Value>.new(1)
  object = object_with(edit heap, ["x", "", "é"])
  heap.set(object, "x", :number(1))
  expect heap.names(object) == ["x", "", "é"] and heap.get(object, "x") == Value.number(1)
  expect heap.remove(object, "x") == Value.number(1) and heap.remove(object, "x") is none
  expect heap.get(object, "x") is none and heap.get(object, "never used") is none
  heap.set(object, "x", :number(2))
  expect heap.names(object) == ["", "é", "x"] and heap.get(object, "é") == Value.text("é")
}

test "when a descendant dies, its ancestor gets the list back without the dead names" {
  var heap = ObjectHeap<Value>.new(1)
  point = object_with(edit heap, ["x", "y"])
  _ = object_with(edit heap, ["x", "y", "z", "w"])
  expect heap.stats() is Stats { objects: 2, shapes: 5, lists: 1, list_entries: 4, names: 4, .. }

  heap.collect([:object(point)])
  expect heap.stats() is Stats { objects: 1, shapes: 3, lists: 1, list_entries: 2, names: 2, .. }

  heap.set(point, "color", :text("red"))
  expect heap.stats() is Stats { lists: 1, list_entries: 3, .. }
  expect heap.names(point) == ["x", "y", "color"] and heap.get(point, "z") is none
}

test "a shape that no object has survives for its descendant" {
  var heap = ObjectHeap<Value>.new(1)
  long = object_with(edit heap, ["x", "y", "z"])
  heap.collect([:object(long)])
  expect heap.same_shape(object_with(edit heap, ["x", "y", "z"]), long)
  expect heap.stats().shapes == 4
}

test "invented names leave nothing behind, even when the last of them survives" {
  var heap = ObjectHeap<Value>.new(1), fresh = ObjectHeap<Value>.new(1)
  for n in 0..5000 { _ = object_with(edit heap, ["id", "invented {n}"]) }
  heap.collect([:object(object_with(edit heap, ["id", "last"]))])
  fresh.collect([:object(object_with(edit fresh, ["id", "last"]))])
  expect heap.stats() == fresh.stats() and heap.stats().layout_bytes < 300
}

// The model's objects have at most 60 properties, and finding one by name isn't proved.
test "wide objects find each property, and no other, after their lists are trimmed" (seed: u64) {
  var heap = ObjectHeap<Value>.new(seed)
  names = List.filled_by(400, n => "p{n}")
  _ = object_with(edit heap, names.reversed().map(name => name[..]))
  widths = [9, 100, 300, 400]
  objects = widths.map(width => object_with(edit heap, names[..width].map(name => name[..])))
  heap.collect(objects[..3].map(object => Value.object(object)))
  expect heap.stats() is Stats { shapes: 301, lists: 1, list_entries: 300, names: 300, .. }
  for at, object in objects[..3] {
    for slot, name in names {
      expect heap.get(object, name) == if slot < widths[at] { some(Value.text(name)) } else { none }
    }
  }
}

test "a branch from a wide shape finds each of its properties, and none from the other branch" {
  var heap = ObjectHeap<Value>.new(1)
  trunk = List.filled_by(300, n => "p{n}")
  _ = object_with(edit heap, trunk.map(name => name[..]))

  // The first new name copies the list, and a hundred move it to a larger block.
  names = trunk[..each(7, 8, 9, 100, 299)] + List.filled_by(each(1, 2, 100), n => "new{n}")
  branch = object_with(edit heap, names.map(name => name[..]))
  for name in trunk + names {
    expect heap.get(branch, name) == if names.has(name) { some(Value.text(name)) } else { none }
  }
}

test "among thousands of shapes, the same names still lead to the same one" {
  var heap = ObjectHeap<Value>.new(1)
  objects = List.filled_by(5000, n => object_with(edit heap, ["a{n % 50}", "b{n}"]))
  if each(false, true) { heap.collect(objects.map(object => Value.object(object))) }
  for n, object in objects {
    expect heap.same_shape(object, object_with(edit heap, ["a{n % 50}", "b{n}"]))
  }

  expect heap.stats() is Stats { shapes: 5051, names: 5050, .. }
}

test "a very long chain of objects is traced to its end" {
  var heap = ObjectHeap<Value>.new(1)
  last = object_with(edit heap, ["end"])
  var first = last
  for _ in 0..100_000 {
    link = heap.new_object()
    heap.set(link, "next", :object(first))
    first = link
  }

  heap.collect([:object(first)])
  expect heap.stats().objects == 100_001 and heap.get(last, "end") == Value.text("end")
}

test "a shape survives until its last handle is released" {
  var heap = ObjectHeap<Value>.new(1)
  _ = object_with(edit heap, ["dead"])
  point = object_with(edit heap, ["x", "y"])
  first = heap.hold_shape(point)
  second = heap.hold_shape(point)
  heap.set(point, "z", :number(0))
  heap.release(first)
  heap.collect([])
  expect heap.stats() is Stats { objects: 0, shapes: 3, list_entries: 2, .. }

  made = heap.new_object_with(second, [:number(3), :number(4)])
  expect heap.names(made) == ["x", "y"] and heap.get(made, "y") == Value.number(4)
  heap.release(second)
  heap.collect([])
  expect heap.stats() == ObjectHeap<Value>.new(1).stats()
}

test "one object that gains and loses endless names never has much layout data" {
  var heap = ObjectHeap<Value>.new(1), collections = 0
  object = object_with(edit heap, ["id"])
  for n in 0..50_000 {
    heap.set(object, "invented {n}", :number(n))
    _ = heap.remove(object, "invented {n}")
    if heap.should_collect() {
      heap.collect([:object(object)])
      collections += 1
    }

    expect heap.stats().layout_bytes < 1 << 20
  }

  expect 1 <= collections <= 10 and heap.get(object, "id") == Value.text("id")
}

test "a heap that's all live is collected less and less often" {
  var heap = ObjectHeap<Value>.new(1), collections = 0
  object = heap.new_object()
  for n in 0..100_000 {
    heap.set(object, "{n}", :number(n))
    if heap.should_collect() {
      heap.collect([:object(object)])
      collections += 1
    }
  }

  expect 1 <= collections <= 4
}

test "dead objects make a collection due, even if they have no layout data" {
  var heap = ObjectHeap<Value>.new(1)
  for _ in 0..50_000 { _ = heap.new_object() }
  expect heap.should_collect()
  heap.collect([])
  expect not heap.should_collect()
}

test "a few wide objects make a collection due, even if they share a shape" {
  var heap = ObjectHeap<Value>.new(1)
  names = List.filled_by(1000, n => "p{n}")
  for _ in 0..100 { _ = object_with(edit heap, names.map(name => name[..])) }
  expect heap.should_collect()
}

test "a host with very many roots is asked to collect less often" {
  var heap = ObjectHeap<Value>.new(1)
  heap.collect(List.filled(200_000, Value.number(0)))
  for _ in 0..50_000 { _ = heap.new_object() }
  expect not heap.should_collect()
}

test "a large array isn't traced again for each megabyte of garbage" {
  var heap = ObjectHeap<Value>.new(1), collections = 0
  grid = heap.new_object()
  heap.set(grid, "cells", :array(List.filled(500_000, heap.new_object())))
  for _ in 0..500_000 {
    _ = heap.new_object()
    if heap.should_collect() {
      heap.collect([:object(grid)])
      collections += 1
    }
  }

  expect 1 <= collections <= 3
}

type Load = roots | handles | properties | array_in_root | array_in_property | dead_references

// Returns roots that give each collection this many things to visit.
fn roots_with_load(edit heap: ObjectHeap<Value>, load: Load, size: Size) -> List<Value> {
  object = heap.new_object()
  match load {
    :roots => return List.filled(size, Value.object(object))
    :handles => for _ in 0..size { _handle = heap.hold_shape(object) }
    :properties => for n in 0..size { heap.set(object, "{n}", :number(n)) }
    :array_in_root => return [:array(List.filled(size, object))]
    :array_in_property => heap.set(object, "items", :array(List.filled(size, object)))
    :dead_references => {
      heap.collect([])
      return [:array(List.filled(size, object))]
    }
  }

  [:object(object)]
}

test "the wait for a collection is in proportion to what the last one visited, wherever that was" {
  size = each(100_000, 250_000)
  var heap = ObjectHeap<Value>.new(1), made = 0
  heap.collect(roots_with_load(edit heap, each(Load.all), size))
  while not heap.should_collect() {
    _ = heap.new_object()
    made += 1
  }

  expect size / 2 <= made <= 4 * size
}
