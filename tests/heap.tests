import shapes { ObjectHeap, Stats }
import ./values { Value, object_with }

test "a property keeps its place when it's replaced, and goes last when it's added again" {
  var heap = ObjectHeap<Value>.new(1)
  object = object_with(edit heap, ["x", "", "é"])
  heap.set(object, "x", :number(1))
  expect heap.names(object) == ["x", "", "é"] and heap.get(object, "x") == Value.number(1)
  expect heap.remove(object, "x") == Value.number(1) and heap.remove(object, "x") is none
  expect heap.get(object, "x") is none and heap.get(object, "never used") is none
  heap.set(object, "x", :number(2))
  expect heap.names(object) == ["", "é", "x"] and heap.get(object, "é") == Value.text("é")
}

test "when a descendant dies, its ancestor gets the list back without the dead names" {
  var heap = ObjectHeap<Value>.new(1)
  point = object_with(edit heap, ["x", "y"])
  _ = object_with(edit heap, ["x", "y", "z", "w"])
  expect heap.stats() is Stats { objects: 2, shapes: 5, lists: 1, list_entries: 4, names: 4, .. }

  heap.collect([:object(point)])
  expect heap.stats() is Stats { objects: 1, shapes: 3, lists: 1, list_entries: 2, names: 2, .. }

  heap.set(point, "color", :text("red"))
  expect heap.stats() is Stats { lists: 1, list_entries: 3, .. }
  expect heap.names(point) == ["x", "y", "color"] and heap.get(point, "z") is none
}

test "a shape that no object has survives for its descendant" {
  var heap = ObjectHeap<Value>.new(1)
  long = object_with(edit heap, ["x", "y", "z"])
  heap.collect([:object(long)])
  expect heap.same_shape(object_with(edit heap, ["x", "y", "z"]), long)
  expect heap.stats().shapes == 4
}

test "invented names leave nothing behind, even when the last of them survives" {
  var heap = ObjectHeap<Value>.new(1), fresh = ObjectHeap<Value>.new(1)
  for n in 0..5000 { _ = object_with(edit heap, ["id", "invented {n}"]) }
  heap.collect([:object(object_with(edit heap, ["id", "last"]))])
  fresh.collect([:object(object_with(edit fresh, ["id", "last"]))])
  expect heap.stats() == fresh.stats() and heap.stats().layout_bytes < 300
}

test "a very long chain of objects is traced to its end" {
  var heap = ObjectHeap<Value>.new(1)
  last = object_with(edit heap, ["end"])
  var first = last
  for _ in 0..100_000 {
    link = heap.new_object()
    heap.set(link, "next", :object(first))
    first = link
  }

  heap.collect([:object(first)])
  expect heap.stats().objects == 100_001 and heap.get(last, "end") == Value.text("end")
}
