import shapes { ObjectHeap, Stats }
import ./helpers { Value, object_of_width, object_with }

test "a property keeps its place when it's replaced, and goes last when it's added again" {
  var heap = ObjectHeap<Value>.new(1)
  object = object_with(edit heap, ["x", "", "é"])
  heap.set(object, "x", :number(1))
  expect heap.names(object) == ["x", "", "é"] and heap.get(object, "x") == Value.number(1)
  expect heap.remove(object, "x") == Value.number(1) and heap.remove(object, "x") is none
  expect heap.get(object, "x") is none and heap.get(object, "never used") is none
  heap.set(object, "x", :number(2))
  expect heap.names(object) == ["", "é", "x"] and heap.get(object, "é") == Value.text("é")
}

test "when a descendant dies, its ancestor gets the list back without the dead names" {
  var heap = ObjectHeap<Value>.new(1)
  point = object_with(edit heap, ["x", "y"])
  _ = object_with(edit heap, ["x", "y", "z", "w"])
  expect heap.stats() is Stats { objects: 2, shapes: 5, lists: 1, list_entries: 4, names: 4, .. }

  heap.collect([:object(point)])
  expect heap.stats() is Stats { objects: 1, shapes: 3, lists: 1, list_entries: 2, names: 2, .. }

  heap.set(point, "color", :text("red"))
  expect heap.stats() is Stats { lists: 1, list_entries: 3, .. }
  expect heap.names(point) == ["x", "y", "color"] and heap.get(point, "z") is none
}

test "a shape that no object has survives for its descendant" {
  var heap = ObjectHeap<Value>.new(1)
  long = object_with(edit heap, ["x", "y", "z"])
  heap.collect([:object(long)])
  expect heap.same_shape(object_with(edit heap, ["x", "y", "z"]), long)
  expect heap.stats().shapes == 4
}

test "invented names leave nothing behind, even when the last of them survives" {
  var heap = ObjectHeap<Value>.new(1), fresh = ObjectHeap<Value>.new(1)
  for n in 0..5000 { _ = object_with(edit heap, ["id", "invented {n}"]) }
  heap.collect([:object(object_with(edit heap, ["id", "last"]))])
  fresh.collect([:object(object_with(edit fresh, ["id", "last"]))])
  expect heap.stats() == fresh.stats() and heap.stats().layout_bytes < 300
}

// The model's objects have at most 60 properties, and finding one by name isn't proved.
test "wide objects find each property, and no other, after their lists are trimmed" (seed: u64) {
  var heap = ObjectHeap<Value>.new(seed)
  names = List.filled_by(400, n => "k{n}")
  _ = object_with(edit heap, names.reversed().map(name => name[..]))
  widths = [9, 100, 300, 400]
  objects = widths.map(width => object_of_width(edit heap, width))
  heap.collect(objects[..3].map(object => Value.object(object)))
  expect heap.stats() is Stats { shapes: 301, lists: 1, list_entries: 300, names: 300, .. }
  for at, object in objects[..3] {
    for slot, name in names {
      expect heap.get(object, name)
        == if slot < widths[at] { some(Value.number(slot)) } else { none }
    }
  }
}

test "a branch from a wide shape finds each of its properties, and none from the other branch" {
  var heap = ObjectHeap<Value>.new(1)
  trunk = heap.names(object_of_width(edit heap, 300))

  // The first new name copies the list, and a hundred move it to a larger block.
  names = trunk[..each(7, 8, 9, 100, 299)] + List.filled_by(each(1, 2, 100), n => "new{n}")
  branch = object_with(edit heap, names.map(name => name[..]))
  for name in trunk + names {
    expect heap.get(branch, name) == if names.has(name) { some(Value.text(name)) } else { none }
  }
}

test "among thousands of shapes, the same names still lead to the same one" {
  var heap = ObjectHeap<Value>.new(1)
  objects = List.filled_by(5000, n => object_with(edit heap, ["a{n % 50}", "b{n}"]))
  if each(false, true) { heap.collect(objects.map(object => Value.object(object))) }
  for n, object in objects {
    expect heap.same_shape(object, object_with(edit heap, ["a{n % 50}", "b{n}"]))
  }

  expect heap.stats() is Stats { shapes: 5051, names: 5050, .. }
}

test "a very long chain of objects is traced to its end" {
  var heap = ObjectHeap<Value>.new(1)
  last = object_with(edit heap, ["end"])
  var first = last
  for _ in 0..100_000 {
    link = heap.new_object()
    heap.set(link, "next", :object(first))
    first = link
  }

  heap.collect([:object(first)])
  expect heap.stats().objects == 100_001 and heap.get(last, "end") == Value.text("end")
}

test "a shape survives until its last handle is released" {
  var heap = ObjectHeap<Value>.new(1)
  _ = object_with(edit heap, ["dead"])
  point = object_with(edit heap, ["x", "y"])
  first = heap.hold_shape(point)
  second = heap.hold_shape(point)
  heap.set(point, "z", :number(0))
  heap.release(first)
  heap.collect([])
  expect heap.stats() is Stats { objects: 0, shapes: 3, list_entries: 2, .. }

  made = heap.new_object_with(second, [:number(3), :number(4)])
  expect heap.names(made) == ["x", "y"] and heap.get(made, "y") == Value.number(4)
  heap.release(second)
  heap.collect([])
  expect heap.stats() == ObjectHeap<Value>.new(1).stats()
}
