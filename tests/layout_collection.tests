// A layout collection frees layout data with no roots, and drops no object.
import shapes { Object, ObjectHeap, Stats, Traced, Tracer }
import ./helpers { Value, add_numbered, object_of_width, object_with, set_numbers }

test "a layout collection drops what an object has lost, and hands its list back" {
  var heap = ObjectHeap<Value>.new(1)
  a = heap.new_object()
  set_numbers(edit heap, a, [("x", 1), ("y", 2), ("z", 3)])
  for name in ["z", "y"] { _ = heap.remove(a, name) }
  heap.collect_layout()
  expect heap.stats() is Stats { objects: 1, shapes: 2, lists: 1, list_entries: 1, names: 1, .. }
  expect heap.get(a, "x") == Value.number(1)

  heap.set(a, "w", :number(4))
  expect heap.stats() is Stats { shapes: 3, lists: 1, list_entries: 2, .. }
}

test "a layout collection keeps an object that nothing refers to, and revives none" {
  var heap = ObjectHeap<Value>.new(1)
  b = heap.new_object()
  set_numbers(edit heap, b, [("p", 1), ("q", 2)])
  heap.collect_layout()
  expect heap.is_live(b)
  expect heap.get(b, "p") == Value.number(1) and heap.get(b, "q") == Value.number(2)
  expect heap.stats() is Stats { objects: 1, shapes: 3, lists: 1, list_entries: 2, names: 2, .. }

  heap.collect([])
  emptied = heap.stats()
  expect emptied is Stats { objects: 0, shapes: 1, lists: 1, list_entries: 0, names: 0, .. }

  heap.collect_layout()
  expect heap.stats() == emptied and not heap.is_live(b)
}

test "a held shape survives layout collections until it's released" {
  var heap = ObjectHeap<Value>.new(1)
  c = object_with(edit heap, ["a", "b"])
  handle = heap.hold_shape(c)
  _ = heap.remove(c, "a")
  heap.collect_layout()
  expect heap.stats() is Stats { shapes: 4, lists: 2, list_entries: 3, names: 2, .. }
  expect heap.shape_names(handle) == ["a", "b"]

  heap.release(handle)
  heap.collect_layout()
  expect heap.stats() is Stats { shapes: 2, lists: 1, list_entries: 1, names: 1, .. }
}

test "a layout collection gives a wide object that has lost a property its real shape" {
  var heap = ObjectHeap<Value>.new(1)
  d = object_of_width(edit heap, 100)
  _ = heap.remove(d, "k0")
  heap.collect_layout()
  expect heap.stats() is Stats { shapes: 100, lists: 1, list_entries: 99, names: 99, .. }
  expect heap.names(d) == List.filled_by(99, n => "k{n + 1}")
  for n in 1..100 { expect heap.get(d, "k{n}") == Value.number(n) }

  twin = heap.new_object()
  add_numbered(edit heap, twin, 1, 100)
  expect heap.same_shape(d, twin)
  heap.collect_layout()
  expect heap.stats() is Stats { shapes: 100, lists: 1, list_entries: 99, names: 99, .. }
}

data Untraceable { target: Object }

Untraceable is Traced {
  fn trace(self, edit _tracer: Tracer) { panic("this value mustn't be traced") }
}

test "a layout collection never traces a value" {
  var heap = ObjectHeap<Untraceable>.new(1)
  objects = List.filled_by(1000, _ => heap.new_object())
  for n, object in objects {
    heap.set(object, "own{n}", Untraceable { target: objects[0] })
  }

  heap.collect_layout()
  expect heap.stats()
    is Stats { objects: 1000, shapes: 1001, lists: 1000, list_entries: 1000, names: 1000, .. }
}
