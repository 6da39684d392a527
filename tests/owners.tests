// An engine keeps the shape of a function's object literal in that function, for as long as it
// lives.
import shapes { Object, ObjectHeap, ShapeHandle, Stats, Traced, Tracer }

type Value = number(Int) | object(Object) | literal(Frozen<ShapeHandle>)

Value is Traced {
  fn trace(self, edit tracer: Tracer) {
    if self is :object(object) { tracer.keep(object) }
  }
}

// Makes a function whose literal has these names, and leaves no object with that shape.
fn new_function(edit heap: ObjectHeap<Value>, names: [Str]) -> Object {
  sample = heap.new_object()
  for name in names { heap.set(sample, name, :number(0)) }
  function = heap.new_object()
  handle = heap.hold_shape(sample, owner: function)
  heap.set(function, "literal", :literal(Frozen.of(handle)))
  for name in names { _ = heap.remove(sample, name) }
  function
}

fn literal_of(heap: ObjectHeap<Value>, function: Object) -> Frozen<ShapeHandle> {
  if heap.get(function, "literal") is some(:literal(handle)) { return handle }
  panic("a function has a literal")
}

test "a function's literal lasts just as long as the function" {
  var heap = ObjectHeap<Value>.new(1)
  f = new_function(edit heap, ["x", "y"])
  g = new_function(edit heap, ["x", "y"])
  heap.collect_layout()
  for function in [f, g] {
    expect heap.shape_names(literal_of(heap, function).value) == ["x", "y"]
  }

  for _ in 0..2 { heap.collect([:object(f)]) }
  literal = literal_of(heap, f)
  expect not heap.is_live(g) and heap.shape_names(literal.value) == ["x", "y"]
  point = heap.new_object_with(literal.value, [:number(1), :number(2)])
  expect heap.get(point, "x") is some(:number(1)) and heap.get(point, "y") is some(:number(2))

  for _ in 0..2 { heap.collect([]) }
  expect heap.stats() is Stats { objects: 0, shapes: 1, names: 0, .. }
}

test "a handle that's dropped holds its shape while its owner lives, or for good if it has none" {
  var heap = ObjectHeap<Value>.new(1)
  owner = heap.new_object()
  samples = ["x", "y"].map(name => {
    sample = heap.new_object()
    heap.set(sample, name, :number(0))
    sample
  })

  _ = heap.hold_shape(samples[0], owner)
  _ = heap.hold_shape(samples[1])
  heap.collect([:object(owner)])
  expect heap.stats() is Stats { objects: 1, shapes: 3, .. }

  // The owner's entry is reused, by an object that then survives.
  heap.collect([])
  heap.collect(List.filled_by(3, _ => Value.object(heap.new_object())))
  expect heap.stats() is Stats { objects: 3, shapes: 2, names: 1, .. }
}

test "an owner that lives only as a prototype keeps its handle" {
  var heap = ObjectHeap<Value>.new(1)
  prototype = heap.new_object()
  heir = heap.new_object(prototype)
  sample = heap.new_object()
  for name in ["x", "y"] { heap.set(sample, name, :number(0)) }
  handle = heap.hold_shape(sample, owner: prototype)
  heap.collect([:object(heir)])
  expect heap.shape_names(handle) == ["x", "y"]
  expect heap.stats() is Stats { objects: 2, shapes: 3, lists: 1, list_entries: 2, names: 2, .. }

  heap.set_prototype(heir, none)
  heap.collect([:object(heir)])
  expect heap.stats() is Stats { objects: 1, shapes: 1, lists: 1, list_entries: 0, names: 0, .. }
}
