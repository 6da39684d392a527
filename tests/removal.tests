// A host can't tell that properties have been removed from a wide object, except that they're gone.
import shapes { ObjectHeap, Site, Stats }
import ./helpers { Value, object_of_width }

test "a wide object that has lost properties has the shape of one that never had them" {
  var heap = ObjectHeap<Value>.new(1), k500 = Site("k500"), k501 = Site("k501")
  a = object_of_width(edit heap, 1000)
  before = heap.hold_shape(a)
  for name in ["k0", "k500"] { _ = heap.remove(a, name) }
  heap.set(a, "k0", :number(0))
  after = heap.hold_shape(a)

  b = heap.new_object()
  for n in 1..=1000 {
    if n != 500 { heap.set(b, "k{n % 1000}", :number(-n)) }
  }

  for is_collected in [false, true] {
    if is_collected { heap.collect([:object(a), :object(b)]) }
    expect heap.same_shape(a, b)
    expect heap.shape_names(before).size == 1000 and heap.shape_names(after).size == 999
    for (object, number) in [(a, 501), (b, -501)] {
      expect heap.has_shape(object, after) and not heap.has_shape(object, before)
      expect heap.get_cached(object, edit k501) == Value.number(number)
      expect heap.get_cached(object, edit k500) is none
    }
  }

  expect heap.stats() is Stats { shapes: 2000, lists: 2, list_entries: 1999, names: 1000, .. }
}

test "a property that's been removed from a wide object keeps nothing alive" {
  var heap = ObjectHeap<Value>.new(1)
  wide = heap.new_object()
  targets = List.filled_by(1000, _ => heap.new_object())
  for n, target in targets { heap.set(wide, "k{n}", :object(target)) }
  for n in 0..1000 by 2 { _ = heap.remove(wide, "k{n}") }
  heap.collect([:object(wide)])
  expect heap.stats() is Stats { objects: 501, shapes: 501, .. }
  for n, target in targets { expect heap.is_live(target) == (n % 2 == 1) }
}

// Returns the counts of objects, shapes, lists, entries and names.
fn counts(heap: ObjectHeap<Value>) -> List<Int> {
  Stats { objects, shapes, lists, list_entries, names, .. } = heap.stats()
  [objects, shapes, lists, list_entries, names]
}

test "holding a wide object's shape works it out, and the object can own that handle" {
  var heap = ObjectHeap<Value>.new(1)
  wide = object_of_width(edit heap, 100)
  _ = heap.remove(wide, "k0")
  expect counts(heap) == [1, 101, 1, 100, 100]
  _handle = heap.hold_shape(wide, owner: wide)
  expect counts(heap) == [1, 200, 2, 199, 100]

  _ = heap.remove(wide, "k1")
  heap.collect_layout()
  expect counts(heap) == [1, 198, 2, 197, 99]
  heap.collect([])
  expect counts(heap) == [0, 1, 1, 0, 0]
}

test "working out wide objects' shapes can leave more layout data than there was" {
  var heap = ObjectHeap<Value>.new(1)
  objects = List.filled_by(3, _ => object_of_width(edit heap, 40))
  for at, name in ["k0", "k20", "k39"] { _ = heap.remove(objects[at], name) }
  expect counts(heap) == [3, 41, 1, 40, 40]
  heap.collect_layout()
  expect counts(heap) == [3, 98, 3, 117, 40]
}
