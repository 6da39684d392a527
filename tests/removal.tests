// A host can't tell that properties have been removed from a wide object, except that they're gone.
import shapes { ObjectHeap, Site, Stats }
import ./helpers { Value, object_of_width }

test "a wide object that has lost properties has the shape of one that never had them" {
  var heap = ObjectHeap<Value>.new(1), k500 = Site("k500"), k501 = Site("k501")
  a = object_of_width(edit heap, 1000)
  before = heap.hold_shape(a)
  for name in ["k0", "k500"] { _ = heap.remove(a, name) }
  heap.set(a, "k0", :number(0))
  after = heap.hold_shape(a)

  b = heap.new_object()
  for n in 1..=1000 {
    if n != 500 { heap.set(b, "k{n % 1000}", :number(-n)) }
  }

  for is_collected in [false, true] {
    if is_collected { heap.collect([:object(a), :object(b)]) }
    expect heap.same_shape(a, b)
    expect heap.shape_names(before).size == 1000 and heap.shape_names(after).size == 999
    for (object, number) in [(a, 501), (b, -501)] {
      expect heap.has_shape(object, after) and not heap.has_shape(object, before)
      expect heap.get_cached(object, edit k501) == Value.number(number)
      expect heap.get_cached(object, edit k500) is none
    }
  }

  expect heap.stats() is Stats { shapes: 2000, lists: 2, list_entries: 1999, names: 1000, .. }
}

test "a property that's been removed from a wide object keeps nothing alive" {
  var heap = ObjectHeap<Value>.new(1)
  wide = heap.new_object()
  targets = List.filled_by(1000, _ => heap.new_object())
  for n, target in targets { heap.set(wide, "k{n}", :object(target)) }
  for n in 0..1000 by 2 { _ = heap.remove(wide, "k{n}") }
  heap.collect([:object(wide)])
  expect heap.stats() is Stats { objects: 501, shapes: 501, .. }
  for n, target in targets { expect heap.is_live(target) == (n % 2 == 1) }
}
