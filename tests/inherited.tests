// Reading and listing the properties that an object inherits.
import shapes { Object, ObjectHeap, Site, Traced, Tracer }
import ./helpers { Value, add_numbered, base_mid_leaf, set_numbers }

test "an inherited read finds the nearest object that has the name" {
  var heap = ObjectHeap<Value>.new(1)
  (base, mid, leaf) = base_mid_leaf(edit heap)
  for (name, number, holder) in [("w", 4, leaf), ("y", 20, mid), ("x", 1, base)] {
    expect heap.get_inherited(leaf, name) == Value.number(number)
    expect heap.holder(leaf, name) == holder
    var site = Site(name)
    expect heap.get_inherited_cached(leaf, edit site) == Value.number(number)
    expect heap.holder_cached(leaf, edit site) == holder
  }

  expect heap.get_inherited(leaf, "q") is none and heap.holder(leaf, "q") is none
  var q = Site("q")
  expect heap.get_inherited_cached(leaf, edit q) is none
    and heap.holder_cached(leaf, edit q) is none
  expect heap.inherited_names(leaf) == ["w", "z", "y", "x"]
}

test "the other calls see only an object's own properties, which hide inherited ones" {
  var heap = ObjectHeap<Value>.new(1)
  (base, _, leaf) = base_mid_leaf(edit heap)
  expect heap.names(leaf) == ["w"] and heap.get(leaf, "x") is none
  expect heap.remove(leaf, "x") is none

  heap.set(leaf, "x", :number(9))
  expect heap.get_inherited(leaf, "x") == Value.number(9) and heap.get(base, "x") == Value.number(1)
  expect heap.inherited_names(leaf) == ["w", "x", "z", "y"]
  _ = heap.remove(leaf, "x")
  expect heap.get_inherited(leaf, "x") == Value.number(1)
}

// One site, which is always used on the same object.
type Reader { object: Object, site: Site, collects: Bool }

fn Reader.expect_twice(edit self, edit heap: ObjectHeap<Value>, number: Int?) {
  if @collects { heap.collect([:object(@object)]) }
  for _ in 0..2 {
    expect heap.get_inherited_cached(@object, edit @site) == number.map(n => Value.number(n))
  }
}

test "a site follows each change to a chain" {
  var heap = ObjectHeap<Value>.new(1)
  (base, mid, leaf) = base_mid_leaf(edit heap)
  var x = Reader { object: leaf, site: Site("x"), collects: each(false, true) }
  x.expect_twice(edit heap, 1)
  heap.set(base, "x", :number(5))
  x.expect_twice(edit heap, 5)
  heap.set(mid, "x", :number(6))
  x.expect_twice(edit heap, 6)
  _ = heap.remove(mid, "x")
  x.expect_twice(edit heap, 5)

  other = heap.new_object()
  heap.set(other, "x", :number(7))
  heap.set_prototype(mid, other)
  x.expect_twice(edit heap, 7)
  heap.set_prototype(mid, none)
  x.expect_twice(edit heap, none)

  add_numbered(edit heap, mid, 0, 1000)
  heap.set(mid, "x", :number(8))
  x.expect_twice(edit heap, 8)
  _ = heap.remove(mid, "k0")
  x.expect_twice(edit heap, 8)
  _ = heap.remove(mid, "x")
  x.expect_twice(edit heap, none)
  heap.set(mid, "x", :number(10))
  x.expect_twice(edit heap, 10)

  // This closes Mid's gaps, which moves x to another slot.
  _handle = heap.hold_shape(mid)
  x.expect_twice(edit heap, 10)
}

fn top_mid_leaf(edit heap: ObjectHeap<Value>, top_x: Int, in_mid: (Str, Int)) -> Object {
  top = heap.new_object()
  mid = heap.new_object(prototype: top)
  leaf = heap.new_object(prototype: mid)
  set_numbers(edit heap, top, [("x", top_x)])
  set_numbers(edit heap, mid, [in_mid])
  leaf
}

test "two heaps with one seed and one history can share a site" {
  var first = ObjectHeap<Value>.new(1), second = ObjectHeap<Value>.new(1), x = Site("x")
  first_leaf = top_mid_leaf(edit first, 1, ("y", 2))
  second_leaf = top_mid_leaf(edit second, 3, ("x", 4))
  for _ in 0..3 {
    expect first.get_inherited_cached(first_leaf, edit x) == Value.number(1)
    expect second.get_inherited_cached(second_leaf, edit x) == Value.number(4)
  }
}

// A host's value may own a file or a large array.
unique type Resource { id: Int }

Resource is Traced {
  fn trace(self, edit _tracer: Tracer) {}
}

test "an inherited read doesn't copy the value" {
  var heap = ObjectHeap<Resource>.new(1), file = Site("file")
  class = heap.new_object()
  heap.set(class, "file", Resource { id: 7 })
  object = heap.new_object(prototype: class)
  expect heap.get_inherited(object, "file")?.id == 7
  expect heap.get_inherited_cached(object, edit file)?.id == 7
}
