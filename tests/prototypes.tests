// Giving objects prototypes, and what that means for shapes and collections.
import shapes { ObjectHeap, PrototypeLoop, Stats }
import ./helpers { Value, base_mid_leaf, set_numbers }

test "an object is above those that inherit from it, and not above itself" {
  var heap = ObjectHeap<Value>.new(1)
  (base, mid, leaf) = base_mid_leaf(edit heap)
  expect heap.prototype(leaf) == mid and heap.prototype(mid) == base
  expect heap.is_above(base, leaf) and heap.is_above(mid, leaf) and not heap.is_above(mid, base)
  for object in [base, mid, leaf] {
    expect not heap.is_above(leaf, object) and not heap.is_above(object, object)
  }
}

test "a change that would make a loop is refused, and changes nothing" {
  var heap = ObjectHeap<Value>.new(1)
  (base, mid, leaf) = base_mid_leaf(edit heap)
  expect heap.set_prototype(base, leaf) fails PrototypeLoop {}
  expect heap.set_prototype(base, base) fails PrototypeLoop {}
  expect heap.set_prototype(mid, leaf) fails PrototypeLoop {}
  expect heap.set_prototype(leaf, leaf) fails PrototypeLoop {}
  expect heap.prototype(base) is none
    and heap.prototype(mid) == base
    and heap.prototype(leaf) == mid

  heap.set_prototype(mid, none)
  heap.set_prototype(base, leaf)
  expect heap.prototype(base) == leaf and heap.is_above(mid, base)
  expect heap.inherited_names(base) == ["x", "y", "w", "z"]
}

test "an object keeps its prototypes alive, and they don't keep it" {
  var heap = ObjectHeap<Value>.new(1)
  (base, mid, leaf) = base_mid_leaf(edit heap)
  heap.collect([:object(leaf)])
  expect heap.stats() is Stats { objects: 3, shapes: 6, lists: 3, list_entries: 5, names: 4, .. }
  expect heap.prototype(leaf) == mid and heap.prototype(mid) == base

  heap.collect([:object(base)])
  expect heap.stats() is Stats { objects: 1, shapes: 3, lists: 1, list_entries: 2, names: 2, .. }
}

test "a prototype is no part of a shape, and a handle keeps none alive" {
  var heap = ObjectHeap<Value>.new(1)
  (p, q) = (heap.new_object(), heap.new_object())
  (a, b) = (heap.new_object(prototype: p), heap.new_object())
  for object in [a, b] { set_numbers(edit heap, object, [("x", 1), ("y", 2)]) }
  expect heap.same_shape(a, b)

  handle = heap.hold_shape(a)
  heir = heap.new_object_with(handle, [:number(3), :number(4)], prototype: q)
  expect heap.has_shape(heir, handle) and heap.prototype(heir) == q
  expect heap.prototype(heap.new_object_with(handle, [:number(3), :number(4)])) is none
  heap.collect([])
  expect heap.stats() is Stats { objects: 0, shapes: 3, .. }
}

test "an object that takes a collected one's entry doesn't get its prototype" {
  var heap = ObjectHeap<Value>.new(1)
  (base, _, _) = base_mid_leaf(edit heap)
  heap.collect([:object(base)])
  for _ in 0..2 { expect heap.prototype(heap.new_object()) is none }
}
