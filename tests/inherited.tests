// Reading and listing the properties that an object inherits.
import shapes { ObjectHeap }
import ./values { Value, base_mid_leaf }

test "an inherited read finds the nearest object that has the name" {
  var heap = ObjectHeap<Value>.new(1)
  (base, mid, leaf) = base_mid_leaf(edit heap)
  for (name, number, holder) in [("w", 4, leaf), ("y", 20, mid), ("x", 1, base)] {
    expect heap.get_inherited(leaf, name) == Value.number(number)
    expect heap.holder(leaf, name) == holder
  }

  expect heap.get_inherited(leaf, "q") is none and heap.holder(leaf, "q") is none
  expect heap.inherited_names(leaf) == ["w", "z", "y", "x"]
}

test "the other calls see only an object's own properties, which hide inherited ones" {
  var heap = ObjectHeap<Value>.new(1)
  (base, _, leaf) = base_mid_leaf(edit heap)
  expect heap.names(leaf) == ["w"] and heap.get(leaf, "x") is none
  expect heap.remove(leaf, "x") is none

  heap.set(leaf, "x", :number(9))
  expect heap.get_inherited(leaf, "x") == Value.number(9) and heap.get(base, "x") == Value.number(1)
  expect heap.inherited_names(leaf) == ["w", "x", "z", "y"]
  _ = heap.remove(leaf, "x")
  expect heap.get_inherited(leaf, "x") == Value.number(1)
}
