import shapes { ObjectHeap, Site }
import ./helpers { Value, object_with }

test "a site isn't fooled when a collection gives its shape's id to another" {
  var heap = ObjectHeap<Value>.new(1), y = Site("y")
  dead = object_with(edit heap, ["x", "y"])
  heir = object_with(edit heap, ["y", "x"])
  expect heap.get_cached(dead, edit y) == Value.text("y")
  heap.collect([:object(heir)])
  expect heap.get_cached(heir, edit y) == Value.text("y")
}

test "a site keeps nothing alive, and makes a dropped shape again" {
  var heap = ObjectHeap<Value>.new(1), x = Site("x")
  heap.set_cached(heap.new_object(), edit x, :number(1))
  heap.collect([])
  expect heap.stats() == ObjectHeap<Value>.new(1).stats()

  _ = object_with(edit heap, ["other"])
  object = heap.new_object()
  heap.set_cached(object, edit x, :number(2))
  expect heap.names(object) == ["x"] and heap.get(object, "x") == Value.number(2)
}

test "a site finds a name that was unknown when it last looked" {
  var heap = ObjectHeap<Value>.new(1), y = Site("y")
  object = object_with(edit heap, ["x"])
  expect heap.get_cached(object, edit y) is none
  heap.set(object, "y", :number(1))
  expect heap.get_cached(object, edit y) == Value.number(1)
}

test "two heaps can share a site, whether or not their seeds differ" {
  var first = ObjectHeap<Value>.new(each(0, 1)), second = ObjectHeap<Value>.new(1), y = Site("y")
  expect first.get_cached(object_with(edit first, ["x", "y"]), edit y) == Value.text("y")
  expect second.get_cached(object_with(edit second, ["y", "x"]), edit y) == Value.text("y")
}

test "a site doesn't give an object the shape that its name led to in another heap" {
  var first = ObjectHeap<Value>.new(7), second = ObjectHeap<Value>.new(7), y = Site("y")
  first.set_cached(first.new_object(), edit y, :number(1))
  if each(false, true) { _ = object_with(edit second, ["x"]) }
  object = second.new_object()
  second.set_cached(object, edit y, :number(2))
  expect second.names(object) == ["y"] and second.get(object, "y") == Value.number(2)
}

// With a seed of 1, these two have the same hash.
const twins: [Str; 2] = ["k100862", "k154334"]

test "a shared site doesn't read another property whose name has the same hash" {
  var first = ObjectHeap<Value>.new(1), second = ObjectHeap<Value>.new(1), site = Site(twins[0])
  expect first.get_cached(object_with(edit first, twins[..1]), edit site) == Value.text(twins[0])
  expect second.get_cached(object_with(edit second, twins[1..]), edit site) is none
}

test "a shared site doesn't overwrite another property whose name has the same hash" {
  var first = ObjectHeap<Value>.new(1), second = ObjectHeap<Value>.new(1), site = Site(twins[0])
  first.set_cached(object_with(edit first, twins[..1]), edit site, :number(1))
  object = object_with(edit second, twins[1..])
  second.set_cached(object, edit site, :number(2))
  expect second.get(object, twins[1]) == Value.text(twins[1])
  expect second.get(object, twins[0]) == Value.number(2)
}
