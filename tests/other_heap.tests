// A host that has several heaps can give one of them another's object or handle by mistake.
import shapes { ObjectHeap }
import sim
import tasks
import ./values { Value, object_with }

test "an object from another heap doesn't lead to one of this heap's" {
  sim.allow_panics(1)
  expect tasks.isolated(() => {
    var heap = ObjectHeap<Value>.new(1), other = ObjectHeap<Value>.new(2)
    _ = object_with(edit heap, ["secret"])
    heap.get(other.new_object(), "secret") is not none
  }) fails tasks.StopReport { reason: :panic, .. }
}

test "releasing another heap's handle doesn't let go of one of this heap's shapes" {
  sim.allow_panics(1)
  expect tasks.isolated(() => {
    var heap = ObjectHeap<Value>.new(1), other = ObjectHeap<Value>.new(2)
    _handle = heap.hold_shape(object_with(edit heap, ["x"]))
    heap.release(other.hold_shape(other.new_object()))
    heap.collect([])
    heap.stats().shapes
  }) fails tasks.StopReport { reason: :panic, .. }
}
