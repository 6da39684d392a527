// A host that has several heaps can give one of them another's object or handle by mistake.
import shapes { Object, ObjectHeap, ShapeHandle, Site }
import sim
import tasks
import ./values { Value, object_with }

test "an object from another heap doesn't lead to one of this heap's" {
  sim.allow_panics(1)
  expect tasks.isolated(() => {
    var heap = ObjectHeap<Value>.new(1), other = ObjectHeap<Value>.new(2)
    _ = object_with(edit heap, ["secret"])
    heap.get(other.new_object(), "secret") is not none
  }) fails tasks.StopReport { reason: :panic, .. }
}

test "releasing another heap's handle doesn't let go of one of this heap's shapes" {
  sim.allow_panics(1)
  expect tasks.isolated(() => {
    var heap = ObjectHeap<Value>.new(1), other = ObjectHeap<Value>.new(2)
    _handle = heap.hold_shape(object_with(edit heap, ["x"]))
    heap.release(other.hold_shape(other.new_object()))
    heap.collect([])
    heap.stats().shapes
  }) fails tasks.StopReport { reason: :panic, .. }
}

type Mixup =
  | get
  | get_cached
  | set
  | set_cached
  | remove
  | names
  | same_shape
  | hold_shape
  | own_handle
  | object_has_shape
  | has_shape_of_handle
  | shape_names
  | new_object_with
  | release
  | new_heir
  | new_heir_with
  | prototype
  | set_prototype
  | clear_prototype
  | set_as_prototype
  | is_above
  | is_below
  | get_inherited
  | get_inherited_cached
  | holder
  | holder_cached
  | inherited_names

// Gives a heap an object and a handle, after some others that have come and gone.
fn populate(edit heap: ObjectHeap<Value>, earlier: Int) -> (Object, ShapeHandle) {
  for _ in 0..earlier {
    heap.release(heap.hold_shape(heap.new_object()))
    heap.collect([])
  }

  object = object_with(edit heap, ["x"])
  (object, heap.hold_shape(object))
}

type Bit = Int where 0 <= it < 64
type Few = Int where 0 <= it < 4

// The heaps have the same history, and seeds that differ in just one bit.
test "every call refuses what came from another heap" (seed: u64, bit: Bit, earlier: Few) {
  sim.allow_panics(1)
  mixup = each(Mixup.all)
  expect tasks.isolated(() => {
    var heap = ObjectHeap<Value>.new(seed), other = ObjectHeap<Value>.new(seed ^ (u64(1) << bit))
    var x = Site("x")
    (own, own_handle) = populate(edit heap, earlier)
    (object, handle) = populate(edit other, earlier)
    match mixup {
      :get => _ = heap.get(object, "x")
      :get_cached => _ = heap.get_cached(object, edit x)
      :set => heap.set(object, "x", :number(1))
      :set_cached => heap.set_cached(object, edit x, :number(1))
      :remove => _ = heap.remove(object, "x")
      :names => _ = heap.names(object)
      :same_shape => _ = heap.same_shape(own, object)
      :hold_shape => _ = heap.hold_shape(object)
      :own_handle => _ = heap.hold_shape(own, owner: object)
      :object_has_shape => _ = heap.has_shape(object, own_handle)
      :has_shape_of_handle => _ = heap.has_shape(own, handle)
      :shape_names => _ = heap.shape_names(handle)
      :new_object_with => _ = heap.new_object_with(handle, [:number(1)])
      :release => heap.release(handle)
      :new_heir => _ = heap.new_object(prototype: object)
      :new_heir_with => _ = heap.new_object_with(own_handle, [:number(1)], prototype: object)
      :prototype => _ = heap.prototype(object)
      :set_prototype => heap.set_prototype(object, own)
      :clear_prototype => heap.set_prototype(object, none)
      :set_as_prototype => heap.set_prototype(own, object)
      :is_above => _ = heap.is_above(object, own)
      :is_below => _ = heap.is_above(own, object)
      :get_inherited => _ = heap.get_inherited(object, "x")
      :get_inherited_cached => _ = heap.get_inherited_cached(object, edit x)
      :holder => _ = heap.holder(object, "x")
      :holder_cached => _ = heap.holder_cached(object, edit x)
      :inherited_names => _ = heap.inherited_names(object)
    }
  }) fails tasks.StopReport { reason: :panic, .. }
}

test "another heap's object isn't live, and keeps none alive" (seed: u64, bit: Bit, earlier: Few) {
  var heap = ObjectHeap<Value>.new(seed), other = ObjectHeap<Value>.new(seed ^ (u64(1) << bit))
  (own, _) = populate(edit heap, earlier)
  (object, _) = populate(edit other, earlier)
  expect heap.is_live(own) and not heap.is_live(object) and own != object
  heap.collect([:object(object)])
  expect heap.stats().objects == 0
}
