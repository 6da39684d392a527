// This file is only here for its proofs. The heap's claim about which objects stay has a condition
// on the host's `trace`. This shows that an ordinary one meets it, even if it reports sizes, and
// then proves rules that span several calls.
import ./objects { is_traced_plainly }
import ./shapes { Object, ObjectHeap, ShapeHandle, Site, Traced, Tracer }

pub type Value =
  | number(Int)
  | object(Object)
  | pair(Object, Object)
  | array(List<Object>)
  | buffer(Size)

pub Value is Traced {
  fn trace(self, edit tracer: Tracer) {
    claim tracer.only_grew(old tracer) and every target: Object {
      if mentions(self, target) {
        tracer.was_given(target)
      } else {
        not tracer.gained(old tracer, target)
      }
    }

    match self {
      :number(_) => {}
      :object(object) => tracer.keep(object)
      :pair(first, second) => {
        tracer.keep(first)
        tracer.keep(second)
      }
      :array(items) => {
        tracer.report_owned(8 * items.size)
        for object in items { tracer.keep(object) }
      }
      :buffer(bytes) => tracer.report_owned(bytes)
    }
  }
}

spec fn mentions(value: Value, target: Object) -> Bool {
  match value {
    :number(_) | :buffer(_) => false
    :object(object) => object == target
    :pair(first, second) => first == target or second == target
    :array(items) => items.has(target)
  }
}

pub proof fn value_is_traced_plainly() { claim is_traced_plainly<Value>() }

// An object that's a root is never collected.
pub fn collect_keeps_root(edit heap: ObjectHeap<Value>, roots: [Value], object: Object) {
  claim if (old heap).is_live(object) and roots.has(:object(object)) { heap.is_live(object) }

  proof value_is_traced_plainly()
  prove objects.refers_to(Value.object(object), object)
  heap.collect(roots)
}

// An object that stays keeps its prototype, and keeps it alive.
pub fn collect_keeps_prototype(
  edit heap: ObjectHeap<Value>,
  roots: [Value],
  object: Object,
) -> Bool {
  claim result

  prototype = heap.prototype(object) else return true
  heap.collect(roots)
  not heap.is_live(object) or (heap.is_live(prototype) and heap.prototype(object) == prototype)
}

// With no roots, nothing stays, even in a cycle.
pub fn collect_without_roots(edit heap: ObjectHeap<Value>) {
  claim every object: Object { not heap.is_live(object) }

  proof value_is_traced_plainly()
  heap.collect([])

  // The survivors are in every closed set, and with no roots the empty one is closed.
  spec nothing = List<Object>()
  prove every object: Object {
    if heap.is_live(object) { nothing.has(object) }
  }
}

// A collection never takes a handle from a live owner or from the host, and never leaves one behind
// a dead owner.
pub fn handle_lasts_as_long_as_owner<V: Traced>(
  edit heap: ObjectHeap<V>,
  roots: [V],
  object: Object,
  owner: Object?,
) -> ShapeHandle {
  claim heap.holds(result) == if owner is some(keeper) { heap.is_live(keeper) } else { true }

  handle = heap.hold_shape(object, owner)
  heap.collect_layout()
  heap.collect(roots)
  handle
}

// A claim about calls has to name one type's `trace`, so this one can't be generic.
pub fn layout_collection_traces_nothing(edit heap: ObjectHeap<Value>) {
  claim Value.trace never called

  heap.collect_layout()
}

// A host that has an object only in a local variable can't lose it to a layout collection, or see
// any change in it or in a handle.
pub fn layout_collection_spares_locals<V: Traced>(
  edit heap: ObjectHeap<V>,
  object: Object,
  handle: ShapeHandle,
) -> Bool {
  claim result

  names = heap.names(object)
  prototype = heap.prototype(object)
  held_names = heap.shape_names(handle)
  heap.collect_layout()
  heap.is_live(object)
    and heap.names(object) == names
    and heap.prototype(object) == prototype
    and heap.shape_names(handle) == held_names
}

pub type Change<V: Traced> =
  | new_object(Object?)
  | new_object_like(Object, List<V>, Object?)
  | set_prototype(Object, Object?)
  | get_inherited_cached(Object, Site)
  | holder_cached(Object, Site)
  | set(Object, Text, V)
  | set_cached(Object, Site, V)
  | remove(Object, Text)
  | report_growth(Int)
  | collect(List<V>)
  | collect_layout

// An object that's been collected never comes back, however its entry is reused. This is generic,
// and makes every call that changes a heap, so that their claims are proved for any type of value.
pub fn collect_then_change<V: Traced>(
  edit heap: ObjectHeap<V>,
  roots: [V],
  object: Object,
  take changes: List<Change<V>>,
) -> Bool {
  claim result

  if not heap.is_live(object) { return true }
  heap.collect(roots)
  if heap.is_live(object) { return true }
  for change in take changes {
    invariant heap.has_expired(object)

    match take change {
      :new_object(prototype) => _ = heap.new_object(prototype)
      :new_object_like(other, values, prototype) => {
        handle = heap.hold_shape(other)
        _ = heap.new_object_with(handle, values, prototype)
        heap.release(handle)
      }
      :set_prototype(other, prototype) => heap.set_prototype(other, prototype) catch _ {}
      :get_inherited_cached(other, site) => {
        var at = site
        _ = heap.get_inherited_cached(other, edit at) is none
      }
      :holder_cached(other, site) => {
        var at = site
        _ = heap.holder_cached(other, edit at)
      }
      :set(other, name, value) => heap.set(other, name, value)
      :set_cached(other, site, value) => {
        var at = site
        heap.set_cached(other, edit at, value)
      }
      :remove(other, name) => _ = heap.remove(other, name)
      :report_growth(bytes) => heap.report_growth(bytes)
      :collect(later_roots) => heap.collect(later_roots)
      :collect_layout => heap.collect_layout()
    }
  }

  not heap.is_live(object)
}

// Whatever its site has been used for, an inherited read gives the nearest holder's value.
pub fn site_reads_nearest<V: Traced + Copy>(
  edit heap: ObjectHeap<V>,
  object: Object,
  edit at: Site,
) -> V? {
  claim at.name == old at.name and heap.keeps_objects(old heap) and heap.keeps_handles(old heap)
  claim if (old heap).remembers_rightly() and heap.finds_own_names() {
    heap.remembers_rightly()
      and if result is some(found) {
        heap.inherits(object, at.name, found)
      } else {
        heap.nearest(object, at.name) is none
      }
  }

  heap.get_inherited_cached(object, edit at)
}

// These make the calls that only read a heap, so their claims hold for any type of value too.

// What's said to share a shape has the same names, in the same order.
pub fn shared_shape_has_same_names<V: Traced>(
  heap: ObjectHeap<V>,
  object: Object,
  other: Object,
  handle: ShapeHandle,
) -> Bool {
  claim result

  names = heap.names(object)
  (not heap.same_shape(object, other) or heap.names(other) == names)
    and (not heap.has_shape(object, handle) or heap.shape_names(handle) == names)
}

// An object never shows a property that it doesn't list, such as one that a descendant added.
pub fn found_name_is_listed<V: Traced>(heap: ObjectHeap<V>, object: Object, edit at: Site) -> Bool {
  claim result

  is_found = heap.get(object, at.name) is not none or heap.get_cached(object, edit at) is not none
  not is_found or heap.names(object).any(name => name == at.name)
}

// An inherited read finds a value just when there's a holder.
pub fn inherited_value_has_holder<V: Traced>(
  heap: ObjectHeap<V>,
  object: Object,
  name: Str,
) -> Bool {
  claim if heap.finds_own_names() { result }

  (heap.get_inherited(object, name) is none) == (heap.holder(object, name) is none)
}

// No object is above itself, so no chain loops.
pub fn chain_has_no_loop<V: Traced>(heap: ObjectHeap<V>, object: Object) -> Bool {
  claim result

  not heap.is_above(object, object)
}
