// This file is only here for its proofs. The heap's claim about which objects stay has a condition
// on the host's `trace`. This shows that an ordinary one meets it, and then proves rules that span
// several calls.
import ./objects { is_traced_plainly }
import ./shapes { Object, ObjectHeap, Traced, Tracer }

pub type Value = number(Int) | object(Object) | pair(Object, Object) | array(List<Object>)

pub Value is Traced {
  fn trace(self, edit tracer: Tracer) {
    claim every target: Object {
      tracer.has(target) == ((old tracer).has(target) or mentions(self, target))
    }

    match self {
      :number(_) => {}
      :object(object) => tracer.keep(object)
      :pair(first, second) => {
        tracer.keep(first)
        tracer.keep(second)
      }
      :array(items) => for object in items { tracer.keep(object) }
    }
  }
}

spec fn mentions(value: Value, target: Object) -> Bool {
  match value {
    :number(_) => false
    :object(object) => object == target
    :pair(first, second) => first == target or second == target
    :array(items) => items.has(target)
  }
}

pub proof fn value_is_traced_plainly() { claim is_traced_plainly<Value>() }

// An object that's a root is never collected.
pub fn collect_keeps_root(edit heap: ObjectHeap<Value>, roots: [Value], object: Object) {
  claim if (old heap).is_live(object) and roots.has(:object(object)) { heap.is_live(object) }

  proof value_is_traced_plainly()
  prove objects.refers_to(Value.object(object), object)
  heap.collect(roots)
}

// With no roots, nothing stays, even in a cycle.
pub fn collect_without_roots(edit heap: ObjectHeap<Value>) {
  claim every object: Object { not heap.is_live(object) }

  proof value_is_traced_plainly()
  heap.collect([])
}

pub type Change =
  | new_object
  | set(Object, Text, Value)
  | remove(Object, Text)
  | collect(List<Value>)

// An object that's been collected never comes back, however its entry is reused.
pub fn collect_then_change(
  edit heap: ObjectHeap<Value>,
  roots: [Value],
  object: Object,
  changes: [Change],
) -> Bool {
  claim result

  if not heap.is_live(object) { return true }
  heap.collect(roots)
  if heap.is_live(object) { return true }
  for change in changes {
    invariant heap.has_expired(object)

    match change {
      :new_object => _ = heap.new_object()
      :set(other, name, value) => heap.set(other, name, value)
      :remove(other, name) => _ = heap.remove(other, name)
      :collect(later_roots) => heap.collect(later_roots)
    }
  }

  not heap.is_live(object)
}
