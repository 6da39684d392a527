// This file is only here for its proofs. The heap's claim about which objects stay has a condition
// on the host's `trace`. This shows that an ordinary one meets it, and so what the claim comes to.
import ./objects { is_traced_plainly }
import ./shapes { Object, ObjectHeap, Traced, Tracer }

pub type Value = number(Int) | object(Object) | pair(Object, Object) | array(List<Object>)

pub Value is Traced {
  fn trace(self, edit tracer: Tracer) {
    claim every target: Object {
      tracer.has(target) == ((old tracer).has(target) or mentions(self, target))
    }

    match self {
      :number(_) => {}
      :object(object) => tracer.keep(object)
      :pair(first, second) => {
        tracer.keep(first)
        tracer.keep(second)
      }
      :array(items) => for object in items { tracer.keep(object) }
    }
  }
}

spec fn mentions(value: Value, target: Object) -> Bool {
  match value {
    :number(_) => false
    :object(object) => object == target
    :pair(first, second) => first == target or second == target
    :array(items) => items.has(target)
  }
}

pub proof fn value_is_traced_plainly() { claim is_traced_plainly<Value>() }

// An object that's a root is never collected.
pub fn collect_keeps_root(edit heap: ObjectHeap<Value>, roots: [Value], object: Object) {
  claim if (old heap).is_live(object) and roots.has(:object(object)) { heap.is_live(object) }

  proof value_is_traced_plainly()
  prove objects.refers_to(Value.object(object), object)
  heap.collect(roots)
}

// With no roots, nothing stays, even in a cycle.
pub fn collect_without_roots(edit heap: ObjectHeap<Value>) {
  claim every object: Object { not heap.is_live(object) }

  proof value_is_traced_plainly()
  heap.collect([])
}
