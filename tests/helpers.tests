// The kind of value that these tests keep in their heaps, and the helpers that they share.
import runtime
import shapes { Object, ObjectHeap, Site, Traced, Tracer }

// A buffer stands for that many bytes, which its `trace` reports.
pub type Value = number(Int) | text(Text) | object(Object) | array(List<Object>) | buffer(Int)

pub Value is Traced {
  fn trace(self, edit tracer: Tracer) {
    match self {
      :number(_) | :text(_) => {}
      :object(object) => tracer.keep(object)
      :array(objects) => for object in objects { tracer.keep(object) }
      :buffer(bytes) => tracer.report_owned(bytes)
    }
  }
}

// Makes an object with these properties, each of which has its own name as its value.
pub fn object_with(edit heap: ObjectHeap<Value>, names: [Str]) -> Object {
  object = heap.new_object()
  for name in names { heap.set(object, name, :text(name)) }
  object
}

// Makes an object with this many properties, which are k0 = 0, k1 = 1 and so on.
pub fn object_of_width(edit heap: ObjectHeap<Value>, width: Int) -> Object {
  object = heap.new_object()
  add_numbered(edit heap, object, 0, width)
  object
}

// Sets the properties that `object_of_width` would, from `start` up to but not including `end`.
pub fn add_numbered(edit heap: ObjectHeap<Value>, object: Object, start: Int, end: Int) {
  for n in start..end { heap.set(object, "k{n}", :number(n)) }
}

pub fn set_numbers(edit heap: ObjectHeap<Value>, object: Object, numbers: [(Str, Int)]) {
  for (name, number) in numbers { heap.set(object, name, :number(number)) }
}

// Makes a chain of three objects, and returns Base, Mid and Leaf.
pub fn base_mid_leaf(edit heap: ObjectHeap<Value>) -> (Object, Object, Object) {
  base = heap.new_object()
  set_numbers(edit heap, base, [("x", 1), ("y", 2)])
  mid = heap.new_object(prototype: base)
  set_numbers(edit heap, mid, [("z", 3), ("y", 20)])
  leaf = heap.new_object(prototype: mid)
  set_numbers(edit heap, leaf, [("w", 4)])
  (base, mid, leaf)
}

// Makes a chain of 40 objects, whose top has 40 names, and returns them from the top down.
pub fn chain_with_names(edit heap: ObjectHeap<Value>) -> List<Object> {
  var chain: List<Object> = [object_of_width(edit heap, 40)]
  for at in 0..39 { chain.push(heap.new_object(prototype: chain[at])) }
  chain
}

// Reads this many numbered names through sites, on each of the objects.
pub fn read_inherited(edit heap: ObjectHeap<Value>, objects: [Object], prefix: Str, names: Int) {
  for n in 0..names {
    var site = Site("{prefix}{n}")
    for object in objects { _ = heap.get_inherited_cached(object, edit site) }
  }
}

// Returns how many steps some work takes, which is the same on any machine.
pub fn steps_for(work: fn()) -> Int {
  start = runtime.read(:test_steps) else panic("this is a test")
  work()
  (runtime.read(:test_steps) else panic("this is a test")) - start
}
