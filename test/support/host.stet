// A host for the programs in test/, which decides when to collect as README.md says.
import runtime
import shapes { Object, ObjectHeap, Stats, Traced, Tracer }
import ./checks { expect_that }

pub type Value =
  | number(Int)
  | object(Object)
  | array(List<Value>)
  | shared_text(Frozen<Text>)
  | shared_list(Frozen<List<Object>>)
  // A number for a host that only does layout collections.
  | untraceable(Int)

pub Value is Traced {
  fn trace(self, edit tracer: Tracer) {
    match self {
      :number(_) | :shared_text(_) => {}
      :shared_list(objects) => for object in objects.value { tracer.keep(object) }
      :object(object) => tracer.keep(object)
      :array(items) => {
        tracer.report_owned(16 * items.size)
        for item in items {
          if item is :object(object) { tracer.keep(object) }
        }
      }
      :untraceable(_) => panic("a layout collection traces nothing")
    }
  }
}

pub fn new_heap() -> ObjectHeap<Value> { ObjectHeap<Value>.new(u64(Random.below(Int.max_value()))) }

pub type Collection = full | layout

// It does just one kind of collection, and its only root is one object.
pub type Host {
  pub heap: ObjectHeap<Value>,
  pub root: Object,
  collection: Collection,
  // The most that there has been when the host asked whether to collect.
  pub readonly peak_layout_bytes: Int = 0,
  // This is none until there's been a collection, and in JavaScript.
  peak_resident: Int? = none,
}

pub fn Host.new(collection: Collection) -> Host {
  var heap = new_heap()
  root = heap.new_object()
  Host { heap, root, collection }
}

pub fn Host.set(edit self, object: Object, name: Str, take value: Value) {
  @heap.set(object, name, value)
  @follow_advice()
}

pub fn Host.remove(edit self, object: Object, name: Str, value: Value) {
  expect_that(@heap.remove(object, name) == value, "to remove the value that was set")
  @follow_advice()
}

pub fn Host.follow_advice(edit self) {
  @peak_layout_bytes = max(@peak_layout_bytes, @heap.stats().layout_bytes)
  is_due = match @collection {
    :full => @heap.should_collect()
    :layout => @heap.should_collect_layout()
  }

  if is_due { @collect() }
}

pub fn Host.collect(edit self) {
  match @collection {
    :full => @heap.collect([:object(@root)])
    :layout => @heap.collect_layout()
  }

  // Memory is at its highest during a collection, and isn't given back to the system at once.
  if runtime.read(:resident) is some(bytes) { @peak_resident = max(bytes, @peak_resident else 0) }
}

// Returns the most memory that the whole process has had, straight after any of these collections.
pub fn Host.peak_memory(self) -> Int {
  @peak_resident else panic("this is a native program, and has collected")
}

// Collects, and checks that what's left is one chain of shapes with this many names.
pub fn Host.expect_chain(edit self, width: Int) {
  @collect()
  Stats { shapes, lists, list_entries, names, .. } = @heap.stats()
  expect_that(
    shapes == width + 1 and lists == 1 and list_entries == width and names == width,
    "just the layout data for {width} names",
  )
}
