// Runs scripts that are too large for a test, in a built program. Each follows `should_collect`,
// and panics if it gets a wrong answer or goes past its limit of time or memory.
import random
import runtime
import shapes { Object, ObjectHeap, Site, Stats, Traced, Tracer }
import tasks

type Value =
  | number(Int)
  | object(Object)
  | array(List<Value>)
  | shared_text(Frozen<Text>)
  | shared_list(Frozen<List<Object>>)

Value is Traced {
  fn trace(self, edit tracer: Tracer) {
    match self {
      :number(_) | :shared_text(_) => {}
      :shared_list(objects) => for object in objects.value { tracer.keep(object) }
      :object(object) => tracer.keep(object)
      :array(items) => {
        tracer.report_owned(16 * items.size)
        for item in items {
          if item is :object(object) { tracer.keep(object) }
        }
      }
    }
  }
}

fn expect_that(holds: Bool) {
  if not holds { panic("a script got a wrong answer") }
}

// A heap whose only root is one object.
type Host { heap: ObjectHeap<Value>, root: Object, peak_memory: Int = 0 }

fn Host.new() -> Host {
  var heap = ObjectHeap<Value>.new(u64(Random.below(Int.max_value())))
  root = heap.new_object()
  Host { heap, root }
}

fn Host.set(edit self, name: Str, n: Int) {
  @heap.set(@root, name, :number(n))
  if @heap.should_collect() { @collect() }
}

fn Host.remove(edit self, name: Str, n: Int) {
  expect_that(@heap.remove(@root, name) == Value.number(n))
  if @heap.should_collect() { @collect() }
}

// Memory is at its highest during a collection, and isn't given back to the system at once.
fn Host.collect(edit self) {
  @heap.collect([:object(@root)])
  @peak_memory = max(@peak_memory, runtime.read(:resident) else panic("this is a native program"))
}

// Collects, and checks that what's left is one chain of shapes with this many names.
fn Host.expect_chain(edit self, width: Int) {
  @collect()
  Stats { shapes, lists, list_entries, names, .. } = @heap.stats()
  expect_that(shapes == width + 1 and lists == 1 and list_entries == width and names == width)
}

type Order = oldest_first | newest_first | shuffled

fn remove_all(order: Order) {
  var host = Host.new(), numbers = List.filled_by(200_000, n => n), rng = random.new(1)
  for n in numbers { host.set("key{n}", n) }
  match order {
    :oldest_first => {}
    :newest_first => numbers.reverse()
    :shuffled => rng.shuffle(edit numbers)
  }

  for n in numbers { host.remove("key{n}", n) }
  host.expect_chain(0)
}

fn run_cache() {
  width = 100_000
  steps = 2_100_000
  var host = Host.new(), early_peak = 0
  for n in 0..steps {
    if n == 600_000 { early_peak = host.peak_memory }
    if n >= width { host.remove("key{n - width}", n - width) }
    host.set("key{n}", n)
  }

  expect_that(host.heap.names(host.root) == List.filled_by(width, n => "key{steps - width + n}"))
  host.expect_chain(width)
  expect_that(host.peak_memory < 2 * early_peak)
}

fn add_with_temporary() {
  var host = Host.new()
  for n in 0..200_000 {
    host.set("temp", n)
    host.remove("temp", n)
    host.set("key{n}", n)
  }

  host.expect_chain(200_000)
}

fn garbage_beside_array() {
  var heap = ObjectHeap<Value>.new(1), collections = 0
  roots: List<Value> = [:array(List.filled_by(8_000_000, n => Value.number(n)))]
  for _ in 0..8_000_000 {
    _ = heap.new_object()
    if heap.should_collect() {
      heap.collect(roots)
      collections += 1
    }
  }

  heap.collect([])
  heap.report_growth(1_100_000)
  expect_that(collections <= 3 and heap.should_collect())
}

fn read_through_long_chain() {
  var heap = ObjectHeap<Value>.new(u64(Random.below(Int.max_value())))
  top = heap.new_object()
  heap.set(top, "x", :number(0))
  var bottom = top, x = Site("x"), missing = Site("missing")
  for _ in 1..1_000_000 {
    bottom = heap.new_object(prototype: bottom)
    if heap.should_collect() { heap.collect([:object(bottom)]) }
  }

  for n in 0..5_000_000 {
    object = heap.new_object(prototype: bottom)
    heap.set(object, "y", :number(n))
    heap.set(top, "x", :number(n))
    expect_that(heap.get_inherited_cached(object, edit x) == Value.number(n))
    expect_that(heap.get_inherited_cached(object, edit missing) is none)
    if heap.should_collect() { heap.collect([:object(bottom)]) }
  }

  heap.collect([:object(bottom)])
  expect_that(heap.stats() is Stats { objects: 1_000_000, shapes: 2, .. })
  expect_that(heap.inherited_names(bottom) == ["x"] and heap.holder(bottom, "x") == top)
  expect_that(heap.is_above(top, bottom))
}

// Returns a host whose root is the last of a chain of three objects.
fn Host.with_chain() -> Host {
  var host = Host.new()
  for (name, n) in [("x", 1), ("y", 2)] { host.set(name, n) }
  host.root = host.heap.new_object(prototype: host.root)
  for (name, n) in [("z", 3), ("y", 20)] { host.set(name, n) }
  host.root = host.heap.new_object(prototype: host.root)
  host.set("w", 4)
  host
}

fn Host.expect_little_layout(edit self) {
  expect_that(@heap.stats().layout_bytes < 4_000_000)
  if @heap.should_collect() { @collect() }
}

fn invent_inherited_names() {
  var host = Host.with_chain()
  host.collect()
  first = host.heap.stats()
  expect_that(first is Stats { objects: 3, shapes: 6, lists: 3, list_entries: 5, names: 4, .. })
  for n in 0..2_000_000 {
    var site = Site("missing{n}")
    expect_that(host.heap.get_inherited_cached(host.root, edit site) is none)
    host.expect_little_layout()
  }

  for n in 0..2_000_000 {
    var site = Site("key{n}")
    prototype = host.heap.new_object()
    host.heap.set(prototype, site.name, :number(n))
    heir = host.heap.new_object(prototype)
    expect_that(host.heap.get_inherited_cached(heir, edit site) == Value.number(n))
    host.expect_little_layout()
  }

  host.collect()
  expect_that(host.heap.stats() == first)
}

// Each function has an object literal with a name of its own, and is dead at once.
fn make_dead_functions() {
  var heap = ObjectHeap<Value>.new(u64(Random.below(Int.max_value())))
  for n in 0..1_000_000 {
    sample = heap.new_object()
    heap.set(sample, "key{n}", :number(n))
    function = heap.new_object()
    _handle = heap.hold_shape(sample, owner: function)
    expect_that(heap.stats().layout_bytes < 20_000_000)
    if heap.should_collect() { heap.collect([]) }
  }

  for _ in 0..2 { heap.collect([]) }
  expect_that(
    heap.stats() is Stats { objects: 0, shapes: 1, lists: 1, list_entries: 0, names: 0, .. }
  )
}

type Shared = text | list_in_object

// The root has one large thing in 10,000 properties, in the way that README.md asks for.
fn garbage_beside_shared(shared: Shared) {
  var host = Host.new()
  value: Value = match shared {
    :text => :shared_text(Frozen.of("-".repeat(1_000_000)))
    :list_in_object => {
      holder = host.heap.new_object()
      objects = List.filled_by(10_000, _ => host.heap.new_object())
      host.heap.set(holder, "items", :shared_list(Frozen.of(objects)))
      :object(holder)
    }
  }

  host.heap.report_growth(if shared is :text { 1_000_000 } else { 80_000 })
  for n in 0..10_000 { host.heap.set(host.root, "function{n}", value) }
  host.collect()
  for n in 0..10_000_000 {
    host.heap.set(host.heap.new_object(), "key{n}", :number(n))
    if host.heap.should_collect() { host.collect() }
  }

  for n in 0..10_000 {
    expect_that(host.heap.get(host.root, "function{n}") == value)
  }
}

// The list starts with collected objects, whose entries the live ones have taken.
fn collect_shared_list() {
  var heap = ObjectHeap<Value>.new(u64(Random.below(Int.max_value())))
  dead = List.filled_by(1000, _ => heap.new_object())
  heap.collect([])
  live = List.filled_by(10_000, _ => heap.new_object())
  list = Frozen.of(dead + live)
  root = heap.new_object()
  for n in 0..10_000 { heap.set(root, "key{n}", :shared_list(list)) }
  heap.collect([:object(root)])
  expect_that(heap.stats().objects == 10_001 and live.all(object => heap.is_live(object)))
  expect_that(not dead.any(object => heap.is_live(object)))
}

fn in_time(title: Str, script: fn()) { run(title, tasks.Limits { cpu: :total(5s) }, script) }

fn in_memory(title: Str, memory: Int, script: fn()) { run(title, tasks.Limits { memory }, script) }

fn run(title: Str, limits: tasks.Limits, script: fn()) {
  start = Clock.monotonic()
  tasks.isolated(limits: limits, () => script())
  Console.print("{title} took {(Clock.monotonic() - start).ms()} ms")
}

fn main() {
  // This measures the process's memory, so it has to come first.
  in_time("a cache that forgets its oldest key", run_cache)
  for order in Order.all { in_time("removing, {order.name}", () => remove_all(order)) }
  in_time("adding, with a temporary property", add_with_temporary)
  in_time("making garbage beside a large array", garbage_beside_array)
  in_time("reading through a chain of a million", read_through_long_chain)
  in_time("inventing names to inherit", invent_inherited_names)
  in_time("making dead functions", make_dead_functions)
  in_memory("collecting a shared list", 30_000_000, collect_shared_list)
  for shared in Shared.all {
    in_memory(
      "making garbage beside a shared {shared.name}",
      50_000_000,
      () => garbage_beside_shared(shared),
    )
  }
}
