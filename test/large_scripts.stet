// Runs scripts that are too large for a test, in a built program. Each follows `should_collect`,
// and panics if it gets a wrong answer or goes past its limit of time or memory.
import random
import shapes { Site, Stats }
import tasks
import ./support/checks { expect_that }
import ./support/host { Host, Value, new_heap }

type Order = oldest_first | newest_first | shuffled

fn remove_all(order: Order) {
  var host = Host.new(:full), numbers = List.filled_by(200_000, n => n), rng = random.new(1)
  for n in numbers { host.set(host.root, "key{n}", :number(n)) }
  match order {
    :oldest_first => {}
    :newest_first => numbers.reverse()
    :shuffled => rng.shuffle(edit numbers)
  }

  for n in numbers { host.remove(host.root, "key{n}", :number(n)) }
  host.expect_chain(0)
}

fn run_cache() {
  width = 100_000
  steps = 2_100_000
  var host = Host.new(:full), early_peak = 0
  for n in 0..steps {
    if n == 600_000 { early_peak = host.peak_memory() }
    if n >= width { host.remove(host.root, "key{n - width}", :number(n - width)) }
    host.set(host.root, "key{n}", :number(n))
  }

  expect_that(
    host.heap.names(host.root) == List.filled_by(width, n => "key{steps - width + n}"),
    "the newest names, in order",
  )
  host.expect_chain(width)
  expect_that(host.peak_memory() < 2 * early_peak, "the memory to stop growing")
}

fn add_with_temporary() {
  var host = Host.new(:full)
  for n in 0..200_000 {
    host.set(host.root, "temp", :number(n))
    host.remove(host.root, "temp", :number(n))
    host.set(host.root, "key{n}", :number(n))
  }

  host.expect_chain(200_000)
}

fn garbage_beside_array() {
  var heap = new_heap(), collections = 0
  roots: List<Value> = [:array(List.filled_by(8_000_000, n => Value.number(n)))]
  for _ in 0..8_000_000 {
    _ = heap.new_object()
    if heap.should_collect() {
      heap.collect(roots)
      collections += 1
    }
  }

  heap.collect([])
  heap.report_growth(1_100_000)
  expect_that(collections <= 3, "at most three collections")
  expect_that(heap.should_collect(), "the wait to end with the array")
}

fn read_through_long_chain() {
  var heap = new_heap()
  top = heap.new_object()
  heap.set(top, "x", :number(0))
  var bottom = top, x = Site("x"), missing = Site("missing")
  for _ in 1..1_000_000 {
    bottom = heap.new_object(prototype: bottom)
    if heap.should_collect() { heap.collect([:object(bottom)]) }
  }

  for n in 0..5_000_000 {
    object = heap.new_object(prototype: bottom)
    heap.set(object, "y", :number(n))
    heap.set(top, "x", :number(n))
    expect_that(heap.get_inherited_cached(object, edit x) == Value.number(n), "the top's value")
    expect_that(heap.get_inherited_cached(object, edit missing) is none, "no value")
    if heap.should_collect() { heap.collect([:object(bottom)]) }
  }

  heap.collect([:object(bottom)])
  expect_that(heap.stats() is Stats { objects: 1_000_000, shapes: 2, .. }, "just the chain")
  expect_that(heap.inherited_names(bottom) == ["x"], "one inherited name")
  expect_that(heap.holder(bottom, "x") == top, "the top to hold that name")
  expect_that(heap.is_above(top, bottom), "the top to be above the bottom")
}

// Returns a host whose root is the last of a chain of three objects.
fn host_with_chain() -> Host {
  var host = Host.new(:full)
  for (name, n) in [("x", 1), ("y", 2)] { host.set(host.root, name, :number(n)) }
  host.root = host.heap.new_object(prototype: host.root)
  for (name, n) in [("z", 3), ("y", 20)] { host.set(host.root, name, :number(n)) }
  host.root = host.heap.new_object(prototype: host.root)
  host.set(host.root, "w", :number(4))
  host
}

fn invent_inherited_names() {
  var host = host_with_chain()
  host.collect()
  first = host.heap.stats()
  expect_that(
    first is Stats { objects: 3, shapes: 6, lists: 3, list_entries: 5, names: 4, .. },
    "just the chain and its layout data",
  )
  for n in 0..2_000_000 {
    var site = Site("missing{n}")
    expect_that(host.heap.get_inherited_cached(host.root, edit site) is none, "no value")
    host.follow_advice()
  }

  for n in 0..2_000_000 {
    var site = Site("key{n}")
    prototype = host.heap.new_object()
    host.heap.set(prototype, site.name, :number(n))
    heir = host.heap.new_object(prototype)
    expect_that(
      host.heap.get_inherited_cached(heir, edit site) == Value.number(n),
      "the prototype's value",
    )
    host.follow_advice()
  }

  expect_that(host.peak_layout_bytes < 4_000_000, "under 4 MB of layout data")
  host.collect()
  expect_that(host.heap.stats() == first, "the reads to leave nothing behind")
}

// Each function has an object literal with a name of its own, and is dead at once.
fn make_dead_functions() {
  var heap = new_heap()
  for n in 0..1_000_000 {
    sample = heap.new_object()
    heap.set(sample, "key{n}", :number(n))
    function = heap.new_object()
    _handle = heap.hold_shape(sample, owner: function)
    expect_that(heap.stats().layout_bytes < 20_000_000, "under 20 MB of layout data")
    if heap.should_collect() { heap.collect([]) }
  }

  for _ in 0..2 { heap.collect([]) }
  expect_that(
    heap.stats() is Stats { objects: 0, shapes: 1, lists: 1, list_entries: 0, names: 0, .. },
    "an empty heap",
  )
}

type Shared = text | list_in_object

// The root has one large thing in 10,000 properties, in the way that README.md asks for.
fn garbage_beside_shared(shared: Shared) {
  var host = Host.new(:full)
  value: Value = match shared {
    :text => :shared_text(Frozen.of("-".repeat(1_000_000)))
    :list_in_object => {
      holder = host.heap.new_object()
      objects = List.filled_by(10_000, _ => host.heap.new_object())
      host.heap.set(holder, "items", :shared_list(Frozen.of(objects)))
      :object(holder)
    }
  }

  host.heap.report_growth(if shared is :text { 1_000_000 } else { 80_000 })
  for n in 0..10_000 { host.heap.set(host.root, "function{n}", value) }
  host.collect()
  for n in 0..10_000_000 { host.set(host.heap.new_object(), "key{n}", :number(n)) }

  for n in 0..10_000 {
    expect_that(host.heap.get(host.root, "function{n}") == value, "the shared value")
  }
}

// The list starts with collected objects, whose entries the live ones have taken.
fn collect_shared_list() {
  var heap = new_heap()
  dead = List.filled_by(1000, _ => heap.new_object())
  heap.collect([])
  live = List.filled_by(10_000, _ => heap.new_object())
  list = Frozen.of(dead + live)
  root = heap.new_object()
  for n in 0..10_000 { heap.set(root, "key{n}", :shared_list(list)) }
  heap.collect([:object(root)])
  expect_that(
    heap.stats().objects == 10_001 and live.all(object => heap.is_live(object)),
    "just the root and the live objects in its list",
  )
  expect_that(not dead.any(object => heap.is_live(object)), "no collected object to come back")
}

fn in_time(title: Str, script: fn()) { run(title, tasks.Limits { cpu: :total(5s) }, script) }

fn in_memory(title: Str, memory: Int, script: fn()) { run(title, tasks.Limits { memory }, script) }

fn run(title: Str, limits: tasks.Limits, script: fn()) {
  start = Clock.monotonic()
  tasks.isolated(limits: limits, () => script())
  Console.print("{title} took {(Clock.monotonic() - start).ms()} ms")
}

fn main() {
  // This measures the process's memory, so it has to come first.
  in_time("a cache that forgets its oldest key", run_cache)
  for order in Order.all { in_time("removing, {order.name}", () => remove_all(order)) }
  in_time("adding, with a temporary property", add_with_temporary)
  in_time("making garbage beside a large array", garbage_beside_array)
  in_time("reading through a chain of a million", read_through_long_chain)
  in_time("inventing names to inherit", invent_inherited_names)
  in_time("making dead functions", make_dead_functions)
  in_memory("collecting a shared list", 30_000_000, collect_shared_list)
  for shared in Shared.all {
    in_memory(
      "making garbage beside a shared {shared.name}",
      50_000_000,
      () => garbage_beside_shared(shared),
    )
  }
}
