// Times the heap on large scripts, and panics if one gets a wrong answer or leaves too much behind.
// With a scenario's name as its argument it runs just that one, to show its peak memory.
import shapes { Object, ObjectHeap, Site, Traced, Tracer }
import ./support/checks { expect_that }

// The times depend on the size of a value, so this has a small type of its own.
type Value = number(Int) | object(Object)

Value is Traced {
  fn trace(self, edit tracer: Tracer) {
    if self is :object(object) { tracer.keep(object) }
  }
}

table Scenario    | count: Int | unit: Str {
  get_by_name     | 20_000_000 | "read"
  get_cached      | 20_000_000 | "read"
  get_inherited   | 20_000_000 | "read six links up, by name"
  get_method      | 20_000_000 | "read six links up, through a site"
  short_lived     | 10_000_000 | "object of 3 properties"
  endless_names   | 10_000_000 | "object with a new name"
  sliding_window  | 500_000    | "name through an object of 20"
  wide_window     | 2_000_000  | "name through an object of 100,000"
  wide_branches   | 50_000     | "new name on an object of 1000"
  one_wide_object | 2_000_000  | "property, added and read"
  late_survivor   | 2_000_000  | "shape, made and then collected"
  live_heap       | 2_000_000  | "live object, made and traced 10 times"
}

fn number(value: read Value?) -> Int {
  if value is some(:number(n)) { n } else { panic("a property lost its number") }
}

fn new_point(edit heap: ObjectHeap<Value>, n: Int) -> Object {
  point = heap.new_object()
  for name in ["id", "x", "y"] { heap.set(point, name, :number(n)) }
  point
}

// Reads 1000 points in turn.
fn read_points(edit heap: ObjectHeap<Value>, count: Int, is_cached: Bool) {
  points = List.filled_by(1000, n => new_point(edit heap, n))
  var y = Site("y"), sum = 0
  for _ in 0..count / 1000 {
    for point in points {
      sum += number(
        if is_cached { heap.get_cached(point, edit y) } else { heap.get(point, y.name) }
      )
    }
  }

  expect_that(sum == count / 1000 * 499_500, "each point's own value")
}

// Reads the same property of 1000 points in turn, which all inherit it from six links up.
fn read_methods(edit heap: ObjectHeap<Value>, count: Int, is_cached: Bool) {
  var class = heap.new_object()
  heap.set(class, "m", :number(1))
  for n in 0..5 {
    class = heap.new_object(prototype: class)
    heap.set(class, "other{n}", :number(0))
  }

  shape = heap.hold_shape(new_point(edit heap, 0))
  points =
    List.filled_by(1000, n => heap.new_object_with(shape, List.filled(3, Value.number(n)), class))
  var m = Site("m"), sum = 0
  for _ in 0..count / 1000 {
    for point in points {
      sum += if is_cached {
        number(heap.get_inherited_cached(point, edit m))
      } else {
        number(heap.get_inherited(point, m.name))
      }
    }
  }

  expect_that(sum == count, "the inherited value from each read")
}

fn short_lived(edit heap: ObjectHeap<Value>, count: Int) {
  var sites = [Site("id"), Site("x"), Site("y")]
  for n in 0..count {
    point = heap.new_object()
    for edit site in sites { heap.set_cached(point, edit site, :number(n)) }
    if heap.should_collect() { heap.collect([]) }
  }

  expect_that(heap.stats().shapes <= 4, "the points to share their shapes")
}

fn endless_names(edit heap: ObjectHeap<Value>, count: Int) {
  kept = new_point(edit heap, 7)
  shape = heap.hold_shape(kept)
  for n in 0..count {
    point = heap.new_object_with(shape, [:number(n), :number(n), :number(n)])
    heap.set(point, "key{n}", :number(n))
    if heap.should_collect() { heap.collect([:object(kept)]) }
  }

  heap.collect([:object(kept)])
  expect_that(number(heap.get(kept, "y")) == 7, "the kept point's value")
  expect_that(heap.stats().layout_bytes < 300, "under 300 layout bytes")
}

// Uses one object as a cache that forgets its oldest entry, which changes the whole of its shape.
fn sliding_window(edit heap: ObjectHeap<Value>, count: Int, width: Int) {
  cache = heap.new_object()
  for n in 0..count {
    if n >= width {
      expect_that(
        heap.remove(cache, "key{n - width}") == Value.number(n - width),
        "the oldest value",
      )
    }

    heap.set(cache, "key{n}", :number(n))
    if heap.should_collect() { heap.collect([:object(cache)]) }
  }

  heap.collect([:object(cache)])
  expect_that(heap.stats().list_entries == width, "an entry for each name in the window")
  expect_that(heap.stats().layout_bytes < 100 * width, "under 100 layout bytes for each name")
}

// Each name would start a new branch, with a copy of a long list, if it were given a shape.
fn wide_branches(edit heap: ObjectHeap<Value>, count: Int) {
  wide = heap.new_object()
  for n in 0..1000 { heap.set(wide, "kept{n}", :number(n)) }
  for n in 0..count {
    heap.set(wide, "key{n}", :number(n))
    expect_that(heap.remove(wide, "key{n}") == Value.number(n), "the newest value")
    if heap.should_collect() { heap.collect([:object(wide)]) }
  }

  heap.collect([:object(wide)])
  expect_that(heap.stats().list_entries == 1000, "an entry for each kept name")
  expect_that(number(heap.get(wide, "kept999")) == 999, "the last kept name's value")
}

fn one_wide_object(edit heap: ObjectHeap<Value>, count: Int) {
  wide = heap.new_object()
  for n in 0..count {
    heap.set(wide, "key{n}", :number(n))
    if heap.should_collect() { heap.collect([:object(wide)]) }
  }

  for n in 0..count {
    expect_that(number(heap.get(wide, "key{n}")) == n, "each name's own value")
  }

  expect_that(heap.stats().lists == 1, "one list")
}

// The host doesn't collect until the end, when only the newest shape is needed.
fn late_survivor(edit heap: ObjectHeap<Value>, count: Int) {
  for n in 0..count { heap.set(heap.new_object(), "key{n}", :number(n)) }
  kept = new_point(edit heap, 7)
  heap.collect([:object(kept)])
  expect_that(number(heap.get(kept, "y")) == 7, "the kept point's value")
  expect_that(heap.stats().layout_bytes < 300, "under 300 layout bytes")
}

fn live_heap(edit heap: ObjectHeap<Value>, count: Int) {
  var head = Value.number(0), id = Site("id"), next = Site("next")
  for n in 0..count {
    link = heap.new_object()
    heap.set_cached(link, edit id, :number(n))
    heap.set_cached(link, edit next, head)
    head = :object(link)
  }

  for _ in 0..10 { heap.collect([head]) }
  expect_that(heap.stats().objects == count, "every link to survive")
}

fn run(scenario: Scenario) {
  var heap = ObjectHeap<Value>.new(u64(Random.below(Int.max_value())))
  count = scenario.count
  start = Clock.monotonic()
  match scenario {
    :get_by_name => read_points(edit heap, count, false)
    :get_cached => read_points(edit heap, count, true)
    :get_inherited => read_methods(edit heap, count, false)
    :get_method => read_methods(edit heap, count, true)
    :short_lived => short_lived(edit heap, count)
    :endless_names => endless_names(edit heap, count)
    :sliding_window => sliding_window(edit heap, count, 20)
    :wide_window => sliding_window(edit heap, count, 100_000)
    :wide_branches => wide_branches(edit heap, count)
    :one_wide_object => one_wide_object(edit heap, count)
    :late_survivor => late_survivor(edit heap, count)
    :live_heap => live_heap(edit heap, count)
  }

  nanoseconds = (Clock.monotonic() - start).float_seconds() * 1e9 / F64(count)
  time = "{nanoseconds.to_fixed(1).pad_start(7)} ns for each {scenario.unit}"
  Console.print(
    "{scenario.name.pad_end(16)}{time}, leaving {heap.stats().layout_bytes} layout bytes"
  )
}

fn main() -> u8 {
  match Env.args() {
    [] => for scenario in Scenario.all { run(scenario) }
    [name] if Scenario.from_name("{name}") is some(scenario) => run(scenario)
    else => {
      Log.line("the scenarios are {Scenario.all.map(scenario => scenario.name).join(", ")}")
      return 2
    }
  }

  0
}
