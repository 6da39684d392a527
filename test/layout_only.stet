// Runs large scripts that never do a full collection. The first measures its whole process's
// memory, so this is a program of its own.
import runtime
import shapes { Object, ObjectHeap, Stats, Traced, Tracer }
import tasks

data Value { number: Int }

Value is Traced {
  fn trace(self, edit _tracer: Tracer) { panic("a layout collection traces nothing") }
}

const width = 20
const name_count = 2_000_000

fn expect_that(holds: Bool, what: Str) {
  if not holds { panic("expected {what}") }
}

// Passes two million names through one object that keeps the last 20. Returns the most memory that
// the process had, straight after any collection.
fn pass_names() -> Int {
  var heap = ObjectHeap<Value>.new(u64(Random.below(Int.max_value()))), peak_memory = 0
  cache = heap.new_object()
  for n in 0..name_count {
    if n >= width { _ = heap.remove(cache, "key{n - width}") }
    heap.set(cache, "key{n}", Value { number: n })
    layout_bytes = heap.stats().layout_bytes
    expect_that(layout_bytes < 2_000_000, "under 2 MB of layout data")
    if layout_bytes > 1_000_000 {
      heap.collect_layout()
      peak_memory = max(peak_memory, runtime.read(:resident) else panic("this is a native program"))
    }
  }

  heap.collect_layout()
  expect_that(
    heap.stats() is Stats { shapes: 21, lists: 1, list_entries: 20, names: 20, .. },
    "just the layout data for 20 names",
  )

  for n in name_count - width..name_count {
    expect_that(heap.get(cache, "key{n}") == Value { number: n }, "the last 20 values")
  }

  peak_memory
}

// A host that decides when to do a layout collection as README.md says.
type Host { heap: ObjectHeap<Value>, peak_layout_bytes: Int = 0 }

fn Host.new() -> Host {
  Host { heap: ObjectHeap<Value>.new(u64(Random.below(Int.max_value()))) }
}

fn Host.follow_advice(edit self) {
  @peak_layout_bytes = max(@peak_layout_bytes, @heap.stats().layout_bytes)
  if @heap.should_collect_layout() { @heap.collect_layout() }
}

fn Host.set(edit self, object: Object, name: Str) {
  @heap.set(object, name, Value { number: 0 })
  @follow_advice()
}

fn Host.remove(edit self, object: Object, name: Str) {
  expect_that(@heap.remove(object, name) is not none, "a value for each name that was set")
  @follow_advice()
}

// Collects, and checks that what's left is one chain of shapes with this many names.
fn Host.expect_chain(edit self, size: Int) {
  @heap.collect_layout()
  Stats { shapes, lists, list_entries, names, .. } = @heap.stats()
  expect_that(
    shapes == size + 1 and lists == 1 and list_entries == size and names == size,
    "just the layout data for {size} names",
  )
}

// The objects have the same ids as names, and each in turn gains another name and loses it.
fn use_temporary_names(objects: Size, ids: Int, temporaries: Int) {
  var host = Host.new()
  tables = List.filled_by(objects, _ => host.heap.new_object())
  for object in tables {
    for n in 0..ids { host.set(object, "id{n}") }
  }

  for n in 0..temporaries {
    host.set(tables[n % objects], "tmp{n}")
    host.remove(tables[n % objects], "tmp{n}")
  }

  host.expect_chain(ids)
  expect_that(host.heap.stats().objects == objects, "every object")
}

// Returns the processor's time for a million names to pass through an object, in microseconds.
fn time_names_beside(handles: Int, max_layout_bytes: Int) -> Int {
  var host = Host.new()
  cache = host.heap.new_object()
  for _ in 0..handles { _handle = host.heap.hold_shape(cache) }
  start = cpu_micros()
  for n in 0..1_000_000 {
    host.set(cache, "key{n}")
    if n >= width { host.remove(cache, "key{n - width}") }
  }

  micros = cpu_micros() - start
  expect_that(host.peak_layout_bytes < max_layout_bytes, "under {max_layout_bytes} layout bytes")
  host.expect_chain(width)
  micros
}

fn cpu_micros() -> Int {
  runtime.read(:cpu_micros) else panic("this is a native program")
}

fn compare_with_handles() {
  // Other work on the machine only adds to a time, so this takes the best of three.
  var alone = Int.max_value(), beside = Int.max_value()
  for _ in 0..3 {
    alone = min(alone, time_names_beside(0, 4_000_000))
    beside = min(beside, time_names_beside(1_000_000, 100_000_000))
  }

  Console.print("names took {alone / 1000} ms, and {beside / 1000} ms beside a million handles")
  expect_that(beside <= 3 * alone, "handles to make it at most three times as slow")
}

fn main() {
  start = Clock.monotonic()
  peak_memory = tasks.isolated(limits: tasks.Limits { cpu: :total(5s) }, () => pass_names())
  Console.print("took {(Clock.monotonic() - start).ms()} ms, and {peak_memory / 1_000_000} MB")
  expect_that(peak_memory < 30_000_000, "a peak under 30 MB")

  compare_with_handles()
  for (objects, ids, names) in [(20, 100_000, 50_000), (6, 100_000, 50_000), (200, 5000, 100_000)] {
    tasks.isolated(
      limits: tasks.Limits { cpu: :total(5s) },
      () => use_temporary_names(objects, ids, names),
    )
  }
}
