// Passes two million names through one object that keeps the last 20, and never does a full
// collection. It measures its whole process's memory, so it's a program of its own.
import runtime
import shapes { ObjectHeap, Stats, Traced, Tracer }
import tasks

data Value { number: Int }

Value is Traced {
  fn trace(self, edit _tracer: Tracer) { panic("a layout collection traces nothing") }
}

const width = 20
const name_count = 2_000_000

fn expect_that(holds: Bool, what: Str) {
  if not holds { panic("expected {what}") }
}

// Returns the most memory that the process had, straight after any collection.
fn pass_names() -> Int {
  var heap = ObjectHeap<Value>.new(u64(Random.below(Int.max_value()))), peak_memory = 0
  cache = heap.new_object()
  for n in 0..name_count {
    if n >= width { _ = heap.remove(cache, "key{n - width}") }
    heap.set(cache, "key{n}", Value { number: n })
    layout_bytes = heap.stats().layout_bytes
    expect_that(layout_bytes < 2_000_000, "under 2 MB of layout data")
    if layout_bytes > 1_000_000 {
      heap.collect_layout()
      peak_memory = max(peak_memory, runtime.read(:resident) else panic("this is a native program"))
    }
  }

  heap.collect_layout()
  expect_that(
    heap.stats() is Stats { shapes: 21, lists: 1, list_entries: 20, names: 20, .. },
    "just the layout data for 20 names",
  )

  for n in name_count - width..name_count {
    expect_that(heap.get(cache, "key{n}") == Value { number: n }, "the last 20 values")
  }

  peak_memory
}

fn main() {
  start = Clock.monotonic()
  peak_memory = tasks.isolated(limits: tasks.Limits { cpu: :total(5s) }, () => pass_names())
  Console.print("took {(Clock.monotonic() - start).ms()} ms, and {peak_memory / 1_000_000} MB")
  expect_that(peak_memory < 30_000_000, "a peak under 30 MB")
}
