// Runs large scripts that never do a full collection. The first measures its whole process's
// memory, so this is a program of its own.
import runtime
import shapes { Object }
import tasks
import ./support/checks { expect_that }
import ./support/host { Host, Value }

const width = 20

// Passes names through the host's root, which keeps the last 20. Returns the processor's time for
// that, in microseconds.
fn pass_names(edit host: Host, count: Int, max_layout_bytes: Int) -> Int {
  start = cpu_micros()
  for n in 0..count {
    host.set(host.root, "key{n}", :untraceable(n))
    if n >= width {
      host.remove(host.root, "key{n - width}", :untraceable(n - width))
    }
  }

  micros = cpu_micros() - start
  expect_that(host.peak_layout_bytes < max_layout_bytes, "under {max_layout_bytes} layout bytes")
  host.expect_chain(width)
  for n in count - width..count {
    expect_that(host.heap.get(host.root, "key{n}") == Value.untraceable(n), "the last 20 values")
  }

  micros
}

fn cpu_micros() -> Int {
  runtime.read(:cpu_micros) else panic("this is a native program")
}

fn measure_memory() {
  var host = Host.new(:layout)
  micros = pass_names(edit host, 2_000_000, 2_000_000)
  Console.print("took {micros / 1000} ms, and {host.peak_memory() / 1_000_000} MB")
  expect_that(host.peak_memory() < 30_000_000, "a peak under 30 MB")
}

fn time_names_beside(handles: Int, max_layout_bytes: Int) -> Int {
  var host = Host.new(:layout)
  for _ in 0..handles { _handle = host.heap.hold_shape(host.root) }
  pass_names(edit host, 1_000_000, max_layout_bytes)
}

fn compare_with_handles() {
  // Other work on the machine only adds to a time, so this takes the best of three.
  var alone = Int.max_value(), beside = Int.max_value()
  for _ in 0..3 {
    alone = min(alone, time_names_beside(0, 2_000_000))
    beside = min(beside, time_names_beside(1_000_000, 100_000_000))
  }

  Console.print("names took {alone / 1000} ms, and {beside / 1000} ms beside a million handles")
  expect_that(beside <= 3 * alone, "handles to make it at most three times as slow")
}

// The objects have the same ids as names, and each in turn gains another name and loses it.
fn use_temporary_names(objects: Size, ids: Int, temporaries: Int) {
  var host = Host.new(:layout), tables: List<Object> = [host.root]
  while tables.size < objects { tables.push(host.heap.new_object()) }
  for object in tables {
    for n in 0..ids { host.set(object, "id{n}", :untraceable(n)) }
  }

  for n in 0..temporaries {
    host.set(tables[n % objects], "tmp{n}", :untraceable(n))
    host.remove(tables[n % objects], "tmp{n}", :untraceable(n))
  }

  host.expect_chain(ids)
  expect_that(host.heap.stats().objects == objects, "every object")
}

fn main() {
  limits = tasks.Limits { cpu: :total(5s) }
  tasks.isolated(limits: limits, () => measure_memory())
  compare_with_handles()
  for (objects, ids, names) in [(20, 100_000, 50_000), (6, 100_000, 50_000), (200, 5000, 100_000)] {
    tasks.isolated(limits: limits, () => use_temporary_names(objects, ids, names))
  }
}
