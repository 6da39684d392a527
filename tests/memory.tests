// Measures the memory that a heap really holds. `layout_bytes` only adds up sizes, so it can't see
// a table that has been emptied and has kept its allocation.
import runtime
import shapes { Object, ObjectHeap }
import tasks
import ./helpers {
  Value, add_numbered, chain_with_names, object_of_width, object_with, read_inherited,
}

type Usage { held: Int, layout_bytes: Int }

// Runs a script on a new heap, and returns what the heap has at the end.
fn usage_after(script: fn(edit ObjectHeap<Value>)) -> Usage {
  // The runtime only counts a task's memory if it has a limit.
  tasks.isolated(limits: tasks.Limits { memory: 1 << 30 }, () => {
    before = memory_left()
    var heap = ObjectHeap<Value>.new(1)
    script(edit heap)
    held = before - memory_left()
    Usage { held, layout_bytes: heap.stats().layout_bytes }
  })
}

fn memory_left() -> Int {
  runtime.read(:memory_left) else panic("this task has a memory limit")
}

// Some garbage is in use until its object is collected, so a layout collection has to keep it.
table Garbage            | lasts_with_object: Bool {
  descendants            | true
  long_name              | true
  owned_handles          | true
  lost_names             | false
  lost_long_name         | false
  released_handles       | false
  released_owned_handles | false
  inherited_reads        | false
}

// This makes no new object, since the table of objects doesn't shrink.
fn make_garbage(edit heap: ObjectHeap<Value>, object: Object, garbage: Garbage) {
  match garbage {
    :descendants | :lost_names => for n in 0..2000 {
      heap.set(object, "invented {n}", :number(n))
      if garbage is :lost_names { _ = heap.remove(object, "invented {n}") }
    }
    :long_name | :lost_long_name => {
      heap.set(object, "n".repeat(10_000), :text("v".repeat(10_000)))
      if garbage is :lost_long_name { _ = heap.remove(object, "n".repeat(10_000)) }
    }
    :owned_handles => for _ in 0..2000 { _ = heap.hold_shape(object, owner: object) }
    :released_handles | :released_owned_handles => {
      owner = if garbage is :released_owned_handles { some(object) } else { none }
      handles = List.filled_by(2000, _ => heap.hold_shape(object, owner))
      for handle in take handles { heap.release(handle) }
    }
    :inherited_reads => read_inherited(edit heap, [object], "missing", 2000)
  }
}

// The widths are on both sides of the one at which a list gets an index.
test "a collection leaves just the memory that it would if there had been no garbage" {
  width = each(0, 2, 8, 9, 10, 40)
  garbage = each(Garbage.all)
  usages = [false, true].map(has_garbage => usage_after((edit heap) => {
    kept = object_of_width(edit heap, width)
    _handle = heap.hold_shape(kept)
    doomed = object_of_width(edit heap, width)
    if has_garbage { make_garbage(edit heap, doomed, garbage) }
    heap.collect([:object(kept)])
  }))

  expect usages[1] == usages[0]
  expect usages[0].layout_bytes < usages[0].held < 1000 + 200 * width
}

// Each table is just past a size at which it doubles, so any spare room would show.
test "after a collection, layout_bytes is the memory that the layout data holds" {
  usage = usage_after((edit heap) => {
    object = heap.new_object()
    for n in 0..1030 {
      heap.set(object, "name{n.zero_pad(4)}", :number(n))
      _handle = heap.hold_shape(object)
      _ = heap.remove(object, "name{n.zero_pad(4)}")
    }

    heap.collect([])
  })

  // This has as many handles, and no layout data.
  handles_alone = usage_after((edit heap) => {
    object = heap.new_object()
    for _ in 0..1030 { _handle = heap.hold_shape(object) }
    heap.collect([])
  })

  // The allocator adds some tens of bytes to each table. The smallest table here has 4 KB.
  uncounted = (usage.held - handles_alone.held) - (usage.layout_bytes - handles_alone.layout_bytes)
  expect 0 <= uncounted < 1000
}

test "collected objects leave only their entries behind, and those are reused" {
  usages = [1, 5].map(rounds => usage_after((edit heap) => {
    for _ in 0..rounds {
      for n in 0..1025 { _ = object_with(edit heap, ["id", "invented {n}"]) }
      heap.collect([])
    }
  }))

  expect usages[1] == usages[0] and usages[0].held < 56 * 1025 + 300
}

test "a collection leaves no trace of the properties that an object has lost" {
  width = each(0, 32, 33, 500)
  usages = [0, 300].map(lost => usage_after((edit heap) => {
    object = heap.new_object()
    for n in 0..lost { heap.set(object, "lost {n}", :number(n)) }
    add_numbered(edit heap, object, 0, width)
    for n in 0..lost { _ = heap.remove(object, "lost {n}") }
    heap.collect([:object(object)])
  }))

  expect usages[1] == usages[0]
}

// Another object has made every name, so all that's new is what these ones hold.
test "what's held for a wide object's changes counts as layout data" {
  added = each(0, 1000)
  usages = [false, true].map(has_changes => usage_after((edit heap) => {
    _ = object_of_width(edit heap, 40 + added)
    for _ in 0..100 {
      object = object_of_width(edit heap, 40)
      if has_changes { _ = heap.remove(object, "k0") }
      add_numbered(edit heap, object, 40, 40 + added)
    }
  }))

  held = usages[1].held - usages[0].held
  counted = usages[1].layout_bytes - usages[0].layout_bytes
  expect 0 < held <= 2 * counted and counted <= held
}

test "however many names pass through a wide object, its heap stays in proportion to its width" {
  usage = usage_after((edit heap) => {
    cache = heap.new_object()
    for n in 0..100_000 {
      if n >= 1000 { _ = heap.remove(cache, "key{n - 1000}") }
      heap.set(cache, "key{n}", :number(n))
      if heap.should_collect() { heap.collect([:object(cache)]) }
      expect heap.stats().layout_bytes < 2 << 20
    }
  })

  expect usage.held < 4 << 20
}

// The numbers of names leave the heap's table of answers nearly full, and just past doubling.
test "what inherited reads remember counts as layout data" {
  names = each(1, 13, 14, 26, 27)
  usages = [0, names].map(read => usage_after((edit heap) => {
    read_inherited(edit heap, chain_with_names(edit heap), "k", read)
  }))

  held = usages[1].held - usages[0].held
  counted = usages[1].layout_bytes - usages[0].layout_bytes
  expect 0 < held <= 2 * counted and counted <= held
}

test "a collection leaves no trace of inherited reads, and they keep nothing alive" {
  prefix = each("k", "missing")
  survivor = each(0, 20, 39)
  usages = [0, 40].map(read => usage_after((edit heap) => {
    chain = chain_with_names(edit heap)
    read_inherited(edit heap, chain, prefix, read)
    heap.collect([:object(chain[survivor])])
    expect heap.stats().objects == survivor + 1
  }))

  expect usages[1] == usages[0]
}

test "a layout collection gives back all the memory of the layout data that it drops" {
  width = each(0, 8, 9, 40)
  garbage = each(Garbage.all.filter(kind => not kind.lasts_with_object))
  usages = [false, true].map(has_garbage => usage_after((edit heap) => {
    kept = object_of_width(edit heap, width)
    heir = heap.new_object(prototype: kept)
    _handle = heap.hold_shape(kept)

    // Only a full collection gives back room among the values, so both heaps take this much.
    heap.set(heir, "temporary", :number(0))
    _ = heap.remove(heir, "temporary")
    if has_garbage { make_garbage(edit heap, heir, garbage) }
    heap.collect_layout()
  }))

  expect usages[1] == usages[0]
}

test "a layout collection gives back what was held for a wide object's changes" {
  usages = [false, true].map(is_settled => usage_after((edit heap) => {
    object = object_of_width(edit heap, 500)
    for n in 0..100 { _ = heap.remove(object, "k{n}") }
    for n in 0..100 { heap.set(object, "new {n}", :number(n)) }
    if is_settled { heap.release(heap.hold_shape(object)) }
    heap.collect_layout()
  }))

  expect usages[1] == usages[0]
}

// The objects take turns, so neither's values can just grow at the end of the heap's.
test "with only layout collections, endless names leave a heap no larger as time goes on" {
  width = each(20, 100)
  usages = [2000, 20_000].map(count => usage_after((edit heap) => {
    caches = [heap.new_object(), heap.new_object()]
    for n in 0..count {
      for cache in caches {
        if n >= width { _ = heap.remove(cache, "key{(n - width).zero_pad(5)}") }
        heap.set(cache, "key{n.zero_pad(5)}", :number(n))
      }

      if n % 500 == 499 { heap.collect_layout() }
    }
  }))

  expect usages[1] == usages[0]
}
