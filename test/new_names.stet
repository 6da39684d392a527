// Times scripts that keep adding names, and panics if one gets a wrong answer or is too slow.
// test/javascript.sh runs this as JavaScript too, where some steps cost more than they do natively.
import shapes { Object, Site, Stats }
import ./support/checks { expect_that }
import ./support/host { Host, Value }

// What each of the root's properties holds. A record is a new object with one property.
type Item = number | record_by_name | record_by_site

fn build_index(item: Item) {
  count = 300_000
  start = Clock.monotonic()
  var host = Host.new(:full), id = Site("id")
  for n in 0..count {
    var value = Value.number(n)
    if item is not :number {
      record = host.heap.new_object()
      if item is :record_by_name {
        host.heap.set(record, "id", value)
      } else {
        host.heap.set_cached(record, edit id, value)
      }

      value = :object(record)
    }

    host.heap.set(host.root, "key{n}", value)
    expect_that(host.heap.get(host.root, "key{n}") == value, "the value that was set")
    host.follow_advice()
    expect_that(Clock.monotonic() - start < 10s, "an index to take under ten seconds")
  }

  extra = if item is :number { 0 } else { 1 }
  Stats { objects, shapes, lists, list_entries, names, .. } = host.heap.stats()
  expect_that(objects == 1 + extra * count and shapes == count + 1 + extra, "a shape for each name")
  expect_that(lists == 1 + extra and list_entries == count + extra, "an entry for each name")
  expect_that(names == count + extra, "each name once")
  Console.print("an index, {item.name}, took {(Clock.monotonic() - start).ms()} ms")
}

// A decoder might drop a byte order mark, or stop at a NUL.
fn list_odd_names() {
  var host = Host.new(:full)
  names: List<Text> = ["", "é", "😀", "e\u{301}", "\u{feff}", "\u{feff}é", "\u{0}", "\u{fffd}"]
  for n, name in names { host.heap.set(host.root, name, :number(n)) }
  host.collect()
  expect_that(host.heap.names(host.root) == names, "each name as it was spelled")
  for n, name in names {
    var site = Site(name)
    expect_that(host.heap.get(host.root, name) == Value.number(n), "each name's own value")
    expect_that(host.heap.get_cached(host.root, edit site) == Value.number(n), "the same by a site")
  }
}

type Call =
  | get
  | get_cached
  | replace
  | replace_cached
  | remove
  | names
  | get_inherited
  | get_inherited_cached
  | inherited_names
  | hold_shape
  | new_object_with

// The heir is narrow, and inherits "id" from an object other than the root.
fn make_call(edit host: Host, call: Call, heir: Object, name: Str) {
  var site = Site(name), id = Site("id")
  match call {
    :get => expect_that(host.heap.get(host.root, name) is not none, "a value")
    :get_cached => expect_that(host.heap.get_cached(host.root, edit site) is not none, "a value")
    :replace => host.heap.set(host.root, name, :number(1))
    :replace_cached => host.heap.set_cached(host.root, edit site, :number(1))
    :remove => expect_that(host.heap.remove(host.root, name) is not none, "a value")
    :names => expect_that(host.heap.names(heir) == ["own"], "one name")
    :get_inherited => expect_that(host.heap.get_inherited(heir, "id") is not none, "a value")
    :get_inherited_cached => {
      expect_that(host.heap.get_inherited_cached(heir, edit id) is not none, "a value")
      expect_that(host.heap.get_inherited_cached(heir, edit site) is none, "no value")
    }
    :inherited_names => expect_that(host.heap.inherited_names(heir) == ["own", "id"], "two names")
    :hold_shape => host.heap.release(host.heap.hold_shape(heir))
    :new_object_with => {
      handle = host.heap.hold_shape(heir)
      expect_that(
        host.heap.has_shape(host.heap.new_object_with(handle, [:number(1)]), handle),
        "its shape",
      )
    }
  }
}

// Gives a heap this many names and handles. Then returns, for each kind of call, the time that it
// takes to add a batch of names and make that call after each.
fn time_calls(size: Int) -> List<Duration> {
  var host = Host.new(:full)
  class = host.heap.new_object()
  heir = host.heap.new_object(prototype: class)
  host.heap.set(class, "id", :number(0))
  host.heap.set(heir, "own", :number(0))
  for n in 0..size {
    host.heap.set(host.root, "key{n}", :object(heir))
    _handle = host.heap.hold_shape(heir)
  }

  // The best of several batches leaves out a rare collection, and other work on the machine.
  var best = List.filled(Call.all.size, 1h)
  for batch in 0..5 {
    for at, call in Call.all {
      start = Clock.monotonic()
      for n in 0..500 {
        name = "{batch} {at} {n}"
        host.heap.set(host.root, name, :number(0))
        make_call(edit host, call, heir, name)
        host.follow_advice()
      }

      best[at] = min(best[at], Clock.monotonic() - start)
    }
  }

  best
}

fn compare_calls() {
  small = time_calls(1)
  large = time_calls(200_000)
  slow = Call.all.filter(call => large[Int(call)] > small[Int(call)] * 8)
  if not slow.is_empty() { Console.print("these are slow in a large heap: {slow}") }
  expect_that(slow.is_empty(), "no call to take much longer in a large heap")
}

fn main() {
  list_odd_names()
  compare_calls()
  for item in Item.all { build_index(item) }
}
