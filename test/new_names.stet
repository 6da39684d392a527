// Times scripts that keep adding names, and panics if one gets a wrong answer or is too slow.
// test/javascript.sh runs this as JavaScript too, where some steps cost more than they do natively.
import shapes { Object, ObjectHeap, Site, Stats, Traced, Tracer }

type Value = number(Int) | object(Object)

Value is Traced {
  fn trace(self, edit tracer: Tracer) {
    if self is :object(object) { tracer.keep(object) }
  }
}

fn expect_that(holds: Bool, what: Str) {
  if not holds { panic("expected {what}") }
}

// A heap whose only root is one object.
type Host { heap: ObjectHeap<Value>, root: Object }

fn Host.new() -> Host {
  var heap = ObjectHeap<Value>.new(u64(Random.below(Int.max_value())))
  root = heap.new_object()
  Host { heap, root }
}

fn Host.follow_advice(edit self) {
  if @heap.should_collect() { @heap.collect([:object(@root)]) }
}

// What each of the root's properties holds. A record is a new object with one property.
type Item = number | record_by_name | record_by_site

fn build_index(item: Item) {
  count = 300_000
  start = Clock.monotonic()
  var host = Host.new(), id = Site("id")
  for n in 0..count {
    var value = Value.number(n)
    if item is not :number {
      record = host.heap.new_object()
      if item is :record_by_name {
        host.heap.set(record, "id", value)
      } else {
        host.heap.set_cached(record, edit id, value)
      }

      value = :object(record)
    }

    host.heap.set(host.root, "key{n}", value)
    expect_that(host.heap.get(host.root, "key{n}") == value, "the value that was set")
    host.follow_advice()
    expect_that(Clock.monotonic() - start < 10s, "an index to take under ten seconds")
  }

  extra = if item is :number { 0 } else { 1 }
  Stats { objects, shapes, lists, list_entries, names, .. } = host.heap.stats()
  expect_that(objects == 1 + extra * count and shapes == count + 1 + extra, "a shape for each name")
  expect_that(lists == 1 + extra and list_entries == count + extra, "an entry for each name")
  expect_that(names == count + extra, "each name once")
  Console.print("an index, {item.name}, took {(Clock.monotonic() - start).ms()} ms")
}

// A decoder might drop a byte order mark, or stop at a NUL.
fn list_odd_names() {
  var host = Host.new()
  names: List<Text> = ["", "é", "😀", "e\u{301}", "\u{feff}", "\u{feff}é", "\u{0}", "\u{fffd}"]
  for n, name in names { host.heap.set(host.root, name, :number(n)) }
  host.heap.collect([:object(host.root)])
  expect_that(host.heap.names(host.root) == names, "each name as it was spelled")
  for n, name in names {
    var site = Site(name)
    expect_that(host.heap.get(host.root, name) == Value.number(n), "each name's own value")
    expect_that(host.heap.get_cached(host.root, edit site) == Value.number(n), "the same by a site")
  }
}

fn main() {
  list_odd_names()
  for item in Item.all { build_index(item) }
}
