// The memory for following references depends on the objects in the heap, however often they're
// referred to. These tests run under a memory limit, so they see a collection's peak.
import shapes { Object, ObjectHeap, Traced, Tracer }
import tasks

// It refers to each object in a shared list, this many times over.
type Value = repeats(Frozen<List<Object>>, Int) | object(Object)

Value is Traced {
  fn trace(self, edit tracer: Tracer) {
    match self {
      :repeats(objects, times) => for _ in 0..times {
        for object in objects.value { tracer.keep(object) }
      }
      :object(object) => tracer.keep(object)
    }
  }
}

// A collected object's entry has been reused by a live one. One from another heap may have no
// entry.
type Target = live | collected | other_heap
type Targets = List<Target> where 1 <= it.size <= 4

// Where the references are.
type Place = one_root | many_roots | one_property | many_properties | chain_of_objects

const width = 100

// Returns roots that refer to the list about this many times.
fn place_list(
  edit heap: ObjectHeap<Value>,
  place: Place,
  list: Frozen<List<Object>>,
  times: Int,
) -> List<Value> {
  var holder = heap.new_object()
  part = Value.repeats(list, times.ceil_div(width))
  match place {
    :one_root => return [:repeats(list, times)]
    :many_roots => return List.filled(width, part)
    :one_property => heap.set(holder, "all", :repeats(list, times))
    :many_properties => for n in 0..width { heap.set(holder, "{n}", part) }
    :chain_of_objects => for _ in 0..width {
      link = heap.new_object()
      heap.set(link, "part", part)
      heap.set(link, "next", :object(holder))
      holder = link
    }
  }

  [:object(holder)]
}

test "a collection's memory doesn't grow with the references that it follows" (targets: Targets) {
  place = each(Place.all)
  tasks.isolated(limits: tasks.Limits { memory: 200_000 }, () => {
    var heap = ObjectHeap<Value>.new(1), other = ObjectHeap<Value>.new(2)
    collected = List.filled_by(width, _ => heap.new_object())
    heap.collect([])
    live = List.filled_by(width, _ => heap.new_object())
    list = targets.flat_map(target => match target {
      :live => live
      :collected => collected
      :other_heap => List.filled_by(3 * width, _ => other.new_object())
    })

    // The last object is named just once, after all the others.
    last = heap.new_object()
    roots = place_list(edit heap, place, Frozen.of(list), 100_000 / list.size)
    heap.collect(roots + [:object(last)])
    expect heap.is_live(last) and not collected.any(object => heap.is_live(object))
    expect live.all(object => heap.is_live(object) == targets.has(:live))
  })
}

test "references to many collected objects take no memory, and hide no live one" {
  count = 100_000
  tasks.isolated(limits: tasks.Limits { memory: 8 * count + 200_000 }, () => {
    var heap = ObjectHeap<Value>.new(1), list = List<Object>()
    list.reserve(count + width)
    for _ in 0..count / width {
      for _ in 0..width { list.push(heap.new_object()) }
      heap.collect([])
    }

    for _ in 0..width { list.push(heap.new_object()) }
    heap.collect([:repeats(Frozen.of(list), 1)])
    expect heap.stats().objects == width
  })
}

// It reports a size and refers to one object, through each of the helpers below.
data Link { target: Object }

// The compiler would refuse these if a tracer held a borrow, as one of theirs might end up in it.
fn trace_next(edit tracer: Tracer, edit stack: List<read Link>) {
  if stack.pop() is some(link) { tracer.keep(link.target) }
}

fn report_words(edit tracer: Tracer, take words: List<Str>) { tracer.report_owned(words.size) }

Link is Traced {
  fn trace(self, edit tracer: Tracer) {
    links: List<Link> = [self]
    var stack = List<read Link>()
    for link in links { stack.push(link) }
    trace_next(edit tracer, edit stack)
    text = "{links.size} link"
    report_words(edit tracer, text.words().list())
  }
}

test "a host's trace may pass its own borrows along with the tracer" {
  var heap = ObjectHeap<Link>.new(1)
  target = heap.new_object()
  heap.collect([Link { target }])
  expect heap.is_live(target)
}

// The repeats fill the tracer at each point in a value, and in the one before it.
test "no object is lost behind any number of repeats" {
  var heap = ObjectHeap<Value>.new(1)
  [repeated, hidden, later] =
    List.filled_by(3, _ => heap.new_object()) else panic("there are three")
  list = Frozen.of(List.filled(each(0..12), repeated) + [hidden])
  var roots: List<Value> = [:repeats(list, 1), :object(later)]
  if each(false, true) {
    holder = heap.new_object()
    for n, value in roots { heap.set(holder, "{n}", value) }
    roots = [:object(holder)]
  }

  heap.collect(roots)
  expect heap.is_live(hidden) and heap.is_live(later)
}

test "an object behind many repeats keeps its prototype, and what that refers to" {
  var heap = ObjectHeap<Value>.new(1)
  [a, b, c, d, e] = List.filled_by(5, _ => heap.new_object()) else panic("there are five")
  heap.set_prototype(b, c)
  heap.set(c, "next", :object(d))
  var root = Value.repeats(Frozen.of(List.filled(1000, a) + [b]), 1)
  if each(false, true) {
    heap.set(a, "all", root)
    root = :object(a)
  }

  heap.collect([root])
  expect [a, b, c, d].all(object => heap.is_live(object)) and not heap.is_live(e)
}
