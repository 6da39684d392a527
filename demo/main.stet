// A program that uses the package, as a scripting engine would. It shows a list being handed back
// to an ancestor, and then runs a script that never stops inventing property names.
import shapes { Object, ObjectHeap, Site, Traced, Tracer }

type Value = number(Int) | object(Object)

Value is Traced {
  fn trace(self, edit tracer: Tracer) {
    if self is :object(object) { tracer.keep(object) }
  }
}

fn report(label: Str, heap: ObjectHeap<Value>) {
  stats = heap.stats()
  lists = "{stats.lists.with_noun("list", "lists")} of {stats.list_entries} names in all"
  Console.print("{label.pad_end(26)}{stats.shapes} shapes, {lists}, {stats.layout_bytes} bytes")
}

fn new_point(edit heap: ObjectHeap<Value>, x: Int, y: Int) -> Object {
  point = heap.new_object()
  heap.set(point, "x", :number(x))
  heap.set(point, "y", :number(y))
  point
}

fn main() {
  var heap = ObjectHeap<Value>.new(u64(Random.below(Int.max_value())))
  globals = heap.new_object()
  roots: List<Value> = [:object(globals)]
  home = new_point(edit heap, 3, 4)
  heap.set(globals, "home", :object(home))

  // This point extends the list that home's shape uses, but no root leads to it.
  stray = new_point(edit heap, 5, 6)
  for name in ["z", "weight", "color"] { heap.set(stray, name, :number(0)) }
  report("With a stray point:", heap)
  heap.collect(roots)
  report("Once it's collected:", heap)

  // The script is: for (n = 0; n < 100000; n++) { p = {x: n, y: n}; p["key" + n] = n; sum += p.x }
  point_shape = heap.hold_shape(home)
  var x = Site("x"), sum = 0
  for n in 0..100_000 {
    point = heap.new_object_with(point_shape, [:number(n), :number(n)])
    heap.set(point, "key{n}", :number(n))
    if heap.get_cached(point, edit x) is some(:number(found)) { sum += found }
    if heap.should_collect() { heap.collect(roots) }
  }

  heap.release(point_shape)
  heap.collect(roots)
  report("After 100,000 new names:", heap)
  Console.print("The sum is {sum}, and home still has {heap.names(home).join(" and ")}.")
}
