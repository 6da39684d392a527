# shapes
This package is a heap of dynamic objects for a scripting engine, with a collector for the objects and for
their layouts. The program that imports it is called the *host*.

Objects that gained the same properties in the same order share a *shape*, which says where each value
sits. Shapes form a tree, and a chain of them shares one growing list of property names. The shapes, lists
and names are the heap's *layout data*. A collection drops the objects that can't be reached and the layout
data that nothing needs, hands each list back to the shapes that survive, and trims it. So a script that
invents ten million names can leave under 300 bytes of layout data behind.

## What every host needs
Add the package with `stet add DIR you/shapes`, where DIR is this folder. You bring your own type of
value, and its `trace` says which objects a value refers to.

```stet
import you/shapes { Object, ObjectHeap, Traced, Tracer }

type Value = number(Int) | object(Object)

Value is Traced {
  fn trace(self, edit tracer: Tracer) {
    if self is :object(object) { tracer.keep(object) }
  }
}

fn main() {
  var heap = ObjectHeap<Value>.new(seed: u64(Random.below(Int.max_value())))
  point = heap.new_object()
  heap.set(point, "x", :number(3))

  for n in 0..100_000 {
    scratch = heap.new_object()
    heap.set(scratch, "key{n}", :number(n))
    if heap.should_collect() { heap.collect([:object(point)]) }
  }

  heap.collect([:object(point)])
  Console.print("{heap.names(point)} needs {heap.stats().shapes} shapes")
}
```

That prints `["x"] needs 2 shapes`, one of which is the empty shape. demo/main.stet does more.

| Call | What it does |
|-|-|
| `new_object()` | Makes an object with no properties and no prototype. |
| `get(object, name)`, `set(object, name, value)`, `remove(object, name)` | Reads, writes or removes a property. |
| `get_cached(object, edit site)`, `set_cached(object, edit site, value)` | Reads or writes through an inline cache. Keep a `Site("x")` for each place in a script that names x. |
| `names(object)` | Lists the properties, in the order that they were added. |
| `same_shape(a, b)` | Says whether two objects share a shape. |
| `collect(roots)` | Does a *full collection*, which drops the objects that the roots don't lead to, and the layout data that's then unused. |
| `should_collect()` | Says whether the heap has grown enough for that to be worthwhile. |
| `is_live(object)`, `stats()` | Says whether an object has been kept, or counts what the heap holds. |

Every host has to do these four things:
- **Pass `collect` every value that you still hold.** No object is collected at any other time. An `Object`
  doesn't keep itself alive, and can't be used once it's collected.
- **Ask whether to collect after each call that can make garbage.** Those include `set` and `remove`, which
  can invent shapes without making any object.
- **Give each heap its own random seed,** and use objects and handles only with the heap that made them.
  Another heap refuses them, apart from about one object in a billion. But heaps that have the same
  seed can't tell, and would use an object or a shape of their own. Any heaps can share a `Site`, since it
  checks what it remembers each time that it's used.
- **Report your values' memory, if they own much.** The next section says how.

## Reporting your values' memory
`should_collect` can't see inside your values, except to count their references. There are two ways to tell
it more, and a host with large values needs both:
- Call `heap.report_growth(bytes)` when a value takes more memory. That counts toward the next collection as
  the heap's own growth does, so dead buffers don't pile up. `collect` forgets these reports.
- Call `tracer.report_owned(bytes)` from `trace`. The heap has to grow by at least the sum of those
  before the next collection is due, so a large array isn't scanned too often. Each `collect` counts
  them afresh.

**Report shared memory once, with `report_growth` when you make it, and never from `trace`.** The heap
can't tell what's shared, and calls `trace` for each value that has it.

```stet
import you/shapes { ObjectHeap, Traced, Tracer }

type Value = text(Text) | shared_text(Frozen<Text>)

Value is Traced {
  fn trace(self, edit tracer: Tracer) {
    match self {
      :text(text) => tracer.report_owned(text.size)
      :shared_text(_) => {}  // It's reported just once, when it's made.
    }
  }
}

fn main() {
  var heap = ObjectHeap<Value>.new(seed: u64(Random.below(Int.max_value())))
  source = Frozen.of("-".repeat(1_000_000))
  heap.report_growth(source.size)

  var most_objects = 0
  for _ in 0..10_000 {
    scratch = heap.new_object()
    heap.set(scratch, "source", :shared_text(source))
    page = "-".repeat(50_000)
    heap.report_growth(page.size)
    heap.set(scratch, "page", :text(page))
    most_objects = max(most_objects, heap.stats().objects)
    if heap.should_collect() { heap.collect([]) }
  }

  Console.print("at most {most_objects} pages piled up")
}
```

That prints `at most 21 pages piled up`. Reports are optional, change only what `should_collect` says, and
aren't part of the `layout_bytes` in `stats`.

Reporting too much loses no data, but it can cost a lot. Too much from `trace` puts off the next
collection, and lets that much garbage pile up: a text of 1 MB that's reported from 10,000 properties
allows 10 GB. Too much growth has you collecting more often than you need to.

**To share a list of objects, put it in one object and share that.** The list is then that object's own
memory. The heap waits at least 16 bytes for each call of `keep`, since the next collection has to repeat
them all, so a list that's put straight into many properties counts once for each.

## Holding a shape
A *handle* keeps a shape alive even when no object has it. An engine can use one to make an object literal
without looking up any name.

| Call | What it does |
|-|-|
| `hold_shape(object)`, `release(handle)` | Keeps a shape alive until its handle is released. Dropping the handle doesn't release it. |
| `hold_shape(object, owner)` | Does the same, but the heap releases the handle when it collects `owner`. |
| `new_object_with(handle, values)` | Makes an object of a held shape, given one value for each property. |
| `has_shape(object, handle)`, `shape_names(handle)` | Tests an object for a held shape, or lists that shape's properties. |

If you keep the handle for a function's literal in that function, you won't get it back when the function
is collected. So make the function the handle's *owner*:

```stet
import you/shapes { Object, ObjectHeap, ShapeHandle, Traced, Tracer }

// A handle can't be copied. A Frozen one can, which lets you use it while you edit the heap.
type Value = number(Int) | object(Object) | literal(Frozen<ShapeHandle>)

Value is Traced {
  fn trace(self, edit tracer: Tracer) {
    if self is :object(object) { tracer.keep(object) }
  }
}

fn main() {
  var heap = ObjectHeap<Value>.new(seed: u64(Random.below(Int.max_value())))
  sample = heap.new_object()
  for name in ["x", "y"] { heap.set(sample, name, :number(0)) }
  function = heap.new_object()
  handle = heap.hold_shape(sample, owner: function)
  heap.set(function, "literal", :literal(Frozen.of(handle)))

  heap.collect([:object(function)])
  if copy heap.get(function, "literal") is some(:literal(literal)) {
    point = heap.new_object_with(literal.value, [:number(1), :number(2)])
    Console.print("{heap.names(point)}")
  }

  heap.collect([])
  Console.print("{heap.stats().names} names are left")
}
```

That prints `["x", "y"]` and `0 names are left`. The `collect` that drops the owner releases its handles,
and drops their shapes unless something else needs them. Until then they're like any others, wherever you
keep them, and you may release one sooner.

A handle doesn't keep its owner alive, and can't be used or released once that's collected. So give each
function a handle of its own. Handles that have owners count toward `should_collect`, but not in
`layout_bytes`.

## Prototypes
An object has one prototype, which is an object of the same heap, or none. Its *chain* is itself, its
prototype, that one's prototype, and so on. Here's a class with two instances:

```stet
import you/shapes { Object, ObjectHeap, Site, Traced, Tracer }

type Value = text(Text) | object(Object)

Value is Traced {
  fn trace(self, edit tracer: Tracer) {
    if self is :object(object) { tracer.keep(object) }
  }
}

fn main() {
  var heap = ObjectHeap<Value>.new(seed: u64(Random.below(Int.max_value())))
  dog = heap.new_object()
  heap.set(dog, "sound", :text("woof"))

  rex = heap.new_object(prototype: dog)
  bella = heap.new_object(prototype: dog)
  heap.set(bella, "sound", :text("yip"))

  // The instances keep their class alive.
  heap.collect([:object(rex), :object(bella)])

  var sound = Site("sound")
  for pet in [rex, bella] {
    if heap.get_inherited_cached(pet, edit sound) is some(:text(text)) { Console.print(text) }
  }

  heap.set_prototype(dog, rex) catch e { Console.print("{e}") }
}
```

That prints `woof`, `yip` and `an object can't inherit from itself`.

| Call | What it does |
|-|-|
| `new_object(prototype)`, `new_object_with(handle, values, prototype)` | Makes an object that has a prototype. |
| `prototype(object)` | Returns an object's prototype, or none. |
| `set_prototype(object, prototype)` | Changes it, or clears it if given none. If that would make a loop, it fails with `PrototypeLoop` and changes nothing. |
| `is_above(upper, lower)` | Says whether `lower` inherits from `upper`, at any distance. No object is above itself. |
| `get_inherited(object, name)`, `get_inherited_cached(object, edit site)` | Reads from the nearest object in the chain that has the name. |
| `holder(object, name)`, `holder_cached(object, edit site)` | Returns that object. |
| `inherited_names(object)` | Lists the object's names, then its prototype's, and so on, each only where it first appears. |

The other calls see only an object's own properties. So setting a name hides an inherited one, and
removing it shows that one again. A prototype is no part of a shape, and a handle keeps none alive. An
object keeps its prototype alive with no help from your `trace`, and a prototype doesn't keep its heirs.

The two reads through a site edit the heap, which remembers the holder for each prototype and name. So
repeating one, on any objects with one prototype, takes no longer on a long chain, whether or not it
finds the name. The heap forgets all of those at any collection, and when an object that has served as a
prototype gains or loses a name or gets another prototype. They count in `layout_bytes` and toward the
next collection, so ask whether to collect after these reads too.

`get_inherited_cached` lends you the holder's own value, and not a copy. Stet only allows that as a
place, so only read it: a write there would change the value for every object that inherits it.

## Collecting without roots
Deep in a native routine, you may have values in local variables and no way to list them. You can still
call `collect_layout`, at any time and as often as you like. This *layout collection* treats every object
that hasn't been collected as live, and never calls your `trace`. It leaves the layout data that `collect`
would if every object were a root, and gives back the memory for the rest.

```stet
import you/shapes { ObjectHeap, Traced, Tracer }

type Value = number(Int) | text(Text)

Value is Traced {
  fn trace(self, edit _tracer: Tracer) {}
}

fn main() {
  var heap = ObjectHeap<Value>.new(seed: u64(Random.below(Int.max_value())))
  recent = heap.new_object()
  for n in 0..100_000 {
    heap.set(recent, "key{n}", :number(n))
    _ = heap.remove(recent, "key{n - 20}")
    if heap.should_collect_layout() { heap.collect_layout() }
  }

  heap.collect_layout()
  Console.print("{heap.stats().names} names are left")
}
```

That prints `20 names are left`. Let `should_collect_layout` decide when, as above, since a limit of your
own can have you collecting at every step. It's true once the layout data has grown, since the last
collection of either kind, by as much as a layout collection has to keep, and by at least a megabyte.
That counts objects, values, handles and layout data, but no size that you report.

Dead objects keep their shapes, and values keep their room, until the next `collect`. So a layout
collection doesn't start the wait for `should_collect` again, or forget any size that you've reported.
What it frees just stops counting, so it can turn `should_collect` from true to false.

## Speed and limits
test/benchmark.stet prints these times, here from one core of an x86-64 machine. They include the time for
collections, and for building each name.

| Work | Time for each | Peak memory |
|-|-:|-:|
| A read through a site | 4 ns | |
| A read by name | 17 ns | |
| An inherited read six links up, through a site | 12 ns | |
| An inherited read six links up, by name | 37 ns | |
| 10 million short-lived objects of three properties | 38 ns | |
| 10 million objects, each with a new name | 110 ns | 13 MB |
| 500,000 names through an object that keeps the last 20 | 520 ns | 13 MB |
| 2 million names through an object that keeps the last 100,000 | 450 ns | 35 MB |
| 50,000 names added to an object of 1,000, and removed | 190 ns | |
| 2 million properties added to one object, and read | 830 ns | 264 MB |
| 2 million live objects, made and traced ten times | 140 ns | 146 MB |

The promises below hold in a program that's built as JavaScript too, though each call is slower there.
Adding 300,000 names to one object, and reading each, takes about three seconds.

**Properties**
- Averaged over a run, with the collections that `should_collect` or `should_collect_layout` asks for, `get`,
  `set`, `remove` and the calls through a site take a time that doesn't grow with the object's width or the
  number of handles. So a script can use an object as a cache, a set or a queue.
- Finding an object's oldest name takes a step for each property, since only `names` gives it. So a cache or
  a queue has to know its own keys.
- An object of more than 32 properties is *wide*. When it loses one, the heap puts off working out its new
  shape until the next collection, or sooner if the shape is held or most of the properties go. Meanwhile
  every call answers as if it had that shape, but `same_shape`, `has_shape` and `hold_shape` can take time in
  proportion to its width. `stats` doesn't count that shape yet, and counts what's held in its place in
  `layout_bytes`.
- Holding a wide object's shape after a removal also takes memory in proportion to its width, so ask whether
  to collect afterward.

**Prototypes**
- Making an object takes no longer on a long chain, and changing one takes no longer when many inherit
  from it.
- `get_inherited`, `holder`, `is_above` and `set_prototype` may take a step for each object in a chain, and
  `inherited_names` for each of their properties too.
- What inherited reads remember can make due the collection that forgets it. So a script that cycles through
  very many names can walk the chains again and again.

**Collections**
- `collect` takes time in proportion to the objects, values, references and layout data in the heap. Its
  memory for following references is a few words for each place in the table of objects, however often
  they're referred to. To keep to that, it may trace a root, or one object's values, a second time.
- `collect_layout` takes time in proportion to the objects, handles and layout data. It only touches the
  values of a wide object whose new shape was put off, and takes a step for each of those.
- Working out such shapes can leave more layout data than there was before, with either call. A full
  collection works them out for dead wide objects too, so its peak memory can be several times the heap's.

**Panics**
- Apart from `is_live`, a call panics if it's asked to use a collected object, a handle that one owned, or an
  object or a handle from a heap with another seed. So does giving `new_object_with` the wrong number of
  values, or reporting a negative size.
- Any index or count that isn't proved to fit is checked at run time. Ids and lengths have 32 bits, so a
  name of 4 GiB panics, as do about four billion objects, shapes or names at once.

## What's proved, and what's only tested
The claims are in shapes.stet, pacing.stet and proved.stet, and rules/ defines their terms. They're proved
for any type of value, and a program that imports the package doesn't have to prove them again.

One gap runs through them: **finding a name is only tested.** That means finding a name by its spelling,
and finding an object's own property by its name. So it isn't proved that `get`, `remove` or a site finds
a property that's there, or that `set` never adds a second property with the same name. And where two
objects are said to have the same names, it's only tested that names spelled alike count as the same.

**Proved of both kinds of collection:**
- Every object that stays keeps its prototype, its properties, their values and their order. Objects
  share a shape afterward exactly when they did before.
- Every handle that stays keeps its owner, and its shape keeps its properties.
- The shapes that stay are just the empty one, those of live objects and handles, and their ancestors.
  A name stays only if one of those shapes has it.
- Each list is just as long as the longest surviving shape that uses it. It has no spare slots, and
  nothing is left between the lists.
- A collected object never becomes live again, however its entry is reused.

**Proved of `collect`:**
- The objects that stay are just those that the roots lead to, through prototypes and through values
  as your `trace` reports them. That's on the condition that `trace` only calls `keep` for its value's
  objects, and `report_owned` with any sizes, as the ones above do.
- It releases just the handles whose owners it collects.

**Proved of `collect_layout`:**
- It drops no object, and releases no handle.
- It doesn't change the size that the heap must reach for `should_collect` to be true.
- It never calls `trace`. That's proved for just one type of value, the one in proved.stet.

**Proved of the other calls:**
- Making or changing one object changes no other object, and no handle's properties, though they share
  lists. Holding or releasing a shape changes no object and no other handle, and
  `report_growth` changes nothing but when a full collection is due.
- A new handle has the owner that it was given, which is live.
- Every live object has one value for each of its properties, and `names` lists those in order.
  `shape_names` does the same for a handle.
- `same_shape` and `has_shape` are true just when the names are the same and in the same order,
  whatever has been removed.
- `set` either replaces the value of a property with that name or adds a new last property, and leaves
  the others alone.
- `remove` either takes out a property with that name and returns its value, or changes nothing and
  returns none. The other properties keep their values and their order.
- `get` never returns another property's value.
- What's said here of `get` and `set` holds through a site too, whichever heaps it has been used with.

**Proved of prototypes:**
- No chain ever loops. `set_prototype` fails just when it would make a loop, and then changes nothing.
  `is_above` is true just when following prototypes leads from the lower object to the upper.
- A new object has the prototype that it was given. Only `set_prototype` changes that, and it changes
  no property and no other object. A live object's prototype is live, whatever your `trace` does.
- An inherited read, by name or through any site, gives the current value from the nearest object that
  has the name, or nothing if none has it. `holder` and `holder_cached` give that object. All of this
  assumes that every name is found and none is added twice, which is only tested.
- The heap remembers holders for reads through a site. No change to an object makes a remembered holder
  wrong, and a collection forgets them all.
- An inherited read through a site changes no object and no handle's properties. That doesn't cover a
  write of yours to the value that `get_inherited_cached` lends, and nothing stops you from making one.

**Where the proofs stop:**
- `inherited_names` is only tested.
- It's only tested that `collect_layout` leaves the same counts and bytes as `collect` with every object
  as a root.
- The claims are about calls that return. It isn't proved that a call ends, or that it never panics. One
  kind of panic is ruled out: a collection never looks for a shape, name or value that's missing.
- The claims say what the heap's tables hold. The numbers that `stats` reports, the memory that's really
  held, the time that calls take and when either kind of collection is due are only tested.

**Only tested,** against a plain model on generated scripts, and on examples:
- Each property is found by its name, and no other is, in objects of up to 300 properties.
- Objects share a shape exactly when their names are spelled alike and in the same order.
- A collection leaves one list for each surviving shape that has no child, and that shape extends it
  without starting another.
- A site gives the same answers as a lookup by name, across collections, and between two heaps.
- Inherited reads, holders and listings are right after any mix of changes, on narrow and wide objects,
  and with sites that are shared between two heaps with one seed.
- A handle keeps no owner alive.
- Each call refuses a collected object, a handle that one owned, and an object or a handle from a heap with
  another seed.
- By the runtime's count, a collection of either kind leaves the same memory as if there had been no dead
  shapes, names or handles, removed properties or inherited reads. `layout_bytes` is then within 1 KB of
  what a thousand shapes hold. Between collections, it counts what's held for a wide object's changes and
  for inherited reads.
- A collection's peak memory doesn't grow with the references that it follows, whether they're to live
  objects, collected ones or another heap's.
- Mixes of adding, replacing, reading and removing take a bounded number of steps each, with either kind
  of collection, on one object of 30,000 properties, on 16 of 5,000 and on 100 of 2,000. Adding and
  removing do so beside a million handles too.
- On a chain of 20,000 objects, repeating a read through a site and making an object take a bounded
  number of steps, as does changing an object that 40,000 inherit from. A listing takes a bounded number
  for each object.
- A layout collection takes a bounded number of steps for each object and piece of layout data, with many
  values, collected objects or released handles.
- `should_collect` waits in proportion to what the last collection visited, and counts the sizes that are
  reported. `should_collect_layout` waits in proportion to what has to be kept. Both count what inherited
  reads remember.

## Working on the package
`stet prove` proves the claims, and `stet test --scripts` runs all the tests. NOTES.md has the rules that
must always hold.

Start reading at shapes.stet, which has the heap and its calls. Each file beside it has one job, which its
first comment describes, and layout/ has the tables of lists and names. A .tests file beside a module tests
that module's insides.

**tests/ has the tests of what a host can see.** Plain `stet test` runs them. They count steps and bytes,
and not seconds, so they give the same answers on any machine.

**test/ has the programs and scripts that need a real build,** because they measure time or a process's
memory, or use the package from outside. They only run with `--scripts`, and test/support/ has what they share.

| In test/ | What it checks |
|-|-|
| benchmark.stet | It checks how much layout data is left after millions of invented names, and prints the times above. To see those, run `stet build test/benchmark.stet -o tmp/benchmark` and then `tmp/benchmark`. |
| large_scripts.stet | It checks time and peak memory on objects of 100,000 properties and more, and time on a chain of a million objects. It also checks layout data after millions of inherited reads or a million dead functions, and peak memory when values share a text or a list. |
| layout_only.stet | It passes two million names through one object with only layout collections, which takes about a second and 4 MB. It also times them on wide objects, and beside a million handles. |
| new_names.stet, javascript.sh | The program times calls in a heap that keeps gaining names, and the script runs it as JavaScript. |
| importer.sh | It runs this page's examples in a project of their own, which mustn't have to prove any of the package's claims. |
