// Runs scripts on both the heap and a plain model, in which each object has its own list of named
// values. The model has no shapes, and works out which should survive from the spec's words.
import random
import shapes { Object, ObjectHeap, PrototypeLoop, ShapeHandle, Site, Stats }
import ./helpers { Value, object_with }

// A step picks objects from those that are live, and names from a small alphabet.
data Pick { object: u8, name: u8, is_cached: Bool }

type Step =
  | new_object
  | new_heir(u8)
  | set_prototype(u8, u8?)
  | imitate(u8)
  | set(Pick, Int)
  | set_several(Pick, u8)
  | link(Pick, u8)
  | set_buffer(Pick, u32)
  | get_cached(Pick)
  | get_inherited_cached(Pick)
  | remove(Pick)
  | remove_several(Pick, u8)
  | toggle_root(u8)
  | hold(u8)
  | hold_for(u8, u8)
  | release(u8)
  | new_object_with(u8, u8?)
  | collect
  | collect_layout

data Property { name: Text, value: Value }

data PlainObject {
  reference: Object,
  prototype: Object? = none,
  properties: List<Property> = [],
  is_root: Bool = true,
}

fn PlainObject.names(self) -> List<Text> { @properties.map(property => property.name) }

fn PlainObject.value(self, name: Str) -> Value? {
  @properties.first_where(property => property.name == name)?.value
}

type Held { handle: ShapeHandle, names: List<Text>, owner: Object? = none }

type Run {
  heap: ObjectHeap<Value>,
  alphabet: Size,
  // A new object is given this many properties at once.
  first_width: Size = 0,
  // Each step is followed by every inherited read through a site, so any stale answer shows.
  reads_everything: Bool = false,
  live: List<PlainObject> = [],
  dead: List<Object> = [],
  held: List<Held> = [],
  sites: Map<Text, Site> = Map(),
}

fn Run.name(self, number: Int) -> Text { "p{number % @alphabet}" }

fn Run.position(self, pick: u8) -> Int { Int(pick) % @live.size }

fn Run.reference(self, pick: u8) -> Object { @live[@position(pick)].reference }

fn Run.plain(self, object: Object) -> read PlainObject {
  @live.first_where(plain => plain.reference == object) else panic("the model has each live object")
}

fn Run.chain(self, object: Object) -> List<Object> {
  var chain: List<Object> = [object]
  while @plain(chain[chain.size - 1]).prototype is some(next) { chain.push(next) }
  chain
}

fn Run.add_object(edit self, names: [Text]) {
  reference = object_with(edit @heap, names.map(name => name[..]))
  properties = names.map(name => Property { name, value: :text(name) })
  @live.push(PlainObject { reference, properties })
}

fn Run.step(edit self, step: Step) {
  first_names = List.filled_by(@first_width, n => @name(n))
  if @live.is_empty() { @add_object(first_names) }
  match step {
    :new_object => @add_object(first_names)
    :new_heir(pick) => {
      prototype = @reference(pick)
      @live.push(PlainObject { reference: @heap.new_object(prototype), prototype })
    }
    :set_prototype(pick, above) => @set_prototype(pick, above.map(other => @reference(other)))
    :imitate(pick) => @add_object(@live[@position(pick)].names())
    :set(pick, number) => @set(pick, @name(pick.name), :number(number))
    :set_several(pick, count) => for n in 0..Int(count) % 16 {
      @set(pick, @name(Int(pick.name) + n), :text("value {n}"))
    }
    :link(pick, target) => {
      @set(pick, @name(pick.name), :array([@live[@position(target)].reference]))
    }
    // The model knows nothing of sizes, so they mustn't change what's kept.
    :set_buffer(pick, bytes) => {
      @set(pick, @name(pick.name), :buffer(bytes))
      @heap.report_growth(bytes)
    }
    :get_cached(pick) => {
      plain = @live[@position(pick.object)]
      name = @name(pick.name)
      edit site = @sites.get_or_insert(name, Site(name))
      expect @heap.get_cached(plain.reference, edit site) == plain.value(name)
    }
    :get_inherited_cached(pick) => @get_inherited_cached(@reference(pick.object), @name(pick.name))
    :remove(pick) => @remove(pick.object, @name(pick.name))
    :remove_several(pick, count) => for n in 0..Int(count) % 32 {
      @remove(pick.object, @name(Int(pick.name) + n))
    }
    :toggle_root(pick) => {
      at = @position(pick)
      @live[at].is_root = not @live[at].is_root
    }
    :hold(pick) => {
      plain = @live[@position(pick)]
      @held.push(Held { handle: @heap.hold_shape(plain.reference), names: plain.names() })
    }
    :hold_for(pick, other) => {
      owner = @reference(other)
      plain = @live[@position(pick)]
      handle = @heap.hold_shape(plain.reference, owner)
      @held.push(Held { handle, names: plain.names(), owner })
    }
    :release(pick) => if not @held.is_empty() {
      Held { handle, .. } = @held.remove(Int(pick) % @held.size)
      @heap.release(handle)
    }
    :new_object_with(pick, above) => if not @held.is_empty() {
      held = @held[Int(pick) % @held.size]
      properties = held.names.map(name => Property { name, value: :text(name) })
      prototype = above.map(other => @reference(other))
      values = properties.map(property => property.value)
      reference = @heap.new_object_with(held.handle, values, prototype)
      @live.push(PlainObject { reference, prototype, properties })
    }
    :collect => @collect()
    :collect_layout => {
      @heap.collect_layout()
      @expect_no_garbage()
    }
  }

  @compare_objects()
  if @reads_everything {
    for at in 0..@live.size {
      for number in 0..@alphabet { @get_inherited_cached(@live[at].reference, @name(number)) }
    }
  }
}

fn Run.get_inherited_cached(edit self, object: Object, name: Str) {
  holder = @chain(object).first_where(above => @plain(above).value(name) is not none)
  value = if holder is some(above) { @plain(above).value(name) } else { none }
  edit site = @sites.get_or_insert(name, Site(name))
  expect @heap.get_inherited_cached(object, edit site) == value
  expect @heap.holder_cached(object, edit site) == holder
}

fn Run.set(edit self, pick: Pick, name: Str, value: Value) {
  at = @position(pick.object)
  edit plain = @live[at]
  if pick.is_cached {
    edit site = @sites.get_or_insert(name, Site(name))
    @heap.set_cached(plain.reference, edit site, value)
  } else {
    @heap.set(plain.reference, name, value)
  }

  match plain.properties.find_where(property => property.name == name) {
    some(slot) => plain.properties[slot].value = value
    none => plain.properties.push(Property { name, value })
  }
}

fn Run.remove(edit self, pick: u8, name: Str) {
  at = @position(pick)
  edit plain = @live[at]
  expect @heap.remove(plain.reference, name) == plain.value(name)
  plain.properties.retain(property => property.name != name)
}

fn Run.set_prototype(edit self, pick: u8, prototype: Object?) {
  object = @reference(pick)
  if prototype is some(above) and @chain(above).has(object) {
    expect @heap.set_prototype(object, prototype) fails PrototypeLoop {}
    return
  }

  @heap.set_prototype(object, prototype) catch _ { panic("this makes no loop") }
  at = @position(pick)
  @live[at].prototype = prototype
}

fn Run.collect(edit self) {
  roots = @live.filter(plain => plain.is_root).map(plain => plain.reference)
  @heap.collect(roots.map(root => Value.object(root)))

  reached = reachable(@live, roots)
  for plain in @live {
    if not reached.has(plain.reference) { @dead.push(plain.reference) }
  }

  @live.retain(plain => reached.has(plain.reference))
  @held.retain(held => if held.owner is some(owner) { reached.has(owner) } else { true })
  @expect_no_garbage()
}

// The heap has just the model's objects, and the layout data that they and the handles need.
fn Run.expect_no_garbage(self) {
  expect @dead.all(object => not @heap.is_live(object))
  expect @heap.stats().objects == @live.size
  needed = @live.map(plain => plain.names()) + @held.map(held => held.names)
  expect_only_needed_layout(@heap.stats(), needed)
}

fn reachable(objects: [PlainObject], roots: [Object]) -> List<Object> {
  var reached = copy roots
  for _ in objects {
    for plain in objects {
      if not reached.has(plain.reference) { continue }
      if plain.prototype is some(prototype) { reached.push_unique(prototype) }
      for property in plain.properties {
        if property.value is :array([target]) { reached.push_unique(target) }
      }
    }
  }

  reached
}

// A shape is a sequence of names, and its ancestors are its prefixes. One that has no descendant
// can't share a list with another such shape, so the least that will do is one list for each.
fn expect_only_needed_layout(stats: Stats, needed: [List<Text>]) {
  var survivors = Set.of([List<Text>()]), parents = Set<List<Text>>()
  for names in needed {
    for size in 0..names.size {
      parents.add(copy names[..size])
      survivors.add(copy names[..size + 1])
    }
  }

  leaves = survivors.difference(parents).keys()
  expect stats.shapes == survivors.size
  expect stats.lists == leaves.size and stats.list_entries == leaves.sum(leaf => leaf.size)
  expect stats.names == Set.of(needed.flatten()).size
}

fn Run.compare_objects(self) {
  all_names = @live.map(plain => plain.names())
  for held in @held { expect @heap.shape_names(held.handle) == held.names }
  for at, plain in @live {
    expect @heap.names(plain.reference) == all_names[at]
    for held in @held {
      expect @heap.has_shape(plain.reference, held.handle) == (held.names == all_names[at])
    }

    for number in 0..@alphabet {
      name = @name(number)
      expect @heap.get(plain.reference, name) == plain.value(name)
    }

    for other in 0..at {
      expect @heap.same_shape(plain.reference, @live[other].reference)
        == (all_names[at] == all_names[other])
    }

    @compare_chain(plain)
  }
}

fn Run.compare_chain(self, plain: PlainObject) {
  expect @heap.prototype(plain.reference) == plain.prototype
  chain = @chain(plain.reference)
  for other in @live {
    expect @heap.is_above(other.reference, plain.reference) == chain[1..].has(other.reference)
  }

  // The first of these that has a name is the one that's inherited.
  properties = chain.flat_map(object => @plain(object).properties.map(own => (object, own)))
  var names = List<Text>()
  for (_, property) in properties { names.push_unique(property.name) }
  expect @heap.inherited_names(plain.reference) == names
  for number in 0..@alphabet {
    name = @name(number)
    nearest = properties.first_where(((_, property)) => property.name == name)
    expect @heap.holder(plain.reference, name) == nearest?.0
    expect @heap.get_inherited(plain.reference, name) == nearest?.1.value
  }
}

// With 3 names, shapes are often shared. With 20, lists are long enough to have an index.
test "the heap agrees with the model" (steps: List<Step>, seed: u64) {
  var run = Run { heap: ObjectHeap<Value>.new(seed), alphabet: each(3, 20) }
  for step in steps { run.step(step) }
  run.step(:collect)
}

fn random_step(edit rng: random.Rng) -> Step {
  pick = Pick { object: u8(rng.below(256)), name: u8(rng.below(256)), is_cached: rng.below(2) == 0 }
  other = u8(rng.below(256))
  above = if rng.below(4) == 0 { none } else { some(u8(rng.below(256))) }
  match rng.below(43) {
    0..=2 => :new_object
    3..=5 => :set(pick, other)
    6 => :set_several(pick, other)
    7 => :link(pick, other)
    8..=11 => :remove(pick)
    12..=17 => :toggle_root(other)
    18 => :hold(other)
    19 => :release(other)
    20 => :new_object_with(other, above)
    21..=24 => :get_cached(pick)
    25 => :set_buffer(pick, u32(rng.below(1 << 32)))
    26 => :remove_several(pick, other)
    27 => :imitate(other)
    28 => :new_heir(other)
    29..=31 => :set_prototype(other, above)
    32..=35 => :get_inherited_cached(pick)
    36..=37 => :collect_layout
    38..=39 => :hold_for(pick.object, other)
    else => :collect
  }
}

test "the heap agrees with the model over a long script" (seed: u64) {
  set_time_limit(120s)
  var run = Run { heap: ObjectHeap<Value>.new(seed), alphabet: each(3, 20) }
  var rng = random.new(Int.wrap(seed))
  for _ in 0..200 { run.step(random_step(edit rng)) }
}

// Objects start on either side of the width at which the heap stops giving them a new shape for
// each removal.
test "wide objects agree with the model" (seed: u64) {
  set_time_limit(120s)
  (alphabet, first_width) = each((36, 32), (60, 45))
  var run = Run { heap: ObjectHeap<Value>.new(seed), alphabet, first_width }
  var rng = random.new(Int.wrap(seed))
  for _ in 0..100 { run.step(random_step(edit rng)) }
  run.step(:collect)
}

// The model has no bytes to count, so a second heap runs the same script.
test "a layout collection leaves what a full one would with every object as a root" (seed: u64) {
  set_time_limit(120s)
  (alphabet, first_width) = each((3, 0), (20, 0), (60, 45))
  var runs =
    List.filled_by(2, _ => Run { heap: ObjectHeap<Value>.new(seed), alphabet, first_width })
  var rng = random.new(Int.wrap(seed))
  for _ in 0..4 {
    for _ in 0..12 {
      step = random_step(edit rng)
      for edit run in runs { run.step(step) }
    }

    runs[0].heap.collect_layout()
    roots = runs[1].live.map(plain => Value.object(plain.reference))
    runs[1].heap.collect(roots)
    expect runs[0].heap.stats() == runs[1].heap.stats()
  }
}

// Each heap starts with a chain. They have one seed and share their sites, so that an answer from
// the wrong heap would look right.
test "inherited reads through sites agree with the model after every step" (seed: u64) {
  set_time_limit(120s)
  (alphabet, first_width, steps) = each((3, 0, 100), (36, 33, 25))
  var runs = List.filled_by(2, _ => Run {
    heap: ObjectHeap<Value>.new(seed),
    alphabet,
    first_width,
    reads_everything: true,
  })

  for edit run in runs {
    for above in 0..3 { run.step(:new_heir(u8(above))) }
  }

  var rng = random.new(Int.wrap(seed)), sites = Map<Text, Site>()
  for _ in 0..steps {
    edit run = runs[rng.below(2)]
    swap(edit run.sites, edit sites)
    run.step(random_step(edit rng))
    swap(edit run.sites, edit sites)
  }
}

// The heaps have one seed, and collect together, so that they're as alike as they can be.
test "two heaps that share their sites agree with the model" (seed: u64) {
  set_time_limit(120s)
  var runs = List.filled_by(2, _ => Run { heap: ObjectHeap<Value>.new(seed), alphabet: 3 })
  var rng = random.new(Int.wrap(seed)), sites = Map<Text, Site>()
  for _ in 0..200 {
    step = random_step(edit rng)
    chosen = rng.below(2)
    for at, edit run in runs {
      if at != chosen and step is not :collect | :collect_layout { continue }
      swap(edit run.sites, edit sites)
      run.step(step)
      swap(edit run.sites, edit sites)
    }
  }
}
