// Keeps objects and their values, and finds the ones that can still be reached. An object's shape
// is just an id here, and its values are known by their slots.
import bitset { BitSet }
import ./layout/tree { ShapeId }

const min_capacity = 4

// A typical size for the host's type of value. It only affects when a collection is suggested.
pub const value_bytes = 16

// An entry that reaches this generation is never used again, since starting over at 0 would revive
// its old references.
const last_generation: u32 = 0xffff_ffff

// A reference to an object. It stays the same for the object's whole life, but doesn't keep it
// alive. Use it only with the heap that it came from.
pub type Object { index: u32, generation: u32 } where generation % 2 == 0

Object is Equal

// The host's type of value, which has to tell the collector about each object that it refers to.
pub trait Traced: Owned { trace(self, edit tracer: Tracer) }

pub type Tracer { pending: List<Object> }

// Keeps an object alive through this collection. One that was already collected stays so.
pub fn Tracer.keep(edit self, object: Object) { @pending.push(object) }

// The object has `size` values from `start` on, and room for `capacity`. The generation goes up
// when an object takes the entry and when it's collected. So it's odd in a vacant entry, and no
// reference can lead there, even one from another heap.
type Entry { start: Size, size: u32, capacity: u32, generation: u32, shape: ShapeId }

pub type Objects<V: Traced> {
  entries: List<Entry>,
  // The entries that have an object, so that a sweep needn't visit the rest.
  in_use: List<u32>,
  vacant: List<u32>,
  // All the objects' values, in one allocation. It has none in spare room, and where values have
  // moved away.
  values: List<V?>,
}

pub fn Objects.new() -> Objects<V> { Objects { entries: [], in_use: [], vacant: [], values: [] } }

pub fn Objects.count(self) -> Size { @in_use.size }

// Roughly the memory that the objects take, which a collection could give back or reuse.
pub fn Objects.bytes(self) -> Int { 28 * @in_use.size + value_bytes * @values.size }

pub fn Objects.is_live(self, object: Object) -> Bool {
  @entries.get(object.index) is some(entry) and entry.generation == object.generation
}

pub fn Objects.shape(self, object: Object) -> ShapeId { @entry(object).shape }

pub fn Objects.value(self, object: Object, slot: Int) -> edit V {
  entry = @entry(object)
  @values[entry.start..entry.start + entry.size][slot] else panic("a slot in use has a value")
}

// Adds an object, with a value for each of its shape's properties.
pub fn Objects.add(edit self, shape: ShapeId, take values: List<V>) -> Object {
  index = @vacant.pop() else { u32(@entries.size) }
  generation = if index < @entries.size { @entries[index].generation + 1 } else { 0 }
  size = u32(values.size)
  entry = Entry { start: @values.size, size, capacity: size, generation, shape }
  if index < @entries.size { @entries[index] = entry } else { @entries.push(entry) }
  for value in take values { @values.push(value) }
  @in_use.push(index)
  Object { index, generation }
}

// Gives an object one more value, and the shape that has a property for it.
pub inline fn Objects.append(edit self, object: Object, shape: ShapeId, take value: V) {
  var entry = @entry(object)
  if entry.size < entry.capacity {
    @values[entry.start + entry.size] = value
  } else if entry.start + entry.size == @values.size {
    @values.push(value)
    entry.capacity += 1
  } else {
    entry = @move_to_larger_block(entry)
    @values[entry.start + entry.size] = value
  }

  @entries[object.index] = Entry { ..entry, size: entry.size + 1, shape }
}

// Takes a value out, moves the later ones down, and gives the object the shape that's left.
pub fn Objects.remove(edit self, object: Object, shape: ShapeId, slot: Int) -> V {
  entry = @entry(object)
  @entries[object.index] = Entry { ..entry, size: entry.size - 1, shape }
  edit rest = @values[entry.start + slot..entry.start + entry.size]
  value = rest[0].take() else panic("a slot in use has a value")
  for at in 1..rest.size { rest.swap(at - 1, at) }
  value
}

// Drops each object that the roots don't lead to, and packs the values of the rest together.
pub fn Objects.collect(edit self, roots: [V]) {
  var tracer = Tracer { pending: [] }, reached = BitSet.new(), old_values = @values.take()
  for root in roots { root.trace(edit tracer) }
  while tracer.pending.pop() is some(object) {
    if not @is_live(object) or not reached.add(object.index) { continue }

    entry = @entries[object.index]
    @entries[object.index] = Entry { ..entry, start: @values.size, capacity: entry.size }
    for edit slot in old_values[entry.start..entry.start + entry.size] {
      value = slot.take() else panic("a slot in use has a value")
      value.trace(edit tracer)
      @values.push(value)
    }
  }

  @sweep(reached)
}

// Marks each shape that an object has.
pub fn Objects.mark_shapes(self, edit needed: [Bool]) {
  for index in @in_use { needed[Int(@entries[index].shape)] = true }
}

pub fn Objects.renumber_shapes(edit self, new_ids: [ShapeId?]) {
  for index in @in_use {
    edit entry = @entries[index]
    entry.shape = new_ids[Int(entry.shape)] else panic("a live object's shape survives")
  }
}

fn Objects.sweep(edit self, reached: BitSet) {
  for index in @in_use.take() {
    if reached.has(index) {
      @in_use.push(index)
    } else {
      @entries[index].generation += 1
      if @entries[index].generation < last_generation { @vacant.push(index) }
    }
  }
}

fn Objects.entry(self, object: Object) -> Entry {
  if not @is_live(object) { panic("this object was collected, as no root led to it") }
  @entries[object.index]
}

fn Objects.move_to_larger_block(edit self, entry: Entry) -> Entry {
  moved = Entry { ..entry, start: @values.size, capacity: max(min_capacity, 2 * entry.size) }
  for _ in 0..moved.capacity { @values.push(none) }
  for slot in 0..entry.size { @values.swap(entry.start + slot, moved.start + slot) }
  moved
}
