// The terms that the claims about objects are written in. None of this is compiled.
part of objects

// How many values an object has.
pub spec fn Objects.width(self, object: Object) -> Int {
  if object.index < @entries.size { @entries[object.index].size } else { 0 }
}

pub spec fn Objects.shape_of(self, object: Object) -> Int {
  if object.index < @entries.size { Int(@entries[object.index].shape) } else { -1 }
}

pub spec fn Objects.value_at(self, object: Object, slot: Int) -> V? {
  if not 0 <= slot < @width(object) { return none }
  at = @entries[object.index].start + slot
  if at < @values.size { @values[at] } else { none }
}

pub spec fn Objects.uses_shape(self, shape: Int) -> Bool {
  any object: Object { @is_live(object) and @shape_of(object) == shape }
}

// An object was live before, and has the values that it had then, in the same order.
pub spec fn Objects.keeps_values(self, before: Objects<V>, object: Object) -> Bool {
  before.is_live(object)
    and @width(object) == before.width(object)
    and every slot in 0..@width(object) {
      identical(@value_at(object, slot), before.value_at(object, slot))
    }
}

// Apart from one, the same objects are live as before, with the same shapes and values.
pub spec fn Objects.keeps_others(self, before: Objects<V>, changed: Object) -> Bool {
  every object: Object {
    object == changed
      or (@is_live(object) == before.is_live(object)
        and if @is_live(object) {
          @shape_of(object) == before.shape_of(object) and @keeps_values(before, object)
        })
  }
}

// What each public method relies on, and leaves true.
pub spec fn Objects.is_valid(self) -> Bool {
  @lists_each_entry() and every a, entry in @entries {
    if entry.has_object() {
      entry.size <= entry.capacity and entry.end() <= @values.size and every b in 0..a {
        not @entries[b].has_object() or entry.is_apart_from(@entries[b])
      }
    }
  }
}

// `in_use` has just the entries that have an object, `vacant` has none of those, and neither has
// any twice.
spec fn Objects.lists_each_entry(self) -> Bool {
  has_no_repeats(@in_use)
    and has_no_repeats(@vacant)
    and (every index in @in_use { index < @entries.size and @entries[index].has_object() })
    and (every index in @vacant { index < @entries.size and not @entries[index].has_object() })
    and every index, entry in @entries {
      if entry.has_object() {
        any used in @in_use { used == index }
      }
    }
}

spec fn has_no_repeats(indexes: [u32]) -> Bool {
  every a in 0..indexes.size {
    every b in 0..a { indexes[a] != indexes[b] }
  }
}

spec fn Entry.has_object(self) -> Bool { @generation % 2 == 0 }

spec fn Entry.end(self) -> Int { @start + @capacity }

spec fn Entry.is_apart_from(self, other: Entry) -> Bool {
  @capacity == 0 or other.capacity == 0 or @end() <= other.start or other.end() <= @start
}

// Partway through a collection, each object that's been reached has its values in a new place of
// its own, and nothing else has changed.
spec fn Objects.has_moved(self, reached: BitSet, before: Objects<V>) -> Bool {
  @in_use == before.in_use
    and @vacant == before.vacant
    and @entries.size == before.entries.size
    and every a, entry in @entries {
      was = before.entries[a]
      if not reached.has(a) {
        entry == was
      } else {
        entry == Entry { ..was, start: entry.start, capacity: was.size }
          and was.has_object()
          and entry.end() <= @values.size
          and was.start + was.size <= before.values.size
          and (every slot in 0..entry.size {
            identical(@values[entry.start + slot], before.values[was.start + slot])
          })
          and every b in 0..a { not reached.has(b) or entry.is_apart_from(@entries[b]) }
      }
    }
}
