// The terms that the claims about objects are written in. Nothing calls any of this.
part of objects

// How many slots an object has, including any gaps.
pub spec fn Objects.width(self, object: Object) -> Int {
  if object.index < @entries.size { @entries[object.index].size } else { 0 }
}

pub spec fn Objects.shape_of(self, object: Object) -> Int {
  if object.index < @entries.size { Int(@entries[object.index].shape) } else { -1 }
}

pub spec fn Objects.prototype_of(self, object: Object) -> Object? {
  index = try @prototypes.get(object.index)
  entry = try @entries.get(index)
  if entry.has_object() { Object { index, generation: entry.generation } } else { none }
}

pub spec fn Objects.value_at(self, object: Object, slot: Int) -> V? {
  if not 0 <= slot < @width(object) { return none }
  at = @entries[object.index].start + slot
  if at < @values.size { @values[at] } else { none }
}

pub spec fn Objects.uses_shape(self, shape: Int) -> Bool {
  any object: Object { @is_live(object) and @shape_of(object) == shape }
}

// An object's rank is more than its prototype's.
pub spec fn Objects.rank(self, object: Object) -> Int { @prototypes.rank(object.index) }

// An object's chain has the target, which may be that object.
pub spec fn Objects.has_in_chain(self, object: Object, target: Object) -> Bool {
  @prototypes.leads_to(object.index, target.index)
}

// Apart from one, each object that was live has the prototype that it had. Any that had served as
// one still counts.
pub spec fn Objects.keeps_prototypes(self, before: Objects<V>, changed: Object?) -> Bool {
  every object: Object {
    if before.is_live(object) {
      (object == changed or @prototype_of(object) == before.prototype_of(object))
        and if before.has_served(object) { @has_served(object) }
    }
  }
}

// An object was live before, and has the values that it had then, in the same order.
pub spec fn Objects.keeps_values(self, before: Objects<V>, object: Object) -> Bool {
  before.is_live(object)
    and @width(object) == before.width(object)
    and every slot in 0..@width(object) {
      identical(@value_at(object, slot), before.value_at(object, slot))
    }
}

// These are an object's slots that aren't gaps, in order.
pub spec fn Objects.has_values_in(self, object: Object, slots: [Size]) -> Bool {
  is_rising(slots)
    and (every slot in slots { @value_at(object, slot) is not none })
    and every slot in 0..@width(object) { @value_at(object, slot) is none or slots.has(slot) }
}

pub spec fn Objects.has_no_gaps(self, object: Object) -> Bool {
  every slot in 0..@width(object) { @value_at(object, slot) is not none }
}

pub spec fn is_rising(slots: [Size]) -> Bool {
  every later in 0..slots.size {
    every earlier in 0..later { slots[earlier] < slots[later] }
  }
}

// An object's entry has moved on to a later generation, so the object isn't live.
pub spec fn Objects.has_expired(self, object: Object) -> Bool {
  object.index < @entries.size and object.generation < @entries[object.index].generation
}

// If this holds across a change, an object that had expired still has, and one that was live is
// either live or has expired.
pub spec fn Objects.generations_only_grew(self, before: Objects<V>) -> Bool {
  @entries.size >= before.entries.size
    and every index, entry in before.entries { @entries[index].generation >= entry.generation }
}

// Apart from one, the same objects are live as before, with the same shapes and values.
pub spec fn Objects.keeps_others(self, before: Objects<V>, changed: Object) -> Bool {
  every object: Object {
    object == changed
      or (@is_live(object) == before.is_live(object)
        and if @is_live(object) {
          @shape_of(object) == before.shape_of(object) and @keeps_values(before, object)
        })
  }
}

// What each public method relies on, and leaves true.
pub spec fn Objects.is_valid(self) -> Bool {
  @lists_each_entry() and @links_only_objects() and every a, entry in @entries {
    if entry.has_object() {
      entry.size <= entry.capacity and entry.end() <= @values.size and every b in 0..a {
        not @entries[b].has_object() or entry.is_apart_from(@entries[b])
      }
    }
  }
}

// Only a live object has a prototype, and that's live too.
spec fn Objects.links_only_objects(self) -> Bool {
  every index: u32 {
    if @prototypes.get(index) is some(above) {
      index < @entries.size
        and @entries[index].has_object()
        and above < @entries.size
        and @entries[above].has_object()
    }
  }
}

// `in_use` has just the entries that have an object, `vacant` has none of those, and neither has
// any twice.
spec fn Objects.lists_each_entry(self) -> Bool {
  has_no_repeats(@in_use)
    and has_no_repeats(@vacant)
    and (every index in @in_use { index < @entries.size and @entries[index].has_object() })
    and (every index in @vacant { index < @entries.size and not @entries[index].has_object() })
    and every index, entry in @entries {
      if entry.has_object() {
        any used in @in_use { used == index }
      }
    }
}

spec fn has_no_repeats(indexes: [u32]) -> Bool {
  every a in 0..indexes.size {
    every b in 0..a { indexes[a] != indexes[b] }
  }
}

spec fn Entry.has_object(self) -> Bool { @generation % 2 == 0 }

spec fn Entry.end(self) -> Int { @start + @capacity }

spec fn Entry.has_same_values<V: Traced>(self, values: [V?], before: [V?]) -> Bool {
  @start + @size <= min(values.size, before.size)
    and every at in @start..@start + @size { identical(values[at], before[at]) }
}

spec fn Entry.is_apart_from(self, other: Entry) -> Bool {
  @capacity == 0 or other.capacity == 0 or @end() <= other.start or other.end() <= @start
}

// Partway through a collection, each object that's been reached has its values in a new place of
// its own, and nothing else has changed.
spec fn Objects.has_moved(self, reached: BitSet, before: Objects<V>) -> Bool {
  @in_use == before.in_use
    and identical(@prototypes, before.prototypes)
    and @vacant == before.vacant
    and @entries.size == before.entries.size
    and every a, entry in @entries {
      was = before.entries[a]
      if not reached.has(a) {
        entry == was
      } else {
        entry == Entry { ..was, start: entry.start, capacity: entry.capacity }
          and entry.size <= entry.capacity
          and was.has_object()
          and entry.end() <= @values.size
          and was.start + was.size <= before.values.size
          and (every slot in 0..entry.size {
            identical(@values[entry.start + slot], before.values[was.start + slot])
          })
          and every b in 0..a { not reached.has(b) or entry.is_apart_from(@entries[b]) }
      }
    }
}

// A tracer's checks leave out this object, since it isn't live or has been added already.
spec fn Tracer.skips(self, target: Object) -> Bool {
  @max_unchecked == 0 and @awaited.get(target.index) != target.generation
}

spec fn Tracer.has(self, target: Object) -> Bool { @pending.has(target) or @skips(target) }

// An object that was pending or skipped still is, and one that has only now become skipped is
// pending.
spec fn Tracer.follows(self, before: Tracer, target: Object) -> Bool {
  (if before.skips(target) { @skips(target) })
    and if before.pending.has(target) or (@skips(target) and not before.skips(target)) {
      @pending.has(target)
    }
}

// A tracer has this object, unless it's full and may have lost it.
pub spec fn Tracer.was_given(self, target: Object) -> Bool { @has(target) or @is_full() }

// A tracer has an object that it didn't have before.
pub spec fn Tracer.gained(self, before: Tracer, target: Object) -> Bool {
  @has(target) and not before.has(target)
}

// Nothing has changed a tracer but calls of `keep` and `report_owned`.
pub spec fn Tracer.only_grew(self, before: Tracer) -> Bool {
  @max_unchecked == before.max_unchecked
    and @pending.size >= before.pending.size
    and every target: Object { @follows(before, target) }
}

// Each live object that a tracer skips has been reached, or is pending.
spec fn Tracer.skips_only(self, entries: [Entry], reached: BitSet) -> Bool {
  every object: Object {
    if is_in(entries, object) and @skips(object) {
      reached.has(object.index) or @pending.has(object)
    }
  }
}

// A claim can't make a call that edits its argument, so this makes it on a copy. To a proof, the
// result is none if that call doesn't return.
fn after_tracing<V: Traced>(value: V, tracer: Tracer) -> Tracer? {
  var after = copy tracer
  value.trace(edit after)
  after
}

// Every call of the host's `trace` on this value keeps the target.
pub spec fn refers_to<V: Traced>(value: V, target: Object) -> Bool {
  opaque

  every tracer: Tracer {
    if after_tracing(value, tracer) is some(after) { after.was_given(target) }
  }
}

// The host's `trace` does nothing to a tracer but add the objects that its value refers to.
pub spec fn is_traced_plainly<V: Traced>() -> Bool {
  every value: V {
    every tracer: Tracer {
      if after_tracing(value, tracer) is some(after) {
        after.only_grew(tracer) and every target: Object {
          if after.gained(tracer, target) { refers_to(value, target) }
        }
      }
    }
  }
}

// The target is an object's prototype, or one of its values refers to it.
spec fn Objects.links(self, object: Object, target: Object) -> Bool {
  @prototype_of(object) == target or any slot in 0..@width(object) {
    @value_at(object, slot) is some(value) and refers_to(value, target)
  }
}

// The same objects are live as before, and each refers to the same ones.
pub spec fn Objects.keeps_links(self, before: Objects<V>) -> Bool {
  every object: Object {
    @is_live(object) == before.is_live(object)
      and if @is_live(object) {
        every target: Object { @links(object, target) == before.links(object, target) }
      }
  }
}

// A set has each live object that a root or one of its own live members refers to.
pub spec fn Objects.is_closed(self, roots: [V], set: [Object]) -> Bool {
  (every target: Object {
    if @is_live(target) and any root in roots { refers_to(root, target) } { set.has(target) }
  })
    and every object: Object {
      every target: Object {
        if set.has(object) and @is_live(object) and @is_live(target) and @links(object, target) {
          set.has(target)
        }
      }
    }
}

// What a root or a survivor refers to has survived, so every reachable object has. And the
// survivors are in every set that's closed, so no other object has.
pub spec fn Objects.keeps_just_reachable(self, roots: [V], before: Objects<V>) -> Bool {
  (every target: Object {
    if before.is_live(target) and any root in roots { refers_to(root, target) } { @is_live(target) }
  })
    and (every object: Object {
      every target: Object {
        if @is_live(object) and before.is_live(target) and before.links(object, target) {
          @is_live(target)
        }
      }
    })
    and every set: List<Object> {
      if before.is_closed(roots, set) {
        every object: Object {
          if @is_live(object) { set.has(object) }
        }
      }
    }
}

// Whatever a root or a reached object refers to has been reached too, or is pending.
spec fn Objects.is_tracing(self, roots: [V], reached: BitSet, pending: [Object]) -> Bool {
  (every target: Object {
    if @is_live(target) and any root in roots { refers_to(root, target) } {
      reached.has(target.index) or pending.has(target)
    }
  })
    and every object: Object {
      every target: Object {
        if @is_live(object)
            and reached.has(object.index)
            and @is_live(target)
            and @links(object, target) {
          reached.has(target.index) or pending.has(target)
        }
      }
    }
}

spec fn Objects.has_traced_within(self, set: [Object], reached: BitSet, pending: [Object]) -> Bool {
  every object: Object {
    if @is_live(object) and (reached.has(object.index) or pending.has(object)) { set.has(object) }
  }
}

// There's only one list of an object's filled slots.
pub proof fn slots_are_unique<V: Traced>(
  objects: Objects<V>,
  object: Object,
  a: [Size],
  b: [Size],
) {
  require objects.has_values_in(object, a) and objects.has_values_in(object, b)
  claim a == b
}
