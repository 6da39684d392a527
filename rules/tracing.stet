// The terms that the claims about tracing are written in. Nothing calls any of this.
part of objects

// Partway through a collection, each object that's been reached has its values in a new place of
// its own, and nothing else has changed.
spec fn Objects.has_moved(self, reached: BitSet, before: Objects<V>) -> Bool {
  @in_use == before.in_use
    and identical(@prototypes, before.prototypes)
    and @vacant == before.vacant
    and @entries.size == before.entries.size
    and every a, entry in @entries {
      was = before.entries[a]
      if not reached.has(a) {
        entry == was
      } else {
        entry == Entry { ..was, start: entry.start, capacity: entry.capacity }
          and entry.size <= entry.capacity
          and was.has_object()
          and entry.end() <= @values.size
          and was.start + was.size <= before.values.size
          and (every slot in 0..entry.size {
            identical(@values[entry.start + slot], before.values[was.start + slot])
          })
          and every b in 0..a { not reached.has(b) or entry.is_apart_from(@entries[b]) }
      }
    }
}

// A tracer's checks leave out this object, since it isn't live or has been added already.
spec fn Tracer.skips(self, target: Object) -> Bool {
  @mode is :checked(awaited) and awaited.get(target.index) != target.generation
}

spec fn Tracer.has(self, target: Object) -> Bool { @pending.has(target) or @skips(target) }

// An object that was pending or skipped still is, and one that has only now become skipped is
// pending.
spec fn Tracer.follows(self, before: Tracer, target: Object) -> Bool {
  (if before.skips(target) { @skips(target) })
    and if before.pending.has(target) or (@skips(target) and not before.skips(target)) {
      @pending.has(target)
    }
}

// A tracer has this object, unless it's full and may have lost it.
pub spec fn Tracer.was_given(self, target: Object) -> Bool { @has(target) or @is_full() }

// A tracer has an object that it didn't have before.
pub spec fn Tracer.gained(self, before: Tracer, target: Object) -> Bool {
  @has(target) and not before.has(target)
}

// Of the live objects, a tracer has just those that it had before and those that are wanted.
spec fn Tracer.gained_just(
  self,
  before: Tracer,
  entries: [Entry],
  is_wanted: pure fn(Object) -> Bool,
) -> Bool {
  every target: Object {
    if is_in(entries, target) {
      @follows(before, target) and @has(target) == (before.has(target) or is_wanted(target))
    }
  }
}

// How many references may be pending, or none once the checks have started.
spec fn Tracer.limit(self) -> Size? {
  if @mode is :unchecked(limit) { limit } else { none }
}

// Nothing has changed a tracer but calls of `keep` and `report_owned`.
pub spec fn Tracer.only_grew(self, before: Tracer) -> Bool {
  @limit() == before.limit()
    and @pending.size >= before.pending.size
    and every target: Object { @follows(before, target) }
}

// Each live object that a tracer skips has been reached, or is pending.
spec fn Tracer.skips_only(self, entries: [Entry], reached: BitSet) -> Bool {
  every object: Object {
    if is_in(entries, object) and @skips(object) {
      reached.has(object.index) or @pending.has(object)
    }
  }
}

// A claim can't make a call that edits its argument, so this makes it on a copy. To a proof, the
// result is none if that call doesn't return.
fn after_tracing<V: Traced>(value: V, tracer: Tracer) -> Tracer? {
  var after = copy tracer
  value.trace(edit after)
  after
}

// Every call of the host's `trace` on this value keeps the target.
pub spec fn refers_to<V: Traced>(value: V, target: Object) -> Bool {
  opaque

  every tracer: Tracer {
    if after_tracing(value, tracer) is some(after) { after.was_given(target) }
  }
}

spec fn any_refers_to<V: Traced>(slots: [V?], target: Object) -> Bool {
  any slot in slots { slot is some(value) and refers_to(value, target) }
}

// The host's `trace` does nothing to a tracer but add the objects that its value refers to.
pub spec fn is_traced_plainly<V: Traced>() -> Bool {
  every value: V {
    every tracer: Tracer {
      if after_tracing(value, tracer) is some(after) {
        after.only_grew(tracer) and every target: Object {
          if after.gained(tracer, target) { refers_to(value, target) }
        }
      }
    }
  }
}

// The target is an object's prototype, or one of its values refers to it.
spec fn Objects.links(self, object: Object, target: Object) -> Bool {
  @prototype_of(object) == target or any slot in 0..@slot_count_of(object) {
    @value_at(object, slot) is some(value) and refers_to(value, target)
  }
}

// The same objects are live as before, and each refers to the same ones.
pub spec fn Objects.keeps_links(self, before: Objects<V>) -> Bool {
  every object: Object {
    @is_live(object) == before.is_live(object)
      and if @is_live(object) {
        every target: Object { @links(object, target) == before.links(object, target) }
      }
  }
}

// A set has each live object that a root or one of its own live members refers to.
pub spec fn Objects.is_closed(self, roots: [V], set: [Object]) -> Bool {
  (every target: Object {
    if @is_live(target) and any root in roots { refers_to(root, target) } { set.has(target) }
  })
    and every object: Object {
      every target: Object {
        if set.has(object) and @is_live(object) and @is_live(target) and @links(object, target) {
          set.has(target)
        }
      }
    }
}

// What a root or a survivor refers to has survived, so every reachable object has. And the
// survivors are in every set that's closed, so no other object has.
pub spec fn Objects.keeps_just_reachable(self, roots: [V], before: Objects<V>) -> Bool {
  (every target: Object {
    if before.is_live(target) and any root in roots { refers_to(root, target) } { @is_live(target) }
  })
    and (every object: Object {
      every target: Object {
        if @is_live(object) and before.is_live(target) and before.links(object, target) {
          @is_live(target)
        }
      }
    })
    and every set: List<Object> {
      if before.is_closed(roots, set) {
        every object: Object {
          if @is_live(object) { set.has(object) }
        }
      }
    }
}

// Whatever a root or a reached object refers to has been reached too, or is pending.
spec fn Objects.is_tracing(self, roots: [V], reached: BitSet, pending: [Object]) -> Bool {
  (every target: Object {
    if @is_live(target) and any root in roots { refers_to(root, target) } {
      reached.has(target.index) or pending.has(target)
    }
  })
    and every object: Object {
      every target: Object {
        if @is_live(object)
            and reached.has(object.index)
            and @is_live(target)
            and @links(object, target) {
          reached.has(target.index) or pending.has(target)
        }
      }
    }
}

spec fn Objects.has_traced_within(self, set: [Object], reached: BitSet, pending: [Object]) -> Bool {
  every object: Object {
    if @is_live(object) and (reached.has(object.index) or pending.has(object)) { set.has(object) }
  }
}
