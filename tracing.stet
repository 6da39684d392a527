// Finds the objects that the roots lead to, and packs their values together on the way.
part of objects

// The host's type of value, which has to tell the collector about each object that it refers to.
pub trait Traced: Owned { trace(self, edit tracer: Tracer) }

// It borrows nothing, since the compiler would then refuse some ways of writing `trace`.
pub type Tracer {
  pending: List<Object> = [],
  // References go unchecked until this many are pending, which is quickest when few are repeats.
  // Any more are lost, until `trace_again` starts the checks and makes this 0.
  max_unchecked: Size,
  // For the checks: each entry's generation, or an odd one if its object has been added since.
  awaited: List<u32> = [],
  references: Int = 0,
  // Any number of reported sizes may be added up, so their total is wider than an Int.
  owned_bytes: i128 = 0,
}

// Keeps an object alive through this collection. One that was already collected stays so.
pub fn Tracer.keep(edit self, object: Object) {
  // No run gets near the limit, but the claims about `trace` need this to return for any tracer.
  @references = @references.saturating_add(1)
  if @pending.size >= @max_unchecked {
    if @awaited.get(object.index) != object.generation { return }
    @awaited[object.index] = last_generation
  }

  @pending.push(object)
}

fn Tracer.is_full(self) -> Bool { 0 < @max_unchecked <= @pending.size }

// Says that the value being traced owns this many bytes. The heap then has to grow by that much
// more before `should_collect` is true again. Leave out memory that other values share, or it would
// count once for each. A negative size causes a panic.
pub fn Tracer.report_owned(edit self, bytes: Int) {
  require bytes >= 0
  claim identical(self, Tracer { ..old self, owned_bytes: @owned_bytes })

  @owned_bytes += bytes
}

// How many references a collection followed, and how much memory the values that it traced own.
pub data Visited { references: Int, owned_bytes: i128 }

// Drops each object that the roots don't lead to, and packs the values of the rest together.
internal fn Objects.collect(edit self, roots: [V]) -> ignorable Visited {
  proved require @is_valid()
  proved require every object: Object {
    if @is_live(object) { @has_no_gaps(object) }
  }

  claim @is_valid()
  claim every object: Object {
    if @is_live(object) {
      @shape_of(object) == (old self).shape_of(object)
        and @keeps_values(old self, object)
        and @prototype_of(object) == (old self).prototype_of(object)
    }
  }

  // The survivors are the least set that has what the roots and its own members refer to.
  claim if is_traced_plainly<V>() { @keeps_just_reachable(roots, old self) }

  // Starting the checks takes a step for each entry, so it waits for as many references.
  var tracer = Tracer { max_unchecked: @entries.size + 1 }
  var reached = BitSet.new(), old_values = @values.take()
  trace_roots(roots, @entries, edit tracer)
  while tracer.pending.pop() is some(object) {
    invariant @has_moved(reached, old self)
    invariant if is_traced_plainly<V>() {
      (old self).is_tracing(roots, reached, tracer.pending)
        and tracer.skips_only(old @entries, reached)
    }

    invariant if is_traced_plainly<V>() {
      every set: List<Object> {
        if (old self).is_closed(roots, set) {
          (old self).has_traced_within(set, reached, tracer.pending)
        }
      }
    }

    invariant every index, entry in old @entries {
      if entry.has_object() and not reached.has(index) {
        entry.has_same_values(old_values, old @values)
      }
    }

    // Whatever the host's `trace` does, a prototype is visited straight after its heir.
    invariant every index: u32 {
      if reached.has(index) and (old @prototypes).get(index) is some(above) {
        reached.has(above)
          or (tracer.pending.last() is some(next)
            and next.index == above
            and (old self).is_live(next))
      }
    }

    if not @is_live(object) or not reached.add(object.index) { continue }

    spec waiting = tracer.pending
    entry = @entries[object.index]
    prove every slot in 0..entry.size { (old self).value_at(object, slot) is not none }
    moved = Entry { ..entry, start: @values.size, capacity: capacity_to_keep(entry.size) }
    @entries[object.index] = moved
    move_and_trace(
      edit old_values[entry.start..entry.start + entry.size],
      edit @values,
      @entries,
      edit tracer,
    )

    for _ in moved.size..moved.capacity { @values.push(none) }
    if @prototype(object) is some(prototype) {
      tracer.references += 1
      tracer.pending.push(prototype)
    }

    prove if is_traced_plainly<V>() {
      every target: Object {
        if (old self).is_live(target) and not reached.has(target.index) {
          tracer.pending.has(target) == (waiting.has(target) or (old self).links(object, target))
        }
      }
    }
  }

  @prototypes.sweep(@in_use, reached)
  @sweep(reached)
  Visited { references: tracer.references, owned_bytes: tracer.owned_bytes }
}

// A collection leaves a wide object some spare room. Otherwise one more property would move all its
// values, and doing that to each object would make the next collection due at once.
fn capacity_to_keep(size: u32) -> u32 {
  if size > max_narrow { size + size / 4 } else { size }
}

// A full tracer may have lost references, so the values that filled it are traced again with
// checks. From then on it adds only live objects, and each just once, so at most about two are
// pending for each entry.
fn trace_again<V: Traced>(value: V, entries: [Entry], edit tracer: Tracer) {
  claim if is_traced_plainly<V>() {
    every target: Object {
      if is_in(entries, target) {
        tracer.follows(old tracer, target)
          and tracer.has(target) == ((old tracer).has(target) or refers_to(value, target))
      }
    }
  }

  if tracer.max_unchecked > 0 {
    tracer.max_unchecked = 0
    tracer.awaited = entries.map(entry => entry.generation)
  }

  // The value has been counted already.
  (references, owned_bytes) = (tracer.references, tracer.owned_bytes)
  value.trace(edit tracer)
  tracer.references = references
  tracer.owned_bytes = owned_bytes
}

fn trace_roots<V: Traced>(roots: [V], entries: [Entry], edit tracer: Tracer) {
  claim if is_traced_plainly<V>() {
    every target: Object {
      if is_in(entries, target) {
        tracer.follows(old tracer, target)
          and tracer.has(target)
            == ((old tracer).has(target) or any root in roots { refers_to(root, target) })
      }
    }
  }

  for root in roots {
    root.trace(edit tracer)
    if tracer.is_full() { trace_again(root, entries, edit tracer) }
  }
}

// Takes each of an object's values out of its old place, and adds it to the end of `values`.
fn move_and_trace<V: Traced>(
  edit source: [V?],
  edit values: List<V?>,
  entries: [Entry],
  edit tracer: Tracer,
) {
  proved require every value in source { value is not none }
  claim values.size == old values.size + source.size
  claim every at in 0..old values.size { identical(values[at], (old values)[at]) }
  claim every at in 0..source.size {
    source[at] is none
      and (old source)[at] is not none
      and identical(values[old values.size + at], (old source)[at])
  }

  claim if is_traced_plainly<V>() {
    every target: Object {
      if is_in(entries, target) {
        tracer.follows(old tracer, target)
          and tracer.has(target)
            == ((old tracer).has(target) or any at in 0..source.size {
              (old source)[at] is some(value) and refers_to(value, target)
            })
      }
    }
  }

  for at, edit slot in source {
    invariant if is_traced_plainly<V>() {
      tracer.only_grew(old tracer) and every target: Object {
        if any done in 0..at {
          (old source)[done] is some(value) and refers_to(value, target)
        } {
          tracer.was_given(target)
        } else {
          not tracer.gained(old tracer, target)
        }
      }
    }

    value = slot.take() else panic("a slot in use has a value")
    value.trace(edit tracer)
    values.push(value)
  }

  if tracer.is_full() {
    trace_slots_again(values[values.size - source.size..], entries, edit tracer)
  }
}

fn trace_slots_again<V: Traced>(slots: [V?], entries: [Entry], edit tracer: Tracer) {
  claim if is_traced_plainly<V>() {
    every target: Object {
      if is_in(entries, target) {
        tracer.follows(old tracer, target)
          and tracer.has(target)
            == ((old tracer).has(target)
              or any slot in slots { slot is some(value) and refers_to(value, target) })
      }
    }
  }

  for slot in slots {
    if slot is some(value) { trace_again(value, entries, edit tracer) }
  }
}
