// Finds the objects that the roots lead to, and packs their values together on the way.
//
// The host's `trace` puts a value's references on a list of pending objects, and `Objects.collect`
// visits those until none is left. Adding them unchecked is quickest, but repeats could make the
// list any length. So it has a limit, and if it ever fills up, the tracer checks each reference for
// the rest of that collection. The values that filled it may have lost some references, so they're
// traced again.
part of objects

// The host's type of value, which has to tell the collector about each object that it refers to.
pub trait Traced: Owned { trace(self, edit tracer: Tracer) }

// It borrows nothing, since the compiler would then refuse some ways of writing `trace`.
pub type Tracer { mode: Mode, pending: List<Object> = [], visited: Visited = Visited {} }

type Mode =
  // Every reference is added until this many are pending, and any more are lost.
  | unchecked(Size)
  // Only live objects are added, and each just once, so at most about two are pending for each
  // entry. This has each entry's generation, or `already_added`.
  | checked(List<u32>)

// This is odd, so it's no object's generation.
const already_added: u32 = 1

// How many references a collection followed, and how much memory the values that it traced own. Any
// number of reported sizes may be added up, so their total is wider than an Int.
pub data Visited { references: Int = 0, owned_bytes: i128 = 0 }

// Keeps an object alive through this collection. One that was already collected stays so.
pub fn Tracer.keep(edit self, object: Object) {
  // No run gets near the limit, but the claims about `trace` need this to return for any tracer.
  @visited.references = @visited.references.saturating_add(1)
  match edit @mode {
    :unchecked(limit) => if @pending.size >= limit { return }
    :checked(awaited) => {
      if awaited.get(object.index) != object.generation { return }
      awaited[object.index] = already_added
    }
  }

  @pending.push(object)
}

// Says that the value being traced owns this many bytes. The heap then has to grow by that much
// more before `should_collect` is true again. Leave out memory that other values share, or it would
// count once for each. A negative size causes a panic.
pub fn Tracer.report_owned(edit self, bytes: Int) {
  require bytes >= 0
  claim identical(self, Tracer { ..old self, visited: @visited })
  claim @visited.references == old @visited.references

  @visited.owned_bytes += bytes
}

// Drops each object that the roots don't lead to, and packs the values of the rest together.
internal fn Objects.collect(edit self, roots: [V]) -> ignorable Visited {
  proved require @is_valid()
  proved require every object: Object {
    if @is_live(object) { @has_no_gaps(object) }
  }

  claim @is_valid()
  claim every object: Object {
    if @is_live(object) {
      @shape_of(object) == (old self).shape_of(object)
        and @keeps_values(old self, object)
        and @prototype_of(object) == (old self).prototype_of(object)
    }
  }

  // The survivors are the least set that has what the roots and its own members refer to.
  claim if is_traced_plainly<V>() { @keeps_just_reachable(roots, old self) }

  // Starting the checks takes a step for each entry, so it waits for as many references.
  var tracer = Tracer { mode: :unchecked(@entries.size + 1) }
  var reached = BitSet.new(), old_values = @values.take()
  tracer.trace_roots(roots, @entries)
  while tracer.pending.pop() is some(object) {
    invariant @has_moved(reached, old self)
    invariant if is_traced_plainly<V>() {
      (old self).is_tracing(roots, reached, tracer.pending)
        and tracer.skips_only(old @entries, reached)
    }

    invariant if is_traced_plainly<V>() {
      every set: List<Object> {
        if (old self).is_closed(roots, set) {
          (old self).has_traced_within(set, reached, tracer.pending)
        }
      }
    }

    invariant every index, entry in old @entries {
      if entry.has_object() and not reached.has(index) {
        entry.has_same_values(old_values, old @values)
      }
    }

    // Whatever the host's `trace` does, a prototype is visited straight after its heir.
    invariant every index: u32 {
      if reached.has(index) and (old @prototypes).get(index) is some(above) {
        reached.has(above)
          or (tracer.pending.last() is some(next)
            and next.index == above
            and (old self).is_live(next))
      }
    }

    if not @is_live(object) or not reached.add(object.index) { continue }

    spec waiting = tracer.pending
    entry = @entries[object.index]
    moved = Entry { ..entry, start: @values.size, capacity: capacity_to_keep(entry.size) }
    @entries[object.index] = moved
    tracer.move_and_trace(
      edit old_values[entry.start..entry.start + entry.size],
      edit @values,
      @entries,
    )

    for _ in moved.size..moved.capacity { @values.push(none) }
    if @prototype(object) is some(prototype) { tracer.visit_prototype_next(prototype) }

    prove if is_traced_plainly<V>() {
      every target: Object {
        if (old self).is_live(target) and not reached.has(target.index) {
          tracer.pending.has(target) == (waiting.has(target) or (old self).links(object, target))
        }
      }
    }
  }

  @prototypes.sweep(@in_use, reached)
  @sweep(reached)
  tracer.visited
}

// A collection leaves a wide object some spare room. Otherwise one more property would move all its
// values, and doing that to each object would make the next collection due at once.
fn capacity_to_keep(size: u32) -> u32 {
  if size > max_narrow_slots { size + size / 4 } else { size }
}

fn Tracer.trace_roots<V: Traced>(edit self, roots: [V], entries: [Entry]) {
  claim if is_traced_plainly<V>() {
    @gained_just(old self, entries, target => any root in roots { refers_to(root, target) })
  }

  for root in roots {
    root.trace(edit self)
    if @is_full() {
      @start_checks(entries)
      @trace_uncounted(root)
    }
  }
}

// Takes each of an object's values out of its old place, and adds it to the end of `values`.
fn Tracer.move_and_trace<V: Traced>(
  edit self,
  edit source: [V?],
  edit values: List<V?>,
  entries: [Entry],
) {
  proved require every value in source { value is not none }
  claim values.size == old values.size + source.size
  claim every at in 0..old values.size { identical(values[at], (old values)[at]) }
  claim every at in 0..source.size {
    source[at] is none
      and (old source)[at] is not none
      and identical(values[old values.size + at], (old source)[at])
  }

  claim if is_traced_plainly<V>() {
    @gained_just(old self, entries, target => any_refers_to(old source, target))
  }

  for at, edit slot in source {
    invariant if is_traced_plainly<V>() {
      @only_grew(old self) and every target: Object {
        if any done in 0..at {
          (old source)[done] is some(value) and refers_to(value, target)
        } {
          @was_given(target)
        } else {
          not @gained(old self, target)
        }
      }
    }

    value = slot.take() else panic("a slot in use has a value")
    value.trace(edit self)
    values.push(value)
  }

  if @is_full() {
    @trace_slots_again(values[values.size - source.size..], entries)
  }
}

fn Tracer.trace_slots_again<V: Traced>(edit self, slots: [V?], entries: [Entry]) {
  proved require @is_full()
  claim if is_traced_plainly<V>() {
    @gained_just(old self, entries, target => any_refers_to(slots, target))
  }

  @start_checks(entries)
  for slot in slots {
    if slot is some(value) { @trace_uncounted(value) }
  }
}

// This goes around `keep`, which may lose or skip an object. A prototype is always the next to be
// visited, so a live object's prototype is live whatever a host's `trace` has done to the tracer.
// It comes off the list at once, so it needs no limit.
fn Tracer.visit_prototype_next(edit self, prototype: Object) {
  @visited.references += 1
  @pending.push(prototype)
}

fn Tracer.is_full(self) -> Bool { @mode is :unchecked(limit) and @pending.size >= limit }

fn Tracer.start_checks(edit self, entries: [Entry]) {
  @mode = :checked(entries.map(entry => entry.generation))
}

// Traces a value for the second time, so its references and its size have been counted already.
fn Tracer.trace_uncounted<V: Traced>(edit self, value: V) {
  counted = @visited
  value.trace(edit self)
  @visited = counted
}
