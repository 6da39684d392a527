// What inherited reads through sites have found: for a prototype and a name, the nearest object in
// that prototype's chain that has the name, if any does. Values and slots aren't kept, so replacing
// a value or settling a draft leaves all of this true.
//
// It belongs to the heap, because a site couldn't tell whether a chain had changed since its last
// use, or was in another heap.
import ./layout/names { NameId }
import ./objects { Object }

// Roughly the memory for an entry in the map, and for its buckets.
const entry_bytes = 48

pub data Lookup { prototype: Object, name: NameId }

pub type Holders { by_lookup: Map<Lookup, Object?> = Map() }

internal fn Holders.new() -> Holders { Holders {} }

internal fn Holders.is_empty(self) -> Bool { @by_lookup.is_empty() }

internal fn Holders.bytes(self) -> Int { entry_bytes * @by_lookup.size }

// Returns none if this lookup isn't remembered, and some(none) if it found nothing.
internal inline fn Holders.get(self, lookup: Lookup) -> (Object?)? { @by_lookup.get(lookup) }

internal fn Holders.remember(edit self, lookup: Lookup, holder: Object?) {
  @by_lookup[lookup] = holder
}

// This frees the map, since emptying it would take a step for each of its buckets every time.
internal fn Holders.forget(edit self) { @by_lookup = Map() }
