// When a collection is due. Each kind waits until the heap has grown by about as much as that
// collection has to go through, with both counted in bytes. Nothing here changes what's kept.
//
// A full collection sets `collect_at_bytes`, and reported growth lowers it. A collection of either
// kind sets `kept_layout_bytes`, which is where the growth of layout data is measured from.
part of shapes

// A heap that has grown by less than this isn't worth collecting.
const min_growth_bytes = 1 << 20

// Roughly the memory for a handle's entry in a map, and for its buckets.
const handle_entry_bytes = 32

// A handle that has an owner is in two maps.
const owned_handle_bytes = 2 * handle_entry_bytes

// These stand for time, and not for memory. Each root, handle or reference that a full collection
// visits puts off the next one as much as keeping this many bytes would.
const wait_per_root = 16
const wait_per_handle = 16
const wait_per_reference = 16

// Says whether the heap has about doubled since the last full collection, and has grown by at least
// a megabyte. It waits longer if there are very many roots, handles or references. So a host that
// collects whenever this is true spends a bounded share of its time on it, apart from any that its
// `trace` spends on items that it neither keeps nor reports.
//
// Layout data counts, since a script can invent names without making any object. So do the handles
// that have owners, since a collection may release them. Memory that the host's values own counts
// if it's given to `report_growth` and `Tracer.report_owned`.
pub fn ObjectHeap.should_collect(self) -> Bool { @bytes() >= @collect_at_bytes }

// The memory that only a collection gives back. The host has to release a handle that has no owner.
fn ObjectHeap.bytes(self) -> Int {
  @objects.bytes() + @layout_bytes() + owned_handle_bytes * @handles.owned_count()
}

// Returns how much the heap has to grow, from the end of a full collection, until the next is due.
fn ObjectHeap.next_wait(self, roots: Size, visited: Visited) -> i128 {
  // The next collection has to visit the roots and the handles again, as well as the survivors. It
  // also has to follow each reference, and one value can have any number of those.
  kept = visited.owned_bytes + @bytes() + wait_per_root * roots + wait_per_handle * @handles.count()
  work = max(kept, wait_per_reference * visited.references)
  max(work, min_growth_bytes)
}

// Says that the host's values have taken this many more bytes, which count as growth until the next
// full collection. A negative size causes a panic.
pub fn ObjectHeap.report_growth(edit self, bytes: Int) {
  require bytes >= 0

  // It changes nothing but when a collection is due.
  claim identical(self, ObjectHeap { ..old self, collect_at_bytes: @collect_at_bytes })

  @collect_at_bytes -= bytes
}

// Says whether the layout data has grown, since the last collection of either kind, by about as
// much as a layout collection has to keep, and by at least a megabyte. So a host that calls
// `collect_layout` whenever this is true spends a bounded share of its time on it.
pub fn ObjectHeap.should_collect_layout(self) -> Bool {
  // Every value counts, and not just those that a collection would move. It trims the lists, so
  // each wide object may copy one to gain its next name, and that mustn't make another collection
  // due.
  kept = @kept_layout_bytes + @objects.bytes() + handle_entry_bytes * @handles.count()
  @layout_bytes() - @kept_layout_bytes >= max(kept, min_growth_bytes)
}
