// The shapes that the host holds, which survive a collection even if no object has them. A handle
// is known by its number, so that a collection can give its shape a new id.
import ./objects { Object, Objects, Traced }
import ./tree { ShapeId }

// The host's hold on a shape, which survives until the handle is given to `release`, or its owner
// is collected. Just dropping the handle leaves the shape held. Use it only with the heap that it
// came from.
pub unique type ShapeHandle { internal readonly number: Int }

pub type Handles {
  pub readonly shapes: Map<Int, ShapeId> = Map(),
  // The object that a handle lasts as long as, if it has one.
  pub readonly owners: Map<Int, Object> = Map(),
  next_number: Int,
}
  // No handle's number will be given out again.
  claim every number, _ in @shapes { number < @next_number }
  claim every number, _ in @owners { @shapes.has(number) }

// The origin picks the first number, so that one heap's handles don't fit another's.
internal fn Handles.new(origin: u64) -> Handles { Handles { next_number: Int(origin >> 2) } }

// Both counts are read each time that a host asks whether to collect, and JavaScript shows a call's
// cost there.
internal inline fn Handles.count(self) -> Size { @shapes.size }

internal inline fn Handles.owned_count(self) -> Size { @owners.size }

internal fn Handles.has(self, handle: ShapeHandle) -> Bool { @shapes.has(handle.number) }

internal fn Handles.shape(self, handle: ShapeHandle) -> ShapeId {
  @shapes.get(handle.number)
    else panic("this handle's owner was collected, or it's from another heap")
}

internal fn Handles.add(edit self, shape: ShapeId, owner: Object?) -> ShapeHandle {
  number = @next_number
  @shapes[number] = shape
  if owner is some(keeper) { @owners[number] = keeper }
  @next_number += 1
  ShapeHandle { number }
}

internal fn Handles.release(edit self, take handle: ShapeHandle) {
  @shapes.swap_remove(handle.number)
  @owners.swap_remove(handle.number)
}

// Releases each handle whose owner has been collected.
internal fn Handles.release_orphans<V: Traced>(edit self, objects: Objects<V>) {
  claim every number: Int {
    if (old self).is_orphan(number, objects) {
      not @shapes.has(number) and not @owners.has(number)
    } else {
      @keeps(number, old self)
    }
  }

  for number, owner in @owners {
    invariant every other: Int {
      is_released = not _rest.has(other) and (old self).is_orphan(other, objects)
      @shapes.get(other) == if is_released { none } else { (old @shapes).get(other) }
    }

    if not objects.is_live(owner) { @shapes.swap_remove(number) }
  }

  @owners.retain((_, owner) => objects.is_live(owner))
}

// Marks each shape that a handle holds.
internal fn Handles.mark_shapes(self, edit needed: [Bool]) {
  claim every shape in 0..needed.size {
    needed[shape] == ((old needed)[shape] or @uses_shape(shape))
  }

  for _, shape in @shapes { needed[Int(shape)] = true }
}

internal fn Handles.renumber_shapes(edit self, new_ids: [ShapeId?]) {
  // Each handle's shape has survived, so the panic below can't happen.
  proved require every _, shape in @shapes { tree.moved(new_ids, Int(shape)) >= 0 }
  claim identical(self, Handles { ..old self, shapes: @shapes })
  claim every number: Int { @shapes.has(number) == (old @shapes).has(number) }
  claim every number, shape in old @shapes {
    Int(@shapes[number]) == tree.moved(new_ids, Int(shape))
  }

  for _, edit shape in @shapes {
    shape = new_ids[Int(shape)] else panic("a held shape survives")
  }
}

internal fn Handles.shrink_to_fit(edit self) {
  claim every number: Int { @keeps(number, old self) }

  @shapes.shrink_to_fit()
  @owners.shrink_to_fit()
}

// The claims about handles are written in these terms.

pub spec fn Handles.uses_shape(self, shape: Int) -> Bool {
  any _, id in @shapes { Int(id) == shape }
}

// A handle has an owner, which isn't live.
pub spec fn Handles.is_orphan<V: Traced>(self, number: Int, objects: Objects<V>) -> Bool {
  @owners.get(number) is some(owner) and not objects.is_live(owner)
}

// A number has the shape and the owner that it had before, if any.
pub spec fn Handles.keeps(self, number: Int, before: Handles) -> Bool {
  @shapes.get(number) == before.shapes.get(number)
    and @owners.get(number) == before.owners.get(number)
}
