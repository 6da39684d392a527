import ./tree { empty_shape }

type Value = number(Int) | link(Object)

Value is Traced {
  fn trace(self, edit tracer: Tracer) {
    if self is :link(object) { tracer.keep(object) }
  }
}

test "objects that grow in turns keep their own values" {
  var objects = Objects<Value>.new(0)
  both = [objects.add(empty_shape, []), objects.add(empty_shape, [])]
  for n in 0..20 {
    for at, object in both {
      objects.append(object, ShapeId(u32(n + 1)), :number(2 * n + at))
    }

    if n % 7 == 6 { objects.collect([:link(both[0]), :link(both[1])]) }
  }

  for at, object in both {
    expect objects.shape(object) == ShapeId(20)
    for n in 0..20 { expect objects.value(object, n) == :number(2 * n + at) }
  }
}

test "removing a value moves the later ones down" {
  var objects = Objects<Value>.new(0)
  object = objects.add(ShapeId(3), [:number(1), :number(2), :number(3)])
  expect objects.remove(object, ShapeId(2), 0) == :number(1)
  expect objects.value(object, 0) == :number(2) and objects.value(object, 1) == :number(3)
  expect objects.shape(object) == ShapeId(2)
}

test "a cycle lives while a root leads to it, and no longer" {
  var objects = Objects<Value>.new(0)
  first = objects.add(empty_shape, [])
  second = objects.add(ShapeId(1), [:link(first)])
  objects.append(first, ShapeId(1), :link(second))
  objects.collect([:link(first)])
  expect objects.count() == 2 and objects.value(second, 0) == :link(first)
  objects.collect([])
  expect objects.count() == 0 and objects.values.is_empty() and not objects.is_live(second)
}

test "a collected object isn't mistaken for the one that takes its entry" {
  var objects = Objects<Value>.new(0)
  dead = objects.add(empty_shape, [])
  objects.collect([])
  heir = objects.add(empty_shape, [])
  expect heir.index == dead.index and objects.is_live(heir) and not objects.is_live(dead)
  objects.collect([:link(dead)])
  expect not objects.is_live(heir) and not objects.is_live(dead)
}

// No generated test would get this far, so it starts just short of the limit.
test "an entry is retired before its generation can wrap around" {
  var objects = Objects<Value>.new(0)
  _ = objects.add(empty_shape, [])
  objects.entries[0].generation = last_generation - 1
  objects.collect([])
  expect objects.add(empty_shape, []).index == 1
}

test "a reference from another heap never leads to a vacant entry" {
  var objects = Objects<Value>.new(0), other = Objects<Value>.new(0)
  _ = objects.add(empty_shape, [])
  objects.collect([])
  for _ in 0..3 {
    expect not objects.is_live(other.add(empty_shape, []))
    other.collect([])
  }
}

test "objects that grow in turns leave behind room in proportion to their size" {
  var objects = Objects<Value>.new(0)
  both = [objects.add(empty_shape, []), objects.add(empty_shape, [])]
  for n in 0..300 {
    for object in both { objects.append(object, empty_shape, :number(n)) }
  }

  expect objects.values.size <= 4 * 600
}

test "gaps leave the other values where they are, until they're closed" {
  var objects = Objects<Value>.new(0)
  object = objects.add(ShapeId(5), List.filled_by(5, n => Value.number(n)))
  for slot in [3, 0] { expect objects.leave_gap(object, slot) == :number(slot) }
  expect objects.filled_slots(object) == [1, 2, 4] and objects.value(object, 4) == :number(4)
  objects.close_gaps(object, ShapeId(3), [1, 2, 4])
  expect objects.slot_count(object) == 3 and objects.shape(object) == ShapeId(3)
  for at, n in [1, 2, 4] { expect objects.value(object, at) == :number(n) }
}
