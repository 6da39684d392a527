// The tree of shapes. Each shape is its parent plus one property, and the root is the empty shape.
part rules/tree

import splitmix
import ./layout/id_table { IdTable }
import ./layout/lists { ListId, Lists }
import ./layout/names { NameId, Names }

// A parent's id is always less than its children's.
pub type ShapeId = distinct u32

pub const empty_shape = ShapeId(0)

// The shape's properties are the first `size` names of `list`, and `name` is the last of them. The
// empty shape's parent and name mean nothing.
type Shape {
  parent: ShapeId,
  name: NameId,
  size: u32,
  list: ListId,
  // Most shapes have one child, which is found here without hashing. It's `empty_shape` in a leaf.
  first_child: ShapeId = empty_shape,
}

// The memory for a Shape.
const shape_bytes = 20

pub type Tree {
  seed: u64,
  shapes: List<Shape>,
  // Each shape that isn't a first child, by its parent and its name.
  later_children: IdTable,
  pub readonly lists: Lists,
  pub readonly names: Names,
}

internal fn Tree.new(seed: u64) -> Tree {
  claim result.is_valid() and result.count() == 1

  var lists = Lists.new(seed)
  root = Shape { parent: empty_shape, name: NameId(0), size: 0, list: lists.add_empty() }
  Tree { seed, shapes: [root], later_children: IdTable.new(), lists, names: Names.new(seed) }
}

internal fn Tree.count(self) -> Size { @shapes.size }

internal fn Tree.bytes(self) -> Int {
  shape_bytes * @shapes.size + @later_children.bytes() + @lists.bytes() + @names.bytes()
}

internal fn Tree.intern(edit self, name: Str) -> NameId {
  proved require @is_valid()
  claim @is_valid() and @keeps_all_of(old self)
  claim Int(result) < @names.count() and @names.spelled(Int(result)) == name

  @names.intern(name)
}

// Returns how many properties a shape has, which claims call its `width`.
internal fn Tree.count_names(self, id: ShapeId) -> u32 { @shapes[Int(id)].size }

internal inline fn Tree.has_name_at(self, id: ShapeId, slot: u32, name: NameId) -> Bool {
  shape = @shapes[Int(id)]
  slot < shape.size and @lists.name_at(shape.list, slot) == name
}

internal fn Tree.slot_of(self, id: ShapeId, name: NameId) -> u32? {
  claim if result is some(slot) {
    slot < @width(Int(id)) and @name_id(Int(id), slot) == Int(name)
  }

  shape = @shapes[Int(id)]
  @lists.find(shape.list, shape.size, name)
}

// Returns a shape's property names, in order.
internal fn Tree.names_of(self, id: ShapeId) -> List<Text> {
  claim result.size == @width(Int(id))
  claim every slot, name in result { name == @property(Int(id), slot) }

  shape = @shapes[Int(id)]
  List.filled_by(shape.size, slot => Text(@names.spelling(@lists.name_at(shape.list, slot))))
}

// Returns the ids of a shape's names, in order.
internal fn Tree.name_ids(self, id: ShapeId) -> List<NameId> {
  claim result.size == @width(Int(id))
  claim every slot, name in result { Int(name) == @name_id(Int(id), slot) }

  shape = @shapes[Int(id)]
  List.filled_by(shape.size, slot => @lists.name_at(shape.list, slot))
}

// Returns the shape that an object has after it gains a property, which it mustn't have already.
internal fn Tree.with_name(edit self, id: ShapeId, name: NameId) -> ShapeId {
  proved require @is_valid() and Int(name) < @names.count()
  claim @is_valid() and @keeps_all_of(old self)
  claim Int(result) < @count() and @width(Int(result)) == @width(Int(id)) + 1
  claim every slot in 0..@width(Int(id)) { @name_id(Int(result), slot) == @name_id(Int(id), slot) }
  claim @name_id(Int(result), @width(Int(id))) == Int(name)

  if @child(id, name) is some(child) { return child }

  parent = @shapes[Int(id)]
  list = @lists.extend(parent.list, parent.size, name)
  @add(Shape { parent: id, name, size: parent.size + 1, list })
}

// Returns the shape that has just these names, no two of which may be the same.
internal fn Tree.shape_with(edit self, names: [NameId]) -> ShapeId {
  proved require @is_valid() and every name in names { Int(name) < @names.count() }
  claim @is_valid() and @keeps_all_of(old self)
  claim Int(result) < @count() and @width(Int(result)) == names.size
  claim every slot, name in names { @name_id(Int(result), slot) == Int(name) }

  var shape = empty_shape
  for name in names { shape = @with_name(shape, name) }

  shape
}

// Returns the shape that an object would have if it had never gained the property in this slot.
internal fn Tree.without_slot(edit self, id: ShapeId, slot: u32) -> ShapeId {
  proved require @is_valid() and slot < @width(Int(id))
  claim @is_valid() and @keeps_all_of(old self)
  claim Int(result) < @count() and @width(Int(result)) == @width(Int(id)) - 1
  claim every at in 0..@width(Int(result)) {
    @name_id(Int(result), at) == @name_id(Int(id), if at < slot { at } else { at + 1 })
  }

  shape = @shapes[Int(id)]
  var shorter = id
  for passed in slot..shape.size {
    invariant Int(shorter) < @count() and @width(Int(shorter)) == shape.size - (passed - slot)

    // An ancestor has the shape's first names. Saying so keeps the proof quick.
    invariant every at in 0..@width(Int(shorter)) {
      @name_id(Int(shorter), at) == @name_id(Int(id), at)
    }

    shorter = @shapes[Int(shorter)].parent
  }

  for later in slot + 1..shape.size {
    // Adding shapes leaves the old one's names where they were, even if it extends their list.
    invariant @is_valid() and @keeps_all_of(old self) and @shapes[Int(id)].list == shape.list
    invariant Int(shorter) < @count() and @width(Int(shorter)) == later - 1

    // It has the names before the slot, and then those after it that have been added again.
    invariant every at in 0..later - 1 {
      @name_id(Int(shorter), at) == (old self).name_id(Int(id), if at < slot { at } else { at + 1 })
    }

    shorter = @with_name(shorter, @lists.name_at(shape.list, later))
  }

  shorter
}

fn Tree.child(self, parent: ShapeId, name: NameId) -> ShapeId? {
  proved require @is_valid()
  claim if result is some(child) {
    0 < Int(child) < @count()
      and @shapes[Int(child)].parent == parent
      and @shapes[Int(child)].name == name
  } else {
    every id in 1..@count() { @shapes[id].parent != parent or @shapes[id].name != name }
  }

  first = @shapes[Int(parent)].first_child
  if first == empty_shape { return none }
  if @shapes[Int(first)].name == name { return first }

  hash = child_hash(@seed, parent, name)
  ShapeId(
    try @later_children.find(hash, id => @shapes[id].parent == parent and @shapes[id].name == name)
  )
}

// Adds a shape, as a child of its parent.
fn Tree.add(edit self, shape: Shape) -> ShapeId {
  claim Int(result) == old @shapes.size and @shapes.size == Int(result) + 1
  claim identical(@lists, old @lists) and identical(@names, old @names)
  claim if (old @later_children).lacks_zero() and result != empty_shape {
    @later_children.lacks_zero()
  }

  claim if finds_children(old @shapes, old @later_children, @seed)
      and Int(shape.parent) < Int(result) {
    finds_children(@shapes, @later_children, @seed)
  }

  claim every id in 0..@shapes.size {
    before = if id < Int(result) { (old @shapes)[id] } else { shape }
    is_first = id == Int(shape.parent) and before.first_child == empty_shape
    @shapes[id]
      == Shape { ..before, first_child: if is_first { result } else { before.first_child } }
  }

  id = u32(@shapes.size)
  @shapes.push(shape)
  if @shapes[Int(shape.parent)].first_child == empty_shape {
    @shapes[Int(shape.parent)].first_child = ShapeId(id)
  } else {
    @later_children.add(child_hash(@seed, shape.parent, shape.name), id)
  }

  ShapeId(id)
}

fn child_hash(seed: u64, parent: ShapeId, name: NameId) -> u32 {
  u32.wrap(splitmix.mix(seed ^ ((u64(parent) << 32) | u64(name))))
}

// Drops each shape that isn't marked as needed and has no descendant that is, with the names and
// the parts of lists that only those shapes used. The empty shape always stays.
//
// The survivors are packed into new tables, or one late survivor would keep a large table alive.
// That changes every id, so this returns each old shape's new id, or none if it was dropped.
internal fn Tree.collect(edit self, take needed: List<Bool>) -> List<ShapeId?> {
  require needed.size == @count()
  proved require @is_valid()
  claim @is_valid() and @is_trimmed()
  claim result.size == old @shapes.size and result[0] == empty_shape

  // A shape survives exactly when it's needed, or has a child that survives.
  claim every id in 1..result.size {
    (result[id] is not none)
      == ((old needed)[id] or any child in id + 1..result.size {
        Int((old @shapes)[child].parent) == id and result[child] is not none
      })
  }

  // The tree has no other shapes.
  claim @shapes.size == result.count(id => id is not none)

  // Each survivor has the properties that it had, and no two become one.
  claim every id in 0..result.size {
    if result[id] is some(new_id) {
      Int(new_id) < @count() and @has_same(Int(new_id), old self, id)
    }
  }

  claim keeps_order(result)

  // Each shape that's left was needed or has a child, and each name is one of theirs.
  claim every new_id in 1..@count() {
    @has_child(new_id)
      or any id in 0..result.size { (old needed)[id] and moved(result, id) == new_id }
  }

  claim @uses_every_name()

  mark_ancestors(@shapes, edit needed)
  renumbering = @keep_shapes(needed)
  @hand_back_lists(renumbering.names)
  take renumbering.shapes
}

// The new id for each old one, or none for what was dropped.
type Renumbering { shapes: List<ShapeId?>, names: List<NameId?> }

// Going from the last shape to the first settles each one before its parent.
fn mark_ancestors(shapes: [Shape], edit marks: [Bool]) {
  require marks.size == shapes.size
  proved require every id in 1..shapes.size { Int(shapes[id].parent) < id }
  claim every id in 0..shapes.size {
    marks[id] == ((old marks)[id] or has_marked_child(shapes, marks, id, id + 1))
  }

  for id in reverse 1..shapes.size {
    if not marks[id] { continue }
    parent = Int(shapes[id].parent)
    if parent >= id { panic("a parent comes before its children") }
    marks[parent] = true
  }
}

spec fn has_marked_child(shapes: [Shape], marks: [Bool], id: Int, first: Int) -> Bool {
  any child in max(first, 0)..min(shapes.size, marks.size) {
    Int(shapes[child].parent) == id and marks[child]
  }
}

// Rebuilds the tree and its names from the survivors, which still refer to their old lists.
fn Tree.keep_shapes(edit self, survives: [Bool]) -> Renumbering {
  require survives.size == @shapes.size
  proved require @is_valid()
  proved require every id in 1..survives.size {
    if survives[id] { survives[Int(@shapes[id].parent)] }
  }

  claim result.shapes.size == survives.size and result.shapes[0] == empty_shape
  claim every id in 1..survives.size { (result.shapes[id] is not none) == survives[id] }
  claim @shapes.size == result.shapes.count(id => id is not none)
  claim identical(@lists, old @lists) and @awaits_lists(result.names)
  claim moves_shapes(result.shapes, old @shapes, @shapes) and keeps_order(result.shapes)
  claim moves_names(result.names, old @names, @names) and @uses_every_name()

  old_shapes = @shapes.take()
  old_names = replace(edit @names, Names.new(@seed))
  @later_children = IdTable.new()

  var new_ids = List<ShapeId?>.filled(old_shapes.size, none)
  var new_names = List<NameId?>.filled(old_names.count(), none)
  @shapes.push(Shape { ..old_shapes[0], first_child: empty_shape })
  new_ids[0] = empty_shape
  for id in 1..old_shapes.size {
    invariant is_tree(@shapes) and @later_children.lacks_zero() and identical(@lists, old @lists)
    invariant lists_agree(@shapes, @lists)
    invariant @awaits_lists(new_names) and keeps_names_apart(new_names)
    invariant moves_shapes(new_ids, old_shapes, @shapes) and keeps_order(new_ids)
    invariant moves_names(new_names, old_names, @names) and @uses_every_name()

    if not survives[id] { continue }

    shape = old_shapes[id]

    // So the panic can't happen.
    prove new_ids[Int(shape.parent)] is not none
    parent = new_ids[Int(shape.parent)] else panic("a survivor's parent survives")
    name = new_names[Int(shape.name)] else { @names.add_from(old_names, shape.name) }
    new_names[Int(shape.name)] = name

    // The survivors so far have their old names, under the new ids.
    prove every earlier in 1..id {
      if new_ids[earlier] is some(other) {
        renamed(new_names, Int(old_shapes[earlier].name)) == Int(@shapes[Int(other)].name)
      }
    }

    // The shape had no twin, and neither its parent nor its name has merged with another.
    prove every earlier in 1..id {
      if new_ids[earlier] is some(other) {
        @shapes[Int(other)].parent != parent or @shapes[Int(other)].name != name
      }
    }

    prove every other in 1..@shapes.size {
      @shapes[other].parent != parent or @shapes[other].name != name
    }

    new_ids[id] = @add(Shape { ..shape, parent, name, first_child: empty_shape })
  }

  @shapes.shrink_to_fit()
  @names.shrink_to_fit()
  Renumbering { shapes: new_ids, names: new_names }
}

// Each leaf keeps the part of its list that it uses, and so owns it, and any other shape shares its
// first child's. That needn't be the list that it had. If it kept one that only dead shapes had
// extended, a chain of n shapes that branched at each step would keep n lists and n * n / 2 names.
fn Tree.hand_back_lists(edit self, new_names: [NameId?]) {
  proved require @awaits_lists(new_names)
  claim @is_valid() and @is_trimmed()
  claim identical(@names, old @names) and same_but_for_lists(@shapes, old @shapes)
  claim every id in 0..@shapes.size { @is_renamed(id, old self, new_names) }

  old_lists = replace(edit @lists, Lists.new(@seed))
  for id in reverse 0..@shapes.size {
    invariant same_but_for_lists(@shapes, old @shapes)
    invariant every done in id..@shapes.size { @is_renamed(done, old self, new_names) }
    invariant @lists.is_packed() and every list in 0..@lists.count() { @has_owner(list, id) }

    shape = @shapes[id]
    @shapes[id].list = if shape.first_child == empty_shape {
      // Each of its names has survived, so `add_trimmed` can't panic for lack of one.
      prove every slot in 0..shape.size {
        renamed(new_names, old_lists.name_id(Int(shape.list), slot)) >= 0
      }

      @lists.add_trimmed(old_lists, shape.list, shape.size, new_names)
    } else {
      @shapes[Int(shape.first_child)].list
    }
  }

  @lists.shrink_to_fit()
}
