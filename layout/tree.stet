// The tree of shapes. Each shape is its parent plus one property, and the root is the empty shape.
import splitmix
import ./id_table { IdTable }
import ./lists { ListId, Lists }
import ./names { NameId, Names }

// A parent's id is always less than its children's.
pub type ShapeId = distinct u32

pub const empty_shape = ShapeId(0)

// The shape's properties are the first `size` names of `list`, and `name` is the last of them. The
// empty shape's parent and name mean nothing.
type Shape {
  parent: ShapeId,
  name: NameId,
  size: u32,
  list: ListId,
  // A hash of the properties' spellings and order, which doesn't depend on any id.
  signature: u32,
  // Most shapes have one child, which is found here without hashing. It's `empty_shape` in a leaf.
  first_child: ShapeId = empty_shape,
}

pub type Tree {
  seed: u64,
  // This changes whenever the ids do. It starts from the seed, so that trees with different
  // seeds differ in it too.
  pub readonly version: u64,
  shapes: List<Shape>,
  // Each shape that isn't a first child, by its parent and its name.
  later_children: IdTable,
  pub readonly lists: Lists,
  pub readonly names: Names,
}

pub fn Tree.new(seed: u64) -> Tree {
  var lists = Lists.new(seed)
  root = Shape {
    parent: empty_shape,
    name: NameId(0),
    size: 0,
    list: lists.add_empty(),
    signature: 0,
  }

  Tree {
    seed,
    version: splitmix.mix(seed),
    shapes: [root],
    later_children: IdTable.new(),
    lists,
    names: Names.new(seed),
  }
}

pub fn Tree.count(self) -> Size { @shapes.size }

pub fn Tree.bytes(self) -> Int {
  24 * @shapes.size + @later_children.bytes() + @lists.bytes() + @names.bytes()
}

pub fn Tree.intern(edit self, name: Str) -> NameId { @names.intern(name) }

pub fn Tree.size_of(self, id: ShapeId) -> u32 { @shapes[Int(id)].size }

pub fn Tree.signature(self, id: ShapeId) -> u32 { @shapes[Int(id)].signature }

pub fn Tree.slot_of(self, id: ShapeId, name: NameId) -> u32? {
  shape = @shapes[Int(id)]
  @lists.find(shape.list, shape.size, name)
}

// Returns a shape's property names, in order.
pub fn Tree.names_of(self, id: ShapeId) -> List<Text> {
  shape = @shapes[Int(id)]
  List.filled_by(shape.size, slot => Text(@names.spelling(@lists.name_at(shape.list, slot))))
}

// Returns the shape that an object has after it gains a property, which it mustn't have already.
pub fn Tree.with_name(edit self, id: ShapeId, name: NameId) -> ShapeId {
  if @child(id, name) is some(child) { return child }

  parent = @shapes[Int(id)]
  list = @lists.extend(parent.list, parent.size, name)
  signature = hash_pair(@seed, parent.signature, @names.hash_of(name))
  @add(Shape { parent: id, name, size: parent.size + 1, list, signature })
}

// Returns the shape that an object would have if it had never gained the property in this slot.
pub fn Tree.without_slot(edit self, id: ShapeId, slot: u32) -> ShapeId {
  shape = @shapes[Int(id)]
  var shorter = id
  for _ in slot..shape.size { shorter = @shapes[Int(shorter)].parent }
  for later in slot + 1..shape.size {
    shorter = @with_name(shorter, @lists.name_at(shape.list, later))
  }

  shorter
}

fn Tree.child(self, parent: ShapeId, name: NameId) -> ShapeId? {
  first = @shapes[Int(parent)].first_child
  if first == empty_shape { return none }
  if @shapes[Int(first)].name == name { return first }

  hash = @child_hash(parent, name)
  ShapeId(
    try @later_children.find(hash, id => @shapes[id].parent == parent and @shapes[id].name == name)
  )
}

// Adds a shape, as a child of its parent.
fn Tree.add(edit self, shape: Shape) -> ShapeId {
  id = u32(@shapes.size)
  @shapes.push(shape)
  if @shapes[Int(shape.parent)].first_child == empty_shape {
    @shapes[Int(shape.parent)].first_child = ShapeId(id)
  } else {
    @later_children.add(@child_hash(shape.parent, shape.name), id)
  }

  ShapeId(id)
}

fn Tree.child_hash(self, parent: ShapeId, name: NameId) -> u32 {
  hash_pair(@seed, u32(parent), u32(name))
}

fn hash_pair(seed: u64, high: u32, low: u32) -> u32 {
  u32.wrap(splitmix.mix(seed ^ ((u64(high) << 32) | u64(low))))
}

// Drops each shape that isn't marked as needed and has no descendant that is, with the names and
// the parts of lists that only those shapes used. The empty shape always stays.
//
// The survivors are packed into new tables, or one late survivor would keep a large table alive.
// That changes every id, so this returns each old shape's new id, or none if it was dropped.
pub fn Tree.collect(edit self, take needed: List<Bool>) -> List<ShapeId?> {
  require needed.size == @count()
  claim result.size == old @shapes.size and result[0] == empty_shape

  // A shape survives exactly when it's needed, or has a child that survives.
  claim every id in 1..result.size {
    (result[id] is not none)
      == ((old needed)[id] or any child in id + 1..result.size {
        Int((old @shapes)[child].parent) == id and result[child] is not none
      })
  }

  // The tree has no other shapes.
  claim @shapes.size == result.count(id => id is not none)

  mark_ancestors(@shapes, edit needed)
  renumbering = @keep_shapes(needed)
  @hand_back_lists(renumbering.names)
  @version +%= 1
  take renumbering.shapes
}

// The new id for each old one, or none for what was dropped.
type Renumbering { shapes: List<ShapeId?>, names: List<NameId?> }

// Going from the last shape to the first settles each one before its parent.
fn mark_ancestors(shapes: [Shape], edit marks: [Bool]) {
  require marks.size == shapes.size
  claim every id in 0..shapes.size {
    marks[id] == ((old marks)[id] or has_marked_child(shapes, marks, id, id + 1))
  }

  for id in reverse 1..shapes.size {
    if not marks[id] { continue }
    parent = Int(shapes[id].parent)
    if parent >= id { panic("a parent comes before its children") }
    marks[parent] = true
  }
}

spec fn has_marked_child(shapes: [Shape], marks: [Bool], id: Int, first: Int) -> Bool {
  any child in max(first, 0)..min(shapes.size, marks.size) {
    Int(shapes[child].parent) == id and marks[child]
  }
}

// Rebuilds the tree and its names from the survivors, which still refer to their old lists.
fn Tree.keep_shapes(edit self, survives: [Bool]) -> Renumbering {
  require survives.size == @shapes.size
  claim result.shapes.size == survives.size and result.shapes[0] == empty_shape
  claim every id in 1..survives.size { (result.shapes[id] is not none) == survives[id] }
  claim @shapes.size == result.shapes.count(id => id is not none)

  old_shapes = @shapes.take()
  old_names = replace(edit @names, Names.new(@seed))
  @later_children = IdTable.new()

  var new_ids = List<ShapeId?>.filled(old_shapes.size, none)
  var new_names = List<NameId?>.filled(old_names.count(), none)
  @shapes.push(Shape { ..old_shapes[0], first_child: empty_shape })
  new_ids[0] = empty_shape
  for id in 1..old_shapes.size {
    invariant @shapes.size == new_ids.count(each => each is not none)

    if not survives[id] { continue }

    shape = old_shapes[id]
    parent = new_ids[Int(shape.parent)] else panic("a survivor's parent survives")
    name = new_names[Int(shape.name)] else { @names.add_from(old_names, shape.name) }
    new_names[Int(shape.name)] = name
    new_ids[id] = @add(Shape { ..shape, parent, name, first_child: empty_shape })
  }

  @shapes.shrink_to_fit()
  @names.shrink_to_fit()
  Renumbering { shapes: new_ids, names: new_names }
}

// Each leaf keeps the part of its list that it uses, and so owns it, and any other shape shares its
// first child's. That needn't be the list that it had. If it kept one that only dead shapes had
// extended, a chain of n shapes that branched at each step would keep n lists and n * n / 2 names.
fn Tree.hand_back_lists(edit self, new_names: [NameId?]) {
  old_lists = replace(edit @lists, Lists.new(@seed))
  for id in reverse 0..@shapes.size {
    shape = @shapes[id]
    @shapes[id].list = if shape.first_child == empty_shape {
      @lists.add_trimmed(old_lists, shape.list, shape.size, new_names)
    } else {
      @shapes[Int(shape.first_child)].list
    }
  }

  @lists.shrink_to_fit()
}
