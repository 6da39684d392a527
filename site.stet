// Inline caches, which skip the lookup when one place in a script keeps meeting the same shape.
import ./layout/names { NameId }
import ./tree { ShapeId, Tree, empty_shape }

// A property name, and what was last learned about it. A site keeps no shape or name alive, and
// learns them again after a collection. Heaps can share a site, within the limit that
// `ObjectHeap.new` gives.
pub type Site {
  pub readonly name: Text,
  // The shapes below only mean something while the tree's version is this one.
  version: u64 = 0,
  // This is checked by its spelling before it's used.
  name_id: NameId? = none,
  // The last shape, the name's slot in it, and the shape that adding the name led to. The defaults
  // are true of any tree.
  shape: Seen = Seen { id: empty_shape, signature: 0 },
  slot: u32? = none,
  child: Seen? = none,
}

// A shape that a site has met. Two trees with one seed can have the same version, and different
// shapes under this id, which the signature tells apart.
type Seen { id: ShapeId, signature: u32 }

fn Seen.of(tree: Tree, id: ShapeId) -> Seen { Seen { id, signature: tree.signature(id) } }

// The sizes are compared so that even a collision can't give an object too few or too many slots.
fn Seen.can_follow(self, tree: Tree, parent: ShapeId) -> Bool {
  Int(@id) < tree.count()
    and self == Seen.of(tree, @id)
    and Int(tree.size_of(@id)) == Int(tree.size_of(parent)) + 1
}

pub fn Site.new(take name: Text) -> Site { Site { name } }

// Returns the slot that the site's name has in a shape.
internal inline fn cached_slot(tree: Tree, id: ShapeId, edit site: Site) -> u32? {
  if site.version != tree.version or site.shape != Seen.of(tree, id) { site.learn(tree, id) }
  site.slot
}

// Returns the shape that an object has after it gains the site's name. It follows a call of
// `cached_slot` that found no slot.
internal fn cached_child(edit tree: Tree, id: ShapeId, edit site: Site) -> ShapeId {
  require site.version == tree.version and site.shape.id == id and site.slot is none
  proved require tree.is_valid()
  claim tree.is_valid() and tree.keeps_all_of(old tree) and Int(result) < tree.count()
  claim tree.width(Int(result)) == tree.width(Int(id)) + 1

  if site.child is some(child) and child.can_follow(tree, id) { return child.id }
  site.learn_child(edit tree, id)
}

fn Site.learn(edit self, tree: Tree, id: ShapeId) {
  @name_id = @known_name(tree) else tree.names.find(@name)
  @version = tree.version
  @shape = Seen.of(tree, id)
  @slot = if @name_id is some(name) { tree.slot_of(id, name) } else { none }
  @child = none
}

fn Site.learn_child(edit self, edit tree: Tree, id: ShapeId) -> ShapeId {
  proved require tree.is_valid()
  claim tree.is_valid() and tree.keeps_all_of(old tree) and Int(result) < tree.count()
  claim tree.width(Int(result)) == tree.width(Int(id)) + 1

  name = @known_name(tree) else { tree.intern(@name) }
  child = tree.with_name(id, name)
  @name_id = name
  @child = Seen.of(tree, child)
  child
}

// Returns the id that the name last had, if it has that one in this tree.
fn Site.known_name(self, tree: Tree) -> NameId? {
  id = try @name_id
  if Int(id) < tree.names.count() and tree.names.spelling(id) == @name { id } else { none }
}
