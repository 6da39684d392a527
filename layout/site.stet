// Inline caches, which skip the lookup when one place in a script keeps meeting the same shape.
import ./names { NameId }
import ./tree { ShapeId, Tree, empty_shape }

// A property name, and what was last learned about it. A site keeps no shape or name alive, and
// learns them again after a collection. Two heaps can share a site only if their seeds differ.
pub type Site {
  pub readonly name: Text,
  // The ids below only mean something while the tree's version is this one.
  version: u64 = 0,
  name_id: NameId? = none,
  // The last shape, the name's slot in it, and the shape that adding the name led to. The defaults
  // are true of any tree.
  shape: ShapeId = empty_shape,
  slot: u32? = none,
  child: ShapeId? = none,
}

pub fn Site.new(take name: Text) -> Site { Site { name } }

// Returns the slot that the site's name has in a shape.
pub fn cached_slot(tree: Tree, id: ShapeId, edit site: Site) -> u32? {
  if site.version != tree.version or site.shape != id { site.learn(tree, id) }
  site.slot
}

// Returns the shape that an object has after it gains the site's name. It follows a call of
// `cached_slot` that found no slot.
pub fn cached_child(edit tree: Tree, id: ShapeId, edit site: Site) -> ShapeId {
  require site.version == tree.version and site.shape == id and site.slot is none

  if site.child is some(child) { return child }
  name = site.name_id else { tree.intern(site.name) }
  child = tree.with_name(id, name)
  site.name_id = name
  site.child = child
  child
}

fn Site.learn(edit self, tree: Tree, id: ShapeId) {
  if @version != tree.version or @name_id is none { @name_id = tree.names.find(@name) }
  @version = tree.version
  @shape = id
  @slot = if @name_id is some(name) { tree.slot_of(id, name) } else { none }
  @child = none
}
