// Inline caches, which skip the searches when one place in a script keeps finding its property in
// the same slot.
import ./layout/names { NameId }
import ./tree { ShapeId, Tree }

// A property name, with the id and the slot that it last had. Those are only guesses, and each is
// checked whenever it's used. So a site keeps nothing alive, and any heaps can share one.
pub type Site { pub readonly name: Text, name_id: NameId = NameId(0), slot: u32 = 0 }

pub fn Site.new(take name: Text) -> Site { Site { name } }

// Returns the id of the site's name, if the tree has that name.
internal inline fn Site.find_name(edit self, tree: Tree) -> NameId? {
  if not tree.names.is_id_of(@name_id, @name) { @name_id = try tree.names.find(@name) }
  @name_id
}

// Returns the id of the site's name, adding the name to the tree if it's new.
internal inline fn Site.intern_name(edit self, edit tree: Tree) -> NameId {
  proved require tree.is_valid()
  claim tree.is_valid() and tree.keeps_all_of(old tree) and @name == old @name
  claim Int(result) < tree.names.count() and tree.names.spelled(Int(result)) == @name

  if not tree.names.is_id_of(@name_id, @name) { @name_id = tree.intern(@name) }
  @name_id
}

// Returns the slot that a name has in a shape.
internal inline fn Site.find_slot(edit self, tree: Tree, shape: ShapeId, name: NameId) -> u32? {
  if not tree.has_name_at(shape, @slot, name) { @slot = try tree.slot_of(shape, name) }
  @slot
}
