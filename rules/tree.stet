// The terms that the tree's claims are written in. None of this is compiled.
part of tree

// How many properties a shape has, or 0 if there's no such shape.
pub spec fn Tree.width(self, id: Int) -> Int {
  if 0 <= id < @shapes.size { @shapes[id].size } else { 0 }
}

// The id of the name in a shape's slot.
pub spec fn Tree.name_id(self, id: Int, slot: Int) -> Int {
  if 0 <= id < @shapes.size { @lists.name_id(Int(@shapes[id].list), slot) } else { -1 }
}

// How the name in a shape's slot is spelled.
pub spec fn Tree.property(self, id: Int, slot: Int) -> [u8] { @names.spelled(@name_id(id, slot)) }

// What each of the tree's public methods relies on, and leaves true.
pub spec fn Tree.is_valid(self) -> Bool {
  is_tree(@shapes)
    and lists_agree(@shapes, @lists)
    and @later_children.lacks_zero()
    and finds_children(@shapes, @later_children, @seed)
    and has_no_twins(@shapes)
    and (every id in 1..@shapes.size { @name_id(id, @width(id) - 1) == Int(@shapes[id].name) })
    and every id in 0..@shapes.size {
      every slot in 0..@width(id) { @name_id(id, slot) < @names.count() }
    }
}

// Each shape has one more property than its parent, which comes before it. A shape that has any
// children has one of them as its first child.
spec fn is_tree(shapes: [Shape]) -> Bool {
  shapes.size > 0
    and shapes[0].size == 0
    and (every id in 1..shapes.size {
      parent = Int(shapes[id].parent)
      parent < id
        and shapes[id].size == shapes[parent].size + 1
        and shapes[parent].first_child != empty_shape
    })
    and every id in 0..shapes.size {
      child = Int(shapes[id].first_child)
      child == 0 or (id < child < shapes.size and Int(shapes[child].parent) == id)
    }
}

// Each shape is either its parent's first child, or is in the table.
spec fn finds_children(shapes: [Shape], later_children: IdTable, seed: u64) -> Bool {
  opaque

  every id in 1..shapes.size {
    shape = shapes[id]
    shapes.get(Int(shape.parent)) is some(parent)
      and u32.of(id) is some(narrow_id)
      and (Int(parent.first_child) == id
        or later_children.has(child_hash(seed, shape.parent, shape.name), narrow_id))
  }
}

// No two shapes add the same name to the same parent.
spec fn has_no_twins(shapes: [Shape]) -> Bool {
  opaque

  every later in 1..shapes.size {
    every earlier in 1..later {
      shapes[earlier].parent != shapes[later].parent or shapes[earlier].name != shapes[later].name
    }
  }
}

// Each shape's list is long enough for it, and starts with its parent's names.
spec fn lists_agree(shapes: [Shape], lists: Lists) -> Bool {
  (every shape in shapes {
    Int(shape.list) < lists.count() and shape.size <= lists.length_of(Int(shape.list))
  })
    and every id in 1..shapes.size {
      shape = shapes[id]
      Int(shape.parent) < id and every slot in 0..shape.size - 1 {
        lists.name_id(Int(shape.list), slot)
          == lists.name_id(Int(shapes[Int(shape.parent)].list), slot)
      }
    }
}

// Each shape and each name that there was before is still the same, under the same id.
pub spec fn Tree.keeps_all_of(self, before: Tree) -> Bool {
  @shapes.size >= before.shapes.size
    and @names.keeps_all_of(before.names)
    and every id in 0..before.shapes.size {
      @width(id) == before.width(id)
        and @shapes[id].list == before.shapes[id].list
        and every slot in 0..before.width(id) { @name_id(id, slot) == before.name_id(id, slot) }
    }
}

// A shape has the same properties, in the same order, as one in another tree.
pub spec fn Tree.has_same(self, id: Int, other: Tree, other_id: Int) -> Bool {
  @width(id) == other.width(other_id)
    and every slot in 0..@width(id) { @property(id, slot) == other.property(other_id, slot) }
}

pub spec fn Tree.has_same_name_ids(self, a: Int, b: Int) -> Bool {
  @width(a) == @width(b) and every slot in 0..@width(a) { @name_id(a, slot) == @name_id(b, slot) }
}

// No two shapes have the same names in the same order.
pub proof fn shape_is_unique(tree: Tree, a: Int, b: Int) {
  require tree.is_valid() and 0 <= a < tree.count() and 0 <= b < tree.count()
  decreases a
  claim if tree.has_same_name_ids(a, b) { a == b }

  if a > 0 and b > 0 {
    shape_is_unique(tree, Int(tree.shapes[a].parent), Int(tree.shapes[b].parent))
  }
}

// Each list is just as long as a shape that uses it and has no child, and has no spare room. In a
// valid tree, no shape is longer than its list.
pub spec fn Tree.is_trimmed(self) -> Bool {
  @lists.is_packed() and every list in 0..@lists.count() { @has_owner(list, 0) }
}

spec fn Tree.has_owner(self, list: Int, first: Int) -> Bool {
  any id in max(first, 0)..@shapes.size {
    shape = @shapes[id]
    Int(shape.list) == list
      and shape.size == @lists.length_of(list)
      and shape.first_child == empty_shape
  }
}

pub spec fn Tree.has_child(self, id: Int) -> Bool {
  any child in 1..@shapes.size { Int(@shapes[child].parent) == id }
}

// Each name is the last property of some shape.
pub spec fn Tree.uses_every_name(self) -> Bool {
  every name in 0..@names.count() {
    any id in 1..@shapes.size { Int(@shapes[id].name) == name }
  }
}

// The survivors' new ids are in the order of their old ones.
pub spec fn keeps_order(new_ids: [ShapeId?]) -> Bool {
  every later in 0..new_ids.size {
    every earlier in 0..later {
      if new_ids[earlier] is some(a) and new_ids[later] is some(b) { Int(a) < Int(b) }
    }
  }
}

// The rest describe the stages of a collection.

// The shapes and the names have their new ids, but the lists still have the names' old ones.
spec fn Tree.awaits_lists(self, new_names: [NameId?]) -> Bool {
  is_tree(@shapes)
    and lists_agree(@shapes, @lists)
    and @later_children.lacks_zero()
    and finds_children(@shapes, @later_children, @seed)
    and has_no_twins(@shapes)
    and (every id in 1..@shapes.size {
      renamed(new_names, @name_id(id, @width(id) - 1)) == Int(@shapes[id].name)
    })
    and (every id in 0..@shapes.size {
      every slot in 0..@width(id) { renamed(new_names, @name_id(id, slot)) >= 0 }
    })
    and every name in 0..new_names.size { renamed(new_names, name) < @names.count() }
}

// A name's new id, or -1 if it has none.
spec fn renamed(new_names: [NameId?], name: Int) -> Int {
  if 0 <= name < new_names.size and new_names[name] is some(id) { Int(id) } else { -1 }
}

// A shape's new id, or -1 if it has none.
pub spec fn moved(new_ids: [ShapeId?], id: Int) -> Int {
  if 0 <= id < new_ids.size and new_ids[id] is some(new_id) { Int(new_id) } else { -1 }
}

// The new shapes are just the old ones that have a new id.
spec fn moves_shapes(new_ids: [ShapeId?], before: [Shape], after: [Shape]) -> Bool {
  new_ids.size == before.size
    and (every id, shape in before {
      new_id = moved(new_ids, id)
      new_id < 0
        or (new_id < after.size
          and after[new_id].size == shape.size
          and after[new_id].list == shape.list
          and (id == 0 or Int(after[new_id].parent) == moved(new_ids, Int(shape.parent))))
    })
    and every new_id in 0..after.size {
      any id in 0..before.size { moved(new_ids, id) == new_id }
    }
}

spec fn moves_names(new_names: [NameId?], before: Names, after: Names) -> Bool {
  every name in 0..new_names.size {
    if new_names[name] is some(id) { after.spelled(Int(id)) == before.spelled(name) }
  }
}

spec fn keeps_names_apart(new_names: [NameId?]) -> Bool {
  every later in 0..new_names.size {
    every earlier in 0..later {
      new_names[later] is none or new_names[earlier] != new_names[later]
    }
  }
}

spec fn same_but_for_lists(a: [Shape], b: [Shape]) -> Bool {
  a.size == b.size and every id in 0..a.size { a[id] == Shape { ..b[id], list: a[id].list } }
}

// A shape's list has the names that it had before, under their new ids.
spec fn Tree.is_renamed(self, id: Int, before: Tree, new_names: [NameId?]) -> Bool {
  0 <= id < @shapes.size
    and Int(@shapes[id].list) < @lists.count()
    and @width(id) <= @lists.length_of(Int(@shapes[id].list))
    and every slot in 0..@width(id) {
      @name_id(id, slot) == renamed(new_names, before.name_id(id, slot))
    }
}
