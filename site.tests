// Returns the shape that has these two properties.
fn shape_with(edit tree: Tree, first: Str, second: Str) -> ShapeId {
  parent = tree.with_name(empty_shape, tree.intern(first))
  tree.with_name(parent, tree.intern(second))
}

type Elsewhere = after_collection | with_other_seed

// No test would meet a collision by chance, so this gives the site the other shape's signature.
test "equal signatures don't fool a site after a collection, or in a tree with another seed" {
  var tree = Tree.new(1), y = Site("y")
  dead = shape_with(edit tree, "x", "y")
  expect cached_slot(tree, dead, edit y) == 1
  match each(Elsewhere.all) {
    :after_collection => _ = tree.collect(List.filled(tree.count(), false))
    :with_other_seed => tree = Tree.new(2)
  }

  heir = shape_with(edit tree, "y", "x")
  expect heir == dead
  y.shape.signature = tree.signature(heir)
  expect cached_slot(tree, heir, edit y) == 0
}
