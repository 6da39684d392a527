import ./tree { empty_shape }

// The guesses go past the end of the names and of the list, which the shorter shapes share.
test "a site finds its name's slot, and remembers it, whatever it guessed" {
  names = ["x", "", "y"]
  var tree = Tree.new(1), chain: List<ShapeId> = [empty_shape]
  for at, name in names { chain.push(tree.with_name(chain[at], tree.intern(name))) }

  slot = each(0..3)
  width = each(0..4)
  var site = Site { name: names[slot], name_id: NameId(u32(each(0..4))), slot: u32(each(0..4)) }
  id = tree.intern(names[slot])
  if each(false, true) {
    expect site.find_name(tree) == id
  } else {
    expect site.intern_name(edit tree) == id
  }

  found = site.find_slot(tree, chain[width], id)
  expect found == if slot < width { some(u32(slot)) } else { none }
  expect site.name_id == id and (found is none or site.slot == slot)
}
