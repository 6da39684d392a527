// Returns the shape that has a property for each of these letters.
fn Tree.shape(edit self, letters: Str) -> ShapeId {
  var id = empty_shape
  for letter in letters.chars { id = @with_name(id, @intern("{letter}")) }
  id
}

fn Tree.letters(self, id: ShapeId) -> Text { @names_of(id).join("") }

fn Tree.list_of(edit self, letters: Str) -> ListId {
  id = @shape(letters)
  @shapes[Int(id)].list
}

test "the same names in the same order give the same shape" {
  var tree = Tree.new(1)
  paths = ["", "a", "ab", "ba", "abc", "abd", "abe", "b"]
  ids = paths.map(path => tree.shape(path))
  expect Set.of(ids).size == paths.size and tree.count() == paths.size
  for at, path in paths {
    expect tree.shape(path) == ids[at] and tree.letters(ids[at]) == path
  }
}

test "a chain of shapes shares one list, and a branch starts another" {
  var tree = Tree.new(1)
  trunk = tree.list_of("abc")
  expect tree.list_of("") == trunk and tree.list_of("ab") == trunk
  expect tree.list_of("abx") != trunk and tree.list_of("abxy") == tree.list_of("abx")
  expect tree.lists.count() == 2 and tree.lists.entries == 7
}

test "a parent doesn't see the names that its descendants added" {
  var tree = Tree.new(1)
  long = tree.shape("abc")
  short = tree.shape("ab")
  c = tree.intern("c")
  expect tree.slot_of(long, c) == 2 and tree.slot_of(short, c) is none
}

test "taking a name out gives the shape of the other names" {
  letters = "abcdefghijkl"
  slot = each(0..12)
  var tree = Tree.new(1)
  whole = tree.shape(letters)
  shorter = tree.without_slot(whole, u32(slot))
  expect shorter == tree.shape(letters[..slot] + letters[slot + 1..])
  expect tree.letters(whole) == letters
}

// Collects with just these shapes needed, and checks that each still has its names, and is still
// the shape that they lead to.
fn Tree.keep_only(edit self, paths: [Str]) {
  ids = paths.map(path => @shape(path))
  var needed = List.filled(@count(), false)
  for id in ids { needed[Int(id)] = true }
  new_ids = @collect(needed)
  for at, path in paths {
    expect new_ids[Int(ids[at])] is some(id) and @letters(id) == path and @shape(path) == id
  }
}

test "a dead branch is dropped, with its list and its names" {
  var tree = Tree.new(1)
  _ = tree.shape("abc")
  _ = tree.shape("axy")
  tree.keep_only(["abc"])
  expect tree.count() == 4 and tree.lists.count() == 1 and tree.lists.entries == 3
  expect tree.names.count() == 3 and tree.names.find("x") is none
}

test "an ancestor gets its list back, trimmed, and extends it without starting another" {
  var tree = Tree.new(1)
  _ = tree.shape("abcdefghijklmnop")
  tree.keep_only(["ab", "abcdefghij"])
  list = tree.list_of("ab")
  expect tree.lists.length(list) == 10
  expect tree.list_of("abcdefghijz") == list and tree.lists.count() == 1
}

test "ancestors share a surviving branch's list once their own has nothing more in it" {
  letters = "abcdefghij"
  var tree = Tree.new(1)
  for size in 0..letters.size { _ = tree.shape(letters[..size] + "z") }
  tree.keep_only([letters])
  expect tree.count() == 11 and tree.lists.count() == 1 and tree.lists.entries == 10
}

test "when nothing is needed, the tree is as small as a new one" {
  var tree = Tree.new(1)
  for path in ["abcdefghijkl", "ba", "ca", "da", "ea"] { _ = tree.shape(path) }
  tree.keep_only([])
  expect tree.count() == 1 and tree.bytes() == Tree.new(1).bytes()
}

test "every choice of needed shapes in a small tree leaves just what they use" {
  paths: List<Str> = ["a", "ab", "abc", "ac", "acb", "b", "ba", "bc"]
  for chosen in 0..1 << paths.size {
    var tree = Tree.new(1), needed = List<Str>()
    for at, path in paths {
      _ = tree.shape(path)
      if (chosen >> at) & 1 == 1 { needed.push(path) }
    }

    tree.keep_only(needed)
    survivors = paths.filter(path => needed.any(longer => longer.starts_with(path)))
    expect Set.of(tree.shapes[1..].map(shape => shape.name)).size == tree.names.count()
    expect tree.count() == survivors.size + 1
    for path in survivors { _ = tree.shape(path) }
    expect tree.count() == survivors.size + 1

    var longest = Map<ListId, u32>()
    for shape in tree.shapes {
      longest[shape.list] = max(shape.size, longest.get(shape.list) else 0)
    }

    expect longest.size == tree.lists.count()
    for list, size in longest { expect tree.lists.length(list) == size }
  }
}

// Among millions of shapes some hashes do collide, but no small test would meet one by chance.
test "a child isn't confused with another shape that has the same hash" {
  var tree = Tree.new(1)
  _ = tree.shape("ax")
  parent = tree.shape("a")
  same_name = tree.shape("b")
  same_parent = tree.shape("ay")
  name = tree.intern("b")
  hash = child_hash(tree.seed, parent, name)
  for other in [same_name, same_parent] { tree.later_children.add(hash, u32(other)) }
  child = tree.with_name(parent, name)
  expect tree.letters(child) == "ab" and tree.with_name(parent, name) == child
}
