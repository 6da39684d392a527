// Returns the shape that has a property for each of these letters.
fn Tree.shape(edit self, letters: Str) -> ShapeId {
  var id = empty_shape
  for letter in letters.chars { id = @with_name(id, @intern("{letter}")) }
  id
}

fn Tree.letters(self, id: ShapeId) -> Text { @names_of(id).join("") }

fn Tree.list_of(edit self, letters: Str) -> ListId {
  id = @shape(letters)
  @shapes[Int(id)].list
}

test "the same names in the same order give the same shape" {
  var tree = Tree.new(1)
  paths = ["", "a", "ab", "ba", "abc", "abd", "abe", "b"]
  ids = paths.map(path => tree.shape(path))
  expect Set.of(ids).size == paths.size and tree.count() == paths.size
  for at, path in paths {
    expect tree.shape(path) == ids[at] and tree.letters(ids[at]) == path
  }
}

test "a chain of shapes shares one list, and a branch starts another" {
  var tree = Tree.new(1)
  trunk = tree.list_of("abc")
  expect tree.list_of("") == trunk and tree.list_of("ab") == trunk
  expect tree.list_of("abx") != trunk and tree.list_of("abxy") == tree.list_of("abx")
  expect tree.lists.count() == 2 and tree.lists.entries == 7
}

test "a parent doesn't see the names that its descendants added" {
  var tree = Tree.new(1)
  long = tree.shape("abc")
  short = tree.shape("ab")
  c = tree.intern("c")
  expect tree.slot_of(long, c) == 2 and tree.slot_of(short, c) is none
}

test "taking a name out gives the shape of the other names" {
  letters = "abcdefghijkl"
  slot = each(0..12)
  var tree = Tree.new(1)
  whole = tree.shape(letters)
  shorter = tree.without_slot(whole, u32(slot))
  expect shorter == tree.shape(letters[..slot] + letters[slot + 1..])
  expect tree.letters(whole) == letters
}
