test "names get the same id exactly when they're spelled the same" (words: List<Text>, seed: u64) {
  var names = Names.new(seed), ids = Map<Text, NameId>()
  for word in words + words {
    expect names.find(word) == ids.get(word)
    ids[word] = names.intern(word)
  }

  expect names.count() == ids.size
  for word, id in ids { expect names.spelling(id) == word }
}

test "two names with one hash are told apart" {
  var names = Names.new(1)
  empty = names.add("", 7)
  accented = names.add("é", 7)
  expect names.find_hashed("", 7) == empty and names.find_hashed("é", 7) == accented
  expect names.find_hashed("e", 7) is none
}

test "the seed keys the hash" {
  expect Set.of([u64(0), 1, 2, 1 << 63].map(seed => Names.new(seed).hash("x"))).size == 4
}
