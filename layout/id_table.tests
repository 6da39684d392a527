test "each id is found, whichever hashes collide" (hashes: List<u32>) {
  var ids = IdTable.new()
  for id, hash in hashes { ids.add(hash, u32(id)) }
  for id, hash in hashes {
    expect ids.find(hash, found => found == id) == u32(id)
    expect ids.find(hash, _ => false) is none
  }
}

test "a search wraps around from the last bucket" {
  var ids = IdTable.new()
  for id in 0..100 { ids.add(0xffff_ffff, u32(id)) }
  for id in 0..100 {
    expect ids.find(0xffff_ffff, found => found == id) == u32(id)
  }

  expect ids.find(0, _ => true) is none
}

test "an id that's put takes the place of the last one with its key" (keys: List<u8>) {
  var ids = IdTable.new()
  for id, key in keys { ids.put(key % 4, u32(id), other => keys[other] == key) }
  expect ids.size == Set.of(keys).size
  for key in keys {
    expect ids.find(key % 4, id => keys[id] == key).map(id => Int(id)) == keys.find_last(key)
  }
}
