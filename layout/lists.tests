// Adds a list of the names from 0 up to `size`.
fn Lists.add_counting(edit self, size: u32) -> ListId {
  list = @add_empty()
  for n in 0..size { expect @extend(list, n, NameId(n)) == list }
  list
}

test "a shape finds its own names, and none that a longer shape added" (seed: u64) {
  var lists = Lists.new(seed)
  list = lists.add_counting(20)
  for used in 0..=u32(20) {
    for n in 0..=u32(20) {
      expect lists.find(list, used, NameId(n)) == if n < used { some(n) } else { none }
    }
  }
}

test "a branch gets a copy of the part that it uses, and leaves the list alone" {
  used = u32(each(0..20))
  var lists = Lists.new(1)
  trunk = lists.add_counting(20)
  branch = lists.extend(trunk, used, NameId(19))
  expect branch != trunk and lists.length(branch) == used + 1 and lists.length(trunk) == 20
  expect lists.count() == 2 and lists.entries == 21 + used
  expect lists.find(branch, used + 1, NameId(19)) == used
  for n in 0..u32(19) {
    expect lists.find(branch, used + 1, NameId(n)) == if n < used { some(n) } else { none }
    expect lists.name_at(trunk, n) == NameId(n)
  }
}
