// Property names, each stored once, so that shapes and lists can hold and compare small ids.
import siphash
import splitmix
import ./id_table { IdTable }

pub type NameId = distinct u32

// Where a name is in `utf8`.
type Spelling { start: Size, size: u32, hash: u32 }

// The memory for a Spelling.
const spelling_bytes = 16

// `utf8` has all the names, end to end. It isn't a Text, since JavaScript copies a whole string to
// read one that has grown.
pub type Names { key: [u8; 16], utf8: List<u8>, spellings: List<Spelling>, ids: IdTable }
  claim every spelling in @spellings { spelling.start + spelling.size <= @utf8.size }

// Scripts choose the names, so they're hashed with a key that the seed keeps unpredictable.
pub fn Names.new(seed: u64) -> Names {
  claim result.count() == 0

  var key = [u8(0); 16], state = seed
  key.store_le64(0, splitmix.next(edit state))
  key.store_le64(8, splitmix.next(edit state))
  Names { key, utf8: [], spellings: [], ids: IdTable.new() }
}

pub fn Names.count(self) -> Size { @spellings.size }

pub fn Names.bytes(self) -> Int { @utf8.size + spelling_bytes * @spellings.size + @ids.bytes() }

pub fn Names.spelling(self, id: NameId) -> Str {
  claim Int(id) < @count() and result == @spelled(Int(id))

  @encoded(id).utf8() else panic("each name was added as text")
}

fn Names.encoded(self, id: NameId) -> [u8] {
  spelling = @spellings[Int(id)]
  @utf8[spelling.start..spelling.start + spelling.size]
}

// Says whether a name has this id, which may be out of date or from another table.
pub inline fn Names.is_id_of(self, id: NameId, name: Str) -> Bool {
  @spellings.get(Int(id)) is some(spelling)
    and @utf8[spelling.start..spelling.start + spelling.size] == name.bytes
}

pub fn Names.find(self, name: Str) -> NameId? {
  claim if result is some(id) { Int(id) < @count() and @spelled(Int(id)) == name }

  @find_hashed(name, @hash(name))
}

// Returns the name's id, adding the name if it's new.
pub fn Names.intern(edit self, name: Str) -> NameId {
  claim Int(result) < @count() and @spelled(Int(result)) == name
  claim @keeps_all_of(old self)

  hash = @hash(name)
  @find_hashed(name, hash) else { @add(name, hash) }
}

// Adds a name that's new here, from a table with the same seed.
pub fn Names.add_from(edit self, other: Names, id: NameId) -> NameId {
  claim Int(result) == (old self).count() and @count() == Int(result) + 1
  claim @spelled(Int(result)) == other.spelled(Int(id))
  claim @keeps_all_of(old self)

  @add(other.encoded(id), other.spellings[Int(id)].hash)
}

pub fn Names.shrink_to_fit(edit self) {
  claim identical(self, old self)

  @utf8.shrink_to_fit()
  @spellings.shrink_to_fit()
}

fn Names.hash(self, name: Str) -> u32 { u32.wrap(siphash.siphash13(@key, 0, name)) }

fn Names.find_hashed(self, name: Str, hash: u32) -> NameId? {
  NameId(try @ids.find(hash, id => @encoded(NameId(id)) == name.bytes))
}

fn Names.add(edit self, name: [u8], hash: u32) -> NameId {
  claim Int(result) == (old self).count() and @count() == Int(result) + 1
  claim @spelled(Int(result)) == name and @keeps_all_of(old self)

  id = u32(@spellings.size)
  @spellings.push(Spelling { start: @utf8.size, size: u32(name.size), hash })
  @utf8.extend(name)
  @ids.add(hash, id)
  NameId(id)
}

// The claims above are written in these terms.

// A name's bytes, or none of them if there's no such name.
pub spec fn Names.spelled(self, id: Int) -> [u8] {
  spelling = @spellings.get(id) else return []
  @utf8[spelling.start..spelling.start + spelling.size]
}

// Each name that there was before still has its id.
pub spec fn Names.keeps_all_of(self, before: Names) -> Bool {
  @count() >= before.count()
    and every id in 0..before.count() { @spelled(id) == before.spelled(id) }
}
