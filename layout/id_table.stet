// A hash table of ids, whose keys are kept elsewhere. It has no removal, because a collection
// builds a new table for the survivors.

const no_id: u32 = 0xffff_ffff
const min_buckets = 4

// Keeping the hash lets the table grow, and skip most wrong ids, without reading any key.
type Bucket { hash: u32 = 0, id: u32 = no_id }

// The number of buckets is a power of two, and at most half of them are used.
pub type IdTable { buckets: List<Bucket>, size: Size }

pub fn IdTable.new() -> IdTable {
  claim result.lacks_zero()

  IdTable { buckets: List.filled(min_buckets, Bucket {}), size: 0 }
}

// Returns the id that was added with this hash and has the key that the caller is looking for.
pub fn IdTable.find(self, hash: u32, has_key: fn(u32) -> Bool) -> u32? {
  claim if result is some(id) { has_key(id) and (id != 0 or not @lacks_zero()) }

  @buckets[try @find_bucket(hash, has_key)].id
}

// Adds an id whose key isn't in the table yet.
pub fn IdTable.add(edit self, hash: u32, id: u32) {
  require id != no_id
  claim if (old self).lacks_zero() and id != 0 { @lacks_zero() }

  if 2 * @size == @buckets.size { @grow() }
  place(edit @buckets, Bucket { hash, id })
  @size += 1
}

// Adds an id, in place of any that has the same key.
pub fn IdTable.put(edit self, hash: u32, id: u32, has_key: fn(u32) -> Bool) {
  require id != no_id

  match @find_bucket(hash, has_key) {
    some(at) => @buckets[at].id = id
    none => @add(hash, id)
  }
}

pub fn IdTable.bytes(self) -> Int { 8 * @buckets.size }

// The tree relies on never finding its root, whose id is 0.
pub spec fn IdTable.lacks_zero(self) -> Bool {
  every bucket in @buckets { bucket.id != 0 }
}

inline fn IdTable.find_bucket(self, hash: u32, has_key: fn(u32) -> Bool) -> Int? {
  mask = @buckets.size - 1
  var at = Int(hash) & mask
  loop {
    bucket = @buckets[at]
    if bucket.id == no_id { return none }
    if bucket.hash == hash and has_key(bucket.id) { return at }
    at = (at + 1) & mask
  }
}

fn IdTable.grow(edit self) {
  var larger = List.filled(2 * @buckets.size, Bucket {})
  for bucket in @buckets {
    if bucket.id != no_id { place(edit larger, bucket) }
  }

  @buckets = larger
}

fn place(edit buckets: [Bucket], bucket: Bucket) {
  mask = buckets.size - 1
  var at = Int(bucket.hash) & mask
  while buckets[at].id != no_id { at = (at + 1) & mask }
  buckets[at] = bucket
}
