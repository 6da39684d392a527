// A hash table of ids, whose keys are kept elsewhere. It has no removal, because a collection
// builds a new table for the survivors.

const no_id: u32 = 0xffff_ffff
const min_buckets = 4

// Keeping the hash lets the table grow, and skip most wrong ids, without reading any key.
type Bucket { hash: u32 = 0, id: u32 = no_id }

// The memory for a Bucket.
const bucket_bytes = 8

// The number of buckets is a power of two, and at most half of them are used.
pub type IdTable { buckets: List<Bucket>, size: Size }
  claim has_no_breaks(@buckets)

pub fn IdTable.new() -> IdTable {
  claim result.lacks_zero()

  IdTable { buckets: List.filled(min_buckets, Bucket {}), size: 0 }
}

// Returns the id that was added with this hash and has the key that the caller is looking for.
pub fn IdTable.find(self, hash: u32, has_key: fn(u32) -> Bool) -> u32? {
  claim if result is some(id) { has_key(id) and (id != 0 or not @lacks_zero()) }
  claim if result is none {
    every id: u32 { not @has(hash, id) or not has_key(id) }
  }

  @buckets[try @find_bucket(hash, has_key)].id
}

// Adds an id whose key isn't in the table yet.
pub fn IdTable.add(edit self, hash: u32, id: u32) {
  require id != no_id
  claim if (old self).lacks_zero() and id != 0 { @lacks_zero() }
  claim @has(hash, id) and @keeps_all_of(old self)

  if 2 * @size == @buckets.size { @grow() }
  place(edit @buckets, Bucket { hash, id })
  @size += 1
}

// Adds an id, in place of any that has the same key.
pub fn IdTable.put(edit self, hash: u32, id: u32, has_key: fn(u32) -> Bool) {
  require id != no_id

  match @find_bucket(hash, has_key) {
    some(at) => @buckets[at].id = id
    none => @add(hash, id)
  }
}

pub fn IdTable.bytes(self) -> Int { bucket_bytes * @buckets.size }

inline fn IdTable.find_bucket(self, hash: u32, has_key: fn(u32) -> Bool) -> Int? {
  var at = first_bucket(hash, @buckets.size)
  loop {
    invariant every passed, bucket in @buckets {
      if is_between(first_bucket(hash, @buckets.size), passed, at) {
        bucket.hash != hash or not has_key(bucket.id)
      }
    }

    bucket = @buckets[at]
    if bucket.id == no_id { return none }
    if bucket.hash == hash and has_key(bucket.id) { return at }
    at = next_bucket(at, @buckets.size)
  }
}

fn IdTable.grow(edit self) {
  claim @keeps_all_of(old self) and if (old self).lacks_zero() { @lacks_zero() }

  var larger = List.filled(2 * @buckets.size, Bucket {})
  for bucket in @buckets {
    if bucket.id != no_id { place(edit larger, bucket) }
  }

  @buckets = larger
}

fn place(edit buckets: [Bucket], bucket: Bucket) {
  proved require has_no_breaks(buckets) and bucket.id != no_id
  claim has_no_breaks(buckets) and buckets.has(bucket)
  claim every at, was in old buckets {
    buckets[at] == was or (was.id == no_id and buckets[at] == bucket)
  }

  var at = first_bucket(bucket.hash, buckets.size)
  while buckets[at].id != no_id { at = next_bucket(at, buckets.size) }

  buckets[at] = bucket
}

fn first_bucket(hash: u32, buckets: Size) -> Int { Int(hash) & (buckets - 1) }

fn next_bucket(at: Int, buckets: Size) -> Int {
  if at + 1 == buckets { 0 } else { at + 1 }
}

// The claims above are written in these terms.

// The tree relies on never finding its root, whose id is 0.
pub spec fn IdTable.lacks_zero(self) -> Bool {
  every bucket in @buckets { bucket.id != 0 }
}

pub spec fn IdTable.has(self, hash: u32, id: u32) -> Bool {
  id != no_id and @buckets.has(Bucket { hash, id })
}

pub spec fn IdTable.keeps_all_of(self, before: IdTable) -> Bool {
  every bucket in before.buckets { bucket.id == no_id or @buckets.has(bucket) }
}

// A search for any id in the table comes to it before any empty bucket.
spec fn has_no_breaks(buckets: [Bucket]) -> Bool {
  every at, bucket in buckets {
    bucket.id == no_id or is_unbroken(buckets, first_bucket(bucket.hash, buckets.size), at)
  }
}

spec fn is_unbroken(buckets: [Bucket], start: Int, end: Int) -> Bool {
  every at, bucket in buckets { not is_between(start, at, end) or bucket.id != no_id }
}

// A search from `start`, which may wrap around, passes `at` on its way to `end`.
spec fn is_between(start: Int, at: Int, end: Int) -> Bool {
  if start <= end { start <= at < end } else { start <= at or at < end }
}
