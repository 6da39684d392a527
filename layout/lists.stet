// The property lists that shapes share. A shape with n properties uses the first n names of its
// list, and a name's position there is the slot where an object keeps its value.
import splitmix
import ./names { NameId }

pub type ListId = distinct u32

const min_capacity = 4

// A list with room for more names than this has a hash index, as that's quicker than a scan.
const max_scanned = 8

const no_slot: u32 = 0xffff_ffff

// A list's part of `words`: room for `capacity` names, followed by its index if it has one. Each
// bucket of the index holds a slot.
type Block { start: Size, size: u32, capacity: u32 }

// The memory for a Block, and for each item of `words`.
const block_bytes = 16
const word_bytes = 4

// All the lists are in one allocation. A list that outgrows its block leaves that behind as
// garbage.
pub type Lists { seed: u64, blocks: List<Block>, words: List<u32>, pub readonly entries: Size }
  claim every block in @blocks { block.size <= block.capacity and block.end() <= @words.size }
  // No two lists share any room.
  claim every a in 0..@blocks.size {
    every b in 0..a {
      @blocks[a].end() <= @blocks[b].start or @blocks[b].end() <= @blocks[a].start
    }
  }

pub fn Lists.new(seed: u64) -> Lists {
  claim result.count() == 0 and result.is_packed()

  Lists { seed, blocks: [], words: [], entries: 0 }
}

pub fn Lists.count(self) -> Size { @blocks.size }

pub fn Lists.bytes(self) -> Int { block_bytes * @blocks.size + word_bytes * @words.size }

pub fn Lists.length(self, list: ListId) -> u32 { @blocks[Int(list)].size }

pub fn Lists.name_at(self, list: ListId, slot: Int) -> NameId {
  claim 0 <= slot < @length_of(Int(list)) and Int(result) == @name_id(Int(list), slot)

  NameId(@names_in(@blocks[Int(list)])[slot])
}

// Returns the name's slot, if it's among the list's first `used` names.
pub fn Lists.find(self, list: ListId, used: u32, name: NameId) -> u32? {
  claim if result is some(slot) { slot < used and @name_id(Int(list), slot) == Int(name) }

  block = @blocks[Int(list)]
  names = @names_in(block)
  if used <= max_scanned { return u32(try names[..used].find(u32(name))) }

  index = @words[block.index_start()..block.end()]
  var at = first_bucket(@seed, name, index.size)
  loop {
    slot = index[at]
    if slot == no_slot { return none }
    if names[slot] == u32(name) {
      return if slot < used { slot } else { none }
    }

    at = next_bucket(at, index.size)
  }
}

pub fn Lists.add_empty(edit self) -> ListId {
  claim Int(result) == (old self).count() and @count() == Int(result) + 1

  @add(Block { start: @words.size, size: 0, capacity: 0 })
}

// Returns a list that has this one's first `used` names and then `name`, which mustn't be among
// them. A shape that uses its whole list owns it, and extends it in place. Any other gets a copy,
// because the names after its own belong to a descendant.
pub fn Lists.extend(edit self, list: ListId, used: u32, name: NameId) -> ListId {
  require used <= @length(list)
  claim Int(result) < @count() and @length_of(Int(result)) == used + 1
  claim every slot in 0..used {
    @name_id(Int(result), slot) == (old self).name_id(Int(list), slot)
  }

  claim @name_id(Int(result), used) == Int(name)
  claim @keeps_all_of(old self)

  var block = @blocks[Int(list)], extended = list
  if used < block.size {
    // The copy has some spare room, or the next name would have it copied again, at twice the size.
    // Doing that for each object would make the next collection due at once.
    block = @copy_block(block, used, max(min_capacity, used + used / 4 + 1))
    extended = @add(block)
  } else if block.size == block.capacity {
    block = @copy_block(block, used, max(min_capacity, 2 * used))
  }

  @words[block.start + used] = u32(name)
  @add_to_index(block, used)
  block.size += 1
  @blocks[Int(extended)] = block
  @entries += 1
  extended
}

// Adds the first `used` names of a list from elsewhere, under their new ids, with no room to spare.
pub fn Lists.add_trimmed(
  edit self,
  other: Lists,
  list: ListId,
  used: u32,
  new_names: [NameId?],
) -> ListId {
  claim Int(result) == (old self).count() and @count() == Int(result) + 1
  claim @length_of(Int(result)) == used
  claim every slot in 0..used {
    new_names.get(other.name_id(Int(list), slot)) is some(some(name))
      and @name_id(Int(result), slot) == Int(name)
  }

  claim @keeps_all_of(old self)
  claim every earlier in 0..Int(result) { @length_of(earlier) == (old self).length_of(earlier) }
  claim if (old self).is_packed() { @is_packed() }

  block = @allocate(used, used)
  for slot, old_name in other.names_in(other.blocks[Int(list)])[..used] {
    name = new_names[old_name] else panic("a surviving shape's names survive")
    @words[block.start + slot] = u32(name)
    @add_to_index(block, u32(slot))
  }

  @add(block)
}

pub fn Lists.shrink_to_fit(edit self) {
  claim identical(self, old self)

  @blocks.shrink_to_fit()
  @words.shrink_to_fit()
}

fn Lists.add(edit self, block: Block) -> ListId {
  proved require block.size <= block.capacity and block.end() <= @words.size
  proved require every other in @blocks { other.end() <= block.start }

  @blocks.push(block)
  @entries += block.size
  ListId(u32(@blocks.size - 1))
}

fn Lists.names_in(self, block: Block) -> [u32] { @words[block.start..block.start + block.size] }

// Returns a new block that has the first `size` names of another.
fn Lists.copy_block(edit self, source: Block, size: u32, capacity: u32) -> Block {
  proved require size <= capacity and source.start + size <= @words.size
  claim result == Block { start: old @words.size, size, capacity } and @words.size == result.end()
  claim @blocks == old @blocks
  claim every at in 0..old @words.size { @words[at] == (old @words)[at] }
  claim every slot in 0..size {
    @words[result.start + slot] == (old @words)[source.start + slot]
  }

  block = @allocate(size, capacity)
  @words.copy_items(source.start, block.start, size)
  for slot in 0..size { @add_to_index(block, slot) }
  block
}

fn Lists.allocate(edit self, size: u32, capacity: u32) -> Block {
  block = Block { start: @words.size, size, capacity }
  @words.grow_to(block.end(), no_slot)
  block
}

fn Lists.add_to_index(edit self, block: Block, slot: u32) {
  claim @blocks == old @blocks and @words.size == old @words.size
  claim every at in 0..@words.size {
    block.index_start() <= at < block.end() or @words[at] == (old @words)[at]
  }

  if block.capacity <= max_scanned { return }

  name = NameId(@words[block.start + slot])
  edit index = @words[block.index_start()..block.end()]
  var at = first_bucket(@seed, name, index.size)
  while index[at] != no_slot { at = next_bucket(at, index.size) }
  index[at] = slot
}

fn Block.index_start(self) -> Int { @start + @capacity }

// An index has two buckets for each name, so a search always comes to an empty one.
fn Block.end(self) -> Int {
  @index_start() + if @capacity <= max_scanned { 0 } else { 2 * Int(@capacity) }
}

fn first_bucket(seed: u64, name: NameId, buckets: Size) -> Int {
  Int(splitmix.mix(seed ^ u64(name)).mul_high(u64(buckets)))
}

fn next_bucket(at: Int, buckets: Size) -> Int {
  if at + 1 == buckets { 0 } else { at + 1 }
}

// The claims above are written in these terms.

// A list's length, or 0 if there's no such list.
pub spec fn Lists.length_of(self, list: Int) -> Int {
  if 0 <= list < @blocks.size { @blocks[list].size } else { 0 }
}

// The id of the name in a list's slot, or -1 if there's no such slot.
pub spec fn Lists.name_id(self, list: Int, slot: Int) -> Int {
  if 0 <= slot < @length_of(list) { @words[@blocks[list].start + slot] } else { -1 }
}

// Each list that there was before still starts with all the names that it had.
pub spec fn Lists.keeps_all_of(self, before: Lists) -> Bool {
  @count() >= before.count() and every list in 0..before.count() {
    @length_of(list) >= before.length_of(list) and every slot in 0..before.length_of(list) {
      @name_id(list, slot) == before.name_id(list, slot)
    }
  }
}

// No list has any spare room, and `words` holds nothing but the lists and their indexes.
pub spec fn Lists.is_packed(self) -> Bool {
  (every block in @blocks { block.capacity == block.size })
    and @words.size
      == @blocks.sum(block => block.size * if block.size <= max_scanned { 1 } else { 3 })
}
