// Which object inherits from which. An object is just the index of its entry here. An object's
// chain is itself, its prototype, that one's prototype, and so on.
part rules/prototypes

import bitset { BitSet }

// A change was refused, because it would have put an object above itself.
pub data PrototypeLoop {}

pub PrototypeLoop is Shown {
  fn text(self) -> Text { "an object can't inherit from itself" }
}

pub type Prototypes {
  // This only goes as far as the last entry that has had a prototype, so a host that uses none pays
  // nothing for it.
  links: List<u32?> = [],
  // The objects that are prototypes, or have been.
  served: BitSet = BitSet.new(),
  ranks: ProofOnly<List<Rank>> = proof_only([]),
}
  // Ranks fall along each chain, and stop at 0. So every chain ends, and none loops.
  claim every rank in @ranks { rank.value >= 0 }
  claim @links.size <= 1 << 32
  claim every index, link in @links {
    if link is some(above) {
      rank_in(@ranks, above) < rank_in(@ranks, index) and @served.has(above)
    }
  }

internal fn Prototypes.new() -> Prototypes {
  claim every index: u32 { result.get(index) is none }

  Prototypes {}
}

internal fn Prototypes.get(self, index: u32) -> u32? { try @links.get(index) }

internal fn Prototypes.has_served(self, index: u32) -> Bool { @served.has(index) }

internal fn Prototypes.is_above(self, upper: u32, lower: u32) -> Bool {
  claim terminates
  claim result == @is_over(upper, lower)
  claim if result { upper != lower }

  // This is why giving a new object its prototype takes no longer on a long chain.
  if not @has_served(upper) { return false }

  var at = lower
  while @get(at) is some(next) {
    decreases @rank(at)

    if next == upper { return true }
    at = next
  }

  false
}

internal fn Prototypes.set(edit self, index: u32, prototype: u32) fails PrototypeLoop {
  claim fails == (old self).leads_to(prototype, index)
  claim if fails { identical(self, old self) } else { @get(index) == prototype }
  claim @keeps_others(old self, index)

  if prototype == index or @is_above(index, prototype) { fail PrototypeLoop {} }

  spec ranks = @ranks_after_setting(index, prototype)
  @links.grow_to(max(@links.size, Int(index) + 1), none)
  @links[index] = prototype
  @served.add(prototype)
  @ranks = proof_only(ranks)
}

internal fn Prototypes.clear(edit self, index: u32) {
  claim @get(index) is none and @keeps_others(old self, index)

  if index < @links.size { @links[index] = none }
}

// Leaves nothing of the objects that a collection didn't reach, so that their entries can be
// reused.
internal fn Prototypes.sweep(edit self, in_use: [u32], reached: BitSet) {
  proved require every index: u32 {
    if @get(index) is some(above) {
      in_use.has(index) and if reached.has(index) { reached.has(above) }
    }
  }

  claim every index: u32 {
    @get(index) == if reached.has(index) { (old self).get(index) } else { none }
  }

  if @links.is_empty() { return }

  for at, index in in_use {
    invariant every each, link in old @links {
      @links[each]
        == if in_use[..at].any(done => done == each) and not reached.has(each) {
          none
        } else {
          link
        }
    }

    invariant every each: u32 {
      if reached.has(each) and (old @served).has(each) { @served.has(each) }
    }

    if reached.has(index) { continue }
    if index < @links.size { @links[index] = none }
    @served.remove(index)
  }
}
