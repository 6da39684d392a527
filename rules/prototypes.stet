// The terms that the claims about chains are written in. None of this is compiled.
part of prototypes

// A rank can be any size, since each change of a prototype may raise it.
spec data Rank { value: Int }

spec fn rank_in(ranks: [Rank], index: Int) -> Int {
  if 0 <= index < ranks.size { ranks[index].value } else { 0 }
}

// An object's rank is more than its prototype's.
pub spec fn Prototypes.rank(self, index: u32) -> Int { rank_in(@ranks, index) }

// The target is in the chain that begins at `start`, which counts `start` itself.
pub spec fn Prototypes.leads_to(self, start: u32, target: u32) -> Bool {
  decreases @rank(start)
  claim if result and start != target { @rank(target) < @rank(start) and @has_served(target) }

  start == target or (@get(start) is some(next) and @leads_to(next, target))
}

pub spec fn Prototypes.is_over(self, upper: u32, lower: u32) -> Bool {
  @get(lower) is some(next) and @leads_to(next, upper)
}

// Each other object has the prototype that it had, and any that had served still counts.
pub spec fn Prototypes.keeps_others(self, before: Prototypes, changed: u32) -> Bool {
  every index: u32 {
    (index == changed or @get(index) == before.get(index))
      and if before.has_served(index) { @has_served(index) }
  }
}

// The object and all that inherit from it are raised above its new prototype.
spec fn Prototypes.raised_rank(self, at: Int, index: u32, prototype: u32) -> Rank {
  is_raised = u32.of(at) is some(start) and @leads_to(start, index)
  Rank { value: rank_in(@ranks, at) + if is_raised { @rank(prototype) + 1 } else { 0 } }
}

spec fn Prototypes.ranks_after_setting(self, index: u32, prototype: u32) -> [Rank] {
  opaque

  range_list(0, max(@ranks.size, Int(index) + 1)).map(at => @raised_rank(at, index, prototype))
}
