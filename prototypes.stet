// Which object inherits from which. An object is just the index of its entry here. An object's
// chain is itself, its prototype, that one's prototype, and so on.
import bitset { BitSet }

// A change was refused, because it would have put an object above itself.
pub data PrototypeLoop {}

pub PrototypeLoop is Shown {
  fn text(self) -> Text { "an object can't inherit from itself" }
}

pub type Prototypes {
  // This only goes as far as the last entry that has had a prototype, so a host that uses none pays
  // nothing for it.
  links: List<u32?> = [],
  // The objects that are prototypes, or have been.
  served: BitSet = BitSet.new(),
}

internal fn Prototypes.new() -> Prototypes { Prototypes {} }

internal fn Prototypes.get(self, index: u32) -> u32? { try @links.get(index) }

internal fn Prototypes.has_served(self, index: u32) -> Bool { @served.has(index) }

internal fn Prototypes.is_above(self, upper: u32, lower: u32) -> Bool {
  // This is why giving a new object its prototype takes no longer on a long chain.
  if not @has_served(upper) { return false }

  var at = lower
  while @get(at) is some(next) {
    if next == upper { return true }
    at = next
  }

  false
}

internal fn Prototypes.set(edit self, index: u32, prototype: u32) fails PrototypeLoop {
  if prototype == index or @is_above(index, prototype) { fail PrototypeLoop {} }

  while @links.size <= index { @links.push(none) }
  @links[index] = prototype
  @served.add(prototype)
}

internal fn Prototypes.clear(edit self, index: u32) {
  if index < @links.size { @links[index] = none }
}

// Leaves nothing of the objects that a collection didn't reach, so that their entries can be
// reused.
internal fn Prototypes.sweep(edit self, in_use: [u32], reached: BitSet) {
  if @links.is_empty() { return }

  for index in in_use {
    if reached.has(index) { continue }
    @clear(index)
    @served.remove(index)
  }
}
