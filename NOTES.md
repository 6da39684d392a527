# Notes
There's no open question about the spec.

## Rules that must always hold
A collection is a full one (`collect`) or a layout one (`collect_layout`), unless a rule says which.

### Answers
1. Whatever has been removed from an object, it has exactly its remaining properties and values, in
   order. It has the same shape as any object with those names in that order, whatever their prototypes,
   and never sees a property that only a longer shape on its list has.
2. An inherited read gives the current value from the nearest object that has the name.
3. A site gives the same answers as a lookup by name, whatever has changed, and whichever heaps it has
   been used with.
4. No chain of prototypes ever loops. A change that would make one fails, and changes nothing.

### What a collection keeps
5. A collection never changes a live object's prototype, properties, values or order, or a handle's
   properties.
6. A full collection keeps just the objects that the roots lead to, through values and prototypes, and
   a reference to one that was collected never leads to another. A layout collection takes no roots,
   never calls the host's tracing, and drops no object.
7. A handle holds its shape until it's released or a full collection drops its owner, and no longer.
8. A shape survives a collection if a live object, a handle or a surviving descendant needs it, and
   otherwise it's dropped. Each list is then just as long as the longest surviving shape that uses it,
   and that shape can extend it again without starting another.
9. Sites, reported sizes and what the heap remembers to speed up reads never change what's kept.

### Memory
10. A host that follows `should_collect` or `should_collect_layout` holds memory in proportion to what its
    collections have to keep, however many names pass through one object. That's so whatever its values
    share, if it reports and shares memory as README.md says. What the heap remembers to speed up reads
    counts as layout data, and toward the next collection.
11. The layout data that a collection leaves, and the memory that it holds, depend only on the shapes
    that are still in use, and not on prototypes or on the names that a script has invented. So a layout
    collection leaves the counts and bytes that a full one would with every object as a root, and really
    gives back the rest.
12. The memory that a collection needs for following references is at most a few words for each entry in
    the table of objects, however often objects, or collected ones, are referred to.

### Time, natively and as JavaScript
13. Averaged over a run, with the collections that `should_collect` or `should_collect_layout` asks for,
    `get`, `set`, `remove` and the calls through a site take a time that doesn't grow with the object's
    width or the number of handles.
14. Repeating an inherited read through a site, on any objects with one prototype, takes a time that
    doesn't grow with the chain's length, whether or not it finds the name. It may walk the chain again
    only after a collection, or after an object that has served as a prototype gains or loses a name or
    changes its own prototype.
15. Making an object takes no longer on a long chain, and changing one's properties takes no longer when
    many inherit from it. Listing a chain's names takes time in proportion to its objects and properties.
16. A layout collection's time is in proportion to the objects and the layout data in the heap. It may
    also take a step for each handle, and for each property of a wide object that has lost one since
    the last collection.

## Other rules
- An empty heap still has one shape, and one list with no entries.
- A surviving ancestor shares a surviving child's list, and its own is dropped. Otherwise one object
  of n properties could be left with n lists.
- A name is any text, even an empty one. Names that look like numbers get no special order.
- Replacing a value keeps the property's place. One that's removed and set again goes last.
- A reference to a collected object, in a root or a value, keeps nothing alive and isn't an error
  until it's used. One from a heap with another seed is treated the same way.
- Giving an object the prototype that it already has isn't a change, so no read walks a chain again.
- An inherited read through a site stores its name, even if no object has it. `stats` counts that name
  until the next collection.
- Only growth makes a full collection due. So after a script drops most of what it had, the heap keeps
  that memory until it has about doubled since the last full one, or the host collects sooner.
- A full collection leaves an object of more than 32 properties room for a quarter more values.
- The table of objects needn't shrink at a collection. It keeps 28 to 56 bytes for each of the most
  objects that there have been at once, and reuses them. A heap that has used prototypes keeps up to about
  16 more for each, which aren't layout data.
