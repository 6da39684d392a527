# Notes

## Open questions about the spec
- Does "whatever its values share" cover one list of objects that's put straight in many properties? The
  heap can't tell that from as many lists, and waits 16 bytes for each reference that it follows. So 10,000
  objects in 10,000 properties allow 1.6 GB of garbage. A shorter wait would break rule 11, and slow today's
  hosts. Rule 10 takes it that the host does as README.md says, and shares an object that holds the list.

## Rules that must always hold
A collection is a full one (`collect`) or a layout one (`collect_layout`), unless a rule says which.

1. A collection never changes a live object: it keeps its prototype, its properties, their values and
   their order.
2. A full collection keeps just the objects that the roots lead to, through values and prototypes, and
   a reference to one that was collected never leads to another.
3. Objects that gained the same properties in the same order have the same shape, whatever their
   prototypes, before and after a collection, and none sees a property that only a longer shape on
   its list has.
4. A shape survives a collection if a live object, a host handle or a surviving descendant needs it,
   and otherwise it's dropped.
5. After a collection, each list is just as long as the longest surviving shape that uses it, and
   that shape can extend it again without starting another.
6. However many property names a script has invented, the layout data that a collection leaves,
   and the memory that it holds, depend only on what is still in use.
7. A site gives the same answers as a lookup by name, whichever heaps it has been used with.
8. Reporting sizes never changes which objects or shapes a collection keeps.
9. Whatever has been removed from an object, it has exactly its remaining properties and values, in
   order, and the same shape as any object with those names in that order.
10. However many names pass through one object, a host that follows `should_collect` or
    `should_collect_layout` holds memory in proportion to what its collections have to keep. That's
    so whatever its values share, if it reports and shares memory as README.md says.
11. Averaged over a run, with the collections that `should_collect` or `should_collect_layout` asks for,
    `get`, `set`, `remove` and the calls through a site take a time that doesn't grow with the object's
    width or the number of handles.
12. An inherited read gives the current value from the nearest object that has the name, whatever has
    changed and wherever its site has been used.
13. No chain of prototypes ever loops. A change that would make one fails, and changes nothing.
14. Repeating an inherited read through a site, on any objects with one prototype, takes a time that
    doesn't grow with the chain's length, whether or not it finds the name. It may walk the chain again
    only after a collection, or after an object that has served as a prototype gains or loses a name or
    changes its own prototype.
15. Making an object takes no longer on a long chain, and changing one's properties takes no longer when
    many inherit from it. Listing a chain's names takes time in proportion to its objects and properties.
16. What the heap remembers to speed up reads keeps nothing alive, and counts as layout data and toward
    the next collection. Straight after one, the layout counts are what they'd be with no prototypes.
17. A layout collection takes no roots, and never calls the host's tracing. It treats every object that
    hasn't been collected as live, so it drops none, and it changes no handle's properties.
18. Straight after a layout collection, the counts and the bytes of layout data are what a full one would
    leave with every object as a root. The memory that it frees is really given back.
19. A layout collection's time is in proportion to the objects and the layout data in the heap. It may
    also take a step for each handle, and for each property of a wide object that has lost one since
    the last collection.
20. The rules about time hold in a program that's built as JavaScript too.
21. A handle that has an owner holds its shape until it's released or a full collection drops that owner,
    and no longer. No collection releases any other handle, or changes any handle's properties.
22. The memory that a collection needs for following references depends on the objects in the heap,
    however often they, or collected ones, are referred to. It's at most a few words for each entry
    in the table of objects.

## Other rules
- The empty shape always survives, since every new object starts with it. So an empty heap still has
  one shape, and one list with no entries.
- A surviving ancestor shares a surviving child's list, and its own is dropped. Otherwise one object
  of n properties could be left with n lists.
- A property can be removed.
- A handle holds a shape, and not an object. If it's dropped without `release`, it goes on holding
  the shape for as long as its owner lives, or for as long as the heap lasts if it has no owner.
- A handle's owner is given when the handle is made, and never changes.
- The package asks for no `Random`, so heaps with one seed can't tell each other's objects or handles
  apart.
- A name is any text, even an empty one. Names that look like numbers get no special order.
- Replacing a value keeps the property's place. One that's removed and set again goes last.
- A reference to a collected object, in a root or a value, keeps nothing alive and isn't an error
  until it's used. One from a heap with another seed is treated the same way.
- A site keeps no shape or name alive.
- Giving an object the prototype that it already has isn't a change, so no read walks a chain again.
- An inherited read through a site stores its name, even if no object has it. `stats` counts that name
  until the next collection.
- Only growth makes a full collection due. So after a script drops most of what it had, the heap keeps
  that memory until it has about doubled since the last full one, or the host collects sooner.
- A layout collection doesn't start that wait again, or forget any reported size. What it frees just
  stops counting, so it can turn `should_collect` from true to false.
- A full collection leaves an object of more than 32 properties room for a quarter more values.
- Layout data shrinks at each collection, and the room for values at each full one. The table of objects
  needn't: it keeps 28 to 56 bytes for each of the most objects that there have been at once, and reuses
  them. A heap that has used prototypes keeps up to about 16 more for each, which aren't layout data.
