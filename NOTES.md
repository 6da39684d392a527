# Notes

## Open questions about the spec
- **Does the empty shape survive when nothing has it?** Here it does, since every new object starts
  with it. So an empty heap still has one shape, and one list with no entries.

## Rules that must always hold
1. A collection never changes a live object: it keeps its properties, their values and their order.
2. An object stays exactly as long as the host can reach it, and a reference to one that was
   collected never leads to another.
3. Objects that gained the same properties in the same order have the same shape, before and after
   a collection, and none sees a property that only a longer shape on its list has.
4. A shape survives a collection if a live object, a host handle or a surviving descendant needs it,
   and otherwise it's dropped.
5. After a collection, each list is just as long as the longest surviving shape that uses it, and
   that shape can extend it again without a copy.
6. However many property names a script has invented, the layout data that a collection leaves
   depends only on what is still in use.
