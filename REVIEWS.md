# Reviews

## 2027-01-09, of 27fd3ab (layout collections)
One bug was found, and it's about time. No wrong answer, lost data or unexpected panic was seen.

### What was tried
All of it was from built programs in another project, which imported the package.
- 2,000 random scripts of 1,500 steps, against a model written for this review. They used objects of up to
  150 properties, prototypes, handles, both collections, references to collected objects, and sites shared
  by all the heaps. Names included "", NULs, "0" and "00", and two spellings of é. After a collection, the
  counts were the model's, and the bytes were those of a heap built afresh.
- A name of 200 MB, the largest seed and size reports, and values kept or copied across a change.
- The ticket's 1.1 GB, which goes down to 1,720 bytes. Sliding windows of 20, 32, 33 and 100,000 names.
  Many small collections after five million objects had died.
- The same work timed with no collections, with `should_collect`, and with the README's limit.

### Bug 1: the README's way to call `collect_layout` takes minutes on wide objects that share a shape
**Input.** Twenty objects have the same 100,000 names, like columns keyed by the same ids. Each in turn
gains a temporary name and loses it. The host is the one in README.md's "Collecting without roots":

```
var limit = 1_000_000
tables = List.filled_by(20, _ => heap.new_object())
for object in tables {
  for k in 0..100_000 { heap.set(object, "id{k}", :number(k)) }
}

for n in 0..50_000 {
  heap.set(tables[n % 20], "tmp{n}", :number(n))
  _ = heap.remove(tables[n % 20], "tmp{n}")
  if heap.stats().layout_bytes > limit {
    heap.collect_layout()
    left = heap.stats()
    limit = 1_000_000 + 2 * left.layout_bytes + 16 * left.objects
  }
}
```

**The right answer.** It should end in about a second. The second loop takes 0.08 s with no collections,
and 0.11 s with `should_collect` and `collect`. README.md offers this limit as the way to avoid collecting
at every step, and callers will copy it.

**What it did.** It took 190 s. A version that also tests the limit after each `set` gave the other figures
here. That took 213 s and made 8,334 layout collections, one for every six names. With six objects in place
of twenty, it takes 0.12 s. With 200 objects of 5,000 names, 100,000 temporary names take 7 s, against
0.11 s with `should_collect`.

Rule 11 in NOTES.md ruled this out when it said "with its collections". It was narrowed for this ticket,
to those that `should_collect` asks for, so as written today it doesn't.

A milder case with the same limit: a million names through an object that keeps the last 20 take 0.7 s,
but 7.5 s if the host also has a million handles.

### Known gaps, for the owner to decide
README.md or NOTES.md allows each of these, or doesn't rule it out. Each was tried, and could hurt a user.
1. **A layout collection's time can follow the number of values,** where the ticket names only objects
   and layout data. This is NOTES.md's open question. On 2,000 objects that share 5,000 names, it takes
   0.6 ms, but 71 ms once each has lost its last name. There's under 1 MB of layout data either way.
2. **A collection can take far more memory than it frees.** If those objects each lose a different name,
   a layout collection takes layout data from 0.9 MB to 280 MB, as the ticket's counts require. The process
   goes from 244 MB to a peak of 930 MB, and `stats` gives no warning. `collect([])` peaks at 720 MB on
   that heap, though it keeps nothing.
3. **Some freed memory stays with the process.** "Really given back" is tested by the runtime's count.
   Freeing the ticket's 1.1 GB left 66 MB resident, and freeing 23 MB left all 25 MB.
4. **A write through `get_inherited_cached` changes the prototype.** It compiles with no warning, and a
   write through one heir was then seen by another.
5. **`has_shape` stays slow on a wide object that has lost a property,** and asking never makes a
   collection due. 10,000 calls on an object of 100,000 properties took 2.3 s.
6. **Changing any object that has served as a prototype slows every inherited read.** 100,000 reads on a
   chain of 10,000 take 3 ms. They take 7 s if, between reads, a name comes and goes on an object outside
   that chain, whose only heir has been collected.
7. **What inherited reads remember can force the collection that forgets it.** A million reads on a chain
   of 1,000 take 42 ms if they cycle through 10,000 missing names, and 3 s through 20,000.
8. **Heaps with one seed take each other's objects.** Reading one heap's object in another gave a value of
   the second heap's, with no panic.
9. **A dropped handle holds its shape for good,** and the compiler doesn't object. 100,000 of them left
   10 MB of layout data in a heap with no objects.
