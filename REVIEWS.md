# Reviews
Bugs 1 and 2, and gaps 10 to 12, have been dealt with since these reviews. The other gaps remain.

## 2027-01-09, of 27fd3ab (layout collections)
One bug was found, and it's about time. No wrong answer, lost data or unexpected panic was seen.

### What was tried
All of it was from built programs in another project, which imported the package.
- 2,000 random scripts of 1,500 steps, against a model written for this review. They used objects of up to
  150 properties, prototypes, handles, both collections, references to collected objects, and sites shared
  by all the heaps. Names included "", NULs, "0" and "00", and two spellings of é. After a collection, the
  counts were the model's, and the bytes were those of a heap built afresh.
- A name of 200 MB, the largest seed and size reports, and values kept or copied across a change.
- The ticket's 1.1 GB, which goes down to 1,720 bytes. Sliding windows of 20, 32, 33 and 100,000 names.
  Many small collections after five million objects had died.
- The same work timed with no collections, with `should_collect`, and with the README's limit.

### Bug 1: the README's way to call `collect_layout` takes minutes on wide objects that share a shape
**Input.** Twenty objects have the same 100,000 names, like columns keyed by the same ids. Each in turn
gains a temporary name and loses it. The host is the one in README.md's "Collecting without roots":

```
var limit = 1_000_000
tables = List.filled_by(20, _ => heap.new_object())
for object in tables {
  for k in 0..100_000 { heap.set(object, "id{k}", :number(k)) }
}

for n in 0..50_000 {
  heap.set(tables[n % 20], "tmp{n}", :number(n))
  _ = heap.remove(tables[n % 20], "tmp{n}")
  if heap.stats().layout_bytes > limit {
    heap.collect_layout()
    left = heap.stats()
    limit = 1_000_000 + 2 * left.layout_bytes + 16 * left.objects
  }
}
```

**The right answer.** It should end in about a second. The second loop takes 0.08 s with no collections,
and 0.11 s with `should_collect` and `collect`. README.md offers this limit as the way to avoid collecting
at every step, and callers will copy it.

**What it did.** It took 190 s. A version that also tests the limit after each `set` gave the other figures
here. That took 213 s and made 8,334 layout collections, one for every six names. With six objects in place
of twenty, it takes 0.12 s. With 200 objects of 5,000 names, 100,000 temporary names take 7 s, against
0.11 s with `should_collect`.

Rule 11 in NOTES.md ruled this out when it said "with its collections". It was narrowed for this ticket,
to those that `should_collect` asks for, so as written today it doesn't.

A milder case with the same limit: a million names through an object that keeps the last 20 take 0.7 s,
but 7.5 s if the host also has a million handles.

### Known gaps, for the owner to decide
README.md or NOTES.md allows each of these, or doesn't rule it out. Each was tried, and could hurt a user.
1. **A layout collection's time can follow the number of values,** where the ticket names only objects
   and layout data. This is NOTES.md's open question. On 2,000 objects that share 5,000 names, it takes
   0.6 ms, but 71 ms once each has lost its last name. There's under 1 MB of layout data either way.
2. **A collection can take far more memory than it frees.** If those objects each lose a different name,
   a layout collection takes layout data from 0.9 MB to 280 MB, as the ticket's counts require. The process
   goes from 244 MB to a peak of 930 MB, and `stats` gives no warning. `collect([])` peaks at 720 MB on
   that heap, though it keeps nothing.
3. **Some freed memory stays with the process.** "Really given back" is tested by the runtime's count.
   Freeing the ticket's 1.1 GB left 66 MB resident, and freeing 23 MB left all 25 MB.
4. **A write through `get_inherited_cached` changes the prototype.** It compiles with no warning, and a
   write through one heir was then seen by another.
5. **`has_shape` stays slow on a wide object that has lost a property,** and asking never makes a
   collection due. 10,000 calls on an object of 100,000 properties took 2.3 s.
6. **Changing any object that has served as a prototype slows every inherited read.** 100,000 reads on a
   chain of 10,000 take 3 ms. They take 7 s if, between reads, a name comes and goes on an object outside
   that chain, whose only heir has been collected.
7. **What inherited reads remember can force the collection that forgets it.** A million reads on a chain
   of 1,000 take 42 ms if they cycle through 10,000 missing names, and 3 s through 20,000.
8. **Heaps with one seed take each other's objects.** Reading one heap's object in another gave a value of
   the second heap's, with no panic.
9. **A dropped handle holds its shape for good,** and the compiler doesn't object. 100,000 of them left
   10 MB of layout data in a heap with no objects.

## 2027-01-09, of 32a9f6b (a second look at the same code)
One more bug was found. It's about time, and shows only in a program that's built as JavaScript. No wrong
answer, lost data or unexpected panic was seen. The code hasn't changed, so bug 1 and gaps 1 to 9 are still
open, and the numbers here go on from theirs. What README.md calls proved wasn't checked again.

### What was tried
The package's own tests pass with `--js` (92) and `--wasm` (86), which leave out those of time and memory.
The benchmark is within about 20% of README.md's times. The rest was from projects that imported the package.
- The same program built natively, as Wasm and as JavaScript.
- Other types of value: ones that hold an optional, a float, a handle or another heap, and ones with a
  cleanup. Each cleanup ran once, when its value was replaced, removed or collected, or the heap was dropped.
- Arguments borrowed from the heap itself: a list of roots, and a value that's read and set in one call.
- 200 random mixes of changes and inherited reads with `should_collect`, each on five heaps, from 20,000
  objects of 32 properties to two of 300,000. Natively, none took over 0.7 µs a step, so rule 11 held.
- 4.6 GB of names in one heap, through both collections.
- Over two billion objects, each collected before the next was made, which is enough to use up an entry's
  generations. The first object never became live again.

### Bug 2: built as JavaScript, adding names and reading them takes quadratic time
**Input.** One object gains 300,000 names, and each is read after it's set. Run this with
`stet run --js --release`, where a `Value` is a number or an object, as in demo/main.stet:

```
var heap = ObjectHeap<Value>.new(seed: 77)
index = heap.new_object()
for n in 0..300_000 {
  heap.set(index, "key{n}", :number(n))
  if heap.get(index, "key{n}") is none { panic("lost") }
  if heap.should_collect() { heap.collect([:object(index)]) }
}
```

**The right answer.** It should end in a few seconds, since without the `get` it takes 2.3 s as JavaScript.
Rule 11 in NOTES.md, and README.md, say that the time for `get` and `set` doesn't grow with the object's
width. Neither limits that to native programs, and a page or a JavaScript library can import the package.

**What it did.** It took 129 s. 20,000 names take 0.3 s, and 80,000 take 9 s. The whole 300,000 take 0.11 s
natively, and 0.14 s as Wasm. It needs no `get`: giving each name a new object with one property, "id", as
an index of records would, took 158 s, against 0.13 s natively.

### More known gaps, for the owner to decide
README.md or NOTES.md allows each of these, or doesn't rule it out. Each was tried natively.

10. **A handle that's kept in a value is lost when its object is collected.** That's where an engine would
    keep one, as in a function that has an object literal. `collect` drops the value, and doesn't give the
    host the handle to release. A million such functions, each with its own name, left 98 MB of layout data
    after `collect([])`. This is gap 9, but the host never drops a handle itself.
11. **A shared value that's reported as in README.md's example puts off collections.** One 1 MB `Frozen`
    text was in 10,000 properties, and `trace` gave its size to `report_owned`. Ten million dead objects
    then never made `should_collect` true, and the process reached 1.8 GB. With the text in one property it
    ended at 4 MB. README.md doesn't say what to report for shared memory.
12. **A collection takes memory for each reference, even to one object again.** One `Frozen` list of 10,000
    objects was in 10,000 properties. `collect` took the process from 3 MB to a peak of 805 MB.
13. **Finding an object's oldest name takes a step for each property,** since only `names` gives it.
    README.md offers an object as a cache or a queue, but that's only quick if the script knows which name to
    remove. Evicting `names(cache)[0]` 10,000 times from a cache of 100,000 took 12 s.
14. **`hold_shape` after a removal takes memory by the object's width,** where README.md warns only of its
    time, and doesn't say to ask `should_collect` after it. An object of 100,000 properties lost its first
    100, and its shape was held and released after each. That made 524 MB of layout data.
15. **Building a chain with `set_prototype` takes quadratic time if each link already has an heir.** A chain
    of 100,000 took 8 s, against 2 ms with no heirs.
