// A heap of dynamic objects for a scripting engine. Objects that gained the same properties in the
// same order share a shape, which says where each value sits. A collection drops the objects that
// can't be reached, and then the shapes, list entries and names that nothing needs any more. A
// layout collection is just that second part, so it needs no roots.
//
// A wide object that loses a property has a draft in place of a new shape, as drafts.stet explains.
// It answers every call as if it had that shape, and gets it by the next collection.
//
// An object may have a prototype, which it keeps alive. That isn't a property, or part of its
// shape.
//
// Every call that takes an Object, apart from `is_live`, panics if that object has been collected.
// An object or a handle from a heap with another seed causes a panic too.

pub module

part pacing, rules/heap, rules/inheritance

import splitmix
import ./drafts { Drafts }
import ./handles { Handles }
import ./holders { Holders, Lookup }
import ./layout/names { NameId }
import ./prototypes
import ./site
import ./tree { ShapeId, Tree, empty_shape }
import ./objects { Objects, Visited, is_traced_plainly, max_narrow_slots }

pub type Object = objects.Object
pub type PrototypeLoop = prototypes.PrototypeLoop
pub type ShapeHandle = handles.ShapeHandle
pub type Site = site.Site
pub type Tracer = objects.Tracer
pub trait Traced = objects.Traced

// V is the host's own type of value.
pub unique type ObjectHeap<V: Traced> {
  objects: Objects<V>,
  tree: Tree,
  drafts: Drafts,
  holders: Holders = Holders.new(),
  handles: Handles,
  // A full collection is due when `bytes` reaches this, as pacing.stet explains.
  collect_at_bytes: i128 = min_growth_bytes,
  // The layout data that the last collection left, of either kind.
  kept_layout_bytes: Int = 0,
}
  claim @tree.is_valid() and @objects.is_valid()
  // Each live object's shape is in the tree, and the object has one value for each property.
  claim every object: Object {
    if @objects.is_live(object) {
      is_laid_out(object, @objects, @tree, @drafts)
    } else {
      @drafts.get(object) is none
    }
  }
  // So is each held shape.
  claim every _, shape in @handles.shapes { Int(shape) < @tree.count() }
  // A reference to a collected object never leads to another, as proved.stet spells out. The
  // exception lends a value, and makes its changes through a method that this covers.
  claim every method except [get_inherited_cached] { @objects.generations_only_grew(old @objects) }
  // No change makes a remembered answer stale. `find_inherited_cached` covers the exceptions.
  claim every pub method except [get_inherited_cached, holder_cached] {
    if (old self).remembers_rightly() { @remembers_rightly() }
  }

// What a heap holds now, including any garbage since the last collection.
pub data Stats {
  objects: Size,
  // The empty shape is one of these.
  shapes: Size,
  lists: Size,
  // The lengths of all the lists, added up.
  list_entries: Size,
  names: Size,
  // The memory in shapes, lists, names, drafts, what inherited reads have found, and their hash
  // tables. Between collections, those tables also have spare capacity, which isn't counted.
  layout_bytes: Int,
}

// The seed keys the heap's hashes. Use a new random one for each heap, so that a script can't
// choose names that collide, which would slow the heap down. It also sets where the heap starts
// numbering its objects and handles, which is how it tells them from another heap's. That misses
// about one object in a billion, and doesn't work between heaps that have the same seed.
pub fn ObjectHeap.new(seed: u64) -> ObjectHeap<V> {
  claim result.remembers_rightly()

  origin = splitmix.mix(seed)
  ObjectHeap {
    objects: Objects<V>.new(origin),
    tree: Tree.new(seed),
    drafts: Drafts.new(seed),
    handles: Handles.new(origin),
  }
}

// Makes an object with no properties.
pub fn ObjectHeap.new_object(edit self, prototype: Object? = none) -> Object {
  claim @is_live(result) and not (old self).is_live(result) and @width(result) == 0
  claim @prototype_of(result) == prototype and @changes_only(result, old self)

  @add_object(empty_shape, [], prototype)
}

inline fn ObjectHeap.add_object(
  edit self,
  shape: ShapeId,
  take values: List<V>,
  prototype: Object?,
) -> Object {
  proved require Int(shape) < @tree.count() and values.size == @tree.width(Int(shape))

  object = @objects.add(shape, values)
  if prototype is not none {
    @objects.set_prototype(object, prototype) catch _ { panic("a new object is in no chain") }
  }

  object
}

// Returns false once the object has been collected.
pub fn ObjectHeap.is_live(self, object: Object) -> Bool { @objects.is_live(object) }

pub fn ObjectHeap.prototype(self, object: Object) -> Object? {
  claim result == @prototype_of(object) and if result is some(above) { @is_live(above) }

  @objects.prototype(object)
}

// Changes an object's prototype, or clears it if given none. It fails, and changes nothing, if that
// would make a loop. Finding that out may take a step for each object in the new prototype's chain.
pub fn ObjectHeap.set_prototype(edit self, object: Object, prototype: Object?) fails PrototypeLoop {
  claim fails == (prototype is some(above) and (old self).objects.has_in_chain(above, object))
  claim if fails { identical(self, old self) } else { @prototype_of(object) == prototype }
  claim @changes_only(object, old self) and @keeps_properties(object, old self)

  if @objects.prototype(object) == prototype { return }

  @objects.set_prototype(object, prototype)
  @note_chain_change(object)
}

// This has to be called whenever an object gains or loses a name, or gets another prototype. Only a
// prototype's changes can matter, since that's where each remembered lookup starts.
inline fn ObjectHeap.note_chain_change(edit self, object: Object) {
  if not @holders.is_empty() and @objects.has_served(object) { @holders.forget() }
}

// Says whether `lower` inherits from `upper`, at any distance. No object is above itself.
pub fn ObjectHeap.is_above(self, upper: Object, lower: Object) -> Bool {
  claim result == (@prototype_of(lower) is some(next) and @objects.has_in_chain(next, upper))

  // No chain loops.
  claim if result { upper != lower }

  @objects.is_above(upper, lower)
}

pub fn ObjectHeap.get(self, object: Object, name: Str) -> read V? {
  // It never gives another property's value. That it finds each property is only tested.
  claim if result is some(found) { @has_value(object, name, found) }

  shape = @objects.shape(object)
  id = try @tree.names.find(name)
  @objects.value(object, try @current_slot(object, id, @tree.slot_of(shape, id)))
}

// Replaces a property's value, or adds the property after the object's others.
pub fn ObjectHeap.set(edit self, object: Object, name: Str, take value: V) {
  claim @changes_only(object, old self)
  claim any at in 0..@width(object) { @has_set(object, at, name, value, old self) }

  shape = @objects.shape(object)
  id = @tree.intern(name)
  prove @forgets_in_time(old self)
  @store(object, id, @current_slot(object, id, @tree.slot_of(shape, id)), value)
}

// The same as `get` for the site's name, and quicker if the site has found that name before.
pub fn ObjectHeap.get_cached(self, object: Object, edit at: Site) -> read V? {
  from self
  claim if result is some(found) { @has_value(object, at.name, found) }
  claim at.name == old at.name

  shape = @objects.shape(object)
  id = try at.find_name(@tree)
  @objects.value(object, try @current_slot(object, id, at.find_slot(@tree, shape, id)))
}

// The same as `set` for the site's name, and quicker if the site has found that name before.
pub fn ObjectHeap.set_cached(edit self, object: Object, edit at: Site, take value: V) {
  claim @changes_only(object, old self)
  claim any place in 0..@width(object) { @has_set(object, place, at.name, value, old self) }
  claim at.name == old at.name

  shape = @objects.shape(object)
  id = at.intern_name(edit @tree)
  prove @forgets_in_time(old self)
  prove if (old self).remembers_rightly() { @remembers_rightly() }
  @store(object, id, @current_slot(object, id, at.find_slot(@tree, shape, id)), value)
}

// Returns a property's value from the nearest object in this one's chain that has the name.
pub fn ObjectHeap.get_inherited(self, object: Object, name: Str) -> read V? {
  claim if @finds_own_names() {
    if result is some(found) {
      @inherits(object, name, found)
    } else {
      @nearest(object, name) is none
    }
  }

  (holder, slot) = try @find_inherited(object, name)
  @objects.value(holder, slot)
}

// Returns the object whose value `get_inherited` gives, which may be this one.
pub fn ObjectHeap.holder(self, object: Object, name: Str) -> Object? {
  claim if @finds_own_names() { result == @nearest(object, name) }

  (try @find_inherited(object, name)).0
}

// The same as `get_inherited` for the site's name. The heap remembers what it finds above the
// object, so this is quick to repeat on any object with that prototype, however long the chain is.
//
// A call that edits the heap can only lend a value as a place, so the result is `edit` to save a
// copy. It's the holder's own value: writing there would change it for all that inherit it. A
// function like this can't have claims, so proved.stet has them.
pub fn ObjectHeap.get_inherited_cached(edit self, object: Object, edit at: Site) -> edit V? {
  (holder, slot) = try @find_inherited_cached(object, edit at)
  @objects.value(holder, slot)
}

// The same as `holder` for the site's name, and as quick as `get_inherited_cached`.
pub fn ObjectHeap.holder_cached(edit self, object: Object, edit at: Site) -> Object? {
  claim @keeps_objects(old self) and @keeps_handles(old self) and at.name == old at.name
  claim if (old self).remembers_rightly() and @finds_own_names() {
    @remembers_rightly() and result == @nearest(object, at.name)
  }

  (try @find_inherited_cached(object, edit at)).0
}

fn ObjectHeap.find_inherited_cached(edit self, object: Object, edit at: Site) -> (Object, u32)? {
  claim @keeps_objects(old self) and @keeps_handles(old self) and at.name == old at.name
  claim if result is some((holder, slot)) { @has_property_in(holder, slot, at.name) }
  claim if (old self).remembers_rightly() and @finds_own_names() {
    @remembers_rightly() and result?.0 == @nearest(object, at.name)
  }

  shape = @objects.shape(object)
  prove @is_live(object)

  // A name that no object has needs an id too, so that its absence can be remembered.
  id = at.intern_name(edit @tree)
  prove @forgets_in_time(old self)
  prove if (old self).remembers_rightly() { @remembers_rightly() }
  proof property_is_found(self, object, id)
  if @current_slot(object, id, at.find_slot(@tree, shape, id)) is some(slot) {
    return (object, slot)
  }

  prove if @finds_own_names() { not @has_property(object, at.name) }
  lookup = Lookup { prototype: try @objects.prototype(object), name: id }
  found = @holder_above(lookup)
  prove if @finds_own_names() {
    @nearest(object, at.name) == @nearest(lookup.prototype, at.name)
  }

  holder = try found
  slot = @current_slot(holder, id, at.find_slot(@tree, @objects.shape(holder), id))
    else panic("a remembered holder has its name")
  (holder, slot)
}

// Walks the prototype's chain, unless the answer is remembered.
fn ObjectHeap.holder_above(edit self, lookup: Lookup) -> Object? {
  spec name = (old @tree).names.spelled(Int(lookup.name))
  proved require @is_live(lookup.prototype) and @objects.has_served(lookup.prototype)
  proved require Int(lookup.name) < @tree.names.count()
  claim identical(self, ObjectHeap { ..old self, holders: @holders })
  claim if @finds_own_names() { (old self).finds_own_names() }
  claim if (old self).remembers_rightly() and @finds_own_names() {
    @remembers_rightly() and result == @nearest(lookup.prototype, name)
  }

  if @holders.get(lookup) is some(remembered) { return remembered }

  holder = @walk_chain(lookup.prototype, lookup.name)?.0
  @holders.remember(lookup, holder)
  proof memory_changes_no_answer(self, old self)
  holder
}

fn ObjectHeap.find_inherited(self, object: Object, name: Str) -> (Object, u32)? {
  claim if result is some((holder, slot)) { @has_property_in(holder, slot, name) }
  claim if @finds_own_names() { result?.0 == @nearest(object, name) }

  @objects.require_live(object)
  proof name_is_found(self, object, name)
  @walk_chain(object, try @tree.names.find(name))
}

// Returns the nearest object in a chain that has a name, and the slot that it has it in.
fn ObjectHeap.walk_chain(self, start: Object, name: NameId) -> (Object, u32)? {
  spec spelling = @tree.names.spelled(Int(name))
  proved require @is_live(start) and Int(name) < @tree.names.count()
  claim if result is some((holder, slot)) { @has_property_in(holder, slot, spelling) }
  claim if @finds_own_names() { result?.0 == @nearest(start, spelling) }

  var object = start
  loop {
    invariant @is_live(object)
    invariant if @finds_own_names() { @nearest(object, spelling) == @nearest(start, spelling) }

    proof property_is_found(self, object, name)
    if @own_slot(object, name) is some(slot) { return (object, slot) }
    object = try @objects.prototype(object)
  }
}

fn ObjectHeap.own_slot(self, object: Object, name: NameId) -> u32? {
  claim if result is some(slot) { @is_slot_for(object, slot, name) }

  shape = @objects.shape(object)
  @current_slot(object, name, @tree.slot_of(shape, name))
}

// Returns the slot that has an object's property, given the slot that its shape has for that name.
inline fn ObjectHeap.current_slot(self, object: Object, name: NameId, in_shape: u32?) -> u32? {
  proved require @is_live(object)
  proved require if in_shape is some(slot) {
    shape = @objects.shape_of(object)
    slot < @tree.width(shape) and @tree.name_id(shape, slot) == Int(name)
  }

  claim if result is some(slot) { @is_slot_for(object, slot, name) }

  if in_shape is some(slot) and @objects.is_filled(object, slot) { return slot }

  added = try (try @draft(object)).slot_of(name)
  if @objects.is_filled(object, added) { added } else { none }
}

// Replaces the value in a slot, or adds a property if there's no slot.
inline fn ObjectHeap.store(edit self, object: Object, name: NameId, found: u32?, take value: V) {
  proved require @is_live(object) and Int(name) < @tree.names.count()
  proved require if found is some(slot) { @is_slot_for(object, slot, name) }
  spec at = if found is some(slot) {
    (old self).position(object, slot)
  } else {
    (old self).width(object)
  }

  claim @changes_only(object, old self) and 0 <= at < @width(object)
  claim @has_set(object, at, (old @tree).names.spelled(Int(name)), value, old self)
  claim @forgets_in_time(old self)
  claim if (old self).remembers_rightly() { @remembers_rightly() }

  if found is some(slot) {
    @objects.value(object, slot) = value
    return
  }

  @note_chain_change(object)
  var shape = @objects.shape(object)
  if @draft(object) is none {
    shape = @tree.with_name(shape, name)
  } else {
    @drafts.add_name(object, name)
  }

  @objects.append(object, shape, value)
}

// Removes a property and returns its value. The others keep their order, and the object has the
// shape that they lead to.
pub fn ObjectHeap.remove(edit self, object: Object, name: Str) -> V? {
  claim @changes_only(object, old self)
  claim if result is some(value) {
    any at in 0..=@width(object) { @has_removed(object, at, name, value, old self) }
  } else {
    identical(self, old self)
  }

  shape = @objects.shape(object)
  id = try @tree.names.find(name)
  slot = try @current_slot(object, id, @tree.slot_of(shape, id))
  @note_chain_change(object)
  prove if (old self).remembers_rightly() { @remembers_rightly() }
  slots = @objects.slot_count(object)
  if slots <= max_narrow_slots {
    value = @objects.remove(object, @tree.without_slot(shape, slot), slot)
    prove @has_removed(object, slot, name, value, old self)
    prove @forgets_in_time(old self)
    return value
  }

  value = @leave_gap(object, slot)

  // Once most of the slots are gaps, there have been enough removals to pay for closing them.
  if 2 * @count_names(object) < slots { @settle(object) }
  prove @has_removed(object, (old self).position(object, slot), name, value, old self)
  value
}

// Takes a value out of a wide object, which gets a draft if it has none.
fn ObjectHeap.leave_gap(edit self, object: Object, slot: u32) -> V {
  spec at = (old self).position(object, slot)
  proved require @is_live(object) and @objects.slot_count_of(object) > max_narrow_slots
  proved require 0 <= @position(object, slot) < @width(object)
    and @slot_at(object, @position(object, slot)) == slot
  claim @changes_only(object, old self)
  claim @has_removed(object, at, (old self).property(object, at), result, old self)
  claim if (old self).remembers_rightly()
      and (@holders.is_empty() or not @objects.has_served(object)) {
    @remembers_rightly()
  }

  if @draft(object) is none { @drafts.start(object, @objects.slot_count(object)) }
  prove @drafts.get(object) is some(draft)
    and draft.slots[at] == slot
    and draft.position(slot) == at
  @drafts.add_gap(object, proof_only(Size(slot)))
  @objects.leave_gap(object, slot)
}

// Only a wide object can have a draft, which saves looking for any other's.
inline fn ObjectHeap.draft(self, object: Object) -> read drafts.Draft? {
  claim @is_live(object) and identical(result, @drafts.get(object))

  if @objects.slot_count(object) <= max_narrow_slots { none } else { @drafts.get(object) }
}

// If an object has a draft, this gives it the shape that its properties lead to, with no gaps.
fn ObjectHeap.settle(edit self, object: Object) {
  claim @is_live(object)
    and @drafts.get(object) is none
    and @drafts.keeps_others(old @drafts, object)
  claim @keeps_objects(old self) and @objects.keeps_links(old @objects)
  claim identical(@handles, old @handles)
  claim if (old self).remembers_rightly() { @remembers_rightly() }

  if @draft(object) is none { return }

  slots = @objects.filled_slots(object)
  proof objects.slots_are_unique(@objects, object, slots, @drafts.get(object)?.slots else [])
  shape = @tree.shape_with(@name_ids(object))
  @objects.close_gaps(object, shape, slots)
  @drafts.discard(object)
}

fn ObjectHeap.settle_all(edit self) {
  claim every object: Object { @drafts.get(object) is none }
  claim @keeps_objects(old self) and @objects.keeps_links(old @objects)
  claim identical(@handles, old @handles) and @shares_shapes_as(old self)

  drafted = @drafts.objects()
  for at, object in drafted {
    invariant every other: Object { @drafts.get(other) is none or drafted[at..].has(other) }

    @settle(object)
  }

  proof settled_shapes_are_shared(self, old self)
}

// Returns the ids of an object's names, in order.
fn ObjectHeap.name_ids(self, object: Object) -> List<NameId> {
  claim @is_live(object) and result.size == @width(object)
  claim every at, id in result {
    Int(id) == @name_id(object, at) and Int(id) < @tree.names.count()
  }

  in_shape = @tree.name_ids(@objects.shape(object))
  draft = @draft(object) else return in_shape
  in_slots = in_shape + draft.added
  slots = @objects.filled_slots(object)
  proof objects.slots_are_unique(@objects, object, slots, draft.slots)
  slots.map(slot => in_slots[slot])
}

// Returns how many properties an object has, which claims call its `width`.
fn ObjectHeap.count_names(self, object: Object) -> Size {
  claim result == @width(object)

  @draft(object)?.width else @objects.slot_count(object)
}

// Returns an object's property names, in the order that it gained them.
pub fn ObjectHeap.names(self, object: Object) -> List<Text> {
  claim result.size == @width(object) and every at, name in result { name == @property(object, at) }

  if @draft(object) is none { return @tree.names_of(@objects.shape(object)) }
  @name_ids(object).map(id => Text(@tree.names.spelling(id)))
}

// Returns an object's own names in order, then its prototype's, and so on up its chain. A name is
// listed only where it first appears.
pub fn ObjectHeap.inherited_names(self, object: Object) -> List<Text> {
  var names = List<Text>(), seen = Set<NameId>(), next = some(object)
  while next is some(holder) {
    for id in @name_ids(holder) {
      if seen.add(id) { names.push(@tree.names.spelling(id)) }
    }

    next = @objects.prototype(holder)
  }

  names
}

// This may compare each name, if either object is wide and has lost a property.
pub fn ObjectHeap.same_shape(self, a: Object, b: Object) -> Bool {
  claim result == @has_same_name_ids(a, self, b)

  if @draft(a) is none and @draft(b) is none {
    proof tree.shape_is_unique(@tree, @objects.shape_of(a), @objects.shape_of(b))
    return @objects.shape(a) == @objects.shape(b)
  }

  @count_names(a) == @count_names(b) and @name_ids(a) == @name_ids(b)
}

// Keeps the shape that an object has now, whatever happens to the object. This may take a step for
// each property, if the object is wide and has lost one.
//
// If there's an owner, the collection that drops the owner releases the handle, and using it after
// that causes a panic. A handle doesn't keep its owner alive.
pub fn ObjectHeap.hold_shape(edit self, object: Object, owner: Object? = none) -> ShapeHandle {
  claim @handles.shapes.get(result.number) is some(shape) and @has_name_ids_of(object, Int(shape))
  claim not (old @handles).has(result) and @changes_only_handle(result.number, old self)
  claim @handles.owners.get(result.number) == owner
    and if owner is some(keeper) { @is_live(keeper) }

  if owner is some(keeper) { @objects.require_live(keeper) }
  @settle(object)
  @handles.add(@objects.shape(object), owner)
}

pub fn ObjectHeap.release(edit self, take handle: ShapeHandle) {
  require @handles.has(handle)
  claim not @handles.has(handle) and @changes_only_handle(handle.number, old self)
  claim identical(self, ObjectHeap { ..old self, handles: @handles })

  @handles.release(handle)
}

// Like `same_shape`, this may compare each name.
pub fn ObjectHeap.has_shape(self, object: Object, handle: ShapeHandle) -> Bool {
  claim @handles.shapes.get(handle.number) is some(shape)
    and result == @has_name_ids_of(object, Int(shape))

  shape = @handles.shape(handle)
  if @draft(object) is none {
    proof tree.shape_is_unique(@tree, @objects.shape_of(object), Int(shape))
    return @objects.shape(object) == shape
  }

  @count_names(object) == @tree.count_names(shape) and @name_ids(object) == @tree.name_ids(shape)
}

// Returns a held shape's property names, in order.
pub fn ObjectHeap.shape_names(self, handle: ShapeHandle) -> List<Text> {
  claim @handles.shapes.get(handle.number) is some(shape)
    and result.size == @tree.width(Int(shape))
    and every slot, name in result { name == @tree.property(Int(shape), slot) }

  @tree.names_of(@handles.shape(handle))
}

// Makes an object of a held shape without looking up any name, as for an object literal. It panics
// unless there's one value for each of the shape's properties.
pub fn ObjectHeap.new_object_with(
  edit self,
  handle: ShapeHandle,
  take values: List<V>,
  prototype: Object? = none,
) -> Object {
  claim @is_live(result) and not (old self).is_live(result) and @changes_only(result, old self)
  claim @handles.shapes.get(handle.number) is some(shape) and @has_name_ids_of(result, Int(shape))
  claim every slot, value in values { identical(@value_at(result, slot), some(value)) }
  claim @prototype_of(result) == prototype

  shape = @handles.shape(handle)
  if values.size != @tree.count_names(shape) {
    panic("a new object needs one value for each property")
  }

  @add_object(shape, values, prototype)
}

// Drops each object that the roots don't lead to, through values and prototypes, and all the layout
// data that's then unused. The roots are the values that the host still holds, such as its stack
// and its globals. No object is ever collected outside this call, which also releases the handles
// that those objects own.
pub fn ObjectHeap.collect(edit self, roots: [V]) {
  // The objects that stay are just those that the roots lead to.
  claim if is_traced_plainly<V>() { @objects.keeps_just_reachable(roots, old @objects) }

  // Every live object keeps its prototype, its properties, their values and their order.
  claim every object: Object {
    if @is_live(object) { @is_unchanged(object, old self) }
  }

  // Objects that shared a shape still do, and no others.
  claim @shares_shapes_as(old self)

  // No draft is left, so every object has its real shape.
  claim every object: Object { @drafts.get(object) is none }

  // Nothing that inherited reads found is remembered.
  claim @holders.is_empty()

  // A handle is released just if its owner is collected. Every other keeps its owner, and still
  // holds a shape with the same properties.
  claim @keeps_handles_but_orphans(old self)

  // A shape survives only if a live object, a handle or a surviving descendant needs it.
  claim every shape in 1..@tree.count() {
    @objects.uses_shape(shape) or @handles.uses_shape(shape) or @tree.has_child(shape)
  }

  // Each list is trimmed to the longest part that a surviving shape uses, with no spare room.
  claim @tree.is_trimmed()

  // A name survives only if a surviving shape has it.
  claim @tree.uses_every_name()

  // This comes before tracing, so that the values are packed with no gaps. Settling an object that
  // turns out to be dead costs no more than making it did.
  @settle_all()
  visited = @objects.collect(roots)
  @handles.release_orphans(@objects)
  prove @shares_shapes_as(old self)
  @collect_layout()
  @collect_at_bytes = @bytes() + @next_wait(roots.size, visited)
}

// Drops the layout data that no object or handle needs. It takes no roots, never calls `trace` and
// drops no object, so a host may call it at any time. It leaves the layout data that `collect`
// would if every object were a root. It doesn't start the wait for `should_collect` again, since
// any dead objects are still there.
//
// Its time is in proportion to the objects, handles and layout data. A wide object that has lost a
// property since the last collection also takes a step for each of its properties.
pub fn ObjectHeap.collect_layout(edit self) {
  // No object is dropped or revived, and each keeps its prototype, its properties, their values and
  // their order.
  claim every object: Object {
    @is_live(object) == (old self).is_live(object)
      and if @is_live(object) { @is_unchanged(object, old self) }
  }

  claim @shares_shapes_as(old self) and @keeps_handles(old self)

  // It leaves only what's needed, just as `collect` does.
  claim @holders.is_empty() and every object: Object { @drafts.get(object) is none }
  claim every shape in 1..@tree.count() {
    @objects.uses_shape(shape) or @handles.uses_shape(shape) or @tree.has_child(shape)
  }

  claim @tree.is_trimmed() and @tree.uses_every_name()

  // The wait for a full collection stands, with any growth that's been reported.
  claim @collect_at_bytes == old @collect_at_bytes

  // Remembered answers and drafts are layout data too, and have ids that are about to change.
  @holders.forget()
  @settle_all()

  var needed = List.filled(@tree.count(), false)
  @objects.mark_shapes(edit needed)
  @handles.mark_shapes(edit needed)

  new_ids = @tree.collect(needed)
  @objects.renumber_shapes(new_ids)
  @handles.renumber_shapes(new_ids)
  @handles.shrink_to_fit()
  @kept_layout_bytes = @layout_bytes()
}

fn ObjectHeap.layout_bytes(self) -> Int { @tree.bytes() + @drafts.bytes + @holders.bytes() }

pub fn ObjectHeap.stats(self) -> Stats {
  Stats {
    objects: @objects.count(),
    shapes: @tree.count(),
    lists: @tree.lists.count(),
    list_entries: @tree.lists.entries,
    names: @tree.names.count(),
    layout_bytes: @layout_bytes(),
  }
}
