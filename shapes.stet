// A heap of dynamic objects for a scripting engine. Objects that gained the same properties in the
// same order share a shape, which says where each value sits. A collection drops the objects that
// can't be reached, and then the shapes, list entries and names that nothing needs any more.
//
// Every call that takes an Object, apart from `is_live`, panics if that object has been collected.

pub module

import ./layout/tree { Tree, empty_shape }
import ./objects { Objects }

pub type Object = objects.Object
pub type Tracer = objects.Tracer
pub trait Traced = objects.Traced

// V is the host's own type of value.
pub unique type ObjectHeap<V: Traced> { objects: Objects<V>, tree: Tree }

// What a heap holds now, including any garbage since the last collection.
pub data Stats {
  objects: Size,
  // The empty shape is one of these.
  shapes: Size,
  lists: Size,
  // The lengths of all the lists, added up.
  list_entries: Size,
  names: Size,
  // The memory in shapes, lists, names and their hash tables. Between collections, those tables
  // also have spare capacity, which isn't counted.
  layout_bytes: Int,
}

// The seed keys the heap's hash tables, and changes no result. Use a random one, so that a script
// can't slow the heap down by choosing names that collide.
pub fn ObjectHeap.new(seed: u64) -> ObjectHeap<V> {
  ObjectHeap { objects: Objects<V>.new(), tree: Tree.new(seed) }
}

// Makes an object with no properties.
pub fn ObjectHeap.new_object(edit self) -> Object { @objects.add(empty_shape, []) }

// Returns false once the object has been collected.
pub fn ObjectHeap.is_live(self, object: Object) -> Bool { @objects.is_live(object) }

pub fn ObjectHeap.get(self, object: Object, name: Str) -> read V? {
  shape = @objects.shape(object)
  slot = try @tree.slot_of(shape, try @tree.names.find(name))
  @objects.value(object, slot)
}

// Replaces a property's value, or adds the property after the object's others.
pub fn ObjectHeap.set(edit self, object: Object, name: Str, take value: V) {
  shape = @objects.shape(object)
  id = @tree.intern(name)
  if @tree.slot_of(shape, id) is some(slot) {
    @objects.value(object, slot) = value
  } else {
    @objects.append(object, @tree.with_name(shape, id), value)
  }
}

// Removes a property and returns its value. The others keep their order, and the object gets the
// shape that they lead to, so this takes a step for each property after the one that's removed.
pub fn ObjectHeap.remove(edit self, object: Object, name: Str) -> V? {
  shape = @objects.shape(object)
  slot = try @tree.slot_of(shape, try @tree.names.find(name))
  @objects.remove(object, @tree.without_slot(shape, slot), slot)
}

// Returns an object's property names, in the order that it gained them.
pub fn ObjectHeap.names(self, object: Object) -> List<Text> {
  @tree.names_of(@objects.shape(object))
}

pub fn ObjectHeap.same_shape(self, a: Object, b: Object) -> Bool {
  @objects.shape(a) == @objects.shape(b)
}

// Drops each object that the roots don't lead to, and all the layout data that's then unused. The
// roots are the values that the host still holds, such as its stack and its globals. Nothing is
// ever collected outside this call.
pub fn ObjectHeap.collect(edit self, roots: [V]) {
  @objects.collect(roots)

  var needed = List.filled(@tree.count(), false)
  @objects.mark_shapes(edit needed)
  new_ids = @tree.collect(needed)
  @objects.renumber_shapes(new_ids)
}

pub fn ObjectHeap.stats(self) -> Stats {
  Stats {
    objects: @objects.count(),
    shapes: @tree.count(),
    lists: @tree.lists.count(),
    list_entries: @tree.lists.entries,
    names: @tree.names.count(),
    layout_bytes: @tree.bytes(),
  }
}
