// The terms that the heap's claims are written in. None of this is compiled.
part of shapes

// An object was live before, and has the properties and values that it had then, in the same order.
spec fn ObjectHeap.is_unchanged(self, object: Object, before: ObjectHeap<V>) -> Bool {
  @objects.keeps_values(before.objects, object)
    and @tree.has_same(@objects.shape_of(object), before.tree, before.objects.shape_of(object))
}

// The same handles are held as before, and each one's shape has the same properties.
spec fn ObjectHeap.keeps_handles(self, before: ObjectHeap<V>) -> Bool {
  every number: Int {
    @held.has(number) == before.held.has(number)
      and if @held.has(number) {
        @tree.has_same(Int(@held[number]), before.tree, Int(before.held[number]))
      }
  }
}

spec fn holds_shape(held: Map<Int, ShapeId>, shape: Int) -> Bool {
  any _, id in held { Int(id) == shape }
}
