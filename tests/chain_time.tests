// Which calls may take longer on a long chain, or with many heirs. Like time.tests, these count the
// steps that the code runs.
import shapes { Object, ObjectHeap, Site }
import ./helpers { Value, object_of_width, steps_for }

const length = 20_000

// This is far too few to walk the chain.
const max_steps = 2000

// Only the top has x. It's wide and has a draft, so x's slot can still move.
type Chain { heap: ObjectHeap<Value>, top: Object, bottom: Object }

fn Chain.new() -> Chain {
  var heap = ObjectHeap<Value>.new(1)
  top = object_of_width(edit heap, 40)
  heap.set(top, "x", :number(1))
  _ = heap.remove(top, "k0")
  var bottom = top
  for _ in 1..length { bottom = heap.new_object(prototype: bottom) }
  Chain { heap, top, bottom }
}

// None of these is a reason to walk the chain again.
type Event =
  | nothing
  | replace_value
  | replace_through_site
  | remove_missing_name
  | hold_shape
  | same_prototype
  | refused_loop
  | other_gains_and_loses
  | other_changes_prototype
  | other_gets_heir
  | read_elsewhere

fn Chain.cause(edit self, event: Event, edit site: Site) {
  other = @heap.new_object(prototype: @bottom)
  match event {
    :nothing => {}
    :replace_value => @heap.set(@top, "x", :number(1))
    :replace_through_site => {
      var x = Site("x")
      @heap.set_cached(@top, edit x, :number(1))
    }
    :remove_missing_name => _ = @heap.remove(@bottom, site.name)
    :hold_shape => _handle = @heap.hold_shape(@top)
    :same_prototype => for object in [@top, @bottom] {
      @heap.set_prototype(object, @heap.prototype(object))
    }
    :refused_loop => expect @heap.set_prototype(@top, @bottom) fails _
    :other_gains_and_loses => {
      @heap.set(other, site.name, :number(2))
      _ = @heap.remove(other, site.name)
    }
    :other_changes_prototype => for above in [none, some(@top)] {
      @heap.set_prototype(other, above)
    }
    :other_gets_heir => {
      @heap.set(other, site.name, :number(2))
      _ = @heap.new_object(prototype: other)
    }
    :read_elsewhere => {
      var second = Chain.new()
      _ = second.heap.get_inherited_cached(second.bottom, edit site)
      _ = @heap.get_inherited_cached(@bottom, edit site)
    }
  }
}

// The chain has x, has lost k0, and has never had q.
test "repeating an inherited read doesn't walk the chain" {
  var chain = Chain.new(), site = Site(each("x", "k0", "q"))
  expected = if site.name == "x" { some(Value.number(1)) } else { none }
  first = chain.heap.new_object(prototype: chain.bottom)
  expect chain.heap.get_inherited_cached(first, edit site) == expected

  chain.cause(each(Event.all), edit site)
  second = chain.heap.new_object(prototype: chain.bottom)
  chain.heap.set(second, "own", :number(0))
  expect steps_for(() => {
    expect chain.heap.get_inherited_cached(second, edit site) == expected
    expect (chain.heap.holder_cached(first, edit site) is none) == (expected is none)
  }) <= max_steps
}

test "an object that takes a collected prototype's entry doesn't count as a prototype" {
  var chain = Chain.new(), x = Site("x")
  _ = chain.heap.new_object(prototype: chain.heap.new_object())
  chain.heap.collect([:object(chain.bottom)])
  _ = chain.heap.get_inherited_cached(chain.bottom, edit x)
  for _ in 0..2 { chain.heap.set(chain.heap.new_object(), "y", :number(0)) }
  expect steps_for(() => _ = chain.heap.get_inherited_cached(chain.bottom, edit x)) <= max_steps
}

test "making an object takes no longer on a long chain" {
  var chain = Chain.new()
  handle = chain.heap.hold_shape(chain.bottom)
  expect steps_for(() => {
    _ = chain.heap.new_object(prototype: chain.bottom)
    _ = chain.heap.new_object_with(handle, [], prototype: chain.bottom)
  }) <= max_steps
}

test "changing an object takes no longer when many inherit from it, and have been read" {
  var heap = ObjectHeap<Value>.new(1), x = Site("x")
  top = heap.new_object()
  for _ in 0..length {
    _ = heap.get_inherited_cached(
      heap.new_object(prototype: heap.new_object(prototype: top)),
      edit x,
    )
  }

  expect steps_for(() => {
    for n in 0..2 { heap.set(top, "x", :number(n)) }
    _ = heap.remove(top, "x")
  }) <= max_steps
}

test "a listing takes time in proportion to the chain's objects and properties" {
  var heap = ObjectHeap<Value>.new(1), bottom = heap.new_object()
  for n in 0..length {
    bottom = heap.new_object(prototype: bottom)
    for name in ["shared", "own{n}"] { heap.set(bottom, name, :number(n)) }
  }

  expect steps_for(() => expect heap.inherited_names(bottom).size == length + 1)
    <= max_steps * length

  // The heap's other names add nothing.
  alone = heap.new_object()
  heap.set(alone, "last", :number(0))
  expect steps_for(() => expect heap.inherited_names(alone) == ["last"]) <= max_steps
}
