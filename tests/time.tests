// The time for a call mustn't grow with the width of its object. These tests count the steps that
// the code runs, collections included, so they give the same answer on any machine.
import random
import shapes { Object, ObjectHeap, Site }
import ./helpers { Value, add_numbered, object_of_width, steps_for }

type Move =
  | add
  | add_own_name
  | replace
  | read
  | remove_oldest
  | remove_newest
  | remove_any
  | temporary

type Moves = List<Move> where 1 <= it.size <= 6

type Collection = full | layout

// The moves are repeated, and each is made on all the objects in turn. The host does just one kind
// of collection, and decides when as README.md says.
data Script { moves: Moves, is_cached: Bool, is_shape_shared: Bool, collection: Collection }

// An object, and the numbers in its properties' names, oldest first or nearly so.
type Table { object: Object, keys: Deque<Int> }

type Host {
  heap: ObjectHeap<Value>,
  tables: List<Table> = [],
  roots: List<Value> = [],
  is_cached: Bool,
  collection: Collection,
  rng: random.Rng = random.new(1),
}

fn Host.new(script: Script, objects: Int, width: Int) -> Host {
  Script { is_cached, collection, .. } = script
  var host = Host { heap: ObjectHeap<Value>.new(1), is_cached, collection }
  var sites = List.filled_by(width, key => Site("{key}"))
  for n in 0..objects {
    object = host.heap.new_object()
    if not script.is_shape_shared { host.heap.set(object, "only in {n}", :number(n)) }
    var keys = Deque<Int>()
    for key, edit site in sites {
      host.heap.set_cached(object, edit site, :number(key))
      keys.push_back(key)
    }

    host.tables.push(Table { object, keys })
    host.roots.push(:object(object))
  }

  host.collect()
  host
}

fn Host.collect(edit self) {
  match @collection {
    :full => @heap.collect(@roots)
    :layout => @heap.collect_layout()
  }
}

fn Host.follow_advice(edit self) {
  is_due = match @collection {
    :full => @heap.should_collect()
    :layout => @heap.should_collect_layout()
  }

  if is_due { @collect() }
}

fn Host.set(edit self, object: Object, key: Int) {
  var site = Site("{key}")
  if @is_cached {
    @heap.set_cached(object, edit site, :number(key))
  } else {
    @heap.set(object, site.name, :number(key))
  }

  @follow_advice()
}

fn Host.read(self, object: Object, key: Int) {
  var site = Site("{key}")
  found = if @is_cached {
    @heap.get_cached(object, edit site)
  } else {
    @heap.get(object, site.name)
  }

  expect found == Value.number(key)
}

fn Host.remove(edit self, object: Object, key: Int) {
  expect @heap.remove(object, "{key}") == Value.number(key)
  @follow_advice()
}

// No earlier move has used the key `fresh`, and every object is given the same one.
fn Host.make_move(edit self, move: Move, at: Int, fresh: Int) {
  object = @tables[at].object
  edit keys = @tables[at].keys
  if keys.is_empty() or move is :add | :add_own_name {
    key = if move is :add_own_name { -(fresh * @roots.size + at) } else { fresh }
    keys.push_back(key)
    return @set(object, key)
  }

  any_place = @rng.below(keys.size)
  key = keys[any_place]
  match move {
    :add | :add_own_name | :replace => @set(object, key)
    :read => @read(object, key)
    :remove_oldest => @remove(object, keys.pop_front() else panic("it has a key"))
    :remove_newest => @remove(object, keys.pop_back() else panic("it has a key"))
    :remove_any => {
      keys[any_place] = keys[keys.size - 1]
      _ = keys.pop_back()
      @remove(object, key)
    }
    :temporary => {
      own = -(fresh * @roots.size + at)
      for name in [own, fresh] { @set(object, name) }
      for name in [fresh, own] { @remove(object, name) }
    }
  }
}

// An object of 20 properties takes up to 6,000 steps for a move.
const max_steps_per_move = 10_000
const move_count = 20_000

// Many objects of one shape take little layout data, so what's done for each can outweigh it.
fn expect_quick(script: Script) {
  (objects, width) = each((1, 30_000), (16, 5000), (100, 2000))
  var host = Host.new(script, objects, width), steps = 0
  for n in 0..move_count {
    round = n / objects
    move = script.moves[round % script.moves.size]
    steps += steps_for(() => host.make_move(move, n % objects, width + round))
    expect steps <= max_steps_per_move * move_count
  }
}

test "no move is slow on wide objects" {
  set_time_limit(120s)
  expect_quick(Script {
    moves: [each(Move.all)],
    is_cached: false,
    is_shape_shared: each(false, true),
    collection: each(Collection.all),
  })
}

test "no mix of moves is slow on wide objects" (script: Script) {
  set_time_limit(120s)
  expect_quick(script)
}

// The objects are narrow, so each name makes new shapes and brings the next collection nearer.
test "no number of handles makes a move slow" {
  set_time_limit(120s)
  var host = Host.new(
    Script {
      moves: [:add, :remove_oldest],
      is_cached: false,
      is_shape_shared: true,
      collection: each(Collection.all),
    },
    1,
    20,
  )

  for _ in 0..each(0, 1_000_000) { _handle = host.heap.hold_shape(host.tables[0].object) }
  expect steps_for(() => {
    for n in 0..move_count {
      host.make_move(if n % 2 == 0 { :add } else { :remove_oldest }, 0, 20 + n)
    }
  }) <= max_steps_per_move * move_count
}

test "an object that has become narrow is quick to list and compare, even before a collection" {
  var heap = ObjectHeap<Value>.new(1)
  object = object_of_width(edit heap, 20_000)
  for n in 3..20_000 { _ = heap.remove(object, "k{n}") }
  expect steps_for(() => {
    expect heap.names(object) == ["k0", "k1", "k2"] and heap.same_shape(object, object)
    expect heap.has_shape(object, heap.hold_shape(object))
  }) <= max_steps_per_move
}

// Returns the steps for a layout collection, for each object and each 100 bytes of layout data.
fn layout_steps_per_item(edit heap: ObjectHeap<Value>) -> Int {
  items = heap.stats().objects + heap.stats().layout_bytes.ceil_div(100)
  steps_for(() => heap.collect_layout()) / items
}

type Contents = many_values | collected_objects | released_handles | branches | one_draft

test "a layout collection takes a bounded number of steps for each object and piece of layout data" {
  var heap = ObjectHeap<Value>.new(1)
  object = heap.new_object()
  contents = each(Contents.all)
  match contents {
    :many_values => {
      add_numbered(edit heap, object, 0, 500)
      handle = heap.hold_shape(object)
      for _ in 0..500 {
        _ = heap.new_object_with(handle, List.filled(500, Value.number(0)))
      }
    }
    :collected_objects => {
      for _ in 0..50_000 { _ = heap.new_object(prototype: object) }
      heap.collect([])
    }
    :released_handles => {
      handles = List.filled_by(50_000, _ => heap.hold_shape(object))
      for handle in take handles { heap.release(handle) }
    }
    :branches => for n in 0..20_000 { heap.set(heap.new_object(), "{n}", :number(n)) }
    :one_draft => {
      add_numbered(edit heap, object, 0, 20_000)
      _ = heap.remove(object, "k0")
    }
  }

  // Even one step for each of the many values would add about 300.
  expect layout_steps_per_item(edit heap) <= if contents is :many_values { 250 } else { 1000 }
}
