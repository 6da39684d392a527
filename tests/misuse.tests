// A host's mistake is a panic, and not a wrong answer. It may use what has been collected, or give
// one heap another's object or handle.
import shapes { Object, ObjectHeap, ShapeHandle, Site }
import sim
import tasks
import ./helpers { Value, object_with }

// Each way of giving the heap an object.
type ObjectCall =
  | get
  | get_cached
  | set
  | set_cached
  | remove
  | names
  | same_shape_as_first
  | same_shape_as_second
  | has_shape
  | hold_shape
  | own_handle
  | new_heir
  | new_heir_with
  | prototype
  | set_prototype
  | clear_prototype
  | set_as_prototype
  | set_as_own_prototype
  | is_above
  | is_below
  | get_inherited
  | get_inherited_cached
  | holder
  | holder_cached
  | inherited_names

// Each way of giving it a handle.
type HandleCall = has_shape | shape_names | new_object_with | release

// A heap with an object and a handle of its own, for a call's other arguments. Both have just x.
type Host { heap: ObjectHeap<Value>, own: Object, own_handle: ShapeHandle }

// Some earlier objects and handles have come and gone.
fn Host.new(seed: u64, earlier: Int = 0) -> Host {
  var heap = ObjectHeap<Value>.new(seed)
  for _ in 0..earlier {
    heap.release(heap.hold_shape(heap.new_object()))
    heap.collect([])
  }

  own = object_with(edit heap, ["x"])
  own_handle = heap.hold_shape(own)
  Host { heap, own, own_handle }
}

fn Host.use_object(edit self, call: ObjectCall, object: Object, name: Str) {
  var site = Site(name)
  match call {
    :get => _ = @heap.get(object, name)
    :get_cached => _ = @heap.get_cached(object, edit site)
    :set => @heap.set(object, name, :number(1))
    :set_cached => @heap.set_cached(object, edit site, :number(1))
    :remove => _ = @heap.remove(object, name)
    :names => _ = @heap.names(object)
    :same_shape_as_first => _ = @heap.same_shape(object, @own)
    :same_shape_as_second => _ = @heap.same_shape(@own, object)
    :has_shape => _ = @heap.has_shape(object, @own_handle)
    :hold_shape => _ = @heap.hold_shape(object)
    :own_handle => _ = @heap.hold_shape(@own, owner: object)
    :new_heir => _ = @heap.new_object(prototype: object)
    :new_heir_with => _ = @heap.new_object_with(@own_handle, [:number(1)], prototype: object)
    :prototype => _ = @heap.prototype(object)
    :set_prototype => @heap.set_prototype(object, @own)
    :clear_prototype => @heap.set_prototype(object, none)
    :set_as_prototype => @heap.set_prototype(@own, object)
    // A live object fails here, as a loop, which isn't a panic.
    :set_as_own_prototype => @heap.set_prototype(object, object) catch _ {}
    :is_above => _ = @heap.is_above(object, @own)
    :is_below => _ = @heap.is_above(@own, object)
    :get_inherited => _ = @heap.get_inherited(object, name)
    :get_inherited_cached => _ = @heap.get_inherited_cached(object, edit site)
    :holder => _ = @heap.holder(object, name)
    :holder_cached => _ = @heap.holder_cached(object, edit site)
    :inherited_names => _ = @heap.inherited_names(object)
  }
}

fn Host.use_handle(edit self, call: HandleCall, take handle: ShapeHandle) {
  match call {
    :has_shape => _ = @heap.has_shape(@own, handle)
    :shape_names => _ = @heap.shape_names(handle)
    :new_object_with => _ = @heap.new_object_with(handle, [:number(1)])
    :release => @heap.release(handle)
  }
}

fn expect_panic(mistake: fn()) {
  sim.allow_panics(1)
  expect tasks.isolated(() => mistake()) fails tasks.StopReport { reason: :panic, .. }
}

// So the panics below come from the mistakes, and not from the other arguments.
test "every call accepts a live object or handle of the heap's own" {
  var host = Host.new(1)
  host.use_object(each(ObjectCall.all), object_with(edit host.heap, ["x"]), each("x", "unknown"))
  host.use_handle(each(HandleCall.all), host.heap.hold_shape(host.own))
  expect host.heap.names(host.own) == ["x"]
}

// A name that the heap doesn't know mustn't end a call before it has checked the object.
test "every call refuses a collected object, whether or not its entry has been reused" {
  (call, name) = (each(ObjectCall.all), each("x", "unknown"))
  (is_in_chain, is_reused) = (each(false, true), each(false, true))
  expect_panic(() => {
    var host = Host.new(1)
    dead = object_with(edit host.heap, ["x"])
    if is_in_chain {
      host.heap.set_prototype(dead, host.own)
      _ = host.heap.new_object(prototype: dead)
    }

    host.heap.collect([:object(host.own)])
    if is_reused {
      for _ in 0..2 { _ = object_with(edit host.heap, ["x"]) }
    }

    host.use_object(call, dead, name)
  })
}

test "every call refuses a handle whose owner was collected" {
  call = each(HandleCall.all)
  expect_panic(() => {
    var host = Host.new(1)
    handle = host.heap.hold_shape(host.own, owner: host.heap.new_object())
    host.heap.collect([:object(host.own)])
    host.use_handle(call, handle)
  })
}

type Bit = Int where 0 <= it < 64
type Few = Int where 0 <= it < 4

// The heaps have the same history, and seeds that differ in just one bit.
fn twin_hosts(seed: u64, bit: Bit, earlier: Few) -> (Host, Host) {
  (Host.new(seed, earlier), Host.new(seed ^ (u64(1) << bit), earlier))
}

test "every call refuses another heap's object" (seed: u64, bit: Bit, earlier: Few) {
  (call, name) = (each(ObjectCall.all), each("x", "unknown"))
  expect_panic(() => {
    var (host, other) = twin_hosts(seed, bit, earlier)
    host.use_object(call, other.own, name)
  })
}

test "every call refuses another heap's handle" (seed: u64, bit: Bit, earlier: Few) {
  call = each(HandleCall.all)
  expect_panic(() => {
    var (host, other) = twin_hosts(seed, bit, earlier)
    host.use_handle(call, take other.own_handle)
  })
}

test "another heap's object isn't live, and keeps none alive" (seed: u64, bit: Bit, earlier: Few) {
  var (host, other) = twin_hosts(seed, bit, earlier)
  expect host.heap.is_live(host.own) and not host.heap.is_live(other.own) and host.own != other.own
  host.heap.collect([:object(other.own)])
  expect host.heap.stats().objects == 0
}

test "too few values for a held shape are refused" {
  expect_panic(() => {
    var host = Host.new(1)
    _ = host.heap.new_object_with(host.own_handle, [])
  })
}

test "a negative size is refused" {
  (bytes, is_traced) = (each(-1, Int.min_value()), each(false, true))
  expect_panic(() => {
    var heap = ObjectHeap<Value>.new(1)
    if is_traced { heap.collect([:buffer(bytes)]) } else { heap.report_growth(bytes) }
  })
}
