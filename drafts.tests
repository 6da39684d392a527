import ./objects { Objects, Traced, Tracer }
import ./tree { empty_shape }

type Value = nothing

Value is Traced {
  fn trace(self, edit _tracer: Tracer) {}
}

test "a draft finds the slot that each name was last added in" (names: List<u8>, seed: u64) {
  var objects = Objects<Value>.new(0), drafts = Drafts.new(seed)
  object = objects.add(empty_shape, [])
  drafts.start(object, 40)
  for name in names { drafts.add_name(object, NameId(name)) }
  draft = drafts.get(object) else panic("it was started")
  expect draft.width == 40 + names.size
  for name in 0..=u8(255) {
    expect draft.slot_of(NameId(name)) == names.find_last(name).map(at => u32(40 + at))
  }
}

test "drafts count their memory until they're discarded" {
  var objects = Objects<Value>.new(0), drafts = Drafts.new(1)
  both = [objects.add(empty_shape, []), objects.add(empty_shape, [])]
  for object in both {
    before = drafts.bytes
    drafts.start(object, 40)
    for name in 0..u32(100) { drafts.add_name(object, NameId(name)) }
    expect drafts.bytes - before >= 100 * (4 + 16)
  }

  for object in both { drafts.discard(object) }
  expect drafts.bytes == 0 and drafts.objects().is_empty()
}
