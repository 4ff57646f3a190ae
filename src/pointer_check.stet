// Works out where a pointer leads, and whether one flipped bit could explain it.
must not panic

import ./heap { Heap, Object }
import ./image { TypeId }
import ./machine { address_space, page_bytes, poison, word_bits }
import ./repair { Repair }

// Where a pointer leads.
pub type Target =
  | valid(Object)       // the start of a live object, of the expected type if there is one
  | wrong_type(Object)  // the start of a live object of another type
  | inside(Object)      // the middle of a live object
  | freed(Object)
  | null  // within a page of 0, on either side
  | poison
  | near(Object)  // no object, but within a page of this one
  | code          // none of those, but within the loaded image
  | wild

pub data Pointer { value: u32, expected: TypeId?, target: Target, repairs: List<Repair> }

// In a crowded heap, a pointer that an ordinary bug left is often one bit from an object by chance.
// So a repair suggests a flip only if the pointer doesn't bear the mark of such a bug.
pub fn Pointer.looks_flipped(self) -> Bool {
  match @target {
    :wild | :near(_) | :inside(_) => not @repairs.is_empty()
    :valid(_) | :wrong_type(_) | :freed(_) | :null | :poison | :code => false
  }
}

// `expected` is none if the image doesn't say what the pointer should lead to.
pub fn examine(value: u32, expected: TypeId?, heap: Heap, is_in_image: Bool) -> Pointer {
  claim is_examined(result, value, expected, heap, is_in_image)

  target = locate(value, expected, heap, is_in_image)
  var repairs = List<Repair>()
  if expected is some(id) and not heap.has_live(value, id) {
    repairs = find_repairs(value, id, heap)
  }

  Pointer { value, expected, target, repairs }
}

pub spec fn is_examined(
  pointer: Pointer,
  value: u32,
  expected: TypeId?,
  heap: Heap,
  is_in_image: Bool,
) -> Bool {
  // Each repair turns this very pointer into a live object of the expected type.
  are_repairs_real = every repair in pointer.repairs {
    repair.dumped == value and expected is some(id) and heap.has_live(repair.repaired, id)
  }

  // A good pointer is left alone, and no repair of a bad one is missed.
  are_repairs_all = if expected is some(id) and not heap.has_live(value, id) {
    has_every_repair(pointer.repairs, value, id, heap, word_bits)
  } else {
    pointer.repairs.is_empty()
  }

  pointer.value == value
    and pointer.expected == expected
    and leads_to(value, expected, heap, is_in_image, pointer.target)
    and are_repairs_real
    and are_repairs_all
}

fn locate(value: u32, expected: TypeId?, heap: Heap, is_in_image: Bool) -> Target {
  claim leads_to(value, expected, heap, is_in_image, result)

  // A freed or mistyped object is never taken for a good one, and nor is the reverse.
  claim if expected is some(id) { (result is :valid(_)) == heap.has_live(value, id) }

  before = heap.last_up_to(value)
  if before is some(object) and object.contains(value) {
    if not object.is_live { return :freed(object) }
    if object.address != value { return :inside(object) }
    if expected is some(id) and id != object.type_id { return :wrong_type(object) }
    return :valid(object)
  }

  if value < page_bytes or value >= address_space - page_bytes { return :null }
  if value == poison { return :poison }
  if nearer(value, before, heap.first_after(value)) is some(object)
      and Int(object.address) - page_bytes <= value < object.end() + page_bytes {
    return :near(object)
  }

  if is_in_image { :code } else { :wild }
}

// Chooses between the objects on either side of a pointer.
fn nearer(value: u32, before: Object?, after: Object?) -> Object? {
  lower = before else return after
  upper = after else return lower
  last_byte = lower.end() - 1
  if value - last_byte <= Int(upper.address) - value { lower } else { upper }
}

// What each target means, in terms of all the heap's objects. No pointer fits two of the cases.
pub spec fn leads_to(
  value: u32,
  expected: TypeId?,
  heap: Heap,
  is_in_image: Bool,
  target: Target,
) -> Bool {
  is_null = value < 4096 or value >= (1 << 32) - 4096
  is_loose = every object in heap.objects { not is_within(value, object, 0) }
  is_unmarked = is_loose and not is_null and value != 0xdead_beef
  match target {
    :valid(object) | :wrong_type(object) => heap.objects.has(object)
      and object.is_live
      and object.address == value
      and (target is :valid(_)) == (expected is none or expected == object.type_id)
    :inside(object) => heap.objects.has(object)
      and object.is_live
      and is_within(value, object, 0)
      and object.address != value
    :freed(object) =>
      heap.objects.has(object) and not object.is_live and is_within(value, object, 0)
    :null => is_loose and is_null
    :poison => is_loose and value == 0xdead_beef
    :near(object) => is_unmarked
      and heap.objects.has(object)
      and is_within(value, object, 4096)
      and every other in heap.objects { other == object or is_nearer(value, object, other) }
    :code | :wild => is_unmarked
      and (target is :code) == is_in_image
      and every object in heap.objects { not is_within(value, object, 4096) }
  }
}

spec fn is_within(value: u32, object: Object, margin: Int) -> Bool {
  object.address - margin <= value < object.address + object.size + margin
}

// An object is as near as its closest byte, and the lower address wins a tie.
spec fn is_nearer(value: u32, a: Object, b: Object) -> Bool {
  distance(value, a) < distance(value, b)
    or (distance(value, a) == distance(value, b) and a.address < b.address)
}

spec fn distance(value: u32, object: Object) -> Int {
  closest_byte = max(Int(object.address), min(Int(value), object.address + object.size - 1))
  (value - closest_byte).abs()
}

// So the claims on `locate` leave it no choice.
pub proof fn one_target_fits(
  value: u32,
  expected: TypeId?,
  heap: Heap,
  is_in_image: Bool,
  a: Target,
  b: Target,
) {
  require leads_to(value, expected, heap, is_in_image, a)
  require leads_to(value, expected, heap, is_in_image, b)
  claim a == b
}

fn find_repairs(value: u32, expected: TypeId, heap: Heap) -> List<Repair> {
  claim every repair in result {
    repair.dumped == value and heap.has_live(repair.repaired, expected)
  }

  claim has_every_repair(result, value, expected, heap, word_bits)

  var repairs = List<Repair>()
  for bit in 0..word_bits {
    repair = Repair.flipping(value, u8(bit))
    if heap.has_live(repair.repaired, expected) { repairs.push(repair) }
  }

  repairs
}

// Whether each of the lowest `bits` bits is among the repairs, if flipping it mends the pointer.
spec fn has_every_repair(repairs: [Repair], value: u32, id: TypeId, heap: Heap, bits: Int) -> Bool {
  every bit in 0..bits {
    if heap.has_live(value ^ (u32(1) << bit), id) {
      any repair in repairs { repair.bit == bit }
    }
  }
}
