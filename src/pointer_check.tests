const tab = 0
const font = 1

const first_tab = Object { address: 0x4000_0000, size: 0x40, type_id: tab }
const second_tab = Object { address: 0x4000_0040, size: 0x40, type_id: tab }
const freed_tab = Object { address: 0x4000_0080, size: 0x40, type_id: tab, is_live: false }
const only_font = Object { address: 0x4000_0100, size: 0x20, type_id: font }

fn pointer(value: u32, expected: TypeId? = tab, is_in_image: Bool = false) -> Pointer {
  heap = Heap.of([first_tab, second_tab, freed_tab, only_font]) else panic("they're in order")
  examine(value, expected, heap, is_in_image)
}

fn repaired(value: u32, expected: TypeId? = tab) -> List<u32> {
  pointer(value, expected).repairs.map(repair => repair.repaired)
}

test "pointers to objects" {
  expect pointer(0x4000_0040).target == :valid(second_tab)
  expect pointer(0x4000_003f).target == :inside(first_tab)
  expect pointer(each(0x4000_0080, 0x4000_00bf)).target == :freed(freed_tab)
  expect pointer(0x4000_0100).target == :wrong_type(only_font)
  expect pointer(0x4000_0100, none).target == :valid(only_font)
}

test "pointers to no object, at the edges of each kind" {
  expect pointer(each(0, 0xfff, 0xffff_f000, 0xffff_ffff)).target == :null
  expect pointer(0xdead_beef).target == :poison
  expect pointer(each(0x4000_0120, 0x4000_111f)).target == :near(only_font)
  expect pointer(each(0x3fff_f000, 0x3fff_ffff)).target == :near(first_tab)
  expect pointer(each(0x1000, 0x3fff_efff, 0x4000_1120, 0xffff_efff)).target == :wild
}

test "a pointer into the image is in the code only if it would otherwise be wild" {
  in_code = pointer(0x5000_0000, is_in_image: true)
  expect in_code.target == :code and in_code.repairs.size == 1 and not in_code.looks_flipped()

  other: u32 = each(0, 0xdead_beef, 0x4000_0000, 0x4000_0004, 0x4000_0080, 0x4000_0100, 0x4000_111f)
  expect pointer(other, is_in_image: true) == pointer(other)
}

test "a repair leads to the start of a live object of the expected type" {
  expect repaired(each(0xc000_0040, 0x4010_0040, 0x4000_0041)) == [0x4000_0040]
  expect repaired(0xc000_0100, font) == [0x4000_0100]

  expect repaired(0xc000_0100) == []  // That's a font.
  expect repaired(0xc000_0080) == []  // That's been freed.
  expect repaired(0xc000_0044) == []  // That's the middle of a tab.
  expect repaired(0xc010_0040) == []  // That takes two bits.
  expect repaired(0xc000_0040, none) == []
}

test "a good pointer gets no repair, though its neighbor is one bit away" {
  expect repaired(0x4000_0040) == []
}

test "every repair is listed when there are several" {
  heap = try Heap.of([first_tab, Object { ..first_tab, address: 0x7000_0000 }])
  expect examine(0x5000_0000, tab, heap, is_in_image: false).repairs.map(repair => repair.bit)
    == [28, 29]
}

test "an empty heap has nothing to repair to" (value: u32) {
  expect examine(value, tab, try Heap.of([]), is_in_image: false).repairs == []
}

test "an object counts for more than null or poison, and doesn't wrap around" {
  low = Object { address: 0x10, size: 8, type_id: tab }
  poisoned = Object { address: 0xdead_bee0, size: 0x20, type_id: tab }
  high = Object { address: 0xffff_fff0, size: 0x18, type_id: tab }
  heap = try Heap.of([low, poisoned, high])
  expect examine(0x10, tab, heap, is_in_image: false).target == :valid(low)
  expect examine(0xdead_beef, tab, heap, is_in_image: false).target == :inside(poisoned)
  expect examine(0xffff_ffff, tab, heap, is_in_image: false).target == :inside(high)
  expect examine(each(0, 0x18), tab, heap, is_in_image: false).target == :null
}
