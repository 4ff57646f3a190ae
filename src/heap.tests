fn object_at(address: u32, size: u32) -> Object { Object { address, size, type_id: 0 } }

test "objects may touch, but can't overlap, be out of order or be empty" {
  expect Heap.of([]) is not none
  expect Heap.of([object_at(0, 16), object_at(16, 16)]) is not none
  expect Heap.of([object_at(0, 17), object_at(16, 16)]) is none
  expect Heap.of([object_at(16, 16), object_at(0, 16)]) is none
  expect Heap.of([object_at(16, 0)]) is none
}
