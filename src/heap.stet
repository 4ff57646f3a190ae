// The allocator's table of objects at the time of a crash.
must not panic

import ./image { TypeId }

pub data Object { address: u32, size: u32, type_id: TypeId, is_live: Bool = true }

pub fn Object.end(self) -> Int { Int(@address) + Int(@size) }
pub fn Object.contains(self, address: u32) -> Bool { @address <= address < @end() }

pub type Heap { pub readonly objects: List<Object> }
  claim is_laid_out(@objects)

// No object is empty, and each ends before any later one starts.
pub spec fn is_laid_out(objects: [Object]) -> Bool {
  every later in 0..objects.size {
    objects[later].size > 0 and every earlier in 0..later {
      objects[earlier].address + objects[earlier].size <= objects[later].address
    }
  }
}

// Returns none if the objects are out of order, overlap, or are empty.
pub fn Heap.of(take objects: List<Object>) -> Heap? {
  claim (result is not none) == is_laid_out(old objects)
  claim if result is some(heap) { heap.objects == old objects }

  var end = 0
  for object in objects {
    if object.address < end or object.size == 0 { return none }
    end = object.end()
  }

  Heap { objects }
}

pub fn Heap.has_live(self, address: u32, type_id: TypeId) -> Bool {
  claim result == any object in @objects {
    object.address == address and object.type_id == type_id and object.is_live
  }

  object = @last_up_to(address) else return false
  object.address == address and object.type_id == type_id and object.is_live
}

// Returns the last object that starts at or before the address.
pub fn Heap.last_up_to(self, address: u32) -> Object? {
  claim if result is some(found) { @objects.has(found) and found.address <= address }
  claim every object in @objects {
    if object.address <= address {
      result is some(found) and (object == found or object.end() <= found.address)
    }
  }

  @objects.get(@count_up_to(address) - 1)
}

pub fn Heap.first_after(self, address: u32) -> Object? {
  claim if result is some(found) { @objects.has(found) and found.address > address }
  claim every object in @objects {
    if object.address > address { result is some(found) and found.address <= object.address }
  }

  @objects.get(@count_up_to(address))
}

fn Heap.count_up_to(self, address: u32) -> Size {
  @objects.partition_point(object => object.address <= address)
}
