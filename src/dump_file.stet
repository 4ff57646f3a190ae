// Reads and writes the dump files that MACHINE.md describes.
import cursor { Cursor }
import ./dump { CodePage, Crash, Dump, Fault, MachineId }
import ./envelope { Damage }
import ./heap { Heap, Object }
import ./machine { max_pages, page_bytes, register_count }

pub const magic = "WDMP"
const object_bytes = 12

pub fn decode(file: [u8]) -> Dump fails Damage {
  claim never panics
  claim if succeeds { envelope.is_sealed(file, "WDMP") }

  var input = envelope.open(file, magic)
  crash = read_crash(edit input) catch cursor.Error(_) { fail Damage.truncated }
  pages = read_pages(edit input) catch cursor.Error(_) { fail Damage.truncated }
  if not input.is_at_end() { fail Damage.trailing_bytes }
  Dump { crash, pages }
}

fn read_crash(edit input: Cursor) -> Crash {
  build = input.le64()
  machine = MachineId(input.le64())
  base = input.le32()
  fault = read_fault(edit input)
  pc = input.le32()
  var registers = [u32(0); register_count]
  for edit register in registers { register = input.le32() }
  Crash { build, machine, base, fault, pc, registers, heap: read_heap(edit input) }
}

fn read_fault(edit input: Cursor) -> Fault {
  match input.le32() {
    0 => :bad_access(input.le32())
    1 => :illegal_instruction
    2 => :trap
    else => fail Damage.bad_fault_kind
  }
}

fn read_heap(edit input: Cursor) -> Heap {
  // The table is taken whole, so a false count is refused before any memory is set aside for it.
  count = Int(input.le32())
  entries = input.bytes(count * object_bytes)
  objects = List.filled_by(count, i => decode_object(entries[i * object_bytes..][..object_bytes]))
  Heap.of(objects) else fail Damage.bad_heap
}

fn decode_object(entry: [u8]) -> Object {
  require entry.size == object_bytes

  state = entry.load_le16(10)
  if state > 1 { fail Damage.bad_object_state }
  Object {
    address: entry.load_le32(0),
    size: entry.load_le32(4),
    type_id: entry.load_le16(8),
    is_live: state == 1,
  }
}

fn read_pages(edit input: Cursor) -> List<CodePage> {
  from input
  claim if succeeds {
    every i in 1..result.size { result[i - 1].number < result[i].number }
  }

  var pages = List<CodePage>(), previous = -1
  for _ in 0..input.le32() {
    number = Int(input.le32())
    if number <= previous or number >= max_pages { fail Damage.bad_page_number }
    pages.push(CodePage { number, bytes: input.bytes(page_bytes) })
    previous = number
  }

  pages
}

pub fn encode(dump: Dump) -> List<u8> {
  var out = copy magic.bytes
  write_crash(dump.crash, edit out)
  out.put_le32(u32(dump.pages.size))
  for page in dump.pages {
    out.put_le32(u32(page.number))
    out.extend(page.bytes)
  }

  envelope.add_checksum(edit out)
  out
}

fn write_crash(crash: Crash, edit out: List<u8>) {
  out.put_le64(crash.build)
  out.put_le64(u64(crash.machine))
  out.put_le32(crash.base)
  match crash.fault {
    :bad_access(address) => {
      out.put_le32(0)
      out.put_le32(address)
    }
    :illegal_instruction => out.put_le32(1)
    :trap => out.put_le32(2)
  }

  out.put_le32(crash.pc)
  for register in crash.registers { out.put_le32(register) }
  out.put_le32(u32(crash.heap.objects.size))
  for object in crash.heap.objects {
    out.put_le32(object.address)
    out.put_le32(object.size)
    out.put_le16(object.type_id)
    out.put_le16(if object.is_live { 1 } else { 0 })
  }
}
