// What image files and dump files share: four letters in front, and a checksum behind. Without the
// checksum, a bit that flipped in transit would look like one that flipped in the machine's memory.
must not panic

import crc
import cursor { Cursor }
import io

const checksum_bytes = 4

pub table Damage   | message: Str {
  wrong_kind       | "it's the wrong kind of file"
  bad_checksum     | "its checksum is wrong, so it was damaged or cut short after it was written"
  truncated        | "it ends in the middle of a field"
  trailing_bytes   | "it goes on after its last field"
  bad_type_name    | "a type's name isn't UTF-8"
  too_many_pages   | "it has more pages than the machine does"
  bad_offset       | "an offset is out of order, or isn't at a word of the code"
  bad_fixup_kind   | "a fixup is of an unknown kind"
  bad_site_type    | "an access site has an unknown type"
  bad_fault_kind   | "its fault is of an unknown kind"
  bad_object_state | "an object is neither live nor freed"
  bad_heap         | "an object is empty, is out of order or overlaps another"
  bad_page_number  | "a code page is out of order or out of range"
}

pub fn add_checksum(edit file: List<u8>) { file.put_le32(crc.crc32(0, file)) }

// Whether the file starts with those letters, and ends with the checksum of all that comes before.
pub spec fn is_sealed(file: [u8], magic: [u8]) -> Bool {
  file.size >= magic.size + 4
    and magic.is_prefix_of(file)
    and file.load_le32(file.size - 4) == crc.crc32(0, file[..file.size - 4])
}

// Returns a cursor over the file's fields.
pub fn open(file: [u8], magic: Str) -> Cursor {
  from file
  claim succeeds == is_sealed(file, magic)

  if not file.starts_with(magic) { fail Damage.wrong_kind }
  end = file.size - checksum_bytes
  if end < magic.size or crc.crc32(0, file[..end]) != file.load_le32(end) {
    fail Damage.bad_checksum
  }

  cursor.new(file[magic.size..end])
}

// Makes the checks of `open` on a file that's still on disk, a chunk at a time.
pub fn check_on_disk(file: io.File, magic: Str) {
  if file.read_exact(0, magic.size) != magic.bytes { fail Damage.wrong_kind }
  end = Size.of(file.size() - checksum_bytes) else fail Damage.bad_checksum
  var checksum = u32(0)
  file.read_with(max_bytes: end, chunk => checksum = crc.crc32(checksum, chunk))
  if file.read_exact(end, checksum_bytes)?.le32(0) != checksum { fail Damage.bad_checksum }
}
