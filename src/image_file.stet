// Reads and writes the image files that MACHINE.md describes.
import cursor { Cursor }
import ./envelope { Damage }
import ./image { Fixup, FixupKind, Image, Page, TypeId }
import ./machine { max_pages, page_bytes, page_words, word_bytes }

pub const magic = "WIMG"

pub fn decode(file: [u8]) -> Image fails Damage {
  claim never panics
  claim if succeeds { envelope.is_sealed(file, "WIMG") }

  var input = envelope.open(file, magic)
  image = read_image(edit input) catch cursor.Error(_) { fail Damage.truncated }
  if not input.is_at_end() { fail Damage.trailing_bytes }
  image
}

fn read_image(edit input: Cursor) -> Image {
  build = input.le64()
  type_names = read_type_names(edit input)
  var pages = read_pages(edit input)
  read_fixups(edit input, edit pages)
  expected_types = read_sites(edit input, pages.size, type_names.size)
  Image { build, type_names, pages, expected_types }
}

fn read_type_names(edit input: Cursor) -> List<Text> {
  var names = List<Text>()
  for _ in 0..input.le32() {
    size = input.le32()
    names.push(input.bytes(size).utf8() else fail Damage.bad_type_name)
  }

  names
}

fn read_pages(edit input: Cursor) -> List<Page> {
  count = input.le32()
  if count > max_pages { fail Damage.too_many_pages }

  var pages = List<Page>(), words = [u32(0); page_words]
  for _ in 0..count {
    bytes = input.bytes(page_bytes)
    for slot in 0..page_words { words[slot] = bytes.load_le32(slot * word_bytes) }
    pages.push(Page { words })
  }

  pages
}

fn read_fixups(edit input: Cursor, edit pages: [Page]) {
  var previous = -1
  for _ in 0..input.le32() {
    offset = read_offset(edit input, edit previous, pages.size)
    kind = FixupKind.all.get(input.le32()) else fail Damage.bad_fixup_kind
    slot = u16(offset % page_bytes / word_bytes)
    pages[offset / page_bytes].fixups.push(Fixup { slot, kind, target: input.le32() })
  }
}

fn read_sites(edit input: Cursor, page_count: Size, type_count: Size) -> Map<u32, TypeId> {
  var expected_types = Map<u32, TypeId>(), previous = -1
  for _ in 0..input.le32() {
    offset = read_offset(edit input, edit previous, page_count)
    type_id = input.le16()
    if type_id >= type_count { fail Damage.bad_site_type }
    expected_types[offset] = type_id
  }

  expected_types
}

// Reads the next offset of a rising list.
fn read_offset(edit input: Cursor, edit previous: Int, page_count: Size) -> u32 {
  offset = input.le32()
  if offset <= previous or offset % word_bytes != 0 or offset / page_bytes >= page_count {
    fail Damage.bad_offset
  }

  previous = offset
  offset
}

// The fixups and the access sites have to be in order already.
pub fn encode(image: Image) -> List<u8> {
  var out = copy magic.bytes
  out.put_le64(image.build)
  out.put_le32(u32(image.type_names.size))
  for name in image.type_names {
    out.put_le32(u32(name.size))
    out.extend(name)
  }

  out.put_le32(u32(image.pages.size))
  for page in image.pages {
    for word in page.words { out.put_le32(word) }
  }

  out.put_le32(u32(image.pages.sum(page => page.fixups.size)))
  for number, page in image.pages {
    for fixup in page.fixups {
      out.put_le32(u32(number * page_bytes + fixup.slot * word_bytes))
      out.put_le32(u32(Int(fixup.kind)))
      out.put_le32(fixup.target)
    }
  }

  out.put_le32(u32(image.expected_types.size))
  for offset, type_id in image.expected_types {
    out.put_le32(offset)
    out.put_le16(type_id)
  }

  envelope.add_checksum(edit out)
  out
}
