import system { FakeDisk }
import tasks
import ./fixtures { Case }

with Fs, Disk, FileInfo, FileControl = FakeDisk.new()

test "a large damaged file is refused without being held in memory, however it starts" {
  image = fixtures.program()
  good_dump = Case {}.file()
  var file: List<u8> = each([], good_dump, image_file.encode(image))
  file.grow_to(32 << 20, 0)
  Fs.files["padded"] = file

  limits = tasks.Limits { memory: 4 << 20 }
  expect tasks.isolated(limits: limits, () => examine("padded", image)) is :refused(_)
  expect tasks.isolated(limits: limits, () => read_image("padded")) fails Refusal { .. }
}
