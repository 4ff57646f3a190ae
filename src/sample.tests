import ./evidence
import ./fleet { Fleet }
import ./image_file
import ./verdict { Cause }

table cause_of(story: Story, is_alone: Bool) -> Cause {
  :flipped_pointer                 | _     => :flipped_pointer
  :flipped_instruction             | _     => :flipped_instruction
  :flipped_fixup                   | _     => :flipped_other_code
  :null_pointer                    | _     => :null_pointer
  :use_after_free                  | _     => :use_after_free
  :scribbled_pointer               | _     => :corrupted_pointer
  :hooked_code                     | _     => :patched_code
  :wrong_constant or :leftover_tag | true  => :flipped_pointer
  :wrong_constant or :leftover_tag | false => :widespread_value
}

fn check_causes(seed: u64, pages: PageCount) {
  made = make_image(seed, pages)
  image = image_file.decode(image_file.encode(made))
  dumps = List.filled_by(cycle.size, at => {
    file = make_dump(made, cycle[at], random.stream(seed, at))
    evidence.gather(dump_file.decode(file), image)
  })

  fleet = Fleet.of(dumps, 3)
  for at, dump in dumps {
    is_widespread = not fleet.widespread_in(dump).is_empty()
    expect verdict.judge(dump, is_widespread).likeliest == cause_of(cycle[at], is_alone: false)
    expect verdict.judge(dump, false).likeliest == cause_of(cycle[at], is_alone: true)
  }
}

test "every planted cause is found, from the files alone" (seed: u64) { check_causes(seed, 4) }

test "a planted flip doesn't share its bit with a planted bug" { check_causes(3_276_928, 4) }
test "a planted flip doesn't land near another object" { check_causes(120_889, 1) }

test "planted causes stay apart in the smallest image, where they most often meet" {
  for seed in 0..3000 { check_causes(u64(seed), 1) }
}

test "the flipped instructions of 1,300 dumps are illegal, and no ten are alike" (seed: u64) {
  image = make_image(seed, 1)
  words = List.filled_by(1300 / cycle.size, at => {
    file = make_dump(image, :flipped_instruction, random.stream(seed, at))
    evidence.gather(dump_file.decode(file), image).changes[0].dumped
  })

  for word in words {
    expect instruction.decode(word) is none and words.count(other => other == word) < 10
  }
}
