import ./evidence
import ./fleet { Fleet }
import ./image_file
import ./verdict { Cause }

table cause_of(story: Story, is_alone: Bool) -> Cause {
  :flipped_pointer                 | _     => :flipped_pointer
  :flipped_instruction             | _     => :flipped_instruction
  :flipped_fixup                   | _     => :flipped_other_code
  :null_pointer                    | _     => :null_pointer
  :use_after_free                  | _     => :use_after_free
  :scribbled_pointer               | _     => :corrupted_pointer
  :hooked_code                     | _     => :patched_code
  :wrong_constant or :leftover_tag | true  => :flipped_pointer
  :wrong_constant or :leftover_tag | false => :widespread_value
}

test "every planted cause is found, from the files alone" (seed: u64) {
  made = make_image(seed, 4)
  image = image_file.decode(image_file.encode(made))
  dumps = List.filled_by(cycle.size, at => {
    file = make_dump(made, cycle[at], random.stream(seed, at))
    evidence.gather(dump_file.decode(file), image)
  })

  machines = Fleet.of(dumps, 3)
  for at, dump in dumps {
    is_widespread = not machines.widespread_in(dump).is_empty()
    expect verdict.judge(dump, is_widespread).likeliest == cause_of(cycle[at], is_alone: false)
    expect verdict.judge(dump, false).likeliest == cause_of(cycle[at], is_alone: true)
  }
}
