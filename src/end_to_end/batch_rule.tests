// One wrong bit in pointers, at any instruction.
import server/scenarios
import ../fixtures { Case, flipped_pointer, many_loads }
import ../main { triage_lines, verdicts_of, with_image, write_dump }

// Each machine crashes at its own load.
fn bit_all_over(machines: Int) -> List<Case> {
  List.filled_by(machines, at => flipped_pointer(u64(at + 1), bit: 29, at: u32(at * 4 + 4)))
}

fn software_then_hardware(software: Size, hardware: Size) -> List<Text> {
  List.filled(software, "probable software") + List.filled(hardware, "probable hardware")
}

test "one wrong bit at any instruction is software on ten machines" with scenarios {
  expect verdicts_of(bit_all_over(10) + [flipped_pointer(12, bit: 26)])
    == software_then_hardware(10, 1)
}

test "a machine that crashes again isn't a tenth" with scenarios {
  again = Case { ..flipped_pointer(11, bit: 29, at: 44), machine: 1 }
  expect verdicts_of(bit_all_over(9) + [again]) == software_then_hardware(0, 10)
}

test "--many applies to a bit all over the batch" with scenarios {
  expect verdicts_of(bit_all_over(10), "--many 11") == software_then_hardware(0, 10)
}

test "a bit all over the batch needs three times the ninth largest count" with scenarios {
  bits = [17, 18, 19, 20, 21, 22, 24, 25]
  others =
    List.filled_by(32, at => flipped_pointer(u64(20 + at), bits[at / 4], at: u32(at % 16 * 4)))
  (machines, expected) =
    each((12, software_then_hardware(12, 32)), (11, software_then_hardware(0, 43)))
  expect verdicts_of(bit_all_over(machines) + others) == expected
}

test "up to eight bugs at one instruction don't hide each other" with scenarios {
  bugs = each(5, 8, 9)
  cases = List.filled_by(bugs * 10, at => flipped_pointer(u64(at + 1), bit: 28 - at / 10))
  expect verdicts_of(cases)
    == if bugs <= 8 {
      software_then_hardware(cases.size, 0)
    } else {
      software_then_hardware(0, cases.size)
    }
}

test "a bit is the bug, except where its crashes also share an instruction" with scenarios {
  with_image(many_loads(), () => {
    for id in 1..=10 {
      (name, at) = if id <= 7 { ("spread-{id}", id * 4) } else { ("together-{id - 7}", 0) }
      write_dump("d/{name}", flipped_pointer(u64(id), bit: 29, at: u32(at)))
    }

    write_dump("d/bit26", flipped_pointer(11, bit: 26, at: 4))
    expect triage_lines("d") == [
      "bug in bit 29 of pointers: 7 machines, 7 crashes",
      "  verdicts   7 probable software",
      "  cause      a bug overwrote the pointer (7 of 7)",
      "  dump       d/spread-1.dump",
      "bug at offset 0x00000000: 3 machines, 3 crashes",
      "  verdicts   3 probable software",
      "  cause      a bug overwrote the pointer (3 of 3)",
      "  dump       d/together-1.dump",
      "machine 000000000000000b: 1 crash",
      "  verdicts   1 probable hardware",
      "  dump       d/bit26.dump",
      "11 crashes: 10 in 2 bugs, 1 set aside on 1 machine",
    ]
    expect triage_lines("d --many 11").last()
      == "11 crashes: 0 in 0 bugs, 11 set aside on 11 machines"
  })
}
