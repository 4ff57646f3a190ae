// One bad word in the code, at any offset.
import server/scenarios { run_command }
import ../fixtures { Case, bad_word, many_loads, trap_on }
import ../main { totals, triage_lines, with_image, write_dump }

fn with_bad_words(scene: fn()) {
  with_image(many_loads(), () => {
    for id in 1..=9 { write_dump("nine/{id}", bad_word(u64(id), u32(id * 4))) }
    write_dump("tenth", bad_word(10, at: 40))
    write_dump("first-again", bad_word(1, at: 44))
    scene()
  })
}

test "one bad word at any offset is software on ten machines" with scenarios {
  with_bad_words(() => {
    run = run_command("scan app nine tenth.dump")
    expect run.exit_code == 0 and run.stdout.ends_with("\n10 dumps: {totals(0, 10)}\n")
    expect run.stdout.count("10 machines have 0x24120008 in the code, at any offset") == 10
    expect run.stdout.lines()[..12] == [
      "nine/1.dump: probable software",
      "  machine    0000000000000001",
      "  fault      illegal instruction, at pc 0x00401004",
      "  decoded    illegal, at offset 0x00000004",
      "  code       1 word changed in 1 page, allowing for fixups",
      "  changed    offset 0x00000004 holds 0x24120008 (illegal)",
      "  repair     flip bit 26 to get 0x20120008 (load r1, [r2+8])",
      "  widespread 10 machines have 0x24120008 in the code, at any offset",
      "  likeliest  software: chips fail independently, so many machines failing alike share a bug",
      "  competing  hardware: a bit flipped in the faulting instruction",
      "  competing  software: a patch or a stray write made small changes to the code",
      "",
    ]
  })
}

test "a word isn't listed for any offset where it's already widespread at its own" with scenarios {
  with_image(many_loads(), () => {
    for id in 0..10 {
      write_dump("d/{id}", bad_word(u64(id), at: u32(max(id - 2, 0) * 4)))
    }

    output = run_command("scan app d").stdout
    expect output.ends_with("\n10 dumps: {totals(0, 10)}\n")
    for id, report in output.split_text("\n\n").list()[..10] {
      expected: List<Str> = if id < 3 {
        [
          "  widespread 3 machines have 0x24120008 at offset 0x00000000",
          "  widespread 3 machines have bit 26 wrong at offset 0x00000000",
        ]
      } else {
        ["  widespread 10 machines have 0x24120008 in the code, at any offset"]
      }

      expect report.lines().filter(line => line.starts_with("  widespread")) == expected
    }
  })
}

test "a bad word at any offset needs ten different machines, and --many" with scenarios {
  with_bad_words(() => {
    expect triage_lines("nine first-again.dump --top 1") == [
      "machine 0000000000000001: 2 crashes",
      "  verdicts   2 probable hardware",
      "  dump       first-again.dump",
      "and 8 more machines",
      "10 crashes: 0 in 0 bugs, 10 set aside on 9 machines",
    ]
    expect triage_lines("nine tenth.dump --many 11").last()
      == "10 crashes: 0 in 0 bugs, 10 set aside on 10 machines"
    expect triage_lines("nine tenth.dump --many 10").last()
      == "10 crashes: 10 in 1 bug, 0 set aside on 0 machines"
  })
}

test "a bad word is the bug if it's on a quarter of the machines with flipped code" with scenarios {
  with_bad_words(() => {
    for other in 0..=30 {
      name = if other < 30 { "others/{other.zero_pad(2)}" } else { "one-more" }
      flip = (u32(0x100 + other * 4), u32(1) << (other % 30))
      write_dump(name, Case { ..trap_on(u64(0x20 + other)), damage: [flip] })
    }

    expect triage_lines("nine tenth.dump first-again.dump others") == [
      "bug at offset 0x00000040: 30 machines, 30 crashes",
      "  verdicts   30 possible hardware",
      "  cause      the program failed one of its own checks (30 of 30)",
      "  dump       others/00.dump",
      "bug in code that holds 0x24120008: 10 machines, 11 crashes",
      "  verdicts   11 probable software",
      "  cause      a patch or a stray write made small changes to the code (11 of 11)",
      "  dump       first-again.dump",
      "41 crashes: 41 in 2 bugs, 0 set aside on 0 machines",
    ]
    expect triage_lines("nine tenth.dump others one-more.dump --top 1") == [
      "bug at offset 0x00000040: 31 machines, 31 crashes",
      "  verdicts   31 possible hardware",
      "  cause      the program failed one of its own checks (31 of 31)",
      "  dump       one-more.dump",
      "machine 0000000000000001: 1 crash",
      "  verdicts   1 probable hardware",
      "  dump       nine/1.dump",
      "and 9 more machines",
      "41 crashes: 31 in 1 bug, 10 set aside on 10 machines",
    ]
  })
}
