// The files that `sample` writes.
import codec
import sha256
import server/scenarios { CommandResult, run_command }
import ../main { lines_of, with_three_dumps }

test "a sample can be scanned, and never overwrites anything" with scenarios {
  with_three_dumps(() => {
    expect run_command("sample --out demo --pages 1") == CommandResult {}
    expect run_command("scan demo/app.image demo").stdout
      .ends_with("2 probable hardware, 1 possible hardware, 1 inconclusive, 9 probable software\n")
    expect run_command("sample --out in").exit_code == 2
    expect scenarios.read_file_bytes("in/app.image") is none
  })
}

test "the default sample keeps its bytes and its triage" with scenarios {
  with_three_dumps(() => {
    expect run_command("sample --out demo") == CommandResult {}
    for (name, digest) in [
      ("01-flipped_pointer.dump", "e24f91b63c93cc24"),
      ("02-flipped_instruction.dump", "2cf5cf443535ed4a"),
      ("03-flipped_fixup.dump", "be89126983b59ee8"),
      ("04-null_pointer.dump", "496e5553dbb661b7"),
      ("05-use_after_free.dump", "3e6aa7b409fd8f7d"),
      ("06-scribbled_pointer.dump", "fedf11ff3686251f"),
      ("07-hooked_code.dump", "7851584bbab8aba8"),
      ("08-wrong_constant.dump", "8a2c790c7dcac3cd"),
      ("09-leftover_tag.dump", "4e1de91a452afc7d"),
      ("10-wrong_constant.dump", "d1f8b959c54277fa"),
      ("11-leftover_tag.dump", "ed32066707405e9e"),
      ("12-wrong_constant.dump", "41896057eeb5490e"),
      ("13-leftover_tag.dump", "4a9b48a53da92bd5"),
      ("app.image", "3ff1f3f5f399db47"),
    ] {
      file = scenarios.read_file_bytes("demo/{name}") else panic("{name} is missing")
      expect codec.hex(sha256.sha256(file)).starts_with(digest)
    }

    expect lines_of("triage demo/app.image demo") == [
      "bug at offset 0x00000008: 6 machines, 6 crashes",
      "  verdicts   6 probable software",
      "  cause      a bug overwrote the pointer (6 of 6)",
      "  dump       demo/08-wrong_constant.dump",
      "bug at offset 0x00001788: 1 machine, 1 crash",
      "  verdicts   1 probable software",
      "  cause      the program used an object after freeing it (1 of 1)",
      "  dump       demo/05-use_after_free.dump",
      "bug at offset 0x00001a08: 1 machine, 1 crash",
      "  verdicts   1 probable software",
      "  cause      the program used null, or a small number, as a pointer (1 of 1)",
      "  dump       demo/04-null_pointer.dump",
      "bug at offset 0x00003990: 1 machine, 1 crash",
      "  verdicts   1 possible hardware",
      "  cause      the program failed one of its own checks (1 of 1)",
      "  dump       demo/03-flipped_fixup.dump",
      "bug at offset 0x00009408: 1 machine, 1 crash",
      "  verdicts   1 inconclusive",
      "  cause      a bug overwrote the pointer (1 of 1)",
      "  dump       demo/06-scribbled_pointer.dump",
      "bug at offset 0x0000d308: 1 machine, 1 crash",
      "  verdicts   1 probable software",
      "  cause      a hook, a debugger or a stray write overwrote the code (1 of 1)",
      "  dump       demo/07-hooked_code.dump",
      "machine 853b559647364cea: 1 crash",
      "  verdicts   1 probable hardware",
      "  dump       demo/01-flipped_pointer.dump",
      "machine d14224b2094538be: 1 crash",
      "  verdicts   1 probable hardware",
      "  dump       demo/02-flipped_instruction.dump",
      "13 crashes: 11 in 6 bugs, 2 set aside on 2 machines",
    ]

    // This is README.md's example of a given bit.
    expect lines_of("triage demo/app.image demo --stuck 853b559647364cea:26")
      .has("machine 853b559647364cea: 1 crash, bit 26 stuck")
  })
}
