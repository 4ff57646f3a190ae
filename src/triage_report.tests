import ./bit_set { BitSet }
import ./dump { MachineId }
import ./ranking { crash_in }

test "every count has thousands commas" {
  crashes = List.filled_by(1001, at => crash_in(:outside_code, u64(at)))
    + List.filled_by(1002, at => crash_in(:at_offset(u32(at * 4)), u64(at)))
    + List.filled(1003, crash_in(:set_aside(MachineId(5), BitSet.of([0])), 5))
    + List.filled_by(
      1004,
      at => crash_in(:set_aside(MachineId(u64(at + 6)), BitSet()), u64(at + 6)),
    )
  expect text(ranking.rank(crashes), top: 1, names: 3, copies: 1007, refused: 1006).lines() == [
    "bug outside the code: 1,001 machines, 1,001 crashes",
    "  verdicts   1,001 inconclusive",
    "  cause      a bug overwrote the pointer (1,001 of 1,001)",
    "  dump       0.dump",
    "  dump       1.dump",
    "  dump       10.dump",
    "and 1,002 more bugs",
    "machine 0000000000000005: 1,003 crashes, bit 0 stuck",
    "  verdicts   1,003 inconclusive",
    "  dump       5.dump",
    "  dump       5.dump",
    "  dump       5.dump",
    "and 1,004 more machines",
    "4,010 crashes: 2,003 in 1,003 bugs, 2,007 set aside on 1,005 machines; 1,007 copies; 1,006 more refused",
  ]
}

test "a machine's heading lists its stuck bits, rising" {
  crash = crash_in(:set_aside(MachineId(5), BitSet.of([31, 9, 0, 10])), 5)
  expect heading(ranking.rank([crash])[0])
    == "machine 0000000000000005: 1 crash, bits 0, 9, 10, 31 stuck"
}
