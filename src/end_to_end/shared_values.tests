// The same bad value on many machines. The rules that allow for chance have their own files.
import server/scenarios { CommandResult, run_command }
import ../fixtures { Case, at_load, load_through }
import ../main { totals, with_three_dumps, write_dump }

test "the same bad value on many machines is software" with scenarios {
  with_three_dumps(() => {
    lines = [1, 2, 3].map(machine => "in/{machine}.dump: probable software\n").join("")
    expect run_command("scan app in --brief")
      == CommandResult { stdout: "{lines}3 dumps: {totals(0, 3)}\n" }
    expect run_command("scan app in --many 4").stdout.ends_with("{totals(3, 0)}\n")
    expect run_command("scan app in/1.dump in/2.dump in/1.dump").stdout
      .ends_with("{totals(3, 0)}\n")
  })
}

test "a bad pointer counts even if its instruction has changed, or its fault is impossible"
    with scenarios {
  with_three_dumps(() => {
    third = Case { ..load_through(0x4100_0000), machine: 3 }
    write_dump(
      "in/3",
      each(
        Case { ..third, damage: [(at_load, 1 << 20)] },
        Case { ..third, fault: :bad_access(0x4100_0010), pages: [] },
      ),
    )
    output = run_command("scan app in").stdout
    expect output.ends_with("{totals(0, 3)}\n")
    expect output.count("r2 = 0x41000000 is far from any object") == 3
  })
}
