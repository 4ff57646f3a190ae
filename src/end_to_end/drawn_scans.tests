// Compares `scan` with the plain model, on drawn batches.
import server/scenarios { CommandResult, run_command, write_file }
import ../batches
import ../dump_file
import ../main { with_image }
import ../model { Census, Outcome, Reading, Row, Turn }

// Keeps the lines of a scan that the model knows, and drops their remarks.
fn modeled_lines(output: Str) -> List<Text> {
  var kept = List<Text>()
  for line in output.lines() {
    label = line.words().first() else continue
    if not line.starts_with(" ") or label is "repair" | "code" | "changed" | "widespread" {
      kept.push(line.cut_text(" (").0.trim())
    } else if label == "likeliest" and line.ends_with(model.crashes_anyway) {
      kept.push(model.crashes_anyway)
    }
  }

  kept
}

// Scans a drawn batch from its files, and returns the model's outcome and turns for each dump.
fn scan_like_the_model(seed: u64) -> List<(Outcome, List<Turn>)> {
  image = batches.program()
  batch = batches.draw(seed)
  readings = batch.crashes.map(drawn => Reading.of(drawn.dump(), image))
  census = Census.of(readings, batch.many)
  outcomes = readings.map(reading => census.scan(reading))

  var brief = List<Text>(), full = List<Text>()
  for at, outcome in outcomes {
    name = "{seed}/{at.zero_pad(3)}.dump"
    write_file(name, dump_file.encode(batch.crashes[at].dump()))
    brief.push("{name}: {outcome.row.verdict}")
    full.push("{name}: {outcome.row.verdict}")
    full.extend(outcome.lines)
  }

  counts = ["probable hardware", "possible hardware", "inconclusive", "probable software"].map(
    verdict => "{outcomes.count(outcome => outcome.row.verdict == verdict)} {verdict}"
  )
  summary = "{outcomes.size.with_noun("dump", "dumps")}: {counts.join(", ")}"
  expect run_command("scan app {seed} --many {batch.many} --brief")
    == CommandResult { stdout: "{brief.join("\n")}\n{summary}\n" }
  expect modeled_lines(run_command("scan app {seed} --many {batch.many}").stdout)
    == full + [summary]
  List.filled_by(readings.size, at => (outcomes[at], census.turns(readings[at])))
}

test "a scan matches the plain model" (seed: u64) with scenarios {
  with_image(batches.program(), () => { _ = scan_like_the_model(seed) })
}

test "drawn batches reach every row of the table, each kind of shared value and the rules for chance"
    with scenarios {
  set_time_limit(120s)
  with_image(batches.program(), () => {
    dumps = List.filled_by(200, seed => u64(seed)).flat_map(seed => scan_like_the_model(seed))
    for row in Row.all {
      expect dumps.count(((outcome, _)) => outcome.row == row) >= 10
    }

    for turn in Turn.all { expect dumps.count(((_, turns)) => turns.has(turn)) >= 10 }

    shared =
      dumps.flat_map(((outcome, _)) => outcome.lines).filter(line => line.starts_with("widespread"))
    for kind in [
      "bad pointer",
      "instruction's pointer",
      "at any instruction",
      "at any offset",
      "wrong at offset",
      "impossible",
    ] {
      expect shared.count(line => line.contains(kind)) >= 10
    }

    expect shared.count(line => line.contains("have 0x") and line.contains("at offset")) >= 10
  })
}
