// Compares `triage` with the plain model, on drawn batches.
import random
import server/scenarios { run_command, write_file }
import ../batches
import ../dump_file
import ../main { stuck, triage_lines, with_image }
import ../model { Reading }
import ../triage_model { Upload }

// Returns the first software explanation in one report of a scan, but for a widespread value's.
fn software_explanation(report: Str) -> Text {
  explanations = report.lines().filter_map(line => line.cut_text("  software: ").1)
  explanations.first_where(text => not text.starts_with("chips fail independently"))
    else panic("the report has no software explanation")
}

// Draws stuck bits to give, some twice. Most are at a repair of one of their machine's crashes.
fn draw_given(uploads: [Upload], edit rng: random.Rng) -> List<(u64, Int)> {
  var given: List<(u64, Int)> = [(rng.next(), rng.below(32))]
  for upload in uploads {
    reading = upload.reading
    for bit in reading.repair_bits {
      if rng.below(2) == 0 { given.push((reading.machine, bit)) }
    }

    if rng.below(8) == 0 { given.push((reading.machine, rng.below(32))) }
  }

  given
}

// Triages a drawn batch, with some copies and in two orders, without given bits and then with them.
// Returns the model's two answers.
fn triage_like_the_model(seed: u64) -> (triage_model.Answer, triage_model.Answer) {
  image = batches.program()
  batch = batches.draw_with_failing_machines(seed)
  var rng = random.stream(seed, 2), crashes = copy batch.crashes
  for _ in 0..rng.below(4) { crashes.push(batch.crashes[rng.below(batch.crashes.size)]) }
  rng.shuffle(edit crashes)

  var names = List.filled_by(crashes.size, at => "{seed}/{at}.dump")
  files = crashes.map(drawn => dump_file.encode(drawn.dump()))
  for at, name in names { write_file(name, files[at]) }
  scanned = run_command("scan app {names.join(" ")} --many {batch.many}").stdout
  reports = scanned.split_text("\n\n").list()
  uploads = List.filled_by(crashes.size, at => Upload {
    name: names[at],
    file: files[at],
    reading: Reading.of(crashes[at].dump(), image),
    explanation: software_explanation(reports[at]),
  })

  top = if rng.below(3) == 0 { 1 + rng.below(4) } else { 99 }
  most_names = if rng.below(3) == 0 { 1 + rng.below(4) } else { 999 }
  answer = triage_model.triage(uploads, batch.many, top, most_names)
  options = "--many {batch.many} --top {top} --names {most_names}"
  expect triage_lines("{seed} {options}") == answer.lines
  rng.shuffle(edit names)
  expect triage_lines("{names.join(" ")} {options}") == answer.lines

  given = draw_given(uploads, edit rng)
  informed = triage_model.triage(uploads, batch.many, top, most_names, given)
  flags = given.map(((machine, bit)) => stuck(machine, bit))
  expect triage_lines("{seed} {options} {flags.join(" ")}") == informed.lines
  expect triage_lines("{flags.reversed().join(" ")} {names.join(" ")} {options}") == informed.lines
  (answer, informed)
}

test "triage matches the plain model, whatever the order of the dumps" (seed: u64) with scenarios {
  set_time_limit(120s)
  with_image(batches.program(), () => { _ = triage_like_the_model(seed) })
}

test "drawn batches reach each kind of entry, and each side of the rules on stuck bits"
    with scenarios {
  set_time_limit(120s)
  with_image(batches.program(), () => {
    pairs = List.filled_by(120, seed => triage_like_the_model(u64(seed)))
    answers = pairs.map(pair => pair.0)
    for words in [
      "at offset", "in bit", "in code", "outside the code", "stuck", "more bug", "more machine",
      "cop",
    ] {
      expect answers.count(answer => answer.lines.any(line => line.contains(words))) >= 5
    }

    // Giving bits leaves the turns of the found ones as they were.
    for turn in triage_model.Turn.all { expect pairs.count(pair => pair.1.turns.has(turn)) >= 5 }
  })
}
