// Puts a run into words.
import ./figures { Figures }
import ./input { Input }
import ./run { Action, Happening, Outcome }
import ./windows { Tally, Width }

// Gives the sources and the customers their names, and a window its start.
pub data Legend { sources: List<Text>, customers: List<Text>, width: Width }

pub fn Legend.new(input: Input, width: Width) -> Legend {
  Legend { sources: input.source_names(), customers: input.customer_names(), width }
}

// Which sections come before the summary.
pub data Sections { timeline: Bool, results: Bool }

// All that the command prints, with a blank line between sections.
pub fn whole(
  undisturbed: Outcome,
  disturbed: Outcome,
  differences: Map<Tally, Int>,
  legend: Legend,
  sections: Sections,
) -> Text {
  // A timeline can be tens of megabytes, so the rest is added to it and it's never copied.
  var text = if sections.timeline { timeline(disturbed, legend.sources) } else { "" }
  if sections.results { add_section(edit text, results(disturbed.published, legend)) }
  add_section(edit text, summary(undisturbed, disturbed) + verdict(differences, legend))
  text
}

fn add_section(edit text: Text, section: Str) {
  if not text.is_empty() and not section.is_empty() { text.add("\n") }
  text.add(section)
}

fn Legend.describe(self, tally: Tally) -> Text {
  name = escaped(@customers[tally.window.customer])
  "{name} {tally.window.end - @width}..{tally.window.end} {tally.count}"
}

// The soft hyphen, the zero-width space, the word joiner and the byte order mark.
fn is_invisible(char: Char) -> Bool { char is '\u{ad}' | '\u{200b}' | '\u{2060}' | '\u{feff}' }

// A name mustn't control the terminal, or pass for another name. So if it has what looks like an
// escape, that backslash is escaped too.
fn escaped(name: Str) -> Text {
  var text = ""
  for char in name.replace(`\u{`, `\u{5c}u{`).chars {
    if char.is_unsafe_to_print() or is_invisible(char) {
      text.add("\\u\{{Int(char).hex(1)}}")
    } else {
      text.push_char(char)
    }
  }

  text
}

pub fn timeline(outcome: Outcome, sources: [Text]) -> Text {
  var text = ""
  for index, name in sources { text.add("source-{index} reads {escaped(name)}\n") }

  digits = "{outcome.ticks}".size
  for (tick, happening) in outcome.timeline {
    number = "{tick}".pad_start(digits)
    text.add("tick {number}  {describe(happening)}\n")
  }

  text
}

fn describe(happening: Happening) -> Text {
  match happening {
    :disturbed(action) => "! {describe_action(action)}"
    :not_running(node) => "! {node} can't crash, since it isn't running"
    :autoscaled(workers) => "autoscale to {workers.with_noun("worker")}"
    :started(0, _, shares) => "start from the beginning, with {shares.size.with_noun("worker")}"
    :started(checkpoint, offsets, shares) =>
      "back to checkpoint {checkpoint}: inputs rewind to {offsets}, windows are dealt {shares}"
    :checkpoint_begun(number) => "checkpoint {number} begins"
    :checkpoint_completed(number, open, released, backlog) =>
      "checkpoint {number} completes: {open.with_noun("window")} open, {released} closed"
        + (backlog.map(events => ", backlog {events.with_commas()}") else "")
    :published(count) => "{count.with_noun("result")} published"
  }
}

fn describe_action(action: Action) -> Text {
  match action {
    :crash(node) => "crash of {node}"
    :resize(workers) => "resize to {workers.with_noun("worker")}"
  }
}

// Sorted, so that the listings of two runs can be compared line by line.
fn results(published: [Tally], legend: Legend) -> Text {
  published.sorted_by(tally => tally.window).map(tally => "{legend.describe(tally)}\n").join("")
}

pub fn summary(undisturbed: Outcome, disturbed: Outcome) -> Text {
  traffic = disturbed.traffic
  var text = "undisturbed: {totals(undisturbed)}\ndisturbed:   {totals(disturbed)}\n"
  text.add("network:     {traffic.sent.with_noun("packet")} sent, ")
  text.add("{traffic.lost.with_commas()} lost, {traffic.repeated.with_commas()} repeated\n")
  if undisturbed.figures is some(calm) and disturbed.figures is some(rough) {
    text.add(compare_figures(calm, rough))
  }

  // The timeline may be left out, and a disturbance that didn't happen mustn't pass for a recovery.
  for (tick, happening) in disturbed.timeline {
    if happening is :not_running(node) {
      text.add("{node} wasn't running for its crash at tick {tick}\n")
    }
  }

  for disturbance in disturbed.unreached {
    action = describe_action(disturbance.action)
    text.add("the run ended before the {action} at tick {disturbance.at}\n")
  }

  text
}

fn totals(outcome: Outcome) -> Text {
  results = outcome.published.size.with_noun("result")
  counted = outcome.published.sum(tally => tally.count).with_noun("event")
  late = outcome.late.with_commas()
  "{results} counting {counted} ({late} late), in {outcome.ticks.with_noun("tick")}"
}

fn compare_figures(undisturbed: Figures, disturbed: Figures) -> Text {
  lines = [
    ("cost:        {disturbed.cost.with_noun("worker-tick")}", undisturbed.cost),
    ("backlog:     at most {disturbed.backlog.with_noun("event")}", undisturbed.backlog),
    ("wait:        at most {disturbed.wait.with_noun("tick")}", undisturbed.wait),
  ]
  lines.map(((start, figure)) => "{start} ({figure.with_commas()} undisturbed)\n").join("")
}

fn verdict(differences: Map<Tally, Int>, legend: Legend) -> Text {
  if differences.is_empty() { return "The published results are the same.\n" }

  var text = "The published results DIFFER.\n"
  for tally, surplus in differences {
    kind = if surplus < 0 { "missing" } else { "extra" }
    text.add("{kind}: {legend.describe(tally)}\n".repeat(surplus.abs()))
  }

  text
}
