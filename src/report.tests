import ./network { Traffic }
import ./run { Disturbance }
import ./windows { Window }

const legend = Legend { sources: ["web"], customers: ["ada", "b\u{1b}o"], width: 60 }
const first = Tally { window: Window { end: 60, customer: 0 }, count: 3 }
const second = Tally { window: Window { end: 120, customer: 1 }, count: 1 }

const outcome = Outcome {
  published: [second, first],
  late: 1,
  ticks: 40,
  traffic: Traffic { sent: 1200, lost: 5, repeated: 0 },
  timeline: [
    (0, :started(0, [0], [0, 0])),
    (9, :disturbed(:resize(3))),
    (10, :started(1, [16], [2, 1, 1])),
  ],
  unreached: [Disturbance { at: 99, action: :crash(:worker(1)) }],
}

expect timeline(outcome, ["web"]).lines() == [
  "source-0 reads web",
  "tick  0  start from the beginning, with 2 workers",
  "tick  9  ! resize to 3 workers",
  "tick 10  back to checkpoint 1: inputs rewind to [16], windows are dealt [2, 1, 1]",
]

expect summary(outcome, outcome).lines()[1..] == [
  "disturbed:   2 results counting 4 events (1 late), in 40 ticks",
  "network:     1,200 packets sent, 5 lost, 0 repeated",
  "the run ended before the crash of worker-1 at tick 99",
]

test "results are sorted, and a name can't control the terminal" {
  expect results(outcome.published, legend) == "ada 0..60 3\nb\\u\{1b}o 60..120 1\n"
}

test "a verdict lists each difference" {
  expect verdict(Map.of_pairs([(first, -1), (Tally { ..first, count: 4 }, 1)]), legend)
    == "The published results DIFFER.\nmissing: ada 0..60 3\nextra: ada 0..60 4\n"
}

fn listing_for(customer: Str) -> Text {
  results([first], Legend { ..legend, customers: [customer] })
}

test "names that differ only in a direction mark are told apart" {
  expect listing_for("ada\u{200e}") != listing_for("ada\u{200f}")
}

// Every name that three of these pieces can spell.
fn names_from(pieces: [Str]) -> Set<Text> {
  var names = Set<Text>()
  for start in pieces {
    for middle in pieces {
      for end in pieces { names.add("{start}{middle}{end}") }
    }
  }

  names
}

test "each name is shown in a way of its own, with nothing unsafe in it" {
  // These can spell a control character, its replacement, or what an escape for it might be.
  pieces = ["", "\u{1b}", "\u{1}", "\u{200f}", "\u{fffd}", `\`, `u{`, "1b}", "x1b"]
  names = names_from(pieces)
  for shown in [
    names.map(name => listing_for(name)),
    names.map(name => timeline(outcome, [name])),
  ] {
    expect Set.of(shown).size == names.size
    expect shown.all(text => text.chars.all(char => char == '\n' or not char.is_unsafe_to_print()))
  }
}

expect listing_for(`sales\zoë`) == "sales\\zoë 0..60 3\n"

test "a paced run's figures follow the network's, the disturbed run's first" {
  calm = Outcome { ..outcome, figures: Figures { cost: 172_818, backlog: 42_218, wait: 5588 } }
  rough = Outcome { ..outcome, figures: Figures { cost: 1, backlog: 1, wait: 1 } }
  expect summary(calm, rough).lines()[3..] == [
    "cost:        1 worker-tick (172,818 undisturbed)",
    "backlog:     at most 1 event (42,218 undisturbed)",
    "wait:        at most 1 tick (5,588 undisturbed)",
    "the run ended before the crash of worker-1 at tick 99",
  ]
}

expect describe(:checkpoint_completed(2, 1, 0, 1204))
  == "checkpoint 2 completes: 1 window open, 0 closed, backlog 1,204"

// What a reader sees of a text.
fn as_seen(text: Str) -> Text {
  var seen: Text = text
  for invisible in ["\u{ad}", "\u{200b}", "\u{200e}", "\u{200f}", "\u{2060}", "\u{feff}"] {
    seen = seen.replace(invisible, "")
  }

  seen
}

test "wherever a name is printed, no invisible character lets it pass for another" {
  pieces = ["", "a", "\u{ad}", "\u{200b}", "\u{200e}", "\u{2060}", "\u{feff}", `\`, `u{`, "ad}"]
  names = names_from(pieces)
  differences = Map.of_pairs([(first, 1)])
  for shown in [
    names.map(name => listing_for(name)),
    names.map(name => timeline(outcome, [name])),
    names.map(name => verdict(differences, Legend { ..legend, customers: [name] })),
  ] {
    expect Set.of(shown.map(text => as_seen(text))).size == names.size
  }
}

// Scripts and emoji need their joiners and accents, so those are printed as they are.
expect listing_for("cafe\u{301}\u{200c}\u{200d}") == "cafe\u{301}\u{200c}\u{200d} 0..60 3\n"
