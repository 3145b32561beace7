import ./fixtures { events_at }

test "an arrival at tick 10,000,000 is taken" {
  options = cli.parse<RunOptions>("restream", ["--pace", "2"])
  expect options.job([events_at([7]), events_at([9, 20_000_008])]) succeeds
}
