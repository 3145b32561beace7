import ./model { all_counts, in_order, random_faults, random_inputs, random_job }
import ./run
import ./windows { Windowing }

test "a run under chaos publishes the model's counts" (seed: u32) {
  var rng = random.new(seed)
  inputs = random_inputs(edit rng)
  job = random_job(inputs, edit rng)
  ticks = run.undisturbed(job).ticks
  chosen = disturbances(job, [], 10, ticks, seed)
  expect chosen.size == 10 and chosen.all(disturbance => disturbance.at < ticks)

  outcome = run.disturbed(job, chosen, random_faults(edit rng), seed)
  expect in_order(outcome.published) == all_counts(job)
}

test "chaos crashes every kind of node, and resizes to at most 4 more workers" {
  windowing = Windowing { width: 1, lateness: 0 }
  job = Job { inputs: [[], []], windowing, workers: 2, checkpoint_interval: 1 }
  var expected = Set.of<Action>([:crash(:coordinator), :crash(:publisher)])
  for index in 0..2 { expected.add(:crash(:source(index))) }
  for index in 0..6 {
    expected.extend([:crash(:worker(index)), :resize(index + 1)])
  }

  chosen = disturbances(job, [], 2000, 5, 1)
  expect Set.of(chosen.map(disturbance => disturbance.action)) == expected
  expect Set.of(chosen.map(disturbance => disturbance.at)) == Set.of<Tick>([0, 1, 2, 3, 4])
}

test "chaos resizes to as many as 4 more workers, or to 1,000 if that's fewer" {
  (workers, most) = each((1, 5), (995, 999), (996, 1000), (997, 1000), (999, 1000), (1000, 1000))
  windowing = Windowing { width: 1, lateness: 0 }
  job = Job { inputs: [[]], windowing, workers, checkpoint_interval: 1 }
  sizes = disturbances(job, [], 100_000, 5, 1).filter_map(disturbance => {
    if disturbance.action is :resize(size) { size } else { none }
  })

  expect sizes.min() == 1 and sizes.max() == most
}
