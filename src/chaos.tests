import ./model { all_counts, in_order, random_faults, random_job }
import ./run

test "a run under chaos publishes the model's counts" (seed: u32) {
  var rng = random.new(seed)
  job = random_job(edit rng)
  ticks = run.undisturbed(job).ticks
  chosen = disturbances(job, 10, ticks, seed)
  expect chosen.size == 10 and chosen.all(disturbance => disturbance.at < ticks)

  outcome = run.disturbed(job, chosen, random_faults(edit rng), seed)
  expect in_order(outcome.published) == all_counts(job)
}
