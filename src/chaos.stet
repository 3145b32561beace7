// Chooses crashes and resizes at random.
import random
import ./job { Job }
import ./run { Action, Disturbance }
import ./ticks { Tick }
import ./windows { max_workers }

// All the disturbances are chosen before the run, and kept in memory. The owner chose this limit.
pub const max_count = 100_000
pub type Count = Int where 0 <= it <= max_count

// Spreads `count` disturbances over the first `ticks` ticks. At one tick they follow those that
// were `asked` for, whose resizes change which workers there are to crash.
pub fn disturbances(
  job: Job,
  asked: [Disturbance],
  count: Count,
  ticks: Tick,
  seed: Int,
) -> List<Disturbance> {
  // A job with no sources ends before its first tick.
  if ticks == 0 { return [] }

  // The network has the same seed, and this keeps their choices apart.
  var rng = random.stream(seed, 1)
  var workers = job.workers, chosen = List<Disturbance>()
  var upcoming = Deque.of(asked.sorted_by(disturbance => disturbance.at))
  for at in List.filled_by(count, _ => rng.below(ticks)).sorted() {
    while upcoming.first() is some(next) and next.at <= at {
      if next.action is :resize(resized) { workers = resized }
      upcoming.pop_front()
    }

    action: Action = match rng.below(8) {
      0 => :crash(:coordinator)
      1 => :crash(:publisher)
      2 => :crash(:source(rng.below(job.inputs.size)))
      3..=5 => :crash(:worker(rng.below(workers)))
      else => {
        workers = rng.between(1, min(job.workers + 4, max_workers))
        :resize(workers)
      }
    }

    chosen.push(Disturbance { at, action })
  }

  chosen
}
