// Chooses the number of workers by the load. It grows at once, and shrinks patiently.
import ./arrivals { Arrivals }
import ./ticks { Tick }
import ./windows { WorkerCount }

// The owner chose these numbers.
const recent_ticks = 100     // how long an arrival adds to the load
const load_per_worker = 300  // in events
const patience = 300         // how many ticks a need lasts

pub data WorkerRange { fewest: WorkerCount, most: WorkerCount } where fewest <= most

pub WorkerRange is Shown, FromText {
  misfit = "must be MIN..MAX, with 1 <= MIN <= MAX <= 1000"

  fn text(self) -> Text { "{@fewest}..{@most}" }

  fn read(text: Str) -> WorkerRange? {
    (before, after) = text.cut_text("..")
    fewest = try WorkerCount.of(try before.parse_digits(10))
    most = try WorkerCount.of(try after?.parse_digits(10))
    if fewest <= most { WorkerRange { fewest, most } } else { none }
  }
}

// How many workers the load calls for, when a checkpoint completes at this tick.
pub fn need(backlog: Size, arrivals: Arrivals, now: Tick) -> Size {
  recent = arrivals.total(now) - arrivals.total(now - recent_ticks)
  (backlog + recent).ceil_div(load_per_worker)
}

data Need { at: Tick, workers: Size }

pub type Autoscaler { pub readonly range: WorkerRange, needs: List<Need> }

// The workers that a run starts with count as a need at tick 0.
pub fn Autoscaler.new(range: WorkerRange, workers: WorkerCount) -> Autoscaler {
  Autoscaler { range, needs: [Need { at: 0, workers }] }
}

pub fn Autoscaler.add_need(edit self, now: Tick, workers: Size) {
  @needs.push(Need { at: now, workers })
}

// Returns the target at a checkpoint that completes with this need: the greatest need of the last
// 300 ticks, brought within the range.
pub fn Autoscaler.choose(edit self, now: Tick, need: Size) -> WorkerCount {
  claim @range.fewest <= result <= @range.most

  // No recent need that the range allows is left unmet, and no worker is kept without one.
  claim result >= min(need, @range.most)
  claim every earlier in old @needs {
    if earlier.at > now - 300 { result >= min(earlier.workers, @range.most) }
  }

  claim result == @range.fewest
    or result <= need
    or (old @needs).any(earlier => earlier.at > now - 300 and result <= earlier.workers)

  @add_need(now, need)
  @needs.retain(earlier => now - earlier.at < patience)

  greatest = @needs.max_by(recent => recent.workers) else panic("this tick has a need")
  greatest.workers.clamp(@range.fewest, @range.most)
}
