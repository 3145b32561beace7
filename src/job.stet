// What a run is asked to count, and how. It says nothing of crashes, resizes or the network.
import ./arrivals { Arrivals, Pace }
import ./quiet { IdleTicks }
import ./windows { Event, Positive, Windowing, WorkerCount }

// The events are most of the program's memory, so a job only borrows them.
pub data Job {
  inputs: [List<Event>],  // one for each source
  windowing: Windowing,
  workers: WorkerCount,
  checkpoint_interval: Positive,
  pace: Pace? = none,       // none if the sources read flat out
  idle: IdleTicks? = none,  // how soon a source is quiet, and follows the pace's clock
}

// They're as many as the events, so a run's cluster and its meter share them.
pub fn Job.arrivals(self) -> Frozen<Arrivals>? { Frozen.of(Arrivals(@inputs, try @pace)) }
