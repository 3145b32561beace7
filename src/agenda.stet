// When each node next has something to do, so that a tick can pass over the others. It's harmless
// to run a node sooner, but one that's run later would change the run's ticks and packets.
import ./protocol { Node }
import ./ticks { Tick, no_tick }

pub type Agenda {
  coordinator: Tick = 0,
  sources: List<Tick>,
  workers: List<Tick>,  // of those that are switched on
  earliest: Tick = 0,   // no later than any of those
}

// Every node is due at once.
pub fn Agenda.new(sources: Size, workers: Size) -> Agenda {
  Agenda { sources: List.filled(sources, 0), workers: List.filled(workers, 0) }
}

pub fn Agenda.is_anything_due(self, now: Tick) -> Bool { @earliest <= now }

pub fn Agenda.is_due(self, node: Node, now: Tick) -> Bool {
  match node {
    :coordinator => @coordinator <= now
    :publisher => false  // It only answers packets.
    :source(index) => @sources[index] <= now
    :worker(index) => @workers[index] <= now
  }
}

pub fn Agenda.set(edit self, node: Node, due_at: Tick) {
  @earliest = min(@earliest, due_at)
  match node {
    :coordinator => @coordinator = due_at
    :publisher => {}
    :source(index) => @sources[index] = due_at
    :worker(index) => @workers[index] = due_at
  }
}

// Call this once a tick's nodes have run.
pub fn Agenda.look_ahead(edit self) {
  @earliest = min(@coordinator, min(@sources.min() else no_tick, @workers.min() else no_tick))
}
