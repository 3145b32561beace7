import ./fixtures { first_batch, sent_to, snapshot_of }
import ./windows { Tally }

const window = Window { end: 10, customer: 0 }

test "an event behind a marker is left out of that checkpoint" {
  var machine = WorkerMachine(0)
  machine.receive(:coordinator, first_batch(1, [:start_counting([0, 0], [])]))
  machine.receive(:source(0), first_batch(1, [:event(window), :marker(1), :event(window)]))
  machine.work(0)
  expect sent_to(machine.flush(0, 5), :coordinator) == []

  machine.receive(:source(1), first_batch(1, [:event(window), :marker(1)]))
  machine.work(1)
  part = Part { open: snapshot_of([Tally { window, count: 2 }]), closed: [] }
  expect sent_to(machine.flush(1, 5), :coordinator) == [:worker_saved(1, part)]
}

test "a new epoch's events wait for its saved windows" {
  var machine = WorkerMachine(0)
  machine.receive(:coordinator, first_batch(1, [
    :start_counting([0], [Tally { window, count: 100 }]),
  ]))
  machine.work(0)
  machine.receive(:source(0), first_batch(2, [:event(window), :marker(1)]))
  machine.work(1)
  machine.receive(:coordinator, first_batch(2, [
    :start_counting([0], [Tally { window, count: 5 }]),
  ]))
  machine.work(2)

  part = Part { open: snapshot_of([Tally { window, count: 6 }]), closed: [] }
  expect sent_to(machine.flush(2, 5), :coordinator) == [:worker_saved(1, part)]
}

test "in a tick, a worker counts 4 events" {
  var machine = WorkerMachine(0)
  machine.receive(:coordinator, first_batch(1, [:start_counting([0], [])]))
  machine.receive(:source(0), first_batch(1, List.filled<Message>(8, :event(window))))
  machine.work(0)
  expect machine.worker is some(worker) and worker.open.get(window) == 4
}
