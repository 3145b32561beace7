part of source_machine

// If it was started, and given this input, it has kept a source's promise.
pub spec fn SourceMachine.is_true_to(self, input: [Event], windowing: Windowing) -> Bool {
  reading = Reading.told_in(@mailbox.popped, input, windowing) else return true
  if not reading.is_sound() { return true }

  reading.is_kept_by(@mailbox.sent)
    and if @state is :reading(task) { has_sent_up_to(reading, @mailbox.sent, task.position) }
}

// Whether a task has kept its promise so far, and is in the state to go on keeping it.
spec fn Task.is_true_to(self, mailbox: Mailbox, input: [Event], windowing: Windowing) -> Bool {
  reading = Reading.told_in(mailbox.popped, input, windowing) else return false
  reading.workers == @workers
    and reading.is_kept_by(mailbox.sent)
    and has_sent_up_to(reading, mailbox.sent, @position)
}

// Whether one step of a tick has left that so.
spec fn Task.keeps_promise(
  self,
  mailbox: Mailbox,
  earlier: Task,
  unsent: Mailbox,
  input: [Event],
  windowing: Windowing,
) -> Bool {
  if earlier.is_true_to(unsent, input, windowing) { @is_true_to(mailbox, input, windowing) }
}

// Whether every worker has been sent just what it's owed at this position.
spec fn has_sent_up_to(reading: Reading, sent: Streams, position: Position) -> Bool {
  opaque

  claim if result { position.fits(reading.input, reading.windowing) } by {
    prove if result { reading.is_carried_by(sent.of(:worker(0)), 0, position) }
  }

  every worker in 0..reading.workers {
    reading.is_carried_by(sent.of(:worker(worker)), worker, position)
  }
}

// Whether `sent` adds the events between `step.start` and `position`, each to its owner's stream.
spec fn has_routed(earlier: Streams, sent: Streams, step: Reading, position: Position) -> Bool {
  position.fits(step.input, step.windowing) and every worker in 0..step.workers {
    every window: Window {
      events(sent.of(:worker(worker)), window) - events(earlier.of(:worker(worker)), window)
        == step.owed(worker, position, window)
    }
  }
}

// Whether `sent` brings each worker from the watermark of `step.start` to this one.
spec fn has_declared(earlier: Streams, sent: Streams, step: Reading, watermark: Int) -> Bool {
  every worker in 0..step.workers {
    every start: Int {
      if declared(earlier.of(:worker(worker)), start) == step.start.watermark {
        declared(sent.of(:worker(worker)), start) == watermark
      }
    }
  }
}

spec fn has_broadcast(earlier: Streams, sent: Streams, workers: Int, message: Message) -> Bool {
  every peer: Node {
    is_included = peer is :worker(index) and index < workers
    sent.of(peer) == if is_included { earlier.of(peer) + [message] } else { earlier.of(peer) }
  }
}

// Whether `sent` adds a watermark for each worker if it has moved, and otherwise nothing.
spec fn has_told(earlier: Streams, sent: Streams, workers: Int, from: Int, to: Int) -> Bool {
  if to > from {
    has_broadcast(earlier, sent, workers, :watermark(to))
  } else {
    identical(sent, earlier)
  }
}

spec fn has_no_new_cut(earlier: Streams, sent: Streams, workers: WorkerCount) -> Bool {
  earlier.is_prefix_of(sent)
    and saved_positions(sent.of(:coordinator)) == saved_positions(earlier.of(:coordinator))
    and every worker in 0..workers {
      markers(sent.of(:worker(worker))) == markers(earlier.of(:worker(worker)))
    }
}

// Whether `sent` adds just a marker for each worker, and a report of this position.
spec fn is_cut_at(
  earlier: Streams,
  sent: Streams,
  workers: WorkerCount,
  position: Position,
) -> Bool {
  some(:source_saved(number, _)) = sent.of(:coordinator).last() else return false
  sent.of(:coordinator) == earlier.of(:coordinator) + [:source_saved(number, position)]
    and every worker in 0..workers {
      sent.of(:worker(worker)) == earlier.of(:worker(worker)) + [:marker(number)]
    }
}

// Between two markers, nothing that a source sends disturbs the cuts that it has made.
proof fn cuts_stay(reading: Reading, earlier: Streams, sent: Streams) {
  require reading.is_kept_by(earlier), has_no_new_cut(earlier, sent, reading.workers)
  claim reading.is_kept_by(sent)

  saved = saved_positions(sent.of(:coordinator))
  prove every worker in 0..reading.workers {
    every index in 0..saved.size {
      cut(sent.of(:worker(worker)), index + 1) == cut(earlier.of(:worker(worker)), index + 1)
    }
  } by {
    cut_stays(earlier.of(:worker(worker)), sent.of(:worker(worker)), index + 1)
  }
}

proof fn new_cut_is_right(reading: Reading, earlier: Streams, sent: Streams, position: Position) {
  require reading.is_kept_by(earlier), has_sent_up_to(reading, earlier, position)
  require is_cut_at(earlier, sent, reading.workers, position)
  claim reading.is_kept_by(sent), has_sent_up_to(reading, sent, position)

  prove has_sent_up_to(reading, sent, position)
}

// A source moves on from one position to another, and sends the workers what lies between.
proof fn moving_on_keeps_promise(
  task: Task,
  mailbox: Mailbox,
  earlier: Task,
  unsent: Mailbox,
  input: [Event],
  windowing: Windowing,
) {
  spec step = Reading { input, windowing, start: earlier.position, workers: earlier.workers }

  require task.workers == earlier.workers, identical(mailbox.popped, unsent.popped)
  require if step.is_sound() { has_routed(unsent.sent, mailbox.sent, step, task.position) }
  require has_declared(unsent.sent, mailbox.sent, step, task.position.watermark)
  require has_no_new_cut(unsent.sent, mailbox.sent, task.workers)

  claim task.keeps_promise(mailbox, earlier, unsent, input, windowing)

  if earlier.is_true_to(unsent, input, windowing)
      and Reading.told_in(unsent.popped, input, windowing) is some(reading) {
    cuts_stay(reading, unsent.sent, mailbox.sent)
  }
}

// A source cuts its streams where it is.
proof fn cutting_keeps_promise(task: Task, mailbox: Mailbox, unsent: Mailbox) {
  require unsent.popped.is_prefix_of(mailbox.popped)
  require is_cut_at(unsent.sent, mailbox.sent, task.workers, task.position)
  claim every input: List<Event> {
    every windowing: Windowing { task.keeps_promise(mailbox, task, unsent, input, windowing) }
  } by {
    if task.is_true_to(unsent, input, windowing)
        and Reading.told_in(unsent.popped, input, windowing) is some(reading) {
      new_cut_is_right(reading, unsent.sent, mailbox.sent, task.position)
    }
  }
}
