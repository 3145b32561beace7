part of exactly_once

// The checkpoint is the nth of its epoch.
spec fn Completion.n(self) -> Int { @coordinator.latest.number - @coordinator.base.number }

spec fn Completion.reading(self, source: Int) -> Reading {
  Reading {
    input: @job.inputs.get(source) else [],
    windowing: @job.windowing,
    start: @coordinator.base.positions.get(source) else Position {},
    workers: @coordinator.workers,
  }
}

// What it means for the checkpoint to be right about one window.
spec fn Completion.has_right_tallies_of(self, window: Window) -> Bool {
  latest = @coordinator.latest
  was_closed = have_passed(@previous.positions, window)
  is_closed = have_passed(latest.positions, window)
  count = count_before(@job, latest.positions, window)
  (is_closed or not was_closed)
    and latest.open_count(window) == (if is_closed { 0 } else { count })
    and total(latest.closed, window) == (if is_closed and not was_closed { count } else { 0 })
    and mentions(latest.closed, window) <= 1
}

proof fn passed_count_is_true(job: Job, positions: [Position], window: Window) {
  require fit(job, positions)
  claim if have_passed(positions, window) {
    count_before(job, positions, window) == true_count(job, window)
  }

  if have_passed(positions, window) {
    prove every source, input in job.inputs {
      accepted_before(job, positions, source, window) == accepted_in(input, job.windowing, window)
    } by {
      // This is why it's safe to close a window, whether an event or the clock moved the watermark.
      passed_is_final(positions[source], input, job.windowing, window)
    }
  }
}

// A source that has reported was started from the base, and has kept its promise since.
proof fn source_kept_promise(completion: Completion, source: Size) {
  require completion.is_sound(), source < completion.job.inputs.size

  spec node = completion.mail.sources[source]
  claim node.mailbox.epoch == completion.coordinator.mailbox.epoch
  claim completion.reading(source).is_sound()
    and completion.reading(source).is_kept_by(node.mailbox.sent)
  claim saved_positions(completion.coordinator.mailbox.popped.of(:source(source)))
    .is_prefix_of(saved_positions(node.mailbox.sent.of(:coordinator)))

  reads_what_was_sent(completion.mail, :source(source), :coordinator)
  reads_what_was_sent(completion.mail, :coordinator, :source(source))
  heard = completion.coordinator.mailbox.popped.of(:source(source))
  reports_grow(heard, node.mailbox.sent.of(:coordinator))
}

// So what a worker read from it, up to a marker, is what's owed at the position that it reported.
proof fn stream_is_right(
  completion: Completion,
  source: Size,
  worker: Size,
  stream: [Message],
  n: Int,
  positions: [Position],
) {
  require completion.is_sound(),
    source < completion.job.inputs.size,
    worker < completion.coordinator.workers
  require stream.is_prefix_of(completion.mail.wire(:source(source), :worker(worker))),
    markers(stream) >= n
  require are_reported(
    positions, completion.coordinator.base, completion.coordinator.mailbox.popped, n,
  )
  claim source < positions.size
    and completion.reading(source).is_carried_by(cut(stream, n), worker, positions[source])

  source_kept_promise(completion, source)
  sent = completion.mail.sources[source].mailbox.sent
  cut_stays(stream, sent.of(:worker(worker)), n)
}

proof fn positions_fit(completion: Completion) {
  require completion.is_sound()
  claim fit(completion.job, completion.coordinator.latest.positions)

  prove every source in 0..completion.job.inputs.size {
    completion.coordinator.latest.positions[source].fits(
      completion.job.inputs[source],
      completion.job.windowing,
    )
  } by {
    source_kept_promise(completion, source)

    // Any worker's stream shows that a saved position fits the input, and there's always a first.
    stream = completion.mail.wire(:source(source), :worker(0))
    prove markers(stream) >= completion.n()
    stream_is_right(
      completion,
      source,
      0,
      stream,
      completion.n(),
      completion.coordinator.latest.positions,
    )
  }
}

// Whether a worker was started from the base, and has since read what the sources sent it.
spec fn Completion.gave(self, worker: Size, intake: Intake) -> Bool {
  intake.watermarks == @coordinator.base.positions.map(position => position.watermark)
    and is_share(intake.open, worker, @coordinator.base, @coordinator.workers)
    and every source, stream in intake.streams {
      stream.is_prefix_of(@mail.wire(:source(source), :worker(worker))) and markers(stream) >= @n()
    }
}

spec fn Completion.intake(self, worker: Size) -> Intake? {
  Intake.told_in((try @mail.workers.get(worker)).mailbox.popped)
}

spec fn Completion.parts(self) -> [Part?] {
  nth_parts(@coordinator.mailbox.popped, @coordinator.workers, @n())
}

// Likewise each worker, so its part in the checkpoint is of what came before the nth markers.
proof fn worker_kept_promise(completion: Completion, worker: Size) {
  require completion.is_sound(), worker < completion.coordinator.workers
  claim completion.intake(worker) is some(intake)
    and completion.gave(worker, intake)
    and completion.parts()[worker] is some(part)
    and is_part_between(part, intake.up_to(completion.n() - 1), intake.up_to(completion.n()))

  mail = completion.mail
  reads_what_was_sent(mail, :worker(worker), :coordinator)
  reads_what_was_sent(mail, :coordinator, :worker(worker))
  heard = completion.coordinator.mailbox.popped.of(:worker(worker))
  prove completion.parts()[worker] == saved_parts(heard).get(completion.n() - 1)
  prove saved_parts(heard).size >= completion.n() >= 1
  prove not heard.is_empty()
  prove worker < mail.workers.size
  node = mail.workers[worker]
  prove node.mailbox.epoch == mail.coordinator.epoch
  prove node.mailbox.popped.of(:coordinator).first()
    == mail.coordinator.sent.of(:worker(worker)).first()
  reports_grow(heard, node.mailbox.sent.of(:coordinator))
  prove completion.intake(worker) is not none
  if completion.intake(worker) is some(intake) {
    prove intake.is_kept_by(parts_sent(node.mailbox))
    prove every source, stream in intake.streams {
      stream.is_prefix_of(mail.wire(:source(source), :worker(worker)))
    } by {
      reads_what_was_sent(mail, :source(source), :worker(worker))
    }

    prove completion.gave(worker, intake)
    prove parts_sent(node.mailbox).get(completion.n() - 1) == completion.parts()[worker]
  }
}

// Up to the markers of a checkpoint, a worker has taken in its customers' events before its
// positions.
proof fn intake_is_right(
  completion: Completion,
  worker: Size,
  intake: Intake,
  n: Int,
  positions: [Position],
  window: Window,
) {
  spec (job, base) = (completion.job, completion.coordinator.base)

  require completion.is_sound(),
    worker < completion.coordinator.workers,
    completion.gave(worker, intake)
  require n <= completion.n(),
    are_reported(positions, base, completion.coordinator.mailbox.popped, n)

  claim intake.up_to(n).has_passed(window) == have_passed(positions, window)
  claim if have_passed(base.positions, window) {
    have_passed(positions, window)
  } else {
    intake.up_to(n).count(window)
      == if worker == owner(window.customer, completion.coordinator.workers) {
        count_before(job, positions, window)
      } else {
        0
      }
  }

  claim if worker != owner(window.customer, completion.coordinator.workers) {
    intake.up_to(n).count(window) == 0
  }

  streams = intake.up_to(n).streams
  prove every source in 0..streams.size {
    completion.reading(source).is_carried_by(streams[source], worker, positions[source])
  } by {
    stream_is_right(completion, source, worker, intake.streams[source], n, positions)
  }

  if worker == owner(window.customer, completion.coordinator.workers) {
    streams_add_up(job, streams, base.positions, positions, window)
  } else {
    prove every stream in streams { events(stream, window) == 0 }
  }
}

proof fn streams_add_up(
  job: Job,
  streams: [List<Message>],
  from: [Position],
  to: [Position],
  window: Window,
) {
  require streams.size == job.inputs.size
  require every source, stream in streams {
    events(stream, window)
      == accepted_before(job, to, source, window) - accepted_before(job, from, source, window)
  }

  claim streams.sum(stream => events(stream, window))
    == count_before(job, to, window) - count_before(job, from, window)
}

// The owner's part has all of a window, and the other parts have none of it.
spec fn Completion.is_right_part(self, worker: Int, slot: Part?, window: Window) -> Bool {
  part = slot else return false
  if worker != owner(window.customer, @coordinator.workers) {
    return part.open.count(window) == 0 and total(part.closed, window) == 0
  }

  was_closed = have_passed(@previous.positions, window)
  is_closed = have_passed(@coordinator.latest.positions, window)
  count = count_before(@job, @coordinator.latest.positions, window)
  (is_closed or not was_closed)
    and part.open.count(window) == (if is_closed { 0 } else { count })
    and total(part.closed, window) == (if is_closed and not was_closed { count } else { 0 })
    and mentions(part.closed, window) <= 1
}

proof fn part_is_right(completion: Completion, worker: Size, window: Window) {
  require completion.is_sound(), worker < completion.coordinator.workers
  claim completion.is_right_part(worker, completion.parts()[worker], window)

  worker_kept_promise(completion, worker)
  if completion.intake(worker) is some(intake) {
    intake_is_right(
      completion,
      worker,
      intake,
      completion.n() - 1,
      completion.previous.positions,
      window,
    )
    intake_is_right(
      completion,
      worker,
      intake,
      completion.n(),
      completion.coordinator.latest.positions,
      window,
    )
  }
}

// If only one piece counts a window, the pieces together have just that one's tallies of it.
proof fn only_one_counts(
  slots: [Part?],
  piece: fn(Part?) -> List<Tally>,
  only: Int,
  window: Window,
) {
  require only >= 0, every index, slot in slots { index == only or total(piece(slot), window) == 0 }

  spec own = if only < slots.size { piece(slots[only]) } else { [] }
  claim total(slots.flat_map(piece), window) == total(own, window)
  claim mentions(slots.flat_map(piece), window) == mentions(own, window)

  if slots.last() is some(last) {
    only_one_counts(slots[..slots.size - 1], piece, only, window)
    mentions_have_counts(piece(last), window)
  }
}

proof fn window_is_right(completion: Completion, window: Window) {
  require completion.is_sound()
  claim completion.has_right_tallies_of(window)

  parts = completion.parts()
  prove every worker, slot in parts { completion.is_right_part(worker, slot, window) } by {
    part_is_right(completion, worker, window)
  }

  only = owner(window.customer, completion.coordinator.workers)
  only_one_counts(parts, slot => slot?.closed else [], only, window)
}

proof fn sole_tally_is_counted(tallies: [Tally], tally: Tally) {
  require mentions(tallies, tally.window) <= 1
  claim tallies.count_of(tally) == if total(tallies, tally.window) == tally.count { 1 } else { 0 }

  if not tallies.is_empty() {
    sole_tally_is_counted(tallies[..tallies.size - 1], tally)
    mentions_have_counts(tallies[..tallies.size - 1], tally.window)
  }
}
