part of worker_machine

pub spec fn parts_sent(mailbox: Mailbox) -> [Part] { saved_parts(mailbox.sent.of(:coordinator)) }

// Whether the worker has kept its promise so far, and is in the state to go on keeping it.
spec fn is_counting(worker: Worker, mailbox: Mailbox) -> Bool {
  intake = Intake.told_in(mailbox.popped) else return false
  intake.is_kept_by(parts_sent(mailbox)) and has_taken_in(worker, intake, parts_sent(mailbox).size)
}

// Whether the worker's state is what comes of this intake, once it has saved so many parts.
spec fn has_taken_in(worker: Worker, intake: Intake, saved: Int) -> Bool {
  opaque
  is_in_step(worker, intake, saved) and holds_the_rest(worker, intake.up_to(saved), intake)
}

// It has each source's watermark, and has read nothing past the markers that it's waiting on.
spec fn is_in_step(worker: Worker, intake: Intake, saved: Int) -> Bool {
  worker.watermarks.size == intake.streams.size and every source, stream in intake.streams {
    worker.watermarks[source] == declared(stream, intake.watermarks[source])
      and markers(stream) == saved + (if worker.marked[source] { 1 } else { 0 })
      and cut(stream, saved + 1) == stream
  }
}

// It has the whole count of each window that its earlier parts didn't close, and no other.
spec fn holds_the_rest(worker: Worker, reported: Intake, intake: Intake) -> Bool {
  every window: Window {
    worker.held(window) == if reported.has_passed(window) { 0 } else { intake.count(window) }
  }
}

proof fn worker_starts(worker: Worker, mailbox: Mailbox) {
  require parts_sent(mailbox).is_empty(), worker.closed.is_empty(), not worker.marked.has(true)
  require Intake.told_in(mailbox.popped) is some(intake)
    and intake.watermarks == worker.watermarks
    and (every stream in intake.streams { stream.is_empty() })
    and every window: Window { worker.held(window) == total(intake.open, window) }
  claim is_counting(worker, mailbox)

  if Intake.told_in(mailbox.popped) is some(intake) {
    prove intake.up_to(0) == intake
    prove every window: Window { holds_passed_as_closed(worker, window) }

    prove has_taken_in(worker, intake, 0)
  }
}

spec fn holds_passed_as_closed(worker: Worker, window: Window) -> Bool {
  total(worker.closed, window)
    == if is_passed(window, worker.watermarks) { worker.held(window) } else { 0 }
}

spec fn with_message(intake: Intake, source: Int, message: Message) -> Intake {
  require 0 <= source < intake.streams.size

  Intake {
    ..intake,
    streams: intake.streams.with_item_at(source, intake.streams[source] + [message]),
  }
}

// One more message moves none of the cuts that were already made.
proof fn intake_stays(intake: Intake, source: Int, message: Message, n: Int) {
  require 0 <= source < intake.streams.size, markers(intake.streams[source]) >= n
  claim with_message(intake, source, message).up_to(n) == intake.up_to(n)
}

proof fn parts_stay(intake: Intake, source: Int, message: Message, parts: [Part]) {
  require 0 <= source < intake.streams.size, intake.is_kept_by(parts)
  claim with_message(intake, source, message).is_kept_by(parts)

  prove every n in 0..parts.size + 1 {
    with_message(intake, source, message).up_to(n) == intake.up_to(n)
  }
}

// A source's watermark is at least what it was at any cut.
proof fn passed_stays_passed(intake: Intake, n: Int, window: Window) {
  claim if intake.up_to(n).has_passed(window) { intake.has_passed(window) }
}

// What the worker's rules do with a message that doesn't complete a part.
spec fn has_applied(earlier: Worker, source: Int, message: Message, worker: Worker) -> Bool {
  require 0 <= source < earlier.watermarks.size

  watermark = if message is :watermark(sent) { sent } else { earlier.watermarks[source] }
  watermark >= earlier.watermarks[source]
    and (if message is :event(window) { window.end > watermark })
    and worker.watermarks == earlier.watermarks.with_item_at(source, watermark)
    and worker.marked == earlier.marked.with_item_at(source, message is :marker(_))
    and every window: Window {
      worker.held(window) == earlier.held(window) + events([message], window)
    }
}

proof fn message_is_taken_in(
  earlier: Worker,
  intake: Intake,
  saved: Int,
  source: Int,
  message: Message,
  worker: Worker,
) {
  require 0 <= source < earlier.watermarks.size, not earlier.marked[source]
  require has_taken_in(earlier, intake, saved), has_applied(earlier, source, message, worker)
  claim source < intake.streams.size
    and has_taken_in(worker, with_message(intake, source, message), saved)

  next = with_message(intake, source, message)
  intake_stays(intake, source, message, saved)
  if message is :event(counted) { passed_stays_passed(intake, saved, counted) }
  prove every window: Window {
    next.count(window) == intake.count(window) + events([message], window)
  }

  prove holds_the_rest(worker, next.up_to(saved), next)
}

// What the worker's rules do with the last marker.
spec fn has_saved(earlier: Worker, source: Int, part: Part, worker: Worker) -> Bool {
  (every other, is_marked in earlier.marked { is_marked or other == source })
    and worker.watermarks == earlier.watermarks
    and identical(worker.open, earlier.open)
    and worker.closed.is_empty()
    and not worker.marked.has(true)
    and part.closed == earlier.closed
    and every window: Window {
      part.open.count(window) + total(part.closed, window) == earlier.held(window)
    }
}

proof fn part_is_right(
  earlier: Worker,
  intake: Intake,
  parts: [Part],
  source: Int,
  message: Message,
  part: Part,
  worker: Worker,
) {
  require 0 <= source < earlier.watermarks.size, not earlier.marked[source], message is :marker(_)
  require has_taken_in(earlier, intake, parts.size), has_saved(earlier, source, part, worker)
  require intake.is_kept_by(parts)
  claim source < intake.streams.size
    and with_message(intake, source, message).is_kept_by(parts + [part])
    and has_taken_in(worker, with_message(intake, source, message), parts.size + 1)

  next = with_message(intake, source, message)
  intake_stays(intake, source, message, parts.size)

  prove next.up_to(parts.size + 1) == next
  prove is_in_step(worker, next, parts.size + 1)
  prove every window: Window { next.count(window) == intake.count(window) }
  prove every window: Window {
    next.has_passed(window) == is_passed(window, earlier.watermarks)
  }

  prove every window: Window {
    if next.up_to(parts.size).has_passed(window) { next.has_passed(window) }
  } by {
    passed_stays_passed(next, parts.size, window)
  }

  prove holds_the_rest(earlier, next.up_to(parts.size), next)
  prove is_part_between(part, next.up_to(parts.size), next)
}

// A worker reads one message, and either applies it or, if it's the last marker, reports its part.
proof fn worker_keeps_promise(
  earlier: Worker,
  unread: Mailbox,
  source: Size,
  message: Message,
  worker: Worker,
  mailbox: Mailbox,
) {
  require is_counting(earlier, unread), source < earlier.watermarks.size, not earlier.marked[source]
  require identical(mailbox.popped, unread.popped.add(:source(source), [message]))
  require if identical(mailbox.sent, unread.sent) {
    has_applied(earlier, source, message, worker)
  } else {
    message is :marker(_)
      and parts_sent(mailbox).last() is some(part)
      and parts_sent(mailbox) == parts_sent(unread) + [part]
      and has_saved(earlier, source, part, worker)
  }

  claim is_counting(worker, mailbox)

  if Intake.told_in(unread.popped) is some(intake) {
    prove Intake.told_in(mailbox.popped) == with_message(intake, source, message)
    if identical(mailbox.sent, unread.sent) {
      parts_stay(intake, source, message, parts_sent(unread))
      message_is_taken_in(earlier, intake, parts_sent(unread).size, source, message, worker)
    } else {
      if parts_sent(mailbox).last() is some(part) {
        part_is_right(earlier, intake, parts_sent(unread), source, message, part, worker)
      }
    }
  }
}
