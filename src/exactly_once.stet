// What it means for checkpoints and results to be right. It follows from the nodes' promises
// (promises.stet), given that they read what was sent to them (delivery.stet).
part exactly_once_proof

import ./accepted { accepted_in }
import ./checkpoint { Checkpoint }
import ./coordinator { Coordinator, are_reported, is_share, nth_parts }
import ./cuts { cut, cut_stays, events, markers, reports_grow, saved_parts, saved_positions }
import ./delivery { Mail, reads_what_was_sent }
import ./job { Job }
import ./promises { Intake, Reading, is_part_between }
import ./protocol { Message }
import ./source { Position, passed_is_final }
import ./source_machine { SourceMachine }
import ./windows { Tally, Window, mentions, mentions_have_counts, owner, total }
import ./worker { Part }
import ./worker_machine { parts_sent }

// How many of all the job's events are accepted into a window.
pub spec fn true_count(job: Job, window: Window) -> Int {
  job.inputs.sum(input => accepted_in(input, job.windowing, window))
}

// How many of those come before these positions, of which each source has one.
spec fn count_before(job: Job, positions: [Position], window: Window) -> Int {
  range_list(0, job.inputs.size).sum(source => accepted_before(job, positions, source, window))
}

spec fn accepted_before(job: Job, positions: [Position], source: Int, window: Window) -> Int {
  position = positions.get(source) else return 0
  input = job.inputs.get(source) else return 0
  position.accepted(input, job.windowing, window)
}

pub spec fn have_passed(positions: [Position], window: Window) -> Bool {
  every position in positions { window.end <= position.watermark }
}

spec fn fit(job: Job, positions: [Position]) -> Bool {
  positions.size == job.inputs.size
    and every source, position in positions { position.fits(job.inputs[source], job.windowing) }
}

// A checkpoint is right if its open windows are those that some source hasn't passed, and they
// count just the accepted events before its positions.
pub spec fn is_right(job: Job, checkpoint: Checkpoint) -> Bool {
  opaque
  positions = checkpoint.positions
  fit(job, positions) and every window: Window {
    checkpoint.open_count(window)
      == if have_passed(positions, window) { 0 } else { count_before(job, positions, window) }
  }
}

// The results are right if they're of the windows that every source has passed, once each and with
// their true counts.
pub spec fn are_right(job: Job, results: [Tally], positions: [Position]) -> Bool {
  opaque
  every window: Window {
    mentions(results, window) <= 1
      and total(results, window)
        == if have_passed(positions, window) { true_count(job, window) } else { 0 }
  }
}

// The spec's first rule: each window that has accepted events is published once, with their number.
pub spec fn is_exactly_once(job: Job, published: [Tally]) -> Bool {
  every window: Window {
    mentions(published, window) == min(true_count(job, window), 1)
      and total(published, window) == true_count(job, window)
  }
}

// The same while the job is still running: what's published is published once, with its true count,
// and only after every source has passed its end in the checkpoint that has these positions.
pub spec fn is_safe_so_far(job: Job, published: [Tally], positions: [Position]) -> Bool {
  opaque
  every tally in published {
    mentions(published, tally.window) == 1
      and tally.count == true_count(job, tally.window)
      and have_passed(positions, tally.window)
  }
}

// What's known of all the nodes together when the coordinator has completed a checkpoint.
pub spec data Completion { job: Job, coordinator: Coordinator, previous: Checkpoint, mail: Mail }

pub spec fn Completion.is_sound(self) -> Bool {
  identical(@mail.coordinator, @coordinator.mailbox)
    and @mail.is_in_order()
    and are_true(@job, @mail.sources)
    and is_right(@job, @coordinator.base)
    and @coordinator.has_completed_after(@previous)
}

// Whether each source has kept its promise, about its own input.
pub spec fn are_true(job: Job, sources: [SourceMachine]) -> Bool {
  sources.size == job.inputs.size
    and every index, source in sources { source.is_true_to(job.inputs[index], job.windowing) }
}

pub proof fn first_checkpoint_is_right(job: Job, checkpoint: Checkpoint) {
  require checkpoint.open.is_empty(), checkpoint.positions.size == job.inputs.size
  require every position in checkpoint.positions { position == Position {} }
  claim is_right(job, checkpoint), are_right(job, [], checkpoint.positions)
}

// This is the heart of the proof. A window's events all go to one worker, whose part has those from
// before the markers, and the markers are at the positions that the checkpoint has.
pub proof fn next_checkpoint_is_right(completion: Completion, released: [Tally]) {
  spec (job, latest) = (completion.job, completion.coordinator.latest)

  require completion.is_sound(), are_right(job, released, completion.previous.positions)

  claim is_right(job, latest), are_right(job, released + latest.closed, latest.positions)

  positions_fit(completion)
  prove every window: Window { completion.has_right_tallies_of(window) } by {
    window_is_right(completion, window)
  }

  prove every window: Window {
    mentions(released + latest.closed, window) <= 1
      and total(released + latest.closed, window)
        == if have_passed(latest.positions, window) { true_count(job, window) } else { 0 }
  } by {
    passed_count_is_true(job, latest.positions, window)
  }
}

pub proof fn published_is_safe(
  job: Job,
  published: [Tally],
  released: [Tally],
  positions: [Position],
) {
  require are_right(job, released, positions), published.is_prefix_of(released)
  claim is_safe_so_far(job, published, positions)
}

pub proof fn last_results_are_all(job: Job, released: [Tally], checkpoint: Checkpoint) {
  require are_right(job, released, checkpoint.positions)
  claim if checkpoint.is_final { is_exactly_once(job, released) }
}

pub proof fn right_results_agree(job: Job, expected: [Tally], actual: [Tally], tally: Tally) {
  require is_exactly_once(job, expected), is_exactly_once(job, actual)
  claim expected.count_of(tally) == actual.count_of(tally)

  // A window has at most one tally in each list, and its count is the true one in both.
  sole_tally_is_counted(expected, tally)
  sole_tally_is_counted(actual, tally)
}
