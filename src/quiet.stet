// When a source that has had no events for a while follows the clock instead.
import ./arrivals { Pace }
import ./link { capacity }
import ./source { Feed, Position, is_before_arrival }
import ./ticks { Tick, no_tick }
import ./windows { Time, Windowing }

// The owner chose this limit.
pub const max_idle_ticks = 10_000_000
pub type IdleTicks = Int where 1 <= it <= max_idle_ticks

// What a source is told at each tick, if it's to follow the clock when it's quiet.
pub data Idling { quiet_after: IdleTicks, present: Time, pace: Pace }

// The first tick after `now` at which the clock has reached a time.
fn Idling.tick_reaching(self, time: Int, now: Tick) -> Tick {
  // A very wide window can end beyond the last tick.
  Tick.of(now + max((time - @present).ceil_div(@pace), 1)) else no_tick
}

// What a source keeps in memory about its time without events.
pub type Lull {
  pub readonly since: Tick,  // when it last read an event, or else was first started
  // How many more declarations it may make by the clock until it has read all that has arrived.
  // They take room on its links, so with no end to them it could stay backed up for ever.
  leeway: Size = capacity,
}

pub fn Lull.new(since: Tick) -> Lull { Lull { since } }

// Call this at each tick, after any reading.
pub fn Lull.note_reading(edit self, now: Tick, has_read: Bool, awaits_arrival: Bool) {
  claim @since == if has_read { now } else { old @since }

  if has_read { @since = now }
  if awaits_arrival { @leeway = capacity }
}

// If the source is quiet, moves its watermark up to the clock.
pub fn Lull.keep_up(
  edit self,
  edit position: Position,
  now: Tick,
  idling: Idling,
  feed: Feed,
  windowing: Windowing,
) {
  proved require is_before_arrival(idling.present, feed)
  claim @since == old @since
  claim if now < @since + idling.quiet_after { position == old position }
  claim position.offset == old position.offset and position.late == old position.late
  claim old position.watermark
    <= position.watermark
    <= max(old position.watermark, idling.present - windowing.lateness)
  claim if (old position).fits(feed.events, windowing) { position.fits(feed.events, windowing) }

  if now - @since < idling.quiet_after or @leeway == 0 { return }

  declared = position.watermark
  if not position.follow_clock(idling.present, feed, windowing) {
    // The clock only gets further ahead, so there's no use in looking again at each tick.
    @leeway = 0
  } else if position.watermark > declared {
    @leeway -= 1
  }
}

// When `note_reading` or `keep_up` next has something to do, unless the source reads before that.
pub fn Lull.due_at(
  self,
  position: Position,
  now: Tick,
  idling: Idling,
  feed: Feed,
  windowing: Windowing,
) -> Tick {
  // It has caught up, so the next tick gives back the leeway that it has used.
  if position.awaits_arrival(feed) and @leeway < capacity { return now + 1 }
  if @leeway == 0 or position.is_finished() { return no_tick }

  max(@since + idling.quiet_after, idling.tick_reaching(position.next_declaration(windowing), now))
}

test "a time that has passed is due at the next tick, and one beyond the last tick never is" {
  idling = Idling { quiet_after: 1, present: 50, pace: 5 }
  expect [0, 50, 55, 56].map(time => idling.tick_reaching(time, 7)) == [8, 8, 8, 9]
  expect idling.tick_reaching(8_000_000_000_000_000_000, 7) == no_tick
}
