// When a source that has had no events for a while follows the clock instead.
import ./arrivals { Arrivals }
import ./link { capacity }
import ./source { Feed, Position, is_before_arrival }
import ./ticks { Tick, no_tick }
import ./windows { Time, Windowing }

// The owner chose this limit.
pub const max_idle_ticks = 10_000_000
pub type IdleTicks = Int where 1 <= it <= max_idle_ticks

// What a source is told at each tick, if it's to follow the clock when it's quiet.
pub data Idling { quiet_after: IdleTicks, present: Time }

// What a source keeps in memory about its time without events.
pub type Lull {
  pub readonly since: Tick,  // when it last read an event, or else was first started
  // How many more declarations it may make by the clock until it has read all that has arrived.
  // They take room on its links, so with no end to them it could stay backed up for ever.
  leeway: Size = capacity,
}

pub fn Lull.new(since: Tick) -> Lull { Lull { since } }

// Call this at each tick, after any reading.
pub fn Lull.note_reading(edit self, now: Tick, has_read: Bool, awaits_arrival: Bool) {
  claim @since == if has_read { now } else { old @since }

  if has_read { @since = now }
  if awaits_arrival { @leeway = capacity }
}

// If the source is quiet, moves its watermark up to the clock.
pub fn Lull.keep_up(
  edit self,
  edit position: Position,
  now: Tick,
  idling: Idling,
  feed: Feed,
  windowing: Windowing,
) {
  proved require is_before_arrival(idling.present, feed)
  claim @since == old @since
  claim if now < @since + idling.quiet_after { position == old position }
  claim position.offset == old position.offset and position.late == old position.late
  claim old position.watermark
    <= position.watermark
    <= max(old position.watermark, idling.present - windowing.lateness)
  claim if (old position).fits(feed.events, windowing) { position.fits(feed.events, windowing) }

  if now - @since < idling.quiet_after or @leeway == 0 { return }

  declared = position.watermark
  if not position.follow_clock(idling.present, feed, windowing) {
    // The clock only gets further ahead, so there's no use in looking again at each tick.
    @leeway = 0
  } else if position.watermark > declared {
    @leeway -= 1
  }
}

// When `note_reading` or `keep_up` next has something to do, unless the source reads before that.
pub fn Lull.due_at(
  self,
  position: Position,
  awaits_arrival: Bool,
  quiet_after: IdleTicks,
  arrivals: Arrivals,
  windowing: Windowing,
) -> Tick {
  if awaits_arrival and @leeway < capacity { return 0 }
  if @leeway == 0 or position.is_finished() { return no_tick }

  max(@since + quiet_after, arrivals.first_tick_from(position.next_declaration(windowing)))
}
