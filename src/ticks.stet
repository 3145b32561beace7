// The simulation's clock, which counts ticks from 0.

pub type Tick = Size

// When something is due that no passing of time will bring about. No run gets this far.
pub const no_tick: Tick = Size.largest()
