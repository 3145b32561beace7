// A simulated network, which delays, loses and repeats packets as its seed decides.
import random
import sorted { SortedMap }
import ./protocol { Packet }
import ./ticks { Tick }

// It stops short of 100, since a run could never end if every packet were lost.
pub type Percent = Int where 0 <= it <= 99

// In ticks. Every tick is simulated, even an empty one. The owner chose this limit.
pub const longest_delay = 1000
pub type Delay = Int where 1 <= it <= longest_delay

// The defaults describe a perfect network.
pub data Faults { max_delay: Delay = 1, loss: Percent = 0, repeats: Percent = 0 }

// The longest that a packet and its prompt answer can take.
pub fn Faults.round_trip(self) -> Tick { 2 * @max_delay }

pub data Traffic { sent: Size = 0, lost: Size = 0, repeated: Size = 0 }

pub type Network {
  faults: Faults,
  rng: random.Rng,
  in_flight: SortedMap<Tick, List<Packet>> = SortedMap.new(),  // by the tick of arrival
  pub readonly traffic: Traffic = Traffic {},
  pub readonly history: ProofOnly<List<Packet>> = proof_only([]),  // all that it was given to send
}
  // It makes up no packet, and damages none.
  claim @in_flight.is_valid()
  claim every entry in @in_flight.entries() {
    every packet in entry.value { @history.has(packet) }
  }

pub fn Network.new(faults: Faults, seed: Int) -> Network {
  Network { faults, rng: random.new(seed) }
}

pub fn Network.send(edit self, take packet: Packet, now: Tick) {
  claim @history == old @history + [packet]

  @history = proof_only(@history + [packet])
  @traffic.sent += 1
  if @rng.below(100) < @faults.loss {
    @traffic.lost += 1
    return
  }

  if @rng.below(100) < @faults.repeats {
    @traffic.repeated += 1
    @carry(packet, now)
  }

  @carry(packet, now)
}

fn Network.carry(edit self, take packet: Packet, now: Tick) {
  proved require @history.has(packet)
  claim @history == old @history

  arrival = now + 1 + @rng.below(@faults.max_delay)
  @in_flight.get_or_insert(arrival, []).push(packet)
}

// Returns the packets that arrive at this tick. Call it for every tick.
pub fn Network.arrivals(edit self, now: Tick) -> List<Packet> {
  claim @history == old @history and every packet in result { @history.has(packet) }

  @in_flight.remove(now) else []
}
