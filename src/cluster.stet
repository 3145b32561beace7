// The simulation: all the nodes and the network between them, moved on one tick at a time.
import ./coordinator { Coordinator }
import ./link { Tick }
import ./machine { Machine }
import ./network { Faults, Network }
import ./protocol { Packet }
import ./publisher { Publisher }
import ./windows { Event, Positive, Windowing }

pub data Job {
  inputs: List<List<Event>>,  // one for each source
  windowing: Windowing,
  workers: Positive,
  checkpoint_interval: Positive,
}

pub type Cluster {
  job: read Job,
  timeout: Positive,
  pub readonly now: Tick = 0,
  pub readonly network: Network,
  pub readonly coordinator: Coordinator,
  pub readonly publisher: Publisher = Publisher(),
  sources: List<Machine>,
  workers: List<Machine>,
}

pub fn Cluster.new(job: Job, faults: Faults, seed: Int) -> Cluster {
  Cluster {
    job,
    timeout: faults.round_trip(),
    network: Network(faults, seed),
    coordinator: Coordinator(job.inputs.size, job.workers, job.checkpoint_interval),
    sources: List.filled_by(job.inputs.size, index => Machine(:source(index))),
    workers: List.filled_by(job.workers, index => Machine(:worker(index))),
  }
}

pub fn Cluster.is_done(self) -> Bool { @coordinator.is_done() }

pub fn Cluster.tick(edit self) {
  var sent = List<Packet>()
  for packet in @network.arrivals(@now) {
    match packet.receiver {
      :coordinator => @coordinator.receive(packet.sender, packet.payload)
      :publisher => sent.push(@publisher.receive(packet.payload))
      :source(index) => @sources[index].receive(packet.sender, packet.payload)
      :worker(index) => @workers[index].receive(packet.sender, packet.payload)
    }
  }

  _ = @coordinator.work(@now)
  sent.append(@coordinator.flush(@now, @timeout))

  for index, edit machine in @sources {
    machine.work(@now, @job.inputs[index], @job.windowing)
    sent.append(machine.flush(@now, @timeout))
  }

  for edit machine in @workers {
    machine.work(@now, [], @job.windowing)
    sent.append(machine.flush(@now, @timeout))
  }

  for packet in take sent { @network.send(packet, @now) }
  @now += 1
}
