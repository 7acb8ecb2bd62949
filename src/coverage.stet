// Surveys the whole map at given tilts.
import ./beam { Block }
import ./lane_math { lanes }
import ./reception { Network }
import ./scene { Scene }
import ./tilts { Tilt }

// A location has one of these, so it's assigned to exactly one antenna or to none.
pub type Service =
  | served(antenna: u32)
  | drowned  // Its strongest signal would do, but for the other antennas.
  | weak

// Returns each location's service.
pub fn survey(scene: Scene, chosen: [Tilt]) -> List<Service> {
  claim result.size == scene.terrain.heights.cells.size

  network = Network.of(scene, chosen)
  locations = scene.terrain.locations()
  var services = List.filled(scene.terrain.heights.cells.size, Service.weak)
  services.parallel_chunks(lanes, (first, edit chunk) => {
    survey_block(network, Block.of(scene.terrain, locations[first..first + chunk.size]), edit chunk)
  })

  services
}

simd fn survey_block(network: Network, block: Block, edit services: [Service]) {
  receivers = network.receivers(block, network.all)
  heard = network.listen(receivers, network.all, receivers.noise_alone())
  for k, edit service in services {
    (strongest, min_signal) = (heard.strongest[k], receivers.min_signal[k])
    service = if network.serves(strongest, heard.total[k], min_signal) {
      :served(heard.antenna[k])
    } else if network.serves(strongest, F64(strongest) + F64(receivers.noise[k]), min_signal) {
      :drowned
    } else {
      :weak
    }
  }
}

// People, by the service that they get.
pub data Census { served: Int, drowned: Int, weak: Int, by_antenna: List<Int> }

pub fn Census.of(services: [Service], people: [u32], antenna_count: Size) -> Census {
  require people.size == services.size

  // Everyone is counted once, and everyone who's served is counted for one antenna.
  claim result.served + result.drowned + result.weak == people.sum()
  claim result.served == result.by_antenna.sum()

  var served = 0, drowned = 0, weak = 0, by_antenna = List.filled(antenna_count, 0)
  for location, service in services {
    match service {
      :served(antenna) => {
        served += people[location]
        by_antenna[Int(antenna)] += people[location]
      }
      :drowned => drowned += people[location]
      :weak => weak += people[location]
    }
  }

  Census { served, drowned, weak, by_antenna }
}
