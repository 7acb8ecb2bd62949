// Checks the required places again, with none of the search's bounds, estimates or running totals.
import ./beam { Block, Turn }
import ./lane_math { Row, lanes }
import ./reception { Network }
import ./scene { Scene }
import ./search { Change }

// Whether every required place is served after each one of the changes.
pub fn keeps_places_covered(scene: Scene, changes: [Change]) -> Bool {
  network = Network.of(scene, scene.starting_tilts())
  scene.required.chunks(lanes).all(places => {
    keeps_served(network, Block.of(scene.terrain, places.map(place => place.location)), changes)
  })
}

simd fn keeps_served(network: Network, block: Block, changes: [Change]) -> Bool {
  receivers = network.receivers(block, network.all)
  var signals = List<Row>()
  for antenna, source in network.beams {
    signals.push(receivers.signal(source, source.view(block), network.turns[antenna]))
  }

  for change in changes {
    source = network.beams[change.antenna]
    signals[change.antenna] = receivers.signal(source, source.view(block), Turn.of(change.to))

    var heard = network.noise_alone(receivers)
    for antenna, signal in signals { heard.add(u32(antenna), signal) }

    // Spare lanes repeat the last place, so they're served too.
    served = network.serves(heard.strongest, heard.total, receivers.min_signal)
    if served != u32.max_value() { return false }
  }

  true
}
