// Checks the required places again, with none of the search's bounds, estimates or running totals.
import ./beam { Block, Turn }
import ./lane_math { Row, lanes }
import ./reception { Network, Receivers }
import ./scene { Scene }
import ./search { Change }

// Whether each required place that's served just before one of the changes is served after it.
pub fn keeps_places_covered(scene: Scene, changes: [Change]) -> Bool {
  network = Network.of(scene, scene.starting_tilts())
  scene.required.chunks(lanes).all(places => {
    keeps_served(network, Block.of(scene.terrain, places.map(place => place.location)), changes)
  })
}

simd fn keeps_served(network: Network, block: Block, changes: [Change]) -> Bool {
  receivers = network.receivers(block, network.all)
  var signals = List<Row>()
  for antenna, source in network.beams {
    signals.push(receivers.signal(source, source.view(block), network.turns[antenna]))
  }

  var were_served = served_by(network, receivers, signals)
  for change in changes {
    source = network.beams[change.antenna]
    signals[change.antenna] = receivers.signal(source, source.view(block), Turn.of(change.to))

    // Spare lanes repeat the last place, so they're lost only if it is.
    served = served_by(network, receivers, signals)
    if were_served & ~served != 0 { return false }
    were_served = served
  }

  true
}

inline fn served_by(network: Network, receivers: Receivers, signals: [Row]) -> u32 {
  var heard = network.noise_alone(receivers)
  for antenna, signal in signals { heard.add(u32(antenna), signal) }
  network.serves(heard.strongest, heard.total, receivers.min_signal)
}
