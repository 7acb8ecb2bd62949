// The checks on a finished plan. Only a bug can fail one, so they panic before any file is written.
import ./beam { Block, Turn }
import ./lane_math { Row, lanes }
import ./reception { Network, Receivers }
import ./scene { Scene }
import ./search { Change, Plan }
import ./spill { Excess }
import ./study { Outcome, Spills, Study }
import ./tally { Score }

// Compares what the search counted with the study's fresh surveys, and looks for harm in both.
pub fn confirm(scene: Scene, plan: Plan, found: Study) {
  if not keeps_places_covered(scene, plan.changes) { panic("a change loses a required place") }

  confirm_score(plan.first_score, found.before)
  confirm_score(plan.score, found.after)
  if scene.required.any(place => found.before.covers(place) and not found.after.covers(place)) {
    panic("a fresh survey shows that a required place was lost")
  }

  if found.spill is some(spill) { confirm_spill(scene, plan, spill) }
}

fn confirm_score(score: Score, outcome: Outcome) {
  if outcome.census.served != score.people_served or outcome.uncovered.size != score.faults.missed {
    panic("the search's count differs from a fresh survey's")
  }
}

fn confirm_spill(scene: Scene, plan: Plan, spill: Spills) {
  (before, after) = (spill.before.by_antenna, spill.after.by_antenna)

  // The search adds up each change's difference, so a wrong one would still show here.
  if plan.spills is some(counted) and counted != after {
    panic("the search's spill differs from a fresh survey's")
  }

  if Excess.of(scene.spill_limits(), before, after).raised != 0 {
    panic("a fresh survey shows that an antenna's excess was raised")
  }
}

// Whether each required place that's served just before one of the changes is served after it.
// It uses none of the search's bounds, estimates or running totals.
pub fn keeps_places_covered(scene: Scene, changes: [Change]) -> Bool {
  network = Network.of(scene, scene.starting_tilts())
  scene.required.chunks(lanes).all(places => {
    keeps_served(network, Block.of(scene.terrain, places.map(place => place.location)), changes)
  })
}

simd fn keeps_served(network: Network, block: Block, changes: [Change]) -> Bool {
  receivers = network.receivers(block, network.all)
  var signals = List<Row>()
  for antenna, source in network.beams {
    signals.push(receivers.signal(source, source.view(block), network.turns[antenna]))
  }

  var were_served = served_by(network, receivers, signals)
  for change in changes {
    source = network.beams[change.antenna]
    signals[change.antenna] = receivers.signal(source, source.view(block), Turn.of(change.to))

    // Spare lanes repeat the last place, so they're lost only if it is.
    served = served_by(network, receivers, signals)
    if were_served & ~served != 0 { return false }
    were_served = served
  }

  true
}

inline fn served_by(network: Network, receivers: Receivers, signals: [Row]) -> u32 {
  var heard = network.noise_alone(receivers)
  for antenna, signal in signals { heard.add(u32(antenna), signal) }
  network.serves(heard.strongest, heard.total, receivers.min_signal)
}
