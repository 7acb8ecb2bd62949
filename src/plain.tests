// Slow and obvious versions of the program's parts. The first radio model is in F64, with the
// library's math, and shares no arithmetic with the vector code.
import math { pi }
import ./beam { Beam, Turn }
import ./coverage { Service }
import ./lane_math { angle_from_axis, angle_of_sine, exp2, log2 }
import ./reception { Network }
import ./samples { Town }
import ./scene { Antenna, Scene }
import ./tally { Faults, Score }
import ./terrain { Point, Terrain }
import ./tilts { Tilt }

// How far below its peak the beam's shape leaves a spot at this height.
pub fn shape_loss_db(antenna: Antenna, tilt: Tilt, point: Point, height_m: F64) -> F64 {
  (east, north) = (point.east - antenna.position.east, point.north - antenna.position.north)

  // These are formulas 7.1-18 and 7.1-19 of 3GPP TR 38.901, which work on angles and not vectors.
  bearing = east.atan2(north) - antenna.azimuth.to_radians()
  zenith = east.hypot(north).atan2(height_m - antenna.altitude_m)
  down = tilt.radians()
  own_zenith = (bearing.cos() * zenith.sin() * down.sin() + zenith.cos() * down.cos()).acos()
  own_bearing = (bearing.sin() * zenith.sin()).atan2(
    bearing.cos() * zenith.sin() * down.cos() - zenith.cos() * down.sin()
  )

  horizontal = 12.0 * (own_bearing.to_degrees() / antenna.model.horizontal_width).powi(2)
  vertical = 12.0 * ((own_zenith.to_degrees() - 90.0) / antenna.model.vertical_width).powi(2)
  min(horizontal + min(vertical, 20.0), 25.0)
}

pub fn signal_dbm(scene: Scene, antenna: Antenna, tilt: Tilt, location: Size) -> F64 {
  (point, height_m) = (scene.terrain.center_of(location), scene.terrain.heights.cells[location])
  (east, north) = (point.east - antenna.position.east, point.north - antenna.position.north)
  shape_loss = shape_loss_db(antenna, tilt, point, height_m)

  wavelength = 299.792458 / scene.radio.frequency_mhz
  distance = max(east.hypot(north).hypot(F64(height_m) - antenna.altitude_m), 1.0)
  distance_loss =
    20.0 * (4.0 * pi / wavelength).log10() + 10.0 * scene.radio.loss_exponent * distance.log10()

  antenna.power_dbm + antenna.model.gain_dbi - shape_loss - distance_loss
}

// Returns none if the answer hangs on less than 0.02 dB, where rounding may go either way.
pub fn service(scene: Scene, chosen: [Tilt], location: Size) -> Service? {
  signals =
    List.filled_by(chosen.size, i => signal_dbm(scene, scene.antennas[i], chosen[i], location))
  best = signals.find_max_by(dbm => dbm) else panic("a scene has an antenna")

  var others_mw = milliwatts(scene.radio.noise_dbm)
  for i, dbm in signals {
    if i == best { continue }
    if 0.0 < signals[best] - dbm < 0.02 { return none }
    others_mw += milliwatts(dbm)
  }

  over_minimum = signals[best] - scene.radio.min_signal_dbm
  over_noise = signals[best] - scene.radio.noise_dbm - scene.radio.min_sinr_db
  over_others = signals[best] - 10.0 * others_mw.log10() - scene.radio.min_sinr_db
  if [over_minimum, over_noise, over_others].any(db => db.abs() < 0.02) { return none }

  if over_minimum < 0.0 or over_noise < 0.0 { return :weak }
  if over_others < 0.0 { return :drowned }
  :served(u32(signals.find(signals[best]) else panic("it's in the list")))
}

fn milliwatts(dbm: F64) -> F64 { F64(10).pow(dbm / 10.0) }

// For each antenna, whether a location is outside its mast's cell. Equal distances may be rounded a
// little apart.
pub fn outside_cells(scene: Scene, location: Size) -> List<Bool> {
  some(rules) = scene.spill else return scene.antennas.map(_ => false)
  center = scene.terrain.center_of(location)
  distances = scene.antennas.map(antenna => {
    (antenna.position.east - center.east).hypot(antenna.position.north - center.north)
  })

  nearest = distances.min() else panic("a scene has an antenna")
  distances.map(distance => distance > nearest + rules.overlap_m + 1e-12 * scene.terrain.cell_m)
}

// The vector code's own arithmetic, a location and an antenna at a time, with nothing skipped or
// shared. The fast code has to agree with this to the last bit. Powers are in the location's units.
data Listener { location: Size, scale: F32, noise: F64, min_signal: F64, powers: List<F64> }

fn Listener.new(network: Network, terrain: Terrain, location: Size) -> Listener {
  signals = List.filled_by(network.beams.size, i => {
    exact_signal(network.beams[i], network.turns[i], terrain, location)
  })

  var loudest_dbm = network.noise_dbm
  for signal in signals { loudest_dbm = max(loudest_dbm, signal.peak_dbm) }

  scale = F32(52 - (signals.size + 1).bit_width()) - loudest_dbm * 0.33219281
  Listener {
    location,
    scale,
    noise: units(network.noise_dbm, scale),
    min_signal: units(network.min_signal_dbm, scale),
    powers: signals.map(signal => units(signal.peak_dbm - signal.loss_db, scale)),
  }
}

fn Listener.power_from(self, source: Beam, turn: Turn, terrain: Terrain) -> F64 {
  signal = exact_signal(source, turn, terrain, @location)
  units(signal.peak_dbm - signal.loss_db, @scale)
}

// The strongest power, and the noise plus all the other powers.
data Contest { strongest: F64, others: F64 }

fn Contest.plus(self, power: F64) -> Contest {
  Contest { strongest: max(@strongest, power), others: @others + min(@strongest, power) }
}

fn Listener.contest(self, without: Size? = none) -> Contest {
  var contest = Contest { strongest: 0.0, others: @noise }
  for antenna, power in @powers {
    if without != antenna { contest = contest.plus(power) }
  }

  contest
}

fn Listener.is_served(self, contest: Contest, min_ratio: F64) -> Bool {
  contest.strongest >= @min_signal and contest.strongest >= min_ratio * contest.others
}

pub fn exact_service(network: Network, terrain: Terrain, location: Size) -> Service {
  listener = Listener(network, terrain, location)
  contest = listener.contest()
  if listener.is_served(contest, network.min_ratio) {
    return :served(u32(listener.powers.find(contest.strongest) else panic("it's in the list")))
  }

  alone = Contest { ..contest, others: listener.noise }
  if listener.is_served(alone, network.min_ratio) { :drowned } else { :weak }
}

// The highest thresholds that a location's strongest signal meets.
pub data Reading { sinr_db: F64, signal_dbm: F64 }

pub fn reading(network: Network, terrain: Terrain, location: Size) -> Reading {
  listener = Listener(network, terrain, location)
  contest = listener.contest()
  strongest = max(contest.strongest, 1.0)
  Reading {
    sinr_db: 10.0 * (strongest / max(contest.others, 1.0)).log10(),
    signal_dbm: (strongest.log2() - listener.scale) / F64(F32(0.33219281)),
  }
}

fn units(dbm: F32, scale: F32) -> F64 {
  F64(exp2(dbm.mul_add(0.33219281, scale).clamp(-2.0, 60.0)).floor())
}

pub data Signal { peak_dbm: F32, loss_db: F32 }

pub fn exact_signal(source: Beam, tilt: Turn, terrain: Terrain, location: Size) -> Signal {
  center = terrain.center_of(location)
  (east, north) = (F32(center.east) - source.site.east, F32(center.north) - source.site.north)
  rise = terrain.heights.cells[location] - source.site.altitude
  squared = east.mul_add(east, north.mul_add(north, rise * rise))
  to_unit = 1.0 / max(squared, 1e-20).sqrt()
  ahead = (east * source.azimuth.sin + north * source.azimuth.cos) * to_unit
  aside = (east * source.azimuth.cos - north * source.azimuth.sin) * to_unit
  up = rise * to_unit

  horizontal = angle_from_axis(ahead.mul_add(tilt.cos, -up * tilt.sin), aside)
  vertical = angle_of_sine(ahead.mul_add(tilt.sin, up * tilt.cos))
  vertical_loss = min(source.vertical_db * vertical * vertical, 20.0)
  Signal {
    peak_dbm: source.site.dbm_at_1m - source.site.db_per_octave * log2(max(squared, 1.0)),
    loss_db: min((source.horizontal_db * horizontal).mul_add(horizontal, vertical_loss), 25.0),
  }
}

// Every antenna's power at every location. It scores tilts without any bound or estimate.
pub type Ledger {
  town: Town,
  network: Network,
  listeners: List<Listener>,
  is_outside: List<List<Bool>>,
}

pub fn Ledger.new(town: Town, chosen: [Tilt]) -> Ledger {
  (network, terrain) = (Network.of(town.scene, chosen), town.scene.terrain)
  listeners = terrain.locations().map(location => Listener(network, terrain, location))
  is_outside = terrain.locations().map(location => outside_cells(town.scene, location))
  Ledger { town, network, listeners, is_outside }
}

pub fn Ledger.turn(edit self, antenna: Size, tilt: Tilt) {
  (source, turn) = (@network.beams[antenna], Turn.of(tilt))
  for edit listener in @listeners {
    listener.powers[antenna] = listener.power_from(source, turn, @town.scene.terrain)
  }
}

pub fn Ledger.score(self) -> Score {
  var score = @score_where(listener => listener.is_served(listener.contest(), @network.min_ratio))
  score.faults.excess = @excesses(@spills()).sum()
  score
}

// The score at each of an antenna's tilts, if the others stay as they are.
pub fn Ledger.scores_with(self, antenna: Size, choices: [Tilt]) -> List<Score> {
  rest = @listeners.map(listener => listener.contest(without: antenna))
  var scores = choices.map(tilt => {
    turn = Turn.of(tilt)
    @score_where(listener => {
      power = listener.power_from(@network.beams[antenna], turn, @town.scene.terrain)
      listener.is_served(rest[listener.location].plus(power), @network.min_ratio)
    })
  })

  if @town.scene.spill is none { return scores }

  before = @excesses(@spills())
  for i, spills in @spills_with(antenna, choices) {
    for other, excess in @excesses(spills) {
      scores[i].faults.excess += excess
      scores[i].faults.raised += Int(excess > before[other])
    }
  }

  scores
}

fn Ledger.excesses(self, spills: [Int]) -> List<Int> {
  List.filled_by(spills.size, i => {
    some(rules) = @town.scene.spill else return 0
    limit = @town.scene.antennas[i].own_max_spill else rules.max_spill else return 0
    max(spills[i] - limit, 0)
  })
}

fn Ledger.score_where(self, is_served: fn(Listener) -> Bool) -> Score {
  var people_served = 0
  for location, listener in @listeners {
    people = @town.people.cells.at(location)
    if people > 0 and is_served(listener) { people_served += people }
  }

  missed = @town.scene.required.filter(place => not is_served(@listeners[place.location]))
  lost = missed.count(place => @serves(place.location))
  Score { people_served, faults: Faults { missed: missed.size, lost } }
}

// Each antenna's spill at each of one antenna's tilts, if the others stay as they are.
pub fn Ledger.spills_with(self, antenna: Size, choices: [Tilt]) -> List<List<Int>> {
  var spills = List.filled(choices.size, List.filled(@network.beams.size, 0))
  turns = choices.map(tilt => Turn.of(tilt))
  for location, listener in @listeners {
    people = @town.people.cells.at(location)
    if people == 0 { continue }

    // Only the turning antenna and the first of the strongest others can be the strongest of all.
    rest = listener.contest(without: antenna)
    rival = @network.all.first_where(it => it != antenna and listener.powers[it] == rest.strongest)
    for i, turn in turns {
      power = listener.power_from(@network.beams[antenna], turn, @town.scene.terrain)
      if not listener.is_served(rest.plus(power), @network.min_ratio) { continue }

      var server = antenna
      if rival is some(other)
          and (power < rest.strongest or (power == rest.strongest and other < antenna)) {
        server = other
      }

      if @is_outside[location][server] { spills[i][server] += people }
    }
  }

  spills
}

// The antenna that serves a location from outside its mast's cell, if one does.
pub fn Ledger.spiller(self, location: Size) -> Size? {
  listener = @listeners[location]
  contest = listener.contest()
  if not listener.is_served(contest, @network.min_ratio) { return none }
  server = listener.powers.find(contest.strongest) else panic("it's in the list")
  if @is_outside[location][server] { server } else { none }
}

// Each antenna's spill.
pub fn Ledger.spills(self) -> List<Int> {
  var spills = List.filled(@network.beams.size, 0)
  for location in 0..@listeners.size {
    if @spiller(location) is some(antenna) { spills[antenna] += @town.people.cells.at(location) }
  }

  spills
}

pub fn Ledger.serves(self, location: Size) -> Bool {
  @listeners[location].is_served(@listeners[location].contest(), @network.min_ratio)
}

pub fn score(town: Town, chosen: [Tilt]) -> Score { Ledger(town, chosen).score() }
