// A scene whose parts have been checked against each other and placed on the terrain.
import json
import ./grid { Grid }
import ./scene_file { Limit, Mast, Model, Mounted, Radio, SceneFile, SpillRules }
import ./terrain { Point, Terrain }
import ./tilts { Range, Tilt }

pub data Scene {
  terrain: Terrain,
  radio: Radio,
  antennas: List<Antenna>,
  required: List<Required>,
  spill: SpillRules? = none,
}

pub data Antenna {
  name: Text,
  model: Model,
  position: Point,
  altitude_m: F64,  // The mast's height plus the ground's.
  azimuth: F64,     // Degrees clockwise from north.
  power_dbm: F64,
  tilt: Tilt,  // The tilt that it starts with.
  own_max_spill: Limit? = none,
}

// A location that has to stay covered, whether or not anyone lives there.
pub data Required { name: Text, location: Size }

pub data BadScene { message: Text }

spec fn has_own_range(antenna: Antenna) -> Bool {
  (range, model) = (antenna.tilt.range, antenna.model)
  range.low == model.min_tilt and range.high == model.max_tilt and range.step == model.tilt_step
}

pub fn read(source: [u8], take heights: Grid<F32>) -> Scene {
  // An antenna's range is its model's.
  claim if succeeds {
    every antenna in result.antennas { has_own_range(antenna) }
  }

  file = json.decode_strict<SceneFile>(source) catch e { fail BadScene { message: "{e}" } }
  terrain = Terrain { heights, cell_m: file.cell_m }

  var antennas = List<Antenna>(), names = Set<Text>()
  for mast in file.masts {
    for mounted in mast.antennas {
      if names.has(mounted.name) {
        fail BadScene { message: "two antennas are named {mounted.name}" }
      }

      if mounted.max_spill is not none and file.spill is none {
        fail BadScene { message: "{mounted.name} has a max_spill, but the scene has no spill" }
      }

      names.add(mounted.name)
      antennas.push(mount(mounted, mast, file.models, terrain))
    }
  }

  if antennas.is_empty() { fail BadScene { message: "there are no antennas" } }

  required = file.required.map(place => {
    point = on_map(place.name, place.east_m, place.north_m, terrain)
    Required { name: place.name, location: terrain.location_at(point) }
  })

  Scene { terrain, radio: file.radio, antennas, required, spill: file.spill }
}

fn mount(mounted: Mounted, mast: Mast, models: Map<Text, Model>, terrain: Terrain) -> Antenna {
  // Its model is the one that it names.
  claim if succeeds { identical(models.get(mounted.model), some(result.model)) }

  // It starts at just the tilt that was written, which is never rounded to a step.
  claim if succeeds {
    has_own_range(result) and result.tilt.degrees == mounted.tilt
  }

  model = models.get(mounted.model)
    else fail BadScene { message: "{mounted.name}: there's no model named {mounted.model}" }
  position = on_map(mounted.name, mast.east_m, mast.north_m, terrain)
  range = Range { low: model.min_tilt, high: model.max_tilt, step: model.tilt_step }

  Antenna {
    name: mounted.name,
    model,
    position,
    altitude_m: terrain.height_at(position) + mast.height_m,
    azimuth: mounted.azimuth,
    power_dbm: mounted.power_dbm,
    tilt: checked_tilt(mounted.name, range, mounted.tilt),
    own_max_spill: mounted.max_spill,
  }
}

fn checked_tilt(antenna_name: Str, range: Range, degrees: tilts.Angle) -> Tilt {
  Tilt.at(range, degrees) else fail BadScene { message: "{antenna_name}: the tilt must be {range}" }
}

fn on_map(name: Str, east: F64, north: F64, terrain: Terrain) -> Point {
  point = Point { east, north }
  if not terrain.has(point) {
    size = "{terrain.width_m().round_to(2)} m by {terrain.depth_m().round_to(2)} m"
    fail BadScene { message: "{name} is off the map, which is {size}" }
  }

  point
}

pub fn Scene.starting_tilts(self) -> List<Tilt> { @antennas.map(antenna => antenna.tilt) }

// Each antenna's limit on its spill, if it has one.
pub fn Scene.spill_limits(self) -> List<Limit?> {
  @antennas.map(antenna => antenna.own_max_spill else @spill?.max_spill)
}

// Only then can spill alter a plan, so otherwise the search doesn't count it.
pub fn Scene.has_spill_limit(self) -> Bool { @spill_limits().any(limit => limit is not none) }

// Returns the antenna with this name, at another of its tilts if one is given.
pub fn Scene.antenna_at(self, name: Str, degrees: tilts.Angle?) -> Antenna {
  claim if succeeds {
    any antenna in @antennas {
      antenna.name == name
        and result.tilt.range == antenna.tilt.range
        and result.tilt.degrees == (degrees else antenna.tilt.degrees)
    }
  }

  antenna = @antennas.first_where(it => it.name == name)
    else fail BadScene { message: "there's no antenna named {name}" }
  Antenna {
    ..antenna,
    tilt: checked_tilt(name, antenna.tilt.range, degrees else antenna.tilt.degrees),
  }
}
