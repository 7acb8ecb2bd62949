// The people whom an antenna serves outside its mast's cell.
import ./cells { Cells }
import ./coverage { Coverage }
import ./packed { Packed }
import ./scene_file { Limit }

// `is_spilled` has an item for each location, whether or not anyone lives there.
pub data Spill { is_spilled: List<Bool>, by_antenna: List<Int> }

pub fn Spill.of(cells: Cells, services: Coverage, people: Packed, antenna_count: Size) -> Spill {
  require people.size == services.codes.size

  var is_spilled = List.filled(people.size, false), by_antenna = List.filled(antenna_count, 0)
  for location in 0..people.size {
    if services.at(location) is :served(antenna) and not cells.has(antenna, location) {
      is_spilled[location] = true
      by_antenna[Int(antenna)] += people.at(location)
    }
  }

  Spill { is_spilled, by_antenna }
}

pub fn Spill.total(self) -> Int { @by_antenna.sum() }

// How far a spill is over its limit.
pub fn excess_of(spill: Int, limit: Limit?) -> Int {
  if limit is some(most) and spill > most { spill - most } else { 0 }
}

expect [4, 5, 6].map(spill => excess_of(spill, 5)) == [0, 0, 1] and excess_of(6, none) == 0
