// The service that each location gets, and the number of people who get each.
import ./packed { Packed }

// A location has one of these, so it's assigned to exactly one antenna or to none.
pub type Service =
  | served(antenna: u32)
  | drowned  // Its strongest signal would do, but for the other antennas.
  | weak

// A service as a number. The antennas' codes follow each other.
pub const weak_code: u32 = 0
pub const drowned_code: u32 = 1
pub const first_antenna_code: u32 = 2

// Each location's service.
pub data Coverage { codes: Packed }

pub inline fn Coverage.at(self, location: Size) -> Service { service_of(@codes.at(location)) }

pub inline fn service_of(code: u32) -> Service {
  if code >= first_antenna_code { return :served(code - first_antenna_code) }
  if code == drowned_code { :drowned } else { :weak }
}

pub fn Coverage.list(self) -> List<Service> { @codes.list().map(code => service_of(code)) }

// People, by the service that they get.
pub data Census { served: Int, drowned: Int, weak: Int, by_antenna: List<Int> }

pub fn Census.of(services: Coverage, people: Packed, antenna_count: Size) -> Census {
  require people.size == services.codes.size

  // Everyone is counted once, and everyone who's served is counted for one antenna.
  claim result.served + result.drowned + result.weak == people.list().sum()
  claim result.served == result.by_antenna.sum()

  var served = 0, drowned = 0, weak = 0, by_antenna = List.filled(antenna_count, 0)
  for location in 0..people.size {
    invariant served + drowned + weak == people.list()[..location].sum()

    match services.at(location) {
      :served(antenna) => {
        served += people.at(location)
        by_antenna[Int(antenna)] += people.at(location)
      }
      :drowned => drowned += people.at(location)
      :weak => weak += people.at(location)
    }
  }

  Census { served, drowned, weak, by_antenna }
}
