// The service that each location gets, and the number of people who get each.
import ./packed { Packed }

// A location has one of these, so it's assigned to exactly one antenna or to none.
pub type Service =
  | served(antenna: u32)
  | drowned  // Its strongest signal would do, but for the other antennas.
  | weak

// A service as a number. The antennas' codes follow each other.
pub const weak_code: u32 = 0
pub const drowned_code: u32 = 1
pub const first_antenna_code: u32 = 2

// Each location's service.
pub data Coverage { codes: Packed }

pub inline fn Coverage.at(self, location: Size) -> Service { service_of(@codes.at(location)) }

pub inline fn service_of(code: u32) -> Service {
  if code >= first_antenna_code { return :served(code - first_antenna_code) }
  if code == drowned_code { :drowned } else { :weak }
}

pub fn Coverage.list(self) -> List<Service> { @codes.list().map(code => service_of(code)) }

// People, by the service that they get.
pub data Census { served: Int, drowned: Int, weak: Int, by_antenna: List<Int> }

// The people at the first `count` locations whose service is of a kind.
pub spec fn people_with(
  services: Coverage,
  people: Packed,
  count: Int,
  is_of_kind: fn(Service) -> Bool,
) -> Int {
  require count <= people.size, people.size == services.codes.size

  range_list(0, count).sum(at => if is_of_kind(services.at(at)) { people.at(at) } else { 0 })
}

pub fn Census.of(services: Coverage, people: Packed, antenna_count: Size) -> Census {
  require people.size == services.codes.size

  // Each number is that of the people whose location has that service.
  claim result.served == people_with(services, people, people.size, it => it is :served(_))
  claim result.drowned == people_with(services, people, people.size, it => it is :drowned)
  claim result.weak == people_with(services, people, people.size, it => it is :weak)
  claim result.by_antenna.size == antenna_count,
    every antenna, count in result.by_antenna {
      count
        == people_with(services, people, people.size, it => it is :served(own) and own == antenna)
    }

  // Everyone is counted once, and everyone who's served is counted for one antenna.
  claim result.served + result.drowned + result.weak == people.list().sum()
  claim result.served == result.by_antenna.sum()

  var served = 0, drowned = 0, weak = 0, by_antenna = List.filled(antenna_count, 0)
  for location in 0..people.size {
    invariant served + drowned + weak == people.list()[..location].sum()
    invariant served == people_with(services, people, location, it => it is :served(_))
    invariant drowned == people_with(services, people, location, it => it is :drowned)
    invariant weak == people_with(services, people, location, it => it is :weak)
    invariant every antenna, count in by_antenna {
      count == people_with(services, people, location, it => it is :served(own) and own == antenna)
    }

    match services.at(location) {
      :served(antenna) => {
        served += people.at(location)
        by_antenna[Int(antenna)] += people.at(location)
      }
      :drowned => drowned += people.at(location)
      :weak => weak += people.at(location)
    }
  }

  Census { served, drowned, weak, by_antenna }
}
