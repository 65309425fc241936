// Who gets a kit in one situation: with no depot lost, or with one.
import ./region { Region }

// The first three fields count people.
pub data Supply {
  within: Int,  // get a kit within the limit
  beyond: Int,  // get one, but from further away
  nothing: Int,
  handed_out: List<Int>,  // kits, by each site
}

pub fn Supply.of(region: Region, depots: [Size], lost: Size?) -> Supply {
  var kits = List.filled(region.sites.size, 0)
  people = region.population()
  for depot in depots {
    // A kit for everyone is as good as no limit.
    if depot != lost { kits[depot] = region.sites[depot].capacity else people }
  }

  hand_out(region, kits)
}

// Makes the region's deliveries in order, when each site starts with that many kits.
pub fn hand_out(region: Region, kits: [Int]) -> Supply {
  var needs = region.villages.map(village => Int(village.population)), left = copy kits
  var within = 0, beyond = 0, nothing = region.population()
  for delivery in region.deliveries {
    given = min(needs[delivery.village], left[delivery.site])
    if given == 0 { continue }

    needs[delivery.village] -= given
    left[delivery.site] -= given
    nothing -= given
    if delivery.minutes <= region.limit { within += given } else { beyond += given }
    if nothing == 0 or (left[delivery.site] == 0 and left.all(held => held == 0)) { break }
  }

  handed_out = List.filled_by(kits.size, site => kits[site] - left[site])
  Supply { within, beyond, nothing, handed_out }
}
