// The parts of a region that no kit can leave. The mainland counts as one of them.
part proofs/island

import ./delivery { Delivery }
import ./survey { Village }

pub data Islands {
  of_village: List<Size>,  // the number of each village's island
  of_site: List<Size>,     // and of each site's
  people: List<Int>,       // on the island with each number
}

// Whether every place is on an island, no trip leaves one, and their people are counted rightly.
pub spec fn Islands.are_for(self, villages: [Village], sites: Int, deliveries: [Delivery]) -> Bool {
  opaque

  @of_village.size == villages.size
    and @of_site.size == sites
    and (every island in @of_village { island < @people.size })
    and (every island in @of_site { island < @people.size })
    and (every trip in deliveries {
      if @of_village.get(trip.village) is some(to) and @of_site.get(trip.site) is some(from) {
        to == from
      }
    })
    and @people == totals(populations(villages), @of_village, @people.size, villages.size)
}

// An island takes the number of its first site. Places with no trips share the number after those.
pub fn Islands.new(villages: [Village], sites: Size, deliveries: [Delivery]) -> Islands {
  claim result.are_for(villages, sites, deliveries)

  var of_village = List.filled(villages.size, sites), of_site = List.filled(sites, sites)
  for trip in deliveries {
    of_village[trip.village] = min(of_village[trip.village], trip.site)
  }

  for trip in deliveries { of_site[trip.site] = of_village[trip.village] }

  // By road, a site reaches all of its island. If a table says otherwise, it's taken as one island.
  if deliveries.any(trip => of_village[trip.village] != of_site[trip.site]) {
    of_village = List.filled(villages.size, sites)
    of_site = List.filled(sites, sites)
  }

  var people = List.filled(sites + 1, 0)
  for at, village in villages { people[of_village[at]] += village.population }

  Islands { of_village, of_site, people }
}
