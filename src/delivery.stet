// The trips on which kits are handed out, and their order.
import ./survey { TravelTime }

// The quickest comes first. A tie goes to the first-listed village, and then the first-listed site.
pub data Delivery { minutes: TravelTime, village: Size, site: Size }
pub Delivery is Ordered

// Whether these are all the trips in a table of times[site][village], once each and in order.
pub spec fn are_in_order(deliveries: [Delivery], times: [List<TravelTime?>]) -> Bool {
  (every trip in deliveries { is_real(trip, times) })
    and (every site, row in times { has_trips(deliveries, site, row) })
    and every at in 1..deliveries.size { place(deliveries[at - 1]) < place(deliveries[at]) }
}

pub spec fn are_quickest_first(deliveries: [Delivery]) -> Bool {
  opaque

  every at in 1..deliveries.size { deliveries[at - 1].minutes <= deliveries[at].minutes }
}

spec fn place(trip: Delivery) -> (Int, Int, Int) { (trip.minutes.units, trip.village, trip.site) }

spec fn is_real(trip: Delivery, times: [List<TravelTime?>]) -> Bool {
  trip.site < times.size
    and trip.village < times[trip.site].size
    and times[trip.site][trip.village] == trip.minutes
}

spec fn has_trips(deliveries: [Delivery], site: Int, row: [TravelTime?]) -> Bool {
  every village, time in row {
    time is none or any trip in deliveries { trip.site == site and trip.village == village }
  }
}

pub fn in_order(times: [List<TravelTime?>]) -> List<Delivery> {
  claim are_in_order(result, times)

  var deliveries = List<Delivery>()
  for site, row in times {
    for village, time in row {
      invariant every trip in deliveries {
        is_real(trip, times) and (trip.site, trip.village) < (site, village)
      }

      invariant every done in 0..site { has_trips(deliveries, done, times[done]) }
      invariant deliveries.all_distinct(trip => trip)

      if time is some(minutes) { deliveries.push(Delivery { minutes, village, site }) }
    }
  }

  deliveries.sort()
  deliveries
}
