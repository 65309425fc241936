// The trips on which kits are handed out, and their order.
import ./survey { TravelTime }

// The quickest comes first. A tie goes to the first-listed village, and then the first-listed site.
pub data Delivery { minutes: TravelTime, village: Size, site: Size }
pub Delivery is Ordered

// Returns every trip in a table of times[site][village], in order.
pub fn in_order(times: [List<TravelTime?>]) -> List<Delivery> {
  var deliveries = List<Delivery>()
  for site, row in times {
    for village, time in row {
      if time is some(minutes) { deliveries.push(Delivery { minutes, village, site }) }
    }
  }

  deliveries.sort()
  deliveries
}
