// How many people lack one thing, in each of a plan's situations.
import ./ledger { Lack, lacking }
import ./region { Region }

pub data Headcount {
  usual: Int,         // with no depot lost
  losses: List<Int>,  // with each site lost, though only the plan's depots matter
}

pub spec fn Headcount.count(self, lost: Size?) -> Int {
  if lost is some(site) { @losses.get(site) else 0 } else { @usual }
}

pub spec fn Headcount.is_floor(self, region: Region, depots: [Size], lack: Lack) -> Bool {
  @usual <= lacking(region, depots, none, lack)
    and every depot in depots { @count(depot) <= lacking(region, depots, depot, lack) }
}

pub spec fn Headcount.is_zero(self) -> Bool {
  @usual == 0 and every people in @losses { people == 0 }
}

pub fn Headcount.get(self, lost: Size?) -> Int {
  if lost is some(site) { @losses[site] } else { @usual }
}

pub fn Headcount.set(edit self, lost: Size?, people: Int) {
  if lost is some(site) { @losses[site] = people } else { @usual = people }
}
