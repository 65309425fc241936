// Why a plan can be ruled out before all of its situations have been worked out.
part of shortfall

spec fn Toll.sums_up(self, tally: Tally, depots: [Size]) -> Bool {
  @usual == tally.usual
    and @worst >= @usual
    and (every depot in depots { @worst >= tally.count(depot) })
    and (@worst == @usual or any depot in depots { @worst == tally.count(depot) })
    and @extra == depots.sum(depot => max(tally.count(depot), tally.usual) - tally.usual)
}

// A floor's extra may be too high, but only if its usual count is too low, and that outweighs it.
proof fn toll_is_no_higher(region: Region, depots: [Size], lack: Lack, tally: Tally, toll: Toll) {
  require tally.is_floor(region, depots, lack), toll.sums_up(tally, depots)
  claim toll.rank() <= ledger.lack_rank(region, depots, lack)
  claim if tally.usual == lacking(region, depots, none, lack)
      and every depot in depots { tally.count(depot) == lacking(region, depots, depot, lack) } {
    toll.rank() == ledger.lack_rank(region, depots, lack)
  }

  prove every depot in depots {
    lacking(region, depots, depot, lack) >= lacking(region, depots, none, lack)
  } by {
    ledger.a_loss_never_helps(region, depots, depot, lack)
  }
}
