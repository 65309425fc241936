// Why a plan can be ruled out before all of its situations have been worked out.
part of shortfall

spec fn Severity.sums_up(self, headcount: Headcount, depots: [Size]) -> Bool {
  @usual == headcount.usual
    and @worst >= @usual
    and (every depot in depots { @worst >= headcount.count(depot) })
    and (@worst == @usual or any depot in depots { @worst == headcount.count(depot) })
    and @extra
      == depots.sum(depot => max(headcount.count(depot), headcount.usual) - headcount.usual)
}

// A floor's extra may be too high, but only if its usual count is too low, and that outweighs it.
proof fn severity_is_no_higher(
  region: Region,
  depots: [Size],
  lack: Lack,
  headcount: Headcount,
  severity: Severity,
) {
  require headcount.is_floor(region, depots, lack), severity.sums_up(headcount, depots)
  claim severity.rank() <= ledger.lack_rank(region, depots, lack)
  claim if headcount.usual == lacking(region, depots, none, lack) and every depot in depots {
    headcount.count(depot) == lacking(region, depots, depot, lack)
  } {
    severity.rank() == ledger.lack_rank(region, depots, lack)
  }

  prove every depot in depots {
    lacking(region, depots, depot, lack) >= lacking(region, depots, none, lack)
  } by {
    ledger.a_loss_never_helps(region, depots, depot, lack)
  }
}
