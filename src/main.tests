// Helpers for the tests in command/, which run the real main on a simulated machine.
import server/scenarios { CommandResult }

pub const lists = "--villages villages.csv --sites sites.csv --roads roads.csv"
pub const usual = "{lists} --budget 2 --limit 30"

pub const too_many_sites =
  "depots: warning: more than 20 sites are uncommitted, so the plan may not be the best\n"

// Each list is given whole.
pub fn with_files(villages: Str, sites: Str, roads: Str, scene: fn()) {
  files = [("villages.csv", villages), ("sites.csv", sites), ("roads.csv", roads)]
  contents = files.map(((name, text)) => (name, text.bytes))
  scenarios.run(main, autostart: false, files: contents, scene)
}

// Each list is given without its header.
pub fn with_lists(villages: Str, sites: Str, roads: Str, scene: fn()) {
  with_sites_file(villages, "name,cost,committed\n{sites}", roads, scene)
}

// Like `with_lists`, but each site's row ends with its capacity.
pub fn with_stock_lists(villages: Str, sites: Str, roads: Str, scene: fn()) {
  with_sites_file(villages, "name,cost,committed,capacity\n{sites}", roads, scene)
}

fn with_sites_file(villages: Str, sites_file: Str, roads: Str, scene: fn()) {
  with_files("name,population\n{villages}", sites_file, "from,to,minutes\n{roads}", scene)
}

// One road: West - Anse - Middle - Baie - East. The middle site is 20 minutes from each village,
// and each of the others is 5 minutes from one of them and 45 from the other.
pub fn with_coast_road(scene: fn()) {
  roads = "West,Anse,5\nAnse,Middle,20\nMiddle,Baie,20\nBaie,East,5\n"
  with_lists("Anse,300\nBaie,200\n", "West,1,no\nMiddle,1,no\nEast,1,no\n", roads, scene)
}

pub fn refused(message: Str) -> CommandResult {
  CommandResult { exit_code: 2, stderr: "depots: {message}\n" }
}
