// These tests run the real main on a simulated machine.
import server/scenarios { CommandResult, run_command, write_file }

const lists = "--villages villages.csv --sites sites.csv --roads roads.csv"
const usual = "{lists} --budget 2 --limit 30"

// One road: West - Anse - Middle - Baie - East. The middle site is 20 minutes from each village,
// and each of the others is 5 minutes from one of them and 45 from the other.
fn with_coast_road(scene: fn()) {
  files = [
    ("villages.csv", "name,population\nAnse,300\nBaie,100\n"),
    ("sites.csv", "name,cost,committed\nWest,1,no\nMiddle,1,no\nEast,1,no\n"),
    ("roads.csv", "from,to,minutes\nWest,Anse,5\nAnse,Middle,20\nMiddle,Baie,20\nBaie,East,5\n"),
  ]
  scenarios.run(main, autostart: false, files: files.map(x => (x.0, x.1.bytes)), scene)
}

fn refused(message: Str) -> CommandResult {
  CommandResult { exit_code: 2, stderr: "depots: {message}\n" }
}

test "prints the old plan" with scenarios {
  with_coast_road(() => {
    expect run_command(usual) == CommandResult { stdout: "Old plan: Middle, West\n" }
  })
}

test "names the file that's missing or wrong" with scenarios {
  with_coast_road(() => {
    expect run_command(usual.replace("roads.csv", "x")) == refused("x: no such file or folder")

    write_file("sites.csv", "name,cost\nWest,1\n")
    expect run_command(usual) == refused("sites.csv: there's no committed column")
  })
}

test "refuses a budget or a limit that can't be met" with scenarios {
  with_coast_road(() => {
    expect run_command("{lists} --budget -1 --limit 30").stderr.contains("can't be negative")
    expect run_command("{lists} --budget 2 --limit -1").exit_code == 2

    write_file("sites.csv", "name,cost,committed\nWest,3,yes\n")
    expect run_command(usual) == refused("the committed sites cost 3.00, but the budget is 2.00")
  })
}
