// The way into legacy/depot_siting.py. Times and costs cross as whole hundredths, so they're exact.
import glue

pub data Question {
  villages: List<Text>,
  populations: List<Int>,
  sites: List<Text>,
  costs: List<Int>,
  committed: List<Int>,
  roads: List<(Text, Text, Int)>,
  budget: Int,
  limit: Int,
}

pub data Answer {
  times: List<List<Int?>>,  // times[site][village], or none if no road joins them
  chosen: List<Int>,        // positions in the question's sites
}

pub port OldModule {
  plan(question: Question) readonly -> Answer fails glue.LibraryError
}
