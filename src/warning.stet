// What the user should know about input that's still planned for.
import system
import ./choice
import ./name { Name }
import ./reading { Span }
import ./survey { Survey }

pub type Warning = joined_row(file: Text, Span) | dead_end(Name) | no_road(Name) | too_many_sites

pub fn Warning.message(self) -> LogLine {
  match self {
    :joined_row(file, span) => {
      lines: LogLine = "lines {span.first} to {span.last}"
      "{system.unquoted_line(file)}: quotation marks join {lines} into one row"
    }
    :dead_end(junction) => "a road ends at {junction}, which isn't a village or a site"
    :no_road(place) => "no road leads to {place}"
    :too_many_sites =>
      "more than {choice.max_uncommitted} sites are uncommitted, so the plan may not be the best"
  }
}

// Points to the names that may be misspelled.
pub fn about_names(survey: Survey) -> List<Warning> {
  survey.dead_ends().map(junction => Warning.dead_end(junction))
    + survey.places_without_roads().map(place => Warning.no_road(place))
}
