// Reads each of the three lists from CSV.
import csv
import ./checks { Invalid, check_names }
import ./name { Name, tidy }
import ./number { has_extra_places }
import ./survey { Cost, Population, Road, Site, Village }

type Answer = yes | no
data SiteRow { name: Name, cost: Cost, committed: Answer, capacity: Population? }

SiteRow is csv.Csv

pub fn read_villages(text: Str) -> List<Village> {
  villages = read_rows<Village>(text, number_columns: ["population"])
  check_names(villages.map(village => village.name))
  villages
}

// Unless the stock is planned, the capacities aren't read, so they may be missing or hold anything.
pub fn read_sites(text: Str, plans_stock: Bool = false) -> List<Site> {
  ignored: List<Str> = if plans_stock { [] } else { ["capacity"] }
  rows = read_rows<SiteRow>(text, number_columns: ["cost", "capacity"], ignored: ignored)
  check_names(rows.map(row => row.name))
  rows.map(row => Site {
    name: row.name,
    cost: row.cost,
    is_committed: row.committed is :yes,
    capacity: row.capacity,
  })
}

pub fn read_roads(text: Str) -> List<Road> { read_rows<Road>(text, number_columns: ["minutes"]) }

// A field whose column is `ignored` is none in every row.
fn read_rows<T: csv.Csv + Owned>(text: Str, number_columns: [Str], ignored: [Str] = []) -> List<T> {
  var rows = List<T>()
  {
    var reader = read_header(text, csv.column_names<T>(), ignored)
    while reader.next() {
      rows.push(reader.decode<T>(csv.RecordOptions { trim_cells: true, allow_missing: ignored }))
      for column in number_columns {
        if reader.get(column) is some(cell) and has_extra_places(cell) {
          rule = "must be a number with at most 2 decimal places"
          fail Invalid { message: "{column}: {rule}, on line {reader.line}" }
        }
      }
    }
  } catch e {
    fail match e {
      Invalid(invalid) => invalid
      csv.ParseError(error) => Invalid { message: "{error}" }
      csv.RecordError(error) => Invalid { message: "{error}" }
    }
  }

  rows
}

// Returns a reader for the rows below the header, which doesn't see the ignored columns.
fn read_header(text: Str, columns: [Text], ignored: [Str]) -> csv.Reader {
  var reader = csv.named_reader(text, ',')
  reader.rename_columns(column => tidy(column).lower_ascii())

  // This is a second step so that two columns with one name are refused, even if it's ignored.
  reader.rename_columns(column => if ignored.has(column) { "" } else { Text(column) })
  for column in columns {
    if not reader.names.has(column) and not ignored.has(column) {
      fail Invalid { message: "there's no {column} column" }
    }
  }

  reader
}

// The first and last lines of a row.
pub data Span { first: Int, last: Int }

// The rows that span lines, even the header. Each may hold a long note, or else rows that were
// swallowed between two ditto marks.
pub fn joined_rows(text: Str) -> List<Span> {
  var reader = csv.reader(text, ','), spans = List<Span>()
  {
    while reader.next() {
      breaks = reader.row.sum(cell => cell.count("\n"))
      if breaks > 0 {
        spans.push(Span { first: reader.line, last: reader.line + breaks })
      }
    }
  } catch e {
    fail Invalid { message: "{e}" }
  }

  spans
}
