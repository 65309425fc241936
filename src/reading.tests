test "reads the lists as a spreadsheet saves them" {
  expect read_villages("\u{feff}Population, Name ,notes\r\n120, Anse ,x\r\n0,\"Bel, Air\",\r\n")
    == [Village { name: "Anse", population: 120 }, Village { name: "Bel, Air", population: 0 }]
  expect read_sites("name,cost,committed\nPort,10.5,yes\nMill,0,no\n") == [
    Site { name: "Port", cost: 10.5, is_committed: true },
    Site { name: "Mill", cost: 0, is_committed: false },
  ]
  expect read_roads("from,to,minutes\nPort,Anse,7.25\n")
    == [Road { from: "Port", to: "Anse", minutes: 7.25 }]
  expect read_roads("from,to,minutes\n").is_empty()
}

pub fn complaint(attempt: fn() -> Int fails Invalid) -> Text {
  _ = attempt() catch e { return e.message }
  "accepted"
}

fn about_villages(rows: Str) -> Text {
  complaint(() => read_villages("name,population\n{rows}").size)
}

fn about_sites(rows: Str) -> Text {
  complaint(() => read_sites("name,cost,committed\n{rows}").size)
}

fn about_roads(rows: Str) -> Text { complaint(() => read_roads("from,to,minutes\n{rows}").size) }

test "says what's wrong with a list" {
  expect about_villages("A,-1") == "population: can't be negative, on line 2"
  expect about_villages("A,1.5") == "population: must be a whole number, on line 2"
  expect about_villages("A,1\n ,1") == "name: can't be blank, on line 3"
  expect about_villages("A,1,2").starts_with("a row has a different number of cells")
  expect about_sites("A,-1,no") == "cost: can't be negative, on line 2"
  expect about_sites("A,,no").starts_with("cost: is empty")
  expect about_sites("A,1,maybe").starts_with("committed: must be one of")
  expect about_roads("A,B,-1") == "minutes: can't be negative, on line 2"
  expect about_roads("A,B,1.234").contains("at most 2 decimal places")
  expect about_villages("") == "there are no rows below the header"
  expect about_villages("A,1\nB,2\nA ,3") == `"A" is listed twice`
  expect about_sites("A,1,no\nA,1,yes") == `"A" is listed twice`
}

test "a no-break space doesn't hide a blank name, a repeated one or a column" {
  expect about_villages("\u{a0},1") == "name: can't be blank, on line 2"
  expect about_villages("A,1\nA\u{a0},3") == `"A" is listed twice`
  expect read_villages("name\u{a0},population\nA,1") == [Village { name: "A", population: 1 }]
}

test "a misspelled column can't drop the commitments" {
  expect read_sites("name,cost,commited\nPort,1,yes\n") fails Invalid {
    message: "there's no committed column",
  }
}

test "nor can a second column of the same name" {
  text = "name,cost,committed,{each("committed", " Committed")}\nPort,1,yes,no\n"
  expect read_sites(text) fails Invalid { message: "two columns have the same name, on line 1" }
}

fn about_capacities(rows: Str) -> Text {
  complaint(() => read_sites("name,cost,committed,capacity\n{rows}", plans_stock: true).size)
}

test "a capacity may be zero, or blank for no limit" {
  text = "name, Capacity,cost,committed\nA,0,1,yes\nB,,1,no\nC, ,1,no\nD,\"\",1,no\nE, 7.00 ,1,no\n"
  sites = read_sites(text, plans_stock: true)
  expect sites.map(site => site.capacity) == [0, none, none, none, 7]
  expect sites.map(site => Site { ..site, capacity: none }) == read_sites(text)
}

test "any other capacity is written as a population is" {
  cell = each("4", "+4", "4.0", "4.000", "4.5", "-4", "-", "1e3", "none", `"1,000"`, "9".repeat(19))
  expect about_capacities("A,1,no,{cell}")
    == about_villages("A,{cell}").replace("population", "capacity")
}

test "a list with capacities is checked like any other" {
  expect about_capacities("A,4.000,no,1") == about_sites("A,4.000,no")
  expect about_capacities("A,1,no,1\nA,1,no,2") == `"A" is listed twice`
  expect about_capacities("") == "there are no rows below the header"
  expect read_sites("name,cost,committed\nA,1,no\n", plans_stock: true) fails Invalid {
    message: "there's no capacity column",
  }
}

test "two columns of capacities are refused, even when neither is read" {
  expect read_sites("name,cost,committed,capacity,Capacity\nA,1,no,1,2\n") fails Invalid {
    message: "two columns have the same name, on line 1",
  }
}
