import sim
import ./survey { Road, Site, Village }

fn ferry() -> Survey {
  Survey.new(
    [Village { name: "Anse", population: 300 }, Village { name: "Île", population: 40 }],
    [
      Site { name: "Port", cost: 1.5, is_committed: true },
      Site { name: "Île", cost: 1, is_committed: false },
      Site { name: "Anse", cost: 1, is_committed: false },
    ],
    [
      Road { from: "Anse", to: "fork", minutes: 2.25 },
      Road { from: "Port", to: "fork", minutes: 10 },
    ],
    budget: 3,
    limit: 30,
  )
}

test "the Python module gives the times and the old plan" {
  baseline = compute(ferry())
  expect baseline.region.times == [[12.25, none], [none, 0], [0, none]]
  expect baseline.old_depots == [0, 1]
}

const right_times: List<List<Int?>> = [[1225, none], [none, 0], [0, none]]

test "a plan that breaks a rule is refused" {
  plans: List<List<Int>> = [[1], [0, 1, 2], [0, 0], [0, 3], [0, -1]]
  for chosen in plans {
    OldModule.plan.answer_next(Answer { times: right_times, chosen })
    expect compute(ferry()) fails OldModuleFailed {
      reason: "its plan doesn't fit the sites, the budget or the commitments",
    }
  }
}

test "impossible times are refused" {
  tables: List<List<List<Int?>>> = [
    [[1225, none], [none, 0]],
    [[1225, none], [none], [0, none]],
    [[-1, none], [none, 0], [0, none]],
    [[1226, none], [none, 0], [0, none]],
  ]
  for times in tables {
    OldModule.plan.answer_next(Answer { times, chosen: [0] })
    expect compute(ferry()) fails OldModuleFailed { reason: "its travel times don't fit the lists" }
  }
}

// When Python's process dies, the call to it panics.
type DeadPython {}

DeadPython is OldModule {
  fn plan(self, _question: Question) -> Answer { panic("the library's process ended") }
}

test "it's reported if Python's process dies" with OldModule = DeadPython {} {
  sim.allow_panics(1)
  expect compute(ferry()) fails OldModuleFailed { reason: "it ended without an answer" }
}

test "an exception in Python is reported" {
  // Survey.new refuses this question, so it's put to the module directly.
  question = Question { ..question_for(ferry()), budget: 0 }
  _ = OldModule.plan(question) catch e {
    expect e.message.contains("the committed sites cost more than the budget")
    return
  }

  expect false
}
