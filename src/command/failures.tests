// What the command does when Python fails, or its output is lost.
import glue
import server/scenarios { CommandResult, run_command, start_command }
import /src/main { usual, with_coast_road }
import /src/old_module { Answer, OldModule }

test "prints no plan if the old module's answer is wrong" with scenarios {
  with_coast_road(() => {
    OldModule.plan.answer_next(Answer { times: [], chosen: [] })
    expect run_command(usual) == CommandResult {
      exit_code: 1,
      stderr: "depots: the old Python module failed: its travel times don't fit the lists\n",
    }
  })
}

test "prints no plan if the old module raises an exception" with scenarios {
  with_coast_road(() => {
    OldModule.plan.answer_next(glue.LibraryError { message: "MemoryError" })
    expect run_command(usual) == CommandResult {
      exit_code: 1,
      stderr: "depots: the old Python module failed: MemoryError\n",
    }
  })
}

test "a reader that goes away ends the tool with 141" with scenarios {
  with_coast_road(() => {
    process = start_command(usual)
    process.close_output()
    expect process.wait_for_exit(1m) == 141
  })
}
