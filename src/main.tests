// These tests run the real main on a simulated machine.
import server/scenarios { CommandResult, read_file, run_command }

fn with_batch(scene: fn()) {
  scenarios.run(main, autostart: false, () => {
    expect run_command("new b Name Town") == CommandResult {}
    scene()
  })
}

fn refused(message: Str) -> CommandResult {
  CommandResult { exit_code: 1, stderr: "twice: {message}\n" }
}

test "a new batch never replaces another" with scenarios {
  with_batch(() => {
    expect run_command("new b Age") == refused("that folder already holds a batch")
    expect read_file("b/form.json") == `{"fields":["Name","Town"]}`
  })
}

test "a batch needs a usable form" with scenarios {
  with_batch(() => {
    expect run_command("new c") == refused("a form needs at least one field")
    expect run_command("new c Age Age") == refused("two fields are called Age")
    expect read_file("c/form.json") is none
  })
}
