// These tests run the real main on a simulated machine.
import server/scenarios { CommandResult, check_all_or_nothing, check_concurrent }
import server/scenarios { read_file, remove_file, run_command, write_file }

// Runs a test on a machine that has the folder "well", with no project in it yet.
fn with_folder(scene: fn()) {
  scenarios.run(main, autostart: false, files: [("well/minutes.txt", "")], scene)
}

// Runs a command that has to succeed, and returns what it printed.
fn iwill(command: Str) -> Text {
  outcome = run_command("well {command}")
  expect outcome.stderr == "" and outcome.exit_code == 0
  outcome.stdout
}

fn expect_refusal(command: Str, message: Str) {
  expect run_command("well {command}")
    == CommandResult { exit_code: 1, stderr: "iwill: {message}\n" }
}

test "a folder holds one project" with scenarios {
  with_folder(() => {
    expect_refusal("status", "there's no project in this folder. Start one with `open`")
    expect read_file("well/ledger.lock") is none

    opened = "Well: open, with 0.00 of 1,000.00 supported\n"
    expect iwill("open Well --goal 1000") == opened
    expect iwill("open Well --goal 1000") == opened
    expect_refusal("open Well --goal 5", "this folder already has another project")
    expect_refusal("open Roof --goal 1000", "this folder already has another project")
    expect iwill("status") == opened
  })
}

test "a bad title or goal is a usage error" with scenarios {
  with_folder(() => {
    arguments =
      each("Well", "' ' --goal 5", "Well --goal 0", "Well --goal 1.005", "Well --goal 1,5")
    expect run_command("well open {arguments}").exit_code == 2
    expect read_file("well/ledger.json") is none
  })
}

test "a damaged ledger is reported, and left as it is" with scenarios {
  with_folder(() => {
    write_file("well/ledger.json", `{"title":"We`)
    outcome = run_command("well {each("status", "open Well --goal 5")}")
    expect outcome.exit_code == 3 and outcome.stderr.contains("the ledger is damaged")
    expect read_file("well/ledger.json") == `{"title":"We`
  })
}

test "only one of two projects that are opened at once gets the folder" with scenarios {
  with_folder(() => check_concurrent("well open Well --goal 5", "well open Roof --goal 9"))
}

test "whatever fails, a project is opened whole or not at all" with scenarios {
  with_folder(() => check_all_or_nothing("well open Well --goal 5", reads: ["well status"]))
}
