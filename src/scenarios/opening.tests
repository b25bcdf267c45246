// Starting a project, and reading the ledger that's there.
import server/scenarios { read_file, remove_file, run_command, write_file }
import ../main { with_folder }
import ./helpers { expect_refusal, iwill, sealing_pledge, with_kofi_awaited }
import ./saved { saved_ledger, saved_pledge, with_ledger }
import ./saved

test "a folder holds one project" with scenarios {
  with_folder(() => {
    expect_refusal(
      each("status", "gap", "goal 5"),
      "there's no project in this folder. Start one with `open`",
    )
    expect read_file("well/ledger.lock") is none

    opened = "Well: open, with 0.00 of 1,000.00 supported\n"
    expect iwill("open Well --goal 1000") == opened
    expect iwill("open Well --goal 1000") == opened
    expect_refusal("open Well --goal 5", "this folder already has another project")
    expect_refusal("open Roof --goal 1000", "this folder already has another project")
    expect iwill("status") == opened
  })
}

test "opening the project again keeps its pledges and its seal" with scenarios {
  with_kofi_awaited(() => {
    _ = iwill(each("status", sealing_pledge))
    saved = read_file("well/ledger.json")
    expect iwill("open Well --goal 1000") == iwill("status")
    expect_refusal("open Well --goal 5", "this folder already has another project")
    expect read_file("well/ledger.json") == saved
  })
}

test "a damaged ledger is reported, and left as it is" with scenarios {
  with_folder(() => {
    write_file("well/ledger.json", `{"title":"We`)
    outcome = run_command("well {each("status", "gap", "goal 5", "open Well --goal 5")}")
    expect outcome.exit_code == 3 and outcome.stderr.contains("the ledger is damaged")
    expect read_file("well/ledger.json") == `{"title":"We`
  })
}

test "a seal that was edited to break a condition or miss the goal isn't believed" with scenarios {
  with_kofi_awaited(() => {
    _ = iwill(sealing_pledge)
    saved = read_file("well/ledger.json") else panic("it was just saved")
    (from, to) = each(
      (`"group":[`, `"group":["yaw",`),
      (`"group":[`, `"group":["nobody",`),
      (`"goal":1000`, `"goal":2000`),
    )
    remove_file("well/ledger.json")
    write_file("well/ledger.json", saved.replace(from, to))
    outcome = run_command("well status")
    expect outcome.exit_code == 3
      and outcome.stderr.contains("doesn't meet its conditions or the goal")
  })
}

test "a seal that leaves out someone whom a member counts on isn't believed" with scenarios {
  pledges = [saved_pledge("ama", "400", `[{"gives":["kofi",null]}]`), saved_pledge("esi", "600")]
  seal = `,"seal":{"group":["ama","esi"],"at":"2027-01-09T12:00:00Z"}}`
  with_ledger(saved_ledger(pledges, goal: "1000").trim_suffix("}") + seal + "\n", () => {
    outcome = run_command("well status")
    expect outcome.exit_code == 3 and outcome.stdout == ""
    expect outcome.stderr.contains("damaged")
      and outcome.stderr.contains("doesn't meet its conditions or the goal")
  })
}
