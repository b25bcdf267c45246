// Correcting the goal.
import server/scenarios { read_file, run_command }
import ./helpers { expect_refusal, iwill, notice, with_kofi_awaited }
import ./saved { saved_ledger, saved_pledge, with_ledger }

test "open goes by the corrected goal, and the correction can be run again" with scenarios {
  with_kofi_awaited(() => {
    heading = "Well: open, with 250.50 of 1,200.00 supported\n"
    expect iwill("goal 1200") == heading
    saved = read_file("well/ledger.json")
    expect iwill("goal 1200") == heading
    expect iwill("open Well --goal 1200") == iwill("status")
    expect_refusal("open Well --goal 1000", "this folder already has another project")
    expect read_file("well/ledger.json") == saved
  })
}

test "a goal that's lowered to what's supported seals the project, with notices" with scenarios {
  with_kofi_awaited(() => {
    expect iwill("goal 250.51") == "Well: open, with 250.50 of 250.51 supported\n"
    expect notice("esi") is none

    goal = each("250.50", "0.01")
    expect iwill("goal {goal} --seal") == "Well: sealed, with 250.50 of {goal} binding\n"
    expect notice(each("ama", "yaw")) is some(text) and text.ends_with("You owe nothing.\n")
    expect notice("esi") == """
      To esi

      Well was funded on 2027-03-01 (UTC).
      1 member will give 250.50 toward its goal of {goal}.

      Your pledge was 250.50.
      It is sealed and binding. You owe 250.50.

      """
    expect_refusal("withdraw esi", "esi is too late: the pledge is sealed, and binding")
  })
}

test "a mistyped goal binds nobody" with scenarios {
  pledges = [saved_pledge("ama", "400"), saved_pledge("yaw", "900", `[{"gives":["abena",null]}]`)]
  saved = saved_ledger(pledges, goal: "1000")
  with_ledger(saved, () => {
    expect_refusal(
      "goal {each(120, 400)}",
      "the new goal would seal the project, with 400.00 binding. If you mean that, add --seal",
    )
    expect read_file("well/ledger.json") == saved and notice("ama") is none
    expect iwill("goal 1200") == "Well: open, with 400.00 of 1,200.00 supported\n"
    expect iwill("goal 400 --seal") == "Well: sealed, with 400.00 of 400.00 binding\n"
  })
}

test "a project from an earlier version goes by its corrected goal, up to the seal" with scenarios {
  pledges = [
    saved_pledge("ama", "400.00", `[{"gives":["kofi",300.00]}]`),
    saved_pledge("esi", "200.00"),
    saved_pledge("efua", "100.00", `[{"total":1000.00}]`),
  ]
  saved = saved_ledger(pledges) + "\n"
  with_ledger(saved, () => {
    expect iwill("goal 1200") == "Well: open, with 200.00 of 1,200.00 supported\n"
    expect read_file("well/ledger.json") == saved.replace(`"goal":1000`, `"goal":1200`)

    expect iwill("pledge Kofi 300 --if Ama") == """
      Well: open, with 1,000.00 of 1,200.00 supported
        kofi: 300.00 if ama gives: supported

      """
    expect iwill("goal 1100.50") == "Well: open, with 1,000.00 of 1,100.50 supported\n"
    mistyped = run_command("well goal 1.300")
    expect mistyped.exit_code == 2 and mistyped.stdout == "" and mistyped.stderr.contains("decimal")

    heading = "Well: sealed, with 1,100.50 of 1,100.50 binding\n"
    expect iwill("fill Yaw --up-to 150") == heading + "  yaw: 100.50: sealed\n"
    sealed = read_file("well/ledger.json")
    expect_refusal(
      "goal {each(1300, 1000)}",
      "the new goal is too late: the project is funded and sealed",
    )
    expect iwill("goal 1100.5") == heading
    expect read_file("well/ledger.json") == sealed
  })
}
