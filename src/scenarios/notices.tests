// The notices that are written at the seal, and again whenever one is missing.
import server/scenarios { CommandResult, remove_file, run_command, write_file }
import ./helpers { expect_notices, iwill, notice, sealing_pledge, with_kofi_awaited }
import ./saved { saved_ledger, saved_pledge, with_ledger }

test "everyone with a pledge gets a notice at the seal, and not before" with scenarios {
  with_kofi_awaited(() => {
    _ = iwill("pledge adjoa 5 --unconditional")
    _ = iwill("withdraw adjoa")
    expect notice("esi") is none

    _ = iwill(sealing_pledge)
    expect_notices()
    expect notice("adjoa") is none
    expect notice("ama") == """
      To ama

      Well was funded on 2027-03-01 (UTC).
      3 members will give 1,000.50 toward its goal of 1,000.00.

      Your pledge was 400.00 if kofi gives at least 300.00.
      It is sealed and binding. You owe 400.00.

      """
  })
}

// Each of these pledges is left out by `sealing_pledge` for a different reason.
table LeftOut | terms: Str                    | shown: Str {
  no_pledge   | "--if abena"                  | "abena gives"
  set_aside   | "--if yaw"                    | "yaw gives"
  too_little  | "--if esi=250.51"             | "esi gives at least 250.51"
  total       | "--if-total 1007.51"          | "the total reaches 1,007.51"
  total_only  | "--if esi --if-total 1007.51" | "esi gives and the total reaches 1,007.51"
}

test "someone who was set aside owes nothing, whatever the reason" with scenarios {
  reason = each(LeftOut.all)
  with_kofi_awaited(() => {
    line = "  adjoa: 7.00 if {reason.shown}: "
    expect iwill("pledge adjoa 7 {reason.terms}").contains("\n{line}set aside until ")
    _ = iwill(sealing_pledge)
    expect iwill(each("status", "withdraw adjoa")).lines().has("{line}not counted")
    expect notice("adjoa") == """
      To adjoa

      Well was funded on 2027-03-01 (UTC).
      3 members will give 1,000.50 toward its goal of 1,000.00.

      Your pledge was 7.00 if {reason.shown}.
      Its conditions weren't met, so it isn't counted. You owe nothing.

      """
  })
}

test "any later command restores a notice that was lost or altered" with scenarios {
  with_kofi_awaited(() => {
    _ = iwill(sealing_pledge)
    remove_file("well/notice-ama.txt")
    remove_file("well/notice-esi.txt")
    write_file("well/notice-esi.txt", "You owe nothing.\n")
    _ = run_command(
      "well {each("status", "gap", "gap ama", "withdraw ama", "open Well --goal 1000", "goal 1000", "goal 5")}"
    )
    expect_notices()
  })
}

test "a notice that can't be written undoes neither the seal nor the other notices" with scenarios {
  with_kofi_awaited(() => {
    write_file("well/notice-ama.txt/in-the-way", "")
    outcome = run_command("well {sealing_pledge}")
    expect outcome.exit_code == 4 and outcome.stdout.starts_with("Well: sealed")
    expect outcome.stderr.contains("notice-ama.txt")
    expect notice("kofi") is not none

    expect run_command("well gap") == CommandResult {
      exit_code: 4,
      stdout: "Well: sealed, with 1,000.50 of 1,000.00 binding\n",
      stderr: outcome.stderr,
    }

    refused = run_command("well withdraw ama")
    expect refused.exit_code == 1
    expect refused.stderr
      == outcome.stderr + "iwill: ama is too late: the pledge is sealed, and binding\n"
  })
}

test "a pledge gets its whole receipt even if a notice can't be written" with scenarios {
  pledges = [saved_pledge("ama", "400", `[{"gives":["kofi",null]}]`)]
  with_ledger(saved_ledger(pledges, goal: "1000") + "\n", () => {
    write_file("well/notice-ama.txt/minutes.txt", "A folder is in the way.\n")
    outcome = run_command("well pledge Kofi 600 --if Ama")
    expect outcome.exit_code == 4 and outcome.stderr.contains("notice-ama.txt")
    expect outcome.stdout
      == "Well: sealed, with 1,000.00 of 1,000.00 binding\n  kofi: 600.00 if ama gives: sealed\n"
  })
}

test "goal reports a notice that it couldn't write, even when it's refused" with scenarios {
  with_kofi_awaited(() => {
    write_file("well/notice-ama.txt/in-the-way", "")
    outcome = run_command("well goal 250 --seal")
    expect outcome.exit_code == 4 and outcome.stderr.contains("notice-ama.txt")
    expect outcome.stdout == "Well: sealed, with 250.50 of 250.00 binding\n"
    expect run_command("well goal 1000") == CommandResult {
      exit_code: 1,
      stderr: outcome.stderr
        + "iwill: the new goal is too late: the project is funded and sealed\n",
    }
  })
}
