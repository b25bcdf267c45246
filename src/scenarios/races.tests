// Commands that run at the same time, are killed, or meet a failing disk or a power cut.
import tasks
import server/scenarios { CommandResult, check_all_or_nothing, check_concurrent }
import server/scenarios { power_loss, run_command }
import ../main { with_folder }
import ./helpers { expect_notices, iwill, notice, sealing_pledge, with_kofi_awaited }

// Commands that get in each other's way in `with_kofi_awaited`, where Kofi's figure is 349.50.
table Racer     | arguments: Str {
  seal          | "well {sealing_pledge}"
  other_seal    | "well pledge abena 1 --unconditional"
  fill          | "well fill kofi --up-to 600"
  other_fill    | "well fill abena --up-to 5"
  kofi_waits    | "well pledge kofi 5 --if abena"
  adjoa_waits   | "well pledge adjoa 5 --if abena"
  adjoa_gives   | "well pledge adjoa 50 --unconditional"
  esi_raises    | "well change esi 290 --unconditional"
  esi_lowers    | "well change esi 1 --unconditional"
  ama_withdraws | "well withdraw ama"
  esi_withdraws | "well withdraw esi"
  goal_1200     | "well goal 1200"
  goal_1100     | "well goal 1100"
  goal_300      | "well goal 300"
  goal_seals    | "well goal 250 --seal"
  open_again    | "well open Well --goal 1000"
  status        | "well status"
  gap           | "well gap"
}

fn check_one_after_the_other(first: Racer, second: Racer) {
  with_kofi_awaited(() => check_concurrent(first.arguments, second.arguments, reads: [
    "well status",
  ]))
}

fn check_whole_or_not_at_all(racer: Racer) {
  with_kofi_awaited(() => check_all_or_nothing(racer.arguments, reads: ["well status"]))
}

// Runs them all at once while anything may fail, and then cuts the power.
fn race_with_faults(racers: [Racer]) -> List<CommandResult> {
  outcomes = simulate(() => tasks.map(racers, racer => run_command(racer.arguments)))
  power_loss()
  outcomes
}

test "only one of two projects that are opened at once gets the folder" with scenarios {
  with_folder(() => check_concurrent("well open Well --goal 5", "well open Roof --goal 9"))
}

test "opening a project again succeeds while another command seals it" with scenarios {
  (first, second) = each<(Racer, Racer)>((:open_again, :seal), (:seal, :open_again))
  check_one_after_the_other(first, second)
}

test "two commands at once act as if one ran after the other" with scenarios {
  // These change or show whether, and with whom, the project is sealed.
  racers = [Racer.seal, :other_seal, :ama_withdraws, :esi_lowers, :status]
  check_one_after_the_other(each(racers), each(racers))
}

test "fill and another command at once act as if one ran after the other" with scenarios {
  // These lower Kofi's figure, raise it, put it over his limit, or seal without him.
  rival =
    each<Racer>(:esi_raises, :esi_lowers, :ama_withdraws, :other_fill, :fill, :kofi_waits, :gap)
  check_one_after_the_other(:fill, rival)
}

test "goal and another command at once act as if one ran after the other" with scenarios {
  // The first keeps `sealing_pledge` from funding the project, and the second seals Esi alone.
  correction = each<Racer>(:goal_1200, :goal_seals)
  rival = each<Racer>(:seal, :esi_lowers, :fill, :esi_withdraws, :goal_1100, :open_again)
  check_one_after_the_other(correction, rival)
}

test "whether a goal needs --seal is settled in its own turn" with scenarios {
  (first, second) = each<(Racer, Racer)>((:goal_300, :adjoa_gives), (:adjoa_gives, :goal_300))
  check_one_after_the_other(first, second)
}

test "whatever fails, a project is opened whole or not at all" with scenarios {
  with_folder(() => check_all_or_nothing("well open Well --goal 5", reads: ["well status"]))
}

test "whatever fails, a request and its seal happen whole or not at all" with scenarios {
  check_whole_or_not_at_all(each<Racer>(:seal, :ama_withdraws, :esi_lowers))
}

test "whatever fails, fill's pledge and its seal happen together or not at all" with scenarios {
  check_whole_or_not_at_all(:fill)
}

test "whatever fails, a new goal and its seal happen together or not at all" with scenarios {
  check_whole_or_not_at_all(each<Racer>(:goal_1200, :goal_seals))
}

test "whatever fails in a race, what members were told stays true" with scenarios {
  with_kofi_awaited(() => {
    outcomes = race_with_faults([:seal, :ama_withdraws, :status])
    was_told = outcomes.any(outcome => outcome.stdout.contains("Well: sealed"))
      or outcomes[1].stderr.contains("too late")
      or ["ama", "esi", "kofi", "yaw"].any(name => notice(name) is not none)

    // Notices are durable by the time that a command reports a seal without complaint.
    if outcomes.any(outcome => outcome.exit_code == 0 and outcome.stdout.contains("Well: sealed")) {
      expect_notices()
    }

    status = iwill("status")
    if was_told { expect status.starts_with("Well: sealed, with 1,000.50") }
    if outcomes[0].exit_code == 0 { expect status.contains("  kofi: 350.00") }
    if outcomes[1].exit_code == 0 { expect not status.contains("  ama:") }
    if status.starts_with("Well: sealed") { expect_notices() }
  })
}

test "whatever fails in a race, fill binds a member within the limit or not at all" with scenarios {
  with_kofi_awaited(() => {
    outcomes = race_with_faults([:fill, :esi_lowers, :ama_withdraws])
    line = iwill("status")
      .lines()
      .first_where(shown => shown.starts_with("  kofi:"))
      .map(shown => "{shown}")
    expect line is none or line == "  kofi: 349.50: sealed" or line == "  kofi: 599.00: sealed"
    if outcomes[0].exit_code is 0 | 4 { expect line is not none }
    if outcomes[0].exit_code == 1 { expect line is none }
    if line is not none { expect run_command(Racer.fill.arguments).exit_code == 0 }
  })
}

test "whatever fails in a race, a corrected goal lasts and no pledge is lost" with scenarios {
  with_kofi_awaited(() => {
    before = iwill("status")
    outcomes = race_with_faults([:goal_1200, :goal_1200, :adjoa_waits])

    status = iwill("status")
    adjoa = "  adjoa: 5.00 if abena gives: set aside until abena gives\n"
    corrected = before.replace(" of 1,000.00 ", " of 1,200.00 ")
    expect [before, corrected].has(status.replace(adjoa, ""))
    if outcomes.any(outcome => outcome.stdout.contains(" of 1,200.00 ")) {
      expect status.replace(adjoa, "") == corrected
    }

    if outcomes[2].exit_code == 0 { expect status.contains(adjoa) }
  })
}
