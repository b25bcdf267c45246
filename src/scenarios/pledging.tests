// Making, changing and withdrawing pledges, up to the seal and after it.
import sim
import server/scenarios { move_clock, power_loss, read_file }
import ../main { with_folder }
import ../model { Person, Project, Target }
import ../names { Name }
import ../wording
import ./helpers { Steps, expect_refusal, iwill, notice, sealing_pledge, with_kofi_awaited }
import ./saved { saved_ledger, saved_pledge, with_ledger }

test "status says what each pledge is waiting for" with scenarios {
  with_kofi_awaited(() => {
    expect iwill("status") == """
      Well: open, with 250.50 of 1,000.00 supported
        ama: 400.00 if kofi gives at least 300.00: set aside until kofi gives at least 300.00
        esi: 250.50: supported
        yaw: 900.00 if abena gives and esi gives and the total reaches 1,100.00: set aside until abena gives

      """
  })
}

test "the pledge that funds the project seals its group, for good" with scenarios {
  with_kofi_awaited(() => {
    receipt = """
      Well: sealed, with 1,000.50 of 1,000.00 binding
        kofi: 350.00 if ama gives and the total reaches 1,000.00: sealed

      """
    expect iwill(sealing_pledge) == receipt
    saved = read_file("well/ledger.json")

    expect iwill(sealing_pledge) == receipt
    expect_refusal("withdraw ama", "ama is too late: the pledge is sealed, and binding")
    expect_refusal(
      "change ama 1 --unconditional",
      "ama is too late: the pledge is sealed, and binding",
    )
    expect_refusal(
      "pledge abena 5 --unconditional",
      "abena is too late: the project was funded and sealed without this pledge",
    )
    expect iwill("withdraw yaw").ends_with(": not counted\n")
    expect read_file("well/ledger.json") == saved
  })
}

test "a withdrawal lets down those who counted on it" with scenarios {
  with_kofi_awaited(() => {
    expect iwill("withdraw ESI")
      == "Well: open, with 0.00 of 1,000.00 supported\n  esi: withdrawn\n"
    expect iwill(sealing_pledge).starts_with("Well: open, with 0.00 of")
    expect iwill("change kofi 600 --if ama").starts_with("Well: sealed, with 1,000.00 of")
  })
}

test "a mistyped name isn't reported as withdrawn" with scenarios {
  with_kofi_awaited(() => expect_refusal("withdraw amma", "amma has no pledge"))
}

test "a drive with another account's pledge in it goes on to the seal" with scenarios {
  pledges = [
    saved_pledge("ama", "400", `[{"gives":["kofi",300]}]`),
    saved_pledge("kofi", "250", `[{"gives":["ama",null]}]`),
    saved_pledge("esi", "200", account: 4242),
    saved_pledge("efua", "100", `[{"total":1000}]`),
    saved_pledge("yaw", "900", `[{"gives":["abena",null]},{"gives":["esi",null]}]`),
  ]
  with_ledger(saved_ledger(pledges, goal: "1000") + "\n", () => {
    expect iwill("status") == """
      Well: open, with 200.00 of 1,000.00 supported
        ama: 400.00 if kofi gives at least 300.00: set aside until kofi gives at least 300.00
        efua: 100.00 if the total reaches 1,000.00: set aside until the total reaches 1,000.00
        esi: 200.00: supported
        kofi: 250.00 if ama gives: set aside until ama gives
        yaw: 900.00 if abena gives and esi gives: set aside until abena gives

      """
    expect_refusal(
      "withdraw Esi",
      "esi has a pledge from another account, and only that one can alter it",
    )
    expect_refusal("pledge Adjoa 300 --if Adjoa", "adjoa can't be named in their own conditions")

    heading = "Well: sealed, with 1,000.00 of 1,000.00 binding\n"
    expect iwill("change Kofi 300 --if Ama=400")
      == heading + "  kofi: 300.00 if ama gives at least 400.00: sealed\n"
    expect iwill("withdraw Yaw")
      == heading + "  yaw: 900.00 if abena gives and esi gives: not counted\n"
    expect_refusal(
      "pledge Abena 50 --unconditional",
      "abena is too late: the project was funded and sealed without this pledge",
    )
  })
}

test "each of many conditions is enough to keep a pledge out" with scenarios {
  givers = ["a", "b", "c", "d", "e"]
  short = each(givers)
  with_folder(() => {
    _ = iwill("open Well --goal 100")
    for name in givers {
      _ = iwill("pledge {name} {if name == short { "1.99" } else { "2" }} --unconditional")
    }

    conditions = "--if {short} --if a=2 --if b=2 --if-total 100 --if c=2 --if d=2 --if e=2"
    shown = ["{short} gives"]
      + givers.map(name => "{name} gives at least 2.00")
      + ["the total reaches 100.00"]
    expect iwill("pledge ama 100 {conditions}") == """
      Well: open, with 9.99 of 100.00 supported
        ama: 100.00 if {shown.join(" and ")}: set aside until {short} gives at least 2.00

      """
    expect iwill("change {short} 2 --unconditional").starts_with("Well: sealed, with 110.00 of")
    expect notice("ama") is some(text)
      and text.lines().has("Your pledge was 100.00 if {shown.join(" and ")}.")
  })
}

test "the largest amounts and odd names survive a save" with scenarios {
  most = "92233720368547758.07"
  with_folder(() => {
    _ = iwill("open Well --goal {most}")
    _ = iwill(`pledge 'a"\b' ` + "{most} --if ..={most}")
    _ = iwill("pledge .. {most} --if-total {most}")
    expect iwill("status").starts_with("Well: sealed, with 184,467,440,737,095,516.14 of")
    expect notice(each("..", `a"\b`)) is some(text)
      and text.ends_with("You owe 92,233,720,368,547,758.07.\n")
  })
}

test "the same conditions in another order, or given more often, are a repeat" with scenarios {
  conditions = each("--if Esi --if Kofi", "--if Kofi --if Esi --if KOFI")
  line = "  ama: 400.00 if kofi gives and esi gives"
  with_folder(() => {
    _ = iwill("open Well --goal 1000")
    _ = iwill("pledge Ama 400 --if Kofi --if Esi")
    _ = iwill("pledge Kofi 300 --unconditional")
    _ = iwill("pledge Esi 200 --unconditional")
    saved = read_file("well/ledger.json")
    expect iwill("pledge Ama 400 {conditions}")
      == "Well: open, with 900.00 of 1,000.00 supported\n{line}: supported\n"
    expect read_file("well/ledger.json") == saved

    _ = iwill("pledge Yaw 100 --unconditional")
    sealed = read_file("well/ledger.json")
    expect iwill("{each("pledge", "change")} Ama 400 {conditions}")
      == "Well: sealed, with 1,000.00 of 1,000.00 binding\n{line}: sealed\n"
    expect read_file("well/ledger.json") == sealed
  })
}

test "other conditions aren't a repeat, and change saves them as they were typed" with scenarios {
  with_kofi_awaited(() => {
    conditions = each(
      "--if Esi --if Abena",
      "--if Esi --if Esi --if-total 1100",
      "--if Esi=0.01 --if Abena --if-total 1100",
      "--if Esi --if Abena --if Kofi --if-total 1100",
    )
    expect_refusal(
      "pledge Yaw 900 {conditions}",
      "yaw already has a different pledge. Use `change` to replace it",
    )

    _ = iwill("change Yaw 900 --if Esi --if Abena --if Esi --if-total 1100")
    expect iwill("status")
      .contains("900.00 if esi gives and abena gives and esi gives and the total")
  })
}

test "any run of commands prints and writes just what the model says" (goal: Target, steps: Steps)
    with scenarios {
  with_folder(() => {
    var project = Project { goal }
    expect iwill("open Well --goal {goal}") == wording.report(project, [])
    for step in steps.map(drawn => wording.typable(drawn)) {
      name = step.member()
      if project.take_step(step, account: 0) is some(reason) {
        expect_refusal(wording.typed(step), reason.message())
        expect reason.message().starts_with("{name else "the new goal"} ")
      } else {
        members: List<Name> = if name is some(member) { [member] } else { [] }
        expect iwill(wording.typed(step)) == wording.report(project, members)
      }

      heading = wording.report(project, [])
      asked = sim.one_of(Person.all)
      expect iwill("gap") == heading + wording.gap_lines(project)
      expect iwill("gap {wording.spelled(asked)}")
        == heading + wording.figure_line(project, asked.member())

      // What was reported lasts, and a notice keeps the date of the seal.
      power_loss()
      if project.sealed is not none { move_clock(24h) }
      for person in Person.all {
        expect notice(person.shown) == wording.notice(project, person.member())
      }
    }

    expect iwill("status") == wording.report(project, project.pledges.keys().sorted())
  })
}
