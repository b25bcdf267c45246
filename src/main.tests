// These tests run the real main on a simulated machine.
import sim
import system { Disks, FakeDisk, FakeEnv }
import unix { FakeProcess, ProcessControl }
import server/scenarios { move_clock, power_loss, read_file, remove_file, run_command, write_file }
import ./arguments { Correction, Member, Open, Terms, TypedAmount }
import ./model { Person, Project, Target }
import ./scenarios/helpers { Steps, expect_refusal, iwill, notice, sealing_pledge }
import ./scenarios/helpers { with_kofi_awaited }
import ./wording

// Runs a test on a machine that has the folder "well", with no project in it yet.
pub fn with_folder(scene: fn()) {
  scenarios.run(main, autostart: false, files: [("well/minutes.txt", "")], scene)
}

test "a folder holds one project" with scenarios {
  with_folder(() => {
    expect_refusal(
      each("status", "gap", "goal 5"),
      "there's no project in this folder. Start one with `open`",
    )
    expect read_file("well/ledger.lock") is none

    opened = "Well: open, with 0.00 of 1,000.00 supported\n"
    expect iwill("open Well --goal 1000") == opened
    expect iwill("open Well --goal 1000") == opened
    expect_refusal("open Well --goal 5", "this folder already has another project")
    expect_refusal("open Roof --goal 1000", "this folder already has another project")
    expect iwill("status") == opened
  })
}

test "a damaged ledger is reported, and left as it is" with scenarios {
  with_folder(() => {
    write_file("well/ledger.json", `{"title":"We`)
    outcome = run_command("well {each("status", "gap", "goal 5", "open Well --goal 5")}")
    expect outcome.exit_code == 3 and outcome.stderr.contains("the ledger is damaged")
    expect read_file("well/ledger.json") == `{"title":"We`
  })
}

test "status says what each pledge is waiting for" with scenarios {
  with_kofi_awaited(() => {
    expect iwill("status") == """
      Well: open, with 250.50 of 1,000.00 supported
        ama: 400.00 if kofi gives at least 300.00: set aside until kofi gives at least 300.00
        esi: 250.50: supported
        yaw: 900.00 if abena gives and esi gives and the total reaches 1,100.00: set aside until abena gives

      """
  })
}

test "the pledge that funds the project seals its group, for good" with scenarios {
  with_kofi_awaited(() => {
    receipt = """
      Well: sealed, with 1,000.50 of 1,000.00 binding
        kofi: 350.00 if ama gives and the total reaches 1,000.00: sealed

      """
    expect iwill(sealing_pledge) == receipt
    saved = read_file("well/ledger.json")

    expect iwill(sealing_pledge) == receipt
    expect_refusal("withdraw ama", "ama is too late: the pledge is sealed, and binding")
    expect_refusal(
      "change ama 1 --unconditional",
      "ama is too late: the pledge is sealed, and binding",
    )
    expect_refusal(
      "pledge abena 5 --unconditional",
      "abena is too late: the project was funded and sealed without this pledge",
    )
    expect iwill("withdraw yaw").ends_with(": not counted\n")
    expect read_file("well/ledger.json") == saved
  })
}

test "a withdrawal lets down those who counted on it" with scenarios {
  with_kofi_awaited(() => {
    expect iwill("withdraw ESI")
      == "Well: open, with 0.00 of 1,000.00 supported\n  esi: withdrawn\n"
    expect iwill(sealing_pledge).starts_with("Well: open, with 0.00 of")
    expect iwill("change kofi 600 --if ama").starts_with("Well: sealed, with 1,000.00 of")
  })
}

test "opening the project again keeps its pledges and its seal" with scenarios {
  with_kofi_awaited(() => {
    _ = iwill(each("status", sealing_pledge))
    saved = read_file("well/ledger.json")
    expect iwill("open Well --goal 1000") == iwill("status")
    expect_refusal("open Well --goal 5", "this folder already has another project")
    expect read_file("well/ledger.json") == saved
  })
}

test "a mistyped name isn't reported as withdrawn" with scenarios {
  with_kofi_awaited(() => expect_refusal("withdraw amma", "amma has no pledge"))
}

test "each of many conditions is enough to keep a pledge out" with scenarios {
  givers = ["a", "b", "c", "d", "e"]
  short = each(givers)
  with_folder(() => {
    _ = iwill("open Well --goal 100")
    for name in givers {
      _ = iwill("pledge {name} {if name == short { "1.99" } else { "2" }} --unconditional")
    }

    conditions = "--if {short} --if a=2 --if b=2 --if-total 100 --if c=2 --if d=2 --if e=2"
    shown = ["{short} gives"]
      + givers.map(name => "{name} gives at least 2.00")
      + ["the total reaches 100.00"]
    expect iwill("pledge ama 100 {conditions}") == """
      Well: open, with 9.99 of 100.00 supported
        ama: 100.00 if {shown.join(" and ")}: set aside until {short} gives at least 2.00

      """
    expect iwill("change {short} 2 --unconditional").starts_with("Well: sealed, with 110.00 of")
    expect notice("ama") is some(text)
      and text.lines().has("Your pledge was 100.00 if {shown.join(" and ")}.")
  })
}

test "any run of commands prints and writes just what the model says" (goal: Target, steps: Steps)
    with scenarios {
  with_folder(() => {
    var project = Project { goal }
    expect iwill("open Well --goal {goal}") == wording.report(project, [])
    for step in steps.map(drawn => wording.typable(drawn)) {
      name = step.member()
      if project.take_step(step, account: 0) is some(reason) {
        expect_refusal(wording.typed(step), "{name else "the new goal"} {reason.message()}")
      } else {
        members: List<Name> = if name is some(member) { [member] } else { [] }
        expect iwill(wording.typed(step)) == wording.report(project, members)
      }

      heading = wording.report(project, [])
      asked = sim.one_of(Person.all)
      expect iwill("gap") == heading + wording.gap_lines(project)
      expect iwill("gap {wording.spelled(asked)}")
        == heading + wording.figure_line(project, asked.member())

      // What was reported lasts, and a notice keeps the date of the seal.
      power_loss()
      if project.sealed is not none { move_clock(24h) }
      for person in Person.all {
        expect notice(person.shown) == wording.notice(project, person.member())
      }
    }

    expect iwill("status") == wording.report(project, project.pledges.keys().sorted())
  })
}

test "a seal that was edited to break a condition or miss the goal isn't believed" with scenarios {
  with_kofi_awaited(() => {
    _ = iwill(sealing_pledge)
    saved = read_file("well/ledger.json") else panic("it was just saved")
    (from, to) = each(
      (`"group":[`, `"group":["yaw",`),
      (`"group":[`, `"group":["nobody",`),
      (`"goal":1000`, `"goal":2000`),
    )
    remove_file("well/ledger.json")
    write_file("well/ledger.json", saved.replace(from, to))
    outcome = run_command("well status")
    expect outcome.exit_code == 3
      and outcome.stderr.contains("doesn't meet its conditions or the goal")
  })
}

// A simulated machine has only one account, so this test gives `run` a fake process of its own.
test "another account can pledge and seal, but can't alter a pledge that isn't its own"
    with Fs, Disk, Disks, FileInfo, FileControl = FakeDisk.new(),
      Process, ProcessControl = FakeProcess.new() {
  ama = Member { name: "ama" }
  terms = Terms { givers: [], total: none, unconditional: true }
  io.make_folders("well")
  expect run("well", :open("Well", Open { goal: TypedAmount { amount: 100 } })) == 0
  expect run("well", :pledge(ama, TypedAmount { amount: 60 }, terms)) == 0

  Process.own_user = 1001
  Fs.user = 1001
  expect run("well", :withdraw(ama)) == 1
  expect run("well", :change(ama, TypedAmount { amount: 100 }, terms)) == 1
  expect run("well", :pledge(Member { name: "kofi" }, TypedAmount { amount: 40 }, terms)) == 0
  expect io.read_text("well/notice-ama.txt").ends_with("You owe 60.00.\n")
}

test "another account can correct the goal, and a pledge stays with the account that made it"
    with Fs, Disk, Disks, FileInfo, FileControl = FakeDisk.new(),
      Process, ProcessControl = FakeProcess.new() {
  ama = Member { name: "ama" }
  terms = Terms { givers: [], total: none, unconditional: true }
  io.make_folders("well")
  expect run("well", :open("Well", Open { goal: TypedAmount { amount: 100 } })) == 0
  expect run("well", :pledge(ama, TypedAmount { amount: 60 }, terms)) == 0

  Process.own_user = 1001
  Fs.user = 1001
  expect run("well", :goal(TypedAmount { amount: 120 }, Correction { may_seal: false })) == 0
  expect run("well", :open("Well", Open { goal: TypedAmount { amount: 120 } })) == 0
  expect run("well", :withdraw(ama)) == 1
}

test "the largest amounts and odd names survive a save" with scenarios {
  most = "92233720368547758.07"
  with_folder(() => {
    _ = iwill("open Well --goal {most}")
    _ = iwill(`pledge 'a"\b' ` + "{most} --if ..={most}")
    _ = iwill("pledge .. {most} --if-total {most}")
    expect iwill("status").starts_with("Well: sealed, with 184,467,440,737,095,516.14 of")
    expect notice(each("..", `a"\b`)) is some(text)
      and text.ends_with("You owe 92,233,720,368,547,758.07.\n")
  })
}

test "a project doesn't start in a folder that can't be listed"
    with Fs, Disk, Disks, FileInfo, FileControl = FakeDisk.new(),
      Process, ProcessControl = FakeProcess.new(),
      Env = FakeEnv.new() {
  io.make_folders("well")
  Env.args.answer_next(["well", "open", "Road", "--goal", "500"])
  Fs.list.answer_next(each(:failed(:denied), :failed(:missing), :timed_out))
  expect main() == 3
  expect not io.exists("well/ledger.json")
}

test "the same conditions in another order, or given more often, are a repeat" with scenarios {
  conditions = each("--if Esi --if Kofi", "--if Kofi --if Esi --if KOFI")
  line = "  ama: 400.00 if kofi gives and esi gives"
  with_folder(() => {
    _ = iwill("open Well --goal 1000")
    _ = iwill("pledge Ama 400 --if Kofi --if Esi")
    _ = iwill("pledge Kofi 300 --unconditional")
    _ = iwill("pledge Esi 200 --unconditional")
    saved = read_file("well/ledger.json")
    expect iwill("pledge Ama 400 {conditions}")
      == "Well: open, with 900.00 of 1,000.00 supported\n{line}: supported\n"
    expect read_file("well/ledger.json") == saved

    _ = iwill("pledge Yaw 100 --unconditional")
    sealed = read_file("well/ledger.json")
    expect iwill("{each("pledge", "change")} Ama 400 {conditions}")
      == "Well: sealed, with 1,000.00 of 1,000.00 binding\n{line}: sealed\n"
    expect read_file("well/ledger.json") == sealed
  })
}

test "other conditions aren't a repeat, and change saves them as they were typed" with scenarios {
  with_kofi_awaited(() => {
    conditions = each(
      "--if Esi --if Abena",
      "--if Esi --if Esi --if-total 1100",
      "--if Esi=0.01 --if Abena --if-total 1100",
      "--if Esi --if Abena --if Kofi --if-total 1100",
    )
    expect_refusal(
      "pledge Yaw 900 {conditions}",
      "yaw already has a different pledge. Use `change` to replace it",
    )

    _ = iwill("change Yaw 900 --if Esi --if Abena --if Esi --if-total 1100")
    expect iwill("status")
      .contains("900.00 if esi gives and abena gives and esi gives and the total")
  })
}
