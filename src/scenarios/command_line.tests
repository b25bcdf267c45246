// Mistakes in the command line, and calls for help. None of them changes anything.
import server/scenarios { CommandResult, read_file, run_command }
import ../main { with_folder }
import ./helpers { every_command, iwill, records, sealing_pledge, with_kofi_awaited }

test "a bad title or goal is a usage error" with scenarios {
  with_folder(() => {
    arguments =
      each("Well", "' ' --goal 5", "Well --goal 0", "Well --goal 1.005", "Well --goal 1,5")
    expect run_command("well open {arguments}").exit_code == 2
    expect read_file("well/ledger.json") is none
  })
}

test "a bad pledge is a usage error, and changes nothing" with scenarios {
  with_kofi_awaited(() => {
    saved = read_file("well/ledger.json")
    arguments = each(
      "change ama 2000",
      "change ama 2000 --if kofi --unconditional",
      "change ama 0 --unconditional",
      "change ama -5 --unconditional",
      "change ama 99999999999999999999 --unconditional",
      "change ama 5 --if kofi=",
      "change ama 5 --if kofi=-1",
      "change ama 5 --if-total 0",
      "pledge ../ama 5 --unconditional",
      "fill kofi",
      "fill kofi 500",
      "fill kofi --up-to 0",
      "fill kofi --up-to 500 --if ama",
    )
    expect run_command("well {arguments}").exit_code == 2
    expect read_file("well/ledger.json") == saved
  })
}

test "a bad new goal is a usage error, and changes nothing" with scenarios {
  with_kofi_awaited(() => {
    saved = read_file("well/ledger.json")
    arguments = each("", "0", "-5", "1,200", "5e3", "99999999999999999999", "1 200", "--goal 1200")
    expect run_command("well goal {arguments}").exit_code == 2
    expect read_file("well/ledger.json") == saved
  })
}

// In much of the world, 5.000 is five thousand.
test "an amount with a point between its thousands is refused, and isn't read as a small one"
    with scenarios {
  with_kofi_awaited(() => {
    saved = read_file("well/ledger.json")
    arguments = each(
      "pledge kofi 350 --if-total 5.000",
      "pledge kofi 350 --if ama=2.500",
      "pledge kofi 1.000 --unconditional",
      "change esi 1.000 --unconditional",
      "open Well --goal 1.000",
    )
    expect run_command("well {arguments}").exit_code == 2
    expect read_file("well/ledger.json") == saved
  })
}

// With only the last --if-total, Kofi would be bound although the total is far below 5,000.
test "an option that's given twice is refused, and isn't overridden" with scenarios {
  with_kofi_awaited(() => {
    saved = read_file("well/ledger.json")
    (arguments, option) = each(
      ("pledge kofi 350 --if-total 5000 --if-total 1000", "--if-total"),
      ("change esi 1000 --if-total 5000 --if-total 1000", "--if-total"),
      ("fill kofi --up-to 5 --up-to 1000", "--up-to"),
      ("open Well --goal 5000 --goal 1000", "--goal"),
      ("pledge kofi 50 --unconditional --unconditional", "--unconditional"),
      ("goal --seal 250 --seal", "--seal"),
    )
    expect run_command("well {arguments}")
      == CommandResult { exit_code: 2, stderr: "iwill: {option} was given twice (see --help)\n" }
    expect read_file("well/ledger.json") == saved
  })
}

test "every option that the help lists is a mistake if it's given twice, but for --if"
    with scenarios {
  command = each(every_command)
  with_kofi_awaited(() => {
    before = records("well")
    for line in iwill("{command.cut(' ').0} --help").lines() {
      if not line.starts_with("  --") or line.starts_with("  --if ") { continue }
      usage = line.trim().cut_text("  ").0
      typed = usage.replace("AMOUNT", "5")
      expect run_command("well {command} {typed} {typed}") == CommandResult {
        exit_code: 2,
        stderr: "iwill: {usage.cut(' ').0} was given twice (see --help)\n",
      }
    }

    expect records("well") == before
  })
}

test "neither --if nor a name that looks like an option is taken for a repeated option"
    with scenarios {
  with_kofi_awaited(() => {
    _ = iwill("pledge 5 5 --if=kofi --if=kofi --if esi --if esi")
    expect iwill("pledge --unconditional -- --unconditional 5")
      .ends_with("  --unconditional: 5.00: supported\n")
  })
}

test "help by itself succeeds" with scenarios {
  with_folder(() => {
    expect run_command("--help").exit_code == 0
    expect iwill(each("pledge --help", "help pledge")).contains("--if-total AMOUNT")
    expect iwill("goal --help").contains("goal [options] AMOUNT")
  })
}

test "a withdrawal that only prints help isn't reported as done" with scenarios {
  with_kofi_awaited(() => {
    outcome = run_command("well withdraw ama --help")
    expect iwill(sealing_pledge).starts_with("Well: sealed, with 1,000.50")
    expect outcome.exit_code == 2
  })
}

test "help that comes with a command, wherever it is, does nothing and says so" with scenarios {
  with_kofi_awaited(() => {
    saved = read_file("well/ledger.json")
    command = each(
      "withdraw ama",
      "fill kofi --up-to=500",
      "change esi 1 --unconditional",
      "open Well --goal=1000",
      "goal 1200",
    )
    var words = "well {command}".words().map(word => "{word}")
    words.insert(each(0..=words.size), each("-h", "--help"))
    outcome = run_command(words.join(" "))
    expect outcome.exit_code == 2 and outcome.stdout.starts_with("usage: iwill FOLDER ")
    expect outcome.stderr == "iwill: nothing was done, since the command line asks for help\n"
    expect read_file("well/ledger.json") == saved
  })
}
