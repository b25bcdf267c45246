// Notices that are already in the folder keep a new project out, and show up an old copy of the
// ledger.
import sim
import server/scenarios { CommandResult, read_file, remove_file, run_command, write_file }
import ../main { with_folder }
import ../model { Person, Target }
import ../wording
import ./helpers { Steps, every_command, expect_notices, expect_refusal, iwill, notice, records }
import ./helpers { replace_file, sealing_pledge, with_kofi_awaited }

const earlier_project =
  "this folder has notices from an earlier project, so another folder is needed"

test "a project doesn't start among the notices of one whose ledger was deleted" with scenarios {
  with_kofi_awaited(() => {
    _ = iwill(sealing_pledge)
    remove_file("well/ledger.json")
    expect_refusal(each("open Road --goal 500", "open Well --goal 1000"), earlier_project)
    expect_refusal("status", "there's no project in this folder. Start one with `open`")
    expect_notices()
  })
}

test "anything that's named like a notice keeps a project out, and is left as it is"
    with scenarios {
  file = "well/" + each("notice-ama.txt", "notice-.txt", "notice-N’Golo.txt", "notice-a.txt/inside")
  with_folder(() => {
    write_file(file, "You owe 600.00.\n")
    expect_refusal("open Road --goal 500", earlier_project)
    expect read_file("well/ledger.json") is none and read_file(file) == "You owe 600.00.\n"
  })
}

test "other files don't keep a project out" with scenarios {
  with_folder(() => {
    for file in [
      "notice.txt",
      "notice-board.pdf",
      "notice-ama.txt.bak",
      "old-notice-ama.txt",
      "Notice-ama.txt",
      "old/notice-ama.txt",
    ] {
      write_file("well/{file}", "")
    }

    expect iwill("open Road --goal 500") == "Road: open, with 0.00 of 500.00 supported\n"
  })
}

fn older_than(file: Str) -> CommandResult {
  CommandResult {
    exit_code: 3,
    stderr: "iwill: the ledger is older than the notices: {file} says that the project was funded\n",
  }
}

test "putting back a copy of the ledger doesn't undo the seal" with scenarios {
  with_folder(() => {
    _ = iwill("open Well --goal 1000")
    _ = iwill("pledge Ama 400 --unconditional")
    backup = read_file("well/ledger.json") else panic("it was just saved")
    _ = iwill("pledge Kofi 600 --unconditional")
    replace_file("well/ledger.json", backup)
    for command in ["status", "withdraw Ama", "pledge Esi 1000 --unconditional"] {
      expect run_command("well {command}") == older_than("notice-ama.txt")
    }

    expect read_file("well/ledger.json") == backup and notice("esi") is none
  })
}

test "no command goes by any ledger from before the seal, while any one notice is left" (
  goal: Target,
  steps: Steps,
) with scenarios {
  with_folder(() => {
    _ = iwill("open Well --goal {goal}")
    var ledgers = List<Text>()
    for command in steps.map(step => wording.typed(wording.typable(step)))
        + ["pledge yaw 12 --unconditional", "status"] {
      ledgers.push_unique(read_file("well/ledger.json") else panic("the project is open"))
      _ = run_command("well {command}")
    }

    sealed = ledgers.pop() else panic("Yaw's pledge funds any of these goals")
    notified = (Person.all.map(person => "{person.shown}") + ["yaw"]).filter(
      name => notice(name) is not none
    )
    kept = sim.one_of(notified)
    for name in notified {
      if name != kept { remove_file("well/notice-{name}.txt") }
    }

    replace_file("well/ledger.json", sim.one_of(ledgers))
    before = records("well")
    for command in every_command {
      expect run_command("well {command}") == older_than("notice-{kept}.txt")
      expect records("well") == before
    }

    // Putting back the sealed ledger mends it.
    replace_file("well/ledger.json", sealed)
    expect iwill("status").starts_with("Well: sealed")
    expect notified.all(name => notice(name) is not none)
  })
}

fn notice_text(title: Str, name: Str) -> Text {
  """
    To {name}

    {title} was funded on 2027-01-09 (UTC).
    2 members will give 1,000.00 toward its goal of 1,000.00.

    Your pledge was 600.00.
    It is sealed and binding. You owe 600.00.

    """
}

test "a notice counts whoever it's for, and whatever was added to it" with scenarios {
  text = notice_text("Well", "kofi")
  contents = each<List<u8>>(copy text.bytes, copy text.replace("\n", "\r\n").bytes, concat([
    text,
    "Paid: ",
    [0xe9],
  ]))
  with_kofi_awaited(() => {
    write_file("well/notice-board.txt", "Next meeting in March.\n")
    write_file("well/notice-kofi.txt", contents)
    expect run_command("well pledge Adjoa 600 --unconditional") == older_than("notice-kofi.txt")
  })
}

test "other files don't stop an open project, and are left as they are" with scenarios {
  files: List<(Text, Text)> = [
    ("notice-board.txt", "Next meeting in March.\n"),
    ("notice-party.txt", "To everyone\n\nWell was funded on paper (UTC).\n"),
    ("notice-empty.txt", ""),
    ("notice-ama.txt", notice_text("Old Well", "ama")),
    ("notice-esi.txt", notice_text("Well 2", "Well")),
    ("notice-old.txt/notice-ama.txt", notice_text("Well", "ama")),
    ("notice-ama.txt.bak", notice_text("Well", "ama")),
  ]
  with_kofi_awaited(() => {
    for (file, text) in files { write_file("well/{file}", text) }
    expect iwill("withdraw Esi")
      == "Well: open, with 0.00 of 1,000.00 supported\n  esi: withdrawn\n"
    expect files.all(((file, text)) => read_file("well/{file}") == text)
  })
}

test "a file that might be a notice, but can't be read, isn't passed over" with scenarios {
  with_kofi_awaited(() => {
    write_file("well/notice-kofi.txt", notice_text("Well", "kofi"))
    scenarios.main_host().edit_disk(disk => disk.denied.push("well/notice-kofi.txt"))
    outcome = run_command("well {sealing_pledge}")
    expect outcome.exit_code == 3 and outcome.stderr.contains("notice-kofi.txt")
    expect notice("ama") is none
  })
}
