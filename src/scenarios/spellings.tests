// Apostrophes in names, and the old spellings that an earlier version saved with curly ones.
import server/scenarios { check_concurrent, read_file, run_command }
import ../main { with_folder }
import ./helpers { expect_refusal, iwill, notice }
import ./saved { saved_ledger, saved_pledge, with_ledger }

const curly_names: List<Text> = ["n‘golo", "n’golo", "nʼgolo"]

// N'Golo has a plain pledge, and a curly one that Ama counts on.
fn both_spellings(curly: Str) -> Text {
  saved_ledger([
    saved_pledge("n'golo", "400.00"),
    saved_pledge(curly, "200.00"),
    saved_pledge("ama", "100.00", `[{"gives":["` + curly + `",null]}]`),
  ])
}

fn old_spelling_alone(curly: Str) -> Text { saved_ledger([saved_pledge(curly, "500.00")]) }

fn withdraw_first(name: Str, curly: Str) -> Text {
  "{name} has a pledge under the old spelling {curly}, so withdraw that first"
}

test "a member who withdraws with another apostrophe isn't bound" with scenarios {
  with_folder(() => {
    _ = iwill("open Well --goal 1000")
    _ = iwill(`pledge "N'Golo" 400 --unconditional`)
    second = run_command("well pledge N’Golo 200 --unconditional")
    _ = iwill("withdraw N’Golo")
    receipt = iwill("pledge Ama 600 --unconditional")
    expect notice("n'golo") is none
    expect receipt.starts_with("Well: open, with 600.00 of") and second.exit_code == 1
  })
}

test "a name is one member whatever its apostrophe, and a title stays as typed" with scenarios {
  with_folder(() => {
    open = "The chief’s road: open, with"
    expect iwill("open 'The chief’s road' --goal 1000") == "{open} 0.00 of 1,000.00 supported\n"
    expect iwill("pledge N’Golo 400 --unconditional")
      == "{open} 400.00 of 1,000.00 supported\n  n'golo: 400.00: supported\n"
    expect_refusal(
      `pledge "N'Golo" 200 --unconditional`,
      "n'golo already has a different pledge. Use `change` to replace it",
    )
    expect iwill("pledge Ama 300 --if NʼGolo=400") == """
      {open} 700.00 of 1,000.00 supported
        ama: 300.00 if n'golo gives at least 400.00: supported

      """
    expect iwill("withdraw N‘GOLO") == "{open} 0.00 of 1,000.00 supported\n  n'golo: withdrawn\n"
  })
}

test "an old ledger keeps its spellings, in pledges, conditions, the seal and notices"
    with scenarios {
  curly = each(curly_names)
  with_ledger(both_spellings(curly), () => {
    expect iwill("status") == """
      Well: open, with 700.00 of 1,000.00 supported
        ama: 100.00 if {curly} gives: supported
        n'golo: 400.00: supported
        {curly}: 200.00: supported

      """
    _ = iwill("pledge esi 300 --unconditional")
    expect_refusal("withdraw {curly}", "{curly} is too late: the pledge is sealed, and binding")
    for (name, owed) in [("ama", 100), ("n'golo", 400), (curly, 200)] {
      expect notice(name) is some(text) and text.ends_with("You owe {owed}.00.\n")
    }
  })
}

test "a withdrawal means an old spelling only if that very one has a pledge" with scenarios {
  (curly, typed) = (each(curly_names), each(curly_names + ["n'golo"]))
  with_ledger(both_spellings(curly), () => {
    (left, meant) = if typed == curly { (400, curly) } else { (300, "n'golo") }
    expect iwill(`withdraw " ` + typed.upper_ascii() + ` "`)
      == "Well: open, with {left}.00 of 1,000.00 supported\n  {meant}: withdrawn\n"
    expect iwill("status").starts_with("Well: open, with {left}.00 of")
  })
}

test "only a withdrawal reaches an old spelling" with scenarios {
  with_ledger(both_spellings("n’golo"), () => {
    expect iwill("change N’Golo 5 --unconditional")
      == "Well: open, with 305.00 of 1,000.00 supported\n  n'golo: 5.00: supported\n"
  })
}

test "which spelling a withdrawal means is settled in its own turn" with scenarios {
  other = each("well withdraw N’Golo", "well pledge esi 300 --unconditional")
  with_ledger(both_spellings("n’golo"), () => {
    check_concurrent("well withdraw N’Golo", other, reads: ["well status"])
  })
}

test "a member who repeats a pledge that has an old spelling isn't bound twice" with scenarios {
  (curly, typed) = (each(curly_names), each("N’Golo", `"N'Golo"`))
  with_ledger(old_spelling_alone(curly), () => {
    saved = read_file("well/ledger.json")
    expect_refusal("pledge {typed} 500 --unconditional", withdraw_first("n'golo", curly))
    expect_refusal("fill {typed} --up-to 1000", withdraw_first("n'golo", curly))
    expect_refusal("change {typed} 500 --unconditional", withdraw_first("n'golo", curly))
    expect read_file("well/ledger.json") == saved

    _ = iwill("withdraw {curly}")
    expect iwill("pledge {typed} 500 --unconditional")
      == "Well: open, with 500.00 of 1,000.00 supported\n  n'golo: 500.00: supported\n"
  })
}

test "an old spelling may mix its apostrophes, and keeps out only its own name" with scenarios {
  curly = "sa'ad n’diʼaye"
  pledge = `pledge "Sa'ad N'Di'aye" 5 --unconditional`
  with_ledger(old_spelling_alone(curly), () => {
    expect_refusal(pledge, withdraw_first("sa'ad n'di'aye", curly))

    // Once it's sealed, the old pledge can't be withdrawn.
    expect iwill("pledge N’Golo 500 --unconditional").starts_with("Well: sealed")
    expect_refusal(pledge, "sa'ad n'di'aye is too late: the pledge is sealed, and binding")
  })
}

test "a member whose pledge has an old spelling is never told that he's out" with scenarios {
  withdraw = "withdraw " + each(`"N'Golo"`, "N‘Golo")
  with_ledger(old_spelling_alone("n’golo"), () => {
    expect_refusal(withdraw, withdraw_first("n'golo", "n’golo"))
    expect iwill("pledge Ama 500 --unconditional").starts_with("Well: sealed")
    for command in [
      withdraw,
      "pledge N’Golo 500 --unconditional",
      "change N’Golo 100 --unconditional",
      "fill N’Golo --up-to 500",
    ] {
      expect_refusal(command, "n'golo is too late: the pledge is sealed, and binding")
    }
  })
}

test "a name with a pledge under both spellings can repeat its plain one" with scenarios {
  with_ledger(both_spellings("n’golo"), () => {
    expect iwill("pledge N’Golo 400 --unconditional").ends_with("  n'golo: 400.00: supported\n")
  })
}

test "gap shows no figure for a name whose pledge is under an old spelling" with scenarios {
  with_ledger(old_spelling_alone("n’golo"), () => {
    _ = iwill("pledge ama 400 --if N’Golo")
    heading = "Well: open, with 500.00 of 1,000.00 supported\n"
    expect iwill("gap") == heading + "A newcomer can seal it with 500.00\n"
    expect iwill("gap N’Golo") == heading + "  n'golo can't seal it alone\n"
  })
}

test "gap doesn't list an old spelling that's only in a condition" with scenarios {
  with_ledger(both_spellings("n’golo"), () => {
    _ = iwill("withdraw N’Golo")
    expect iwill("gap")
      == "Well: open, with 400.00 of 1,000.00 supported\nA newcomer can seal it with 600.00\n"
  })
}

test "fill doesn't bind a member under both spellings, for more than their limit" with scenarios {
  (curly, typed) = (each(curly_names), each("N’Golo", `"N'Golo"`))
  saved = saved_ledger([saved_pledge("n'golo", "100.00"), saved_pledge(curly, "500.00")])
  with_ledger(saved, () => {
    expect_refusal("fill {typed} --up-to {each(1, 500, 1000)}", withdraw_first("n'golo", curly))
    expect read_file("well/ledger.json") == saved
    expect iwill("gap {typed}").ends_with("  n'golo can seal it with 500.00 (400.00 more)\n")

    _ = iwill("withdraw {curly}")
    expect iwill("fill {typed} --up-to 1000")
      == "Well: sealed, with 1,000.00 of 1,000.00 binding\n  n'golo: 1,000.00: sealed\n"
  })
}

test "an old spelling doesn't keep out another name's fill, or a repeat after the seal"
    with scenarios {
  with_ledger(both_spellings("n’golo"), () => {
    heading = "Well: sealed, with 1,000.00 of 1,000.00 binding\n"
    expect iwill("fill esi --up-to 300") == heading + "  esi: 300.00: sealed\n"
    expect iwill("fill N’Golo --up-to 400") == heading + "  n'golo: 400.00: sealed\n"
  })
}
