// `gap` shows the figures, and `fill` pledges one.
import server/scenarios { read_file }
import ../main { with_folder }
import ./helpers { expect_refusal, iwill, notice }

// Ama waits for a little more from Kofi, and Yaw for anything from Abena.
fn with_kofi_short(scene: fn()) {
  with_folder(() => {
    _ = iwill("open Well --goal 1000")
    _ = iwill("pledge Ama 400 --if Kofi=300")
    _ = iwill("pledge Esi 200 --unconditional")
    _ = iwill("pledge Yaw 150 --if Abena")
    _ = iwill("pledge Efua 100 --if-total 1000")
    expect iwill("pledge Kofi 250 --if Ama") == """
      Well: open, with 200.00 of 1,000.00 supported
        kofi: 250.00 if ama gives: set aside until ama gives

      """
    scene()
  })
}

// Nobody is supported, and Ama waits for a total that's above the goal.
fn with_nobody_supported(scene: fn()) {
  with_folder(() => {
    _ = iwill("open Road --goal 1000")
    _ = iwill("pledge Ama 900 --if-total 1200")
    _ = iwill("pledge Kwame 120.50 --if Zainab")
    _ = iwill("pledge Yaw 120.50 --if Abena=100")
    _ = iwill("pledge Esi 50 --if Kojo=300")
    scene()
  })
}

test "gap lists those who need less new money than a newcomer, and changes nothing" with scenarios {
  with_kofi_short(() => {
    saved = read_file("well/ledger.json")
    expect iwill("gap") == """
      Well: open, with 200.00 of 1,000.00 supported
      A newcomer can seal it with 700.00
        kofi can seal it with 300.00 (50.00 more)
        abena can seal it with 550.00

      """
    expect read_file("well/ledger.json") == saved
  })
}

test "gap puts ties in order of name, and leaves out a tie with a newcomer" with scenarios {
  with_nobody_supported(() => {
    expect iwill("gap") == """
      Road: open, with 0.00 of 1,000.00 supported
      A newcomer can seal it with 300.00
        abena can seal it with 179.50
        zainab can seal it with 179.50

      """
  })
}

test "gap with a name shows just that figure, however large" with scenarios {
  (name, line) = each(
    ("Yaw", "yaw can't seal it alone"),
    ("Ama", "ama can't seal it alone"),
    ("Esi", "esi can seal it with 900.00 (700.00 more)"),
    ("N’Golo", "n'golo can seal it with 700.00"),
  )
  with_kofi_short(() => {
    expect iwill("gap {name}") == "Well: open, with 200.00 of 1,000.00 supported\n  {line}\n"
  })
}

test "fill raises a pledge to its figure, keeps its conditions and can be run again"
    with scenarios {
  with_kofi_short(() => {
    before = read_file("well/ledger.json")
    expect_refusal(
      "fill Kofi --up-to 299.99",
      "kofi can seal it with 300.00, which is more than --up-to allows",
    )
    expect_refusal("fill Yaw --up-to 5000", "yaw can't seal it alone")
    expect read_file("well/ledger.json") == before

    fill = "fill Kofi --up-to {each(300, 500)}"
    heading = "Well: sealed, with 1,000.00 of 1,000.00 binding\n"
    receipt = heading + "  kofi: 300.00 if ama gives: sealed\n"
    expect iwill(fill) == receipt
    expect notice("kofi") is some(text) and text.ends_with("You owe 300.00.\n")

    saved = read_file("well/ledger.json")
    expect iwill(fill) == receipt
    expect_refusal(
      "fill Kofi --up-to 299.99",
      "kofi is too late: the pledge is sealed, and binding",
    )
    expect iwill("gap") == heading and iwill("gap Yaw") == heading
    expect read_file("well/ledger.json") == saved
  })
}

test "fill makes an unconditional pledge for a name that has none" with scenarios {
  with_nobody_supported(() => {
    expect iwill("fill Kojo --up-to 300")
      == "Road: sealed, with 1,250.00 of 1,000.00 binding\n  kojo: 300.00: sealed\n"
  })
}
