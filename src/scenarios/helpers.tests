// What the scenarios share. Each runs the real main on a simulated machine, in the folder "well".
import server/scenarios { CommandResult, read_file, remove_file, run_command, write_file }
import ../main { with_folder }
import ../model { Person, Step }

// Runs a command that has to succeed, and returns what it printed.
pub fn iwill(command: Str) -> Text {
  outcome = run_command("well {command}")
  expect outcome.stderr == "" and outcome.exit_code == 0
  outcome.stdout
}

pub fn expect_refusal(command: Str, message: Str) {
  expect run_command("well {command}")
    == CommandResult { exit_code: 1, stderr: "iwill: {message}\n" }
}

pub fn notice(name: Str) -> Text? { read_file("well/notice-{name}.txt") }

// The ledger in this folder, and each notice that a test could lead to.
pub fn records(folder: Str) -> List<Text?> {
  members: List<Text> = ["adjoa", "yaw"] + Person.all.map(person => "{person.shown}")
  [read_file("{folder}/ledger.json")] + members.map(name => read_file("{folder}/notice-{name}.txt"))
}

pub fn replace_file(path: Str, contents: Str) {
  remove_file(path)
  write_file(path, contents)
}

// Esi is in, and Ama waits for Kofi, whose `sealing_pledge` would fund the project. Yaw is set
// aside.
pub fn with_kofi_awaited(scene: fn()) {
  with_folder(() => {
    _ = iwill("open Well --goal 1000")
    _ = iwill("pledge Ama 400 --if Kofi=300")
    _ = iwill("pledge Esi 250.50 --unconditional")
    _ = iwill("pledge Yaw 900 --if Abena --if Esi --if-total 1100")
    scene()
  })
}

pub const sealing_pledge = "pledge Kofi 350 --if Ama --if-total 1000"

// What the notices say once `sealing_pledge` has sealed the project.
pub fn expect_notices() {
  for (name, owed) in [
    ("ama", "400.00"),
    ("esi", "250.50"),
    ("kofi", "350.00"),
    ("yaw", "nothing"),
  ] {
    expect notice(name) is some(text) and text.ends_with("You owe {owed}.\n")
  }
}

// One of each kind, including some that would be refused anyway.
pub const every_command: List<Text> = [
  "open Well --goal 1000",
  "open Road --goal 5",
  "pledge adjoa 1000 --unconditional",
  "change ama 1000 --unconditional",
  "withdraw ama",
  "withdraw nobody",
  "status",
  "gap",
  "gap ama",
  "fill kofi --up-to 1000",
  "goal 1200",
  "goal 0.01 --seal",
]

pub type Steps = List<Step> where it.size <= 24
