// Most tests of whole commands are in scenarios/, by subject. The ones here need a fake that the
// simulated machine doesn't offer, so they call `run` or `main` themselves.
import system { Disks, FakeDisk, FakeEnv }
import unix { FakeProcess, ProcessControl }
import server/scenarios
import ./arguments { Correction, Member, Open, Terms, TypedAmount }

// Runs a test on a machine that has the folder "well", with no project in it yet.
pub fn with_folder(scene: fn()) {
  scenarios.run(main, autostart: false, files: [("well/minutes.txt", "")], scene)
}

// A simulated machine has only one account, so this test gives `run` a fake process of its own.
test "another account can pledge and seal, but can't alter a pledge that isn't its own"
    with Fs, Disk, Disks, FileInfo, FileControl = FakeDisk.new(),
      Process, ProcessControl = FakeProcess.new() {
  ama = Member { name: "ama" }
  terms = Terms { givers: [], total: none, unconditional: true }
  io.make_folders("well")
  expect run("well", :open("Well", Open { goal: TypedAmount { amount: 100 } })) == 0
  expect run("well", :pledge(ama, TypedAmount { amount: 60 }, terms)) == 0

  Process.own_user = 1001
  Fs.user = 1001
  expect run("well", :withdraw(ama)) == 1
  expect run("well", :change(ama, TypedAmount { amount: 100 }, terms)) == 1
  expect run("well", :pledge(Member { name: "kofi" }, TypedAmount { amount: 40 }, terms)) == 0
  expect io.read_text("well/notice-ama.txt").ends_with("You owe 60.00.\n")
}

test "another account can correct the goal, and a pledge stays with the account that made it"
    with Fs, Disk, Disks, FileInfo, FileControl = FakeDisk.new(),
      Process, ProcessControl = FakeProcess.new() {
  ama = Member { name: "ama" }
  terms = Terms { givers: [], total: none, unconditional: true }
  io.make_folders("well")
  expect run("well", :open("Well", Open { goal: TypedAmount { amount: 100 } })) == 0
  expect run("well", :pledge(ama, TypedAmount { amount: 60 }, terms)) == 0

  Process.own_user = 1001
  Fs.user = 1001
  expect run("well", :goal(TypedAmount { amount: 120 }, Correction { may_seal: false })) == 0
  expect run("well", :open("Well", Open { goal: TypedAmount { amount: 120 } })) == 0
  expect run("well", :withdraw(ama)) == 1
}

test "a project doesn't start in a folder that can't be listed"
    with Fs, Disk, Disks, FileInfo, FileControl = FakeDisk.new(),
      Process, ProcessControl = FakeProcess.new(),
      Env = FakeEnv.new() {
  io.make_folders("well")
  Env.args.answer_next(["well", "open", "Road", "--goal", "500"])
  Fs.list.answer_next(each(:failed(:denied), :failed(:missing), :timed_out))
  expect main() == 3
  expect not io.exists("well/ledger.json")
}
