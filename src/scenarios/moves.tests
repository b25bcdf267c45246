// A folder that's moved, removed or swapped for a copy while a command waits for its locks.
import file_details
import io
import sim
import server/scenarios { CommandResult, read_file, remove_file, run_command, write_file }
import ../main { with_folder }
import ./helpers { every_command, iwill, records, sealing_pledge, with_kofi_awaited }

const folder_moved = "iwill: the folder has moved, so nothing was done. Try again where it is now\n"

// Runs a command that has to wait for a lock, and calls `meanwhile` before its wait ends.
fn after_waiting(command: Str, lock: Path, meanwhile: fn() fails io.Error) -> CommandResult {
  process = scenarios.main_host().run_function(() => {
    _lock = io.lock(lock)
    waiting = scenarios.start_command(command)
    expect waiting.wait_for_exit(1s) is none
    meanwhile()
    waiting
  })

  exit_code = process.wait_for_exit(1s) else panic("the lock was released")
  CommandResult { exit_code, stdout: process.stdout(), stderr: process.stderr() }
}

test "a withdrawal isn't reported as done in a folder that was swapped for a copy" with scenarios {
  with_kofi_awaited(() => {
    saved = read_file("well/ledger.json") else panic("it was just saved")
    withdrawal = after_waiting("well withdraw Ama", "well/", () => {
      io.rename("well", "old")
      write_file("well/ledger.json", saved)
    })

    expect withdrawal == CommandResult { exit_code: 3, stderr: folder_moved }
    expect read_file("well/ledger.json") == saved and read_file("old/ledger.json") == saved
  })
}

// What may become of the folder "well".
type Move = swapped | renamed | removed | replaced_by_file | linked_to_copy | linked_to_itself

fn Move.make(self) {
  saved = io.read("well/ledger.json")
  if self is :removed { io.remove_tree("well") } else { io.rename("well", "old") }
  match self {
    :swapped => write_file("well/ledger.json", saved)
    :renamed | :removed => {}
    :replaced_by_file => write_file("well", "")
    :linked_to_copy => {
      write_file("new/ledger.json", saved)
      file_details.make_symlink("new", "well")
    }
    :linked_to_itself => file_details.make_symlink("well", "well")
  }
}

test "no command goes on in a folder that its path has stopped leading to" with scenarios {
  (move, lock) = (each(Move.all), each<Path>("well/", "well/ledger.lock"))
  command = each(every_command)
  with_kofi_awaited(() => {
    // Then any command that went on would write a notice.
    if sim.one_of([false, true]) {
      _ = iwill(sealing_pledge)
      remove_file("well/notice-ama.txt")
    }

    var before = List<List<Text?>>()
    outcome = after_waiting("well {command}", lock, () => {
      move.make()
      before = ["well", "old", "new"].map(folder => records(folder))
    })

    expect outcome == CommandResult { exit_code: 3, stderr: folder_moved }
    expect ["well", "old", "new"].map(folder => records(folder)) == before
  })
}

test "a project doesn't start in a folder that has moved" with scenarios {
  with_folder(() => {
    outcome = after_waiting("well open Well --goal 5", "well/", () => io.rename("well", "old"))
    expect outcome == CommandResult { exit_code: 3, stderr: folder_moved }
    expect read_file("old/ledger.json") is none
  })
}

test "a link to the folder works, even one that's left in its place during the wait"
    with scenarios {
  (path, lock) = (each("well", "link"), each<Path>("well/", "well/ledger.lock"))
  with_kofi_awaited(() => {
    scenarios.main_host().run_function(() => file_details.make_symlink("well", "link"))
    outcome = after_waiting("{path} withdraw Ama", lock, () => {
      io.rename("well", "new")
      file_details.make_symlink("new", "well")
    })

    expect outcome.exit_code == 0 and not run_command("new status").stdout.contains("ama:")
  })
}
