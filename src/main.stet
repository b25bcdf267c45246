// The command line: it reads one command, carries it out in the shared folder and reports on it.
import cli
import io
import system
import ./ledger { Ledger, Title }
import ./money { Amount }
import ./report
import ./shared_folder { Problem }

// Collects conditional pledges in a shared folder, and makes them binding once they fund the
// project.
data Options { folder: cli.File, command: Command }

type Command =
  | open(title: Title, Open)  // start a project in the folder
  | status                    // show who is in, and what the others are waiting for

data Open {
  goal: Amount,  // what the project costs
}

Options is cli.Cli { folder as "FOLDER", command as "COMMAND" }
Open is cli.Cli { goal as "--goal AMOUNT" }

table Exit      | code: u8 {
  refused       | 1
  folder_failed | 3
}

fn complain(exit: Exit, message: Str) -> u8 {
  io.report(exit.code, "iwill: {system.unquoted_line(message)}")
}

fn explain(problem: Problem) -> u8 {
  match problem {
    :no_project => complain(:refused, "there's no project in this folder. Start one with `open`")
    :other_project => complain(:refused, "this folder already has another project")
    :sticky_folder => complain(:refused, "members can't share a folder that has the sticky bit")
    :damaged(e) => complain(:folder_failed, "the ledger is damaged: {e}")
    :save_unconfirmed(e) =>
      complain(:folder_failed, "this may or may not have been saved, so check `status`: {e}")
  }
}

fn run(path: Path, command: Command) -> u8 {
  ledger = match command {
    :open(title, open) => shared_folder.create(path, Ledger.new(title, open.goal))
    :status => shared_folder.look(path)
  }

  Console.print(report.status(ledger).trim_end())
  0
}

fn main() -> u8 {
  options = cli.read<Options>("iwill") catch e { return cli.report(e) }
  run(options.folder.path(), options.command) catch failure {
    match failure {
      Problem(problem) => explain(problem)
      io.Error(e) => complain(:folder_failed, "{e}")
    }
  }
}
