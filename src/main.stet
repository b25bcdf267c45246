// The command line: it reads one command, carries it out in the shared folder and reports on it.
import cli
import io
import system
import unix { Process }
import ./arguments { Command, Options }
import ./ledger { Ledger, Request }
import ./names { Name }
import ./report
import ./shared_folder { Outcome, Problem }

// These rules cover every command, including any that's added later.

// A command takes the locks once and doesn't let go of them, so it reads and saves in one turn.
claim before shared_folder.take_turn(_) { shared_folder.take_turn never called }
claim before shared_folder.Turn.load(_) { shared_folder.take_turn returned _ }
claim before shared_folder.Turn.has_ledger(_) { shared_folder.take_turn returned _ }
claim never uses io.File.unlock

// A ledger is saved only where there's none, or over one that was just read and isn't sealed.
claim before shared_folder.Turn.save(_, _) {
  shared_folder.Turn.save never called
    and (last shared_folder.Turn.has_ledger returned false
      or (last shared_folder.Turn.load returned was and was.seal is none))
}

// Notices come only from the ledger that was just saved, or else just read.
claim never uses shared_folder.Turn.deliver except [shared_folder.Turn.finish]

claim before shared_folder.Turn.finish(_, final, _) {
  shared_folder.Turn.save(_, final) returned _
    or (shared_folder.Turn.save never called
      and last shared_folder.Turn.load returned was
      and was == final)
}

// There's no other way to change a file.
claim never uses shared_folder.Turn.put except [shared_folder.Turn.save, shared_folder.Turn.deliver]

claim never uses files except [
  files.read,
  io.Folder.open_to_edit,
  io.Folder.sync,
  shared_folder.take_turn,
  shared_folder.Turn.put,
]

table Exit      | code: u8 {
  refused       | 1
  folder_failed | 3
  notices_due   | 4
}

fn complain(exit: Exit, message: Str) -> u8 {
  io.report(exit.code, "iwill: {system.unquoted_line(message)}")
}

fn explain(problem: Problem) -> u8 {
  match problem {
    :no_project => complain(:refused, "there's no project in this folder. Start one with `open`")
    :other_project => complain(:refused, "this folder already has another project")
    :sticky_folder => complain(:refused, "members can't share a folder that has the sticky bit")
    :damaged(e) => complain(:folder_failed, "the ledger is damaged: {e}")
    :save_unconfirmed(e) =>
      complain(:folder_failed, "this may or may not have been saved, so check `status`: {e}")
  }
}

// The locks are released by now, so a slow reader of the output holds nobody up.
fn show(outcome: Outcome) -> u8 {
  Console.print(report.status(outcome.ledger).join("\n"))
  check_notices(outcome)
}

fn ask(path: Path, name: Name, request: Request) -> u8 {
  outcome = shared_folder.ask(path, name, request)
  if outcome.refusal is some(reason) {
    _ = check_notices(outcome)
    return complain(:refused, "{name} {reason.message}")
  }

  Console.print(report.receipt(outcome.ledger, name).join("\n"))
  check_notices(outcome)
}

fn check_notices(outcome: Outcome) -> u8 {
  e = outcome.notice_failure else return 0
  complain(:notices_due, "the seal stands, but a notice is missing. `status` tries again: {e}")
}

fn run(path: Path, command: Command) -> u8 {
  account = Process.user()
  match command {
    :open(title, open) => show(shared_folder.create(path, Ledger.new(title, open.goal)))
    :pledge(member, amount, terms) => ask(path, member.name, :add(terms.pledge(amount, account)))
    :change(member, amount, terms) => ask(path, member.name, :change(terms.pledge(amount, account)))
    :withdraw(member) => ask(path, member.name, :withdraw(account))
    :status => show(shared_folder.look(path))
  }
}

fn main() -> u8 {
  // By default a second --if-total would replace the first, and that condition would be lost.
  options = cli.read<Options>("iwill", reject_repeats: true) catch e { return cli.report(e) }
  run(options.folder.path(), options.command) catch failure {
    match failure {
      Problem(problem) => explain(problem)
      io.Error(e) => complain(:folder_failed, "{e}")
    }
  }
}
