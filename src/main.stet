// The command line: it reads one command, carries it out in the shared folder and reports on it.
import cli
import io
import system
import unix { Process }
import ./arguments { Command, Options }
import ./ledger { Ledger }
import ./names { Name }
import ./report
import ./shared_folder { Amendment, Answer, Outcome, Problem }

// These rules cover every command, including any that's added later.

// A command takes the locks once and doesn't let go of them, so it reads and saves in one turn.
claim before shared_folder.take_turn(_, _) { shared_folder.take_turn never called }
claim before shared_folder.Turn.load(_) { shared_folder.take_turn returned _ }
claim before shared_folder.Turn.has_ledger(_) { shared_folder.take_turn returned _ }
claim never uses io.File.unlock

// A ledger is saved only where there's none, or over one that was just read and isn't sealed.
claim before shared_folder.Turn.save(_, _) {
  shared_folder.Turn.save never called
    and (last shared_folder.Turn.has_ledger returned false
      or (last shared_folder.Turn.load returned was and was.seal is none))
}

// A project starts only in a folder that was listed, with the locks held, and had no file named
// like a notice.
claim before io.Folder.list_names(_, _) { shared_folder.take_turn returned _ }

claim before shared_folder.Turn.save(_, _) {
  shared_folder.Turn.load returned _
    or (last io.Folder.list_names(_, "") returned files
      and not shared_folder.any_named_like_notice(files))
}

// Only these two say what they save, so a new command has to go through one of them.
claim never uses shared_folder.Turn.save except [shared_folder.create, shared_folder.amend]

// Notices come only from the ledger that was just saved, or else just read.
claim never uses shared_folder.Turn.deliver except [shared_folder.Turn.finish]

claim before shared_folder.Turn.finish(_, final, _) {
  shared_folder.Turn.save(_, final) returned _
    or (shared_folder.Turn.save never called
      and last shared_folder.Turn.load returned was
      and was == final)
}

// There's no other way to change a file.
claim never uses shared_folder.Turn.put except [shared_folder.Turn.save, shared_folder.Turn.deliver]

claim never uses files except [
  files.read,
  io.Folder.open_to_edit,
  io.Folder.sync,
  shared_folder.take_turn,
  shared_folder.Turn.put,
]

// A project starts with the goal that was typed, and with nobody in it.
claim before shared_folder.create(_, project) {
  project.pledges.is_empty()
    and project.seal is none
    and any cli.read<Options>(_, _, _, _, _) returned options {
      options.command is :open(title, open)
        and project.title == title
        and project.goal == open.goal.amount
    }
}

// An amendment is the one that was typed, and a request is made for the account that's running the
// command.
claim before shared_folder.amend(_, amendment) {
  any cli.read<Options>(_, _, _, _, _) returned options { asks_for(options.command, amendment) }
}

claim before shared_folder.amend(_, amendment) {
  if amendment is :request(_, _, request) { Process.user returned request.account() }
}

// Only a withdrawal can reach an old spelling, and a goal may seal just if --seal was typed.
spec fn asks_for(command: Command, amendment: Amendment) -> Bool {
  match (command, amendment) {
    (:pledge(member, typed, terms), :request(name, none, :add(pledge)))
      | (:change(member, typed, terms), :request(name, none, :change(pledge))) =>
        member.name == name and pledge.amount == typed.amount and terms.are(pledge.conditions)
    (:withdraw(member), :request(name, old_spelling, :withdraw(_))) =>
      member.name == name and member.old_spelling == old_spelling
    (:fill(member, fill), :request(name, none, :fill(limit, _))) =>
      member.name == name and limit == fill.limit.amount
    (:goal(typed, correction), :goal(goal, may_seal)) =>
      goal == typed.amount and may_seal == correction.may_seal
    else => false
  }
}

// A new goal binds nobody unless --seal was typed, whichever command saves it.
claim before shared_folder.Turn.save(_, saved) {
  saved.seal is none
    or (last shared_folder.Turn.load returned was and was.goal == saved.goal)
    or any cli.read<Options>(_, _, _, _, _) returned options {
      options.command is :goal(_, correction) and correction.may_seal
    }
}

table Exit      | code: u8 {
  refused       | 1
  usage         | 2
  folder_failed | 3
  notices_due   | 4
}

fn complain(exit: Exit, message: Str) -> u8 {
  io.report(exit.code, "iwill: {system.unquoted_line(message)}")
}

fn explain(problem: Problem) -> u8 {
  match problem {
    :no_project => complain(:refused, "there's no project in this folder. Start one with `open`")
    :other_project => complain(:refused, "this folder already has another project")
    :old_notices => complain(
      :refused,
      "this folder has notices from an earlier project, so another folder is needed",
    )
    :sticky_folder => complain(:refused, "members can't share a folder that has the sticky bit")
    :moved => complain(
      :folder_failed,
      "the folder has moved, so nothing was done. Try again where it is now",
    )
    :damaged(e) => complain(:folder_failed, "the ledger is damaged: {e}")
    :stale_ledger(notice) => complain(
      :folder_failed,
      "the ledger is older than the notices: {notice} says that the project was funded",
    )
    :save_unconfirmed(e) =>
      complain(:folder_failed, "this may or may not have been saved, so check `status`: {e}")
  }
}

spec fn is_report(text: Str, ledger: Ledger, members: [Name]) -> Bool {
  any lines: List<Text> {
    text == lines.join("\n") and report.reports_on(lines, ledger, members)
  }
}

// The locks are released by now, so a slow reader of the output holds nobody up.
fn show(outcome: Outcome) -> u8 {
  claim result == if outcome.notice_failure is none { 0 } else { 4 }
  claim Console.print called
  claim before Console.print(text) {
    is_report(text, outcome.ledger, outcome.ledger.pledges.keys().sorted())
  }

  Console.print(report.status(outcome.ledger).join("\n"))
  check_notices(outcome)
}

// The locks are released by now, so nobody waits while the figures are worked out.
fn show_gap(outcome: Outcome, name: Name?) -> u8 {
  claim result == if outcome.notice_failure is none { 0 } else { 4 }
  claim Console.print called
  claim before Console.print(text) {
    any lines: List<Text> {
      text == lines.join("\n") and report.reports_gap(lines, outcome.ledger, name)
    }
  }

  Console.print(report.gap(outcome.ledger, name).join("\n"))
  check_notices(outcome)
}

// The exit code that README.md promises.
spec fn promised_code(outcome: Outcome) -> Int {
  if outcome.refusal is not none { return 1 }
  if outcome.notice_failure is none { 0 } else { 4 }
}

fn amend(path: Path, amendment: Amendment) -> u8 {
  claim if succeeds {
    any shared_folder.amend(_, asked) returned answer {
      asked == amendment and result == promised_code(answer.outcome)
    }
  }

  // Unless it's refused, it prints the line for the project, and one for a request's member.
  claim if succeeds and result != 1 { Console.print called }
  claim before Console.print(text) {
    last shared_folder.amend returned answer
      and answer.outcome.refusal is none
      and is_report(
        text,
        answer.outcome.ledger,
        if answer.member is some(name) { [name] } else { [] },
      )
  }

  Answer { member, outcome } = shared_folder.amend(path, amendment)
  if outcome.refusal is some(reason) {
    _ = check_notices(outcome)
    return complain(:refused, reason.message())
  }

  Console.print(report.receipt(outcome.ledger, member).join("\n"))
  check_notices(outcome)
}

fn check_notices(outcome: Outcome) -> u8 {
  e = outcome.notice_failure else return 0
  complain(:notices_due, "the seal stands, but a notice is missing. `status` tries again: {e}")
}

fn run(path: Path, command: Command) -> u8 {
  claim before show(outcome) {
    shared_folder.create returned outcome or shared_folder.look returned outcome
  }

  // `gap` is about the name that was typed and the ledger that was read, and saves nothing.
  claim before show_gap(outcome, name) {
    shared_folder.look returned outcome and command is :gap(member) and name == member?.name
  }

  claim if command is :gap(_) { shared_folder.Turn.save never called }

  account = Process.user()
  match command {
    :open(title, open) => show(shared_folder.create(path, Ledger.new(title, open.goal.amount)))
    :pledge(member, typed, terms) =>
      amend(path, :request(member.name, none, :add(terms.pledge(typed.amount, account))))
    :change(member, typed, terms) =>
      amend(path, :request(member.name, none, :change(terms.pledge(typed.amount, account))))
    :withdraw(member) => amend(path, :request(member.name, member.old_spelling, :withdraw(account)))
    :status => show(shared_folder.look(path))
    :gap(member) => show_gap(shared_folder.look(path), member?.name)
    :fill(member, fill) =>
      amend(path, :request(member.name, none, :fill(fill.limit.amount, account)))
    :goal(typed, correction) => amend(path, :goal(typed.amount, correction.may_seal))
  }
}

// The longest call for help that has no request in it, as in FOLDER pledge --help.
const max_help_words = 3

// Prints the help or the mistake. Help in place of a request mustn't pass for that request's
// success.
fn show_usage(e: cli.Error) -> u8 {
  code = cli.report(e)
  if e.reason is :help and Env.args().size > max_help_words {
    return complain(:usage, "nothing was done, since the command line asks for help")
  }

  code
}

fn main() -> u8 {
  claim cli.read<Options> called
  claim before cli.read<Options>(_, _, _, rejects_repeats, _) { rejects_repeats }

  // The exit code is main's to choose. With `prints_help`, the library would exit with 0 by itself.
  claim before cli.read<Options>(_, _, _, _, prints_help) { not prints_help }

  // A command line that isn't carried out exits with 2, unless all it can be is a call for help.
  // The shortest requests are like FOLDER withdraw NAME, so three words can't hold both.
  claim cli.read<Options> never failed
    or result == 2
    or (result == 0
      and (any cli.read<Options>(_, _, _, _, _) failed e { e.reason is :help })
      and any Env.args() returned words { words.size <= 3 })

  // A request or a new goal is reported as done only if it was made, and wasn't refused.
  claim every cli.read<Options>(_, _, _, _, _) returned options {
    options.command is :open(_, _) | :status | :gap(_)
      or (result == 0 or result == 4)
        == any shared_folder.amend(_, _) returned answer { answer.outcome.refusal is none }
  }

  // A notice that couldn't be written is always reported, even after a refusal.
  claim after shared_folder.Turn.finish(_, _, _) returned outcome {
    outcome.notice_failure is none or io.report(4, _) called
  }

  // After a refusal or a mistake in the command line, nothing has been saved.
  claim if result == 1 or result == 2 { shared_folder.Turn.save never called }

  // By default a second --if-total would replace the first, and that condition would be lost.
  options = cli.read<Options>("iwill", reject_repeats: true, prints_help: false) catch e {
    return show_usage(e)
  }

  // The library lets a flag such as --seal be repeated, even so.
  if arguments.repeated_option(Env.args().map(word => "{word}")) is some(option) {
    return complain(:usage, "{option} was given twice (see --help)")
  }

  run(options.folder.path(), options.command) catch failure {
    match failure {
      Problem(problem) => explain(problem)
      io.Error(e) => complain(:folder_failed, "{e}")
    }
  }
}
