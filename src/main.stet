// The command line: it reads one command, carries it out in the shared folder and reports on it.
import cli
import io
import system
import unix { Process }
import ./arguments { Command, Options }
import ./ledger { Ledger, Request }
import ./money { Amount }
import ./names { Name }
import ./report
import ./shared_folder { Answer, Outcome, Problem }

// These rules cover every command, including any that's added later.

// A command takes the locks once and doesn't let go of them, so it reads and saves in one turn.
claim before shared_folder.take_turn(_, _) { shared_folder.take_turn never called }
claim before shared_folder.Turn.load(_) { shared_folder.take_turn returned _ }
claim before shared_folder.Turn.has_ledger(_) { shared_folder.take_turn returned _ }
claim never uses io.File.unlock

// A ledger is saved only where there's none, or over one that was just read and isn't sealed.
claim before shared_folder.Turn.save(_, _) {
  shared_folder.Turn.save never called
    and (last shared_folder.Turn.has_ledger returned false
      or (last shared_folder.Turn.load returned was and was.seal is none))
}

// A project starts only in a folder that was listed, with the locks held, and had no notices.
claim before io.Folder.list_names(_, _) { shared_folder.take_turn returned _ }

claim before shared_folder.Turn.save(_, _) {
  shared_folder.Turn.load returned _
    or (last io.Folder.list_names(_, "") returned files and not shared_folder.has_a_notice(files))
}

// Only these three say what they save, so a new command has to go through one of them.
claim never uses shared_folder.Turn.save except [
  shared_folder.create,
  shared_folder.ask,
  shared_folder.correct_goal,
]

// Notices come only from the ledger that was just saved, or else just read.
claim never uses shared_folder.Turn.deliver except [shared_folder.Turn.finish]

claim before shared_folder.Turn.finish(_, final, _) {
  shared_folder.Turn.save(_, final) returned _
    or (shared_folder.Turn.save never called
      and last shared_folder.Turn.load returned was
      and was == final)
}

// There's no other way to change a file.
claim never uses shared_folder.Turn.put except [shared_folder.Turn.save, shared_folder.Turn.deliver]

claim never uses files except [
  files.read,
  io.Folder.open_to_edit,
  io.Folder.sync,
  shared_folder.take_turn,
  shared_folder.Turn.put,
]

// A project starts with the goal that was typed, and with nobody in it.
claim before shared_folder.create(_, project) {
  project.pledges.is_empty()
    and project.seal is none
    and any cli.read<Options>(_, _, _, _, _) returned options {
      options.command is :open(title, open)
        and project.title == title
        and project.goal == open.goal.amount
    }
}

// A request is the one that was typed, and is made for the account that's running the command. Only
// a withdrawal can reach an old spelling.
claim before shared_folder.ask(_, name, request, old_spelling) {
  Process.user returned request.account()
    and any cli.read<Options>(_, _, _, _, _) returned options {
      asks_for(options.command, name, request, old_spelling)
    }
}

spec fn asks_for(command: Command, name: Name, request: Request, old_spelling: Name?) -> Bool {
  match (command, request) {
    (:pledge(member, typed, terms), :add(pledge))
      | (:change(member, typed, terms), :change(pledge)) => member.name == name
        and old_spelling is none
        and pledge.amount == typed.amount
        and terms.are(pledge.conditions)
    (:withdraw(member), :withdraw(_)) => member.name == name and member.old_spelling == old_spelling
    (:fill(member, fill), :fill(limit, _)) =>
      member.name == name and old_spelling is none and limit == fill.limit.amount
    else => false
  }
}

// A goal is corrected only to the amount that was typed, and may seal just if --seal was.
claim before shared_folder.correct_goal(_, goal, may_seal) {
  any cli.read<Options>(_, _, _, _, _) returned options {
    options.command is :goal(typed, correction)
      and goal == typed.amount
      and may_seal == correction.may_seal
  }
}

// A new goal binds nobody unless --seal was typed, whichever command saves it.
claim before shared_folder.Turn.save(_, saved) {
  saved.seal is none
    or (last shared_folder.Turn.load returned was and was.goal == saved.goal)
    or any cli.read<Options>(_, _, _, _, _) returned options {
      options.command is :goal(_, correction) and correction.may_seal
    }
}

table Exit      | code: u8 {
  refused       | 1
  usage         | 2
  folder_failed | 3
  notices_due   | 4
}

fn complain(exit: Exit, message: Str) -> u8 {
  io.report(exit.code, "iwill: {system.unquoted_line(message)}")
}

fn explain(problem: Problem) -> u8 {
  match problem {
    :no_project => complain(:refused, "there's no project in this folder. Start one with `open`")
    :other_project => complain(:refused, "this folder already has another project")
    :old_notices => complain(
      :refused,
      "this folder has notices from an earlier project, so another folder is needed",
    )
    :sticky_folder => complain(:refused, "members can't share a folder that has the sticky bit")
    :moved => complain(
      :folder_failed,
      "the folder has moved, so nothing was done. Try again where it is now",
    )
    :damaged(e) => complain(:folder_failed, "the ledger is damaged: {e}")
    :stale_ledger(notice) => complain(
      :folder_failed,
      "the ledger is older than the notices: {notice} says that the project was funded",
    )
    :save_unconfirmed(e) =>
      complain(:folder_failed, "this may or may not have been saved, so check `status`: {e}")
  }
}

spec fn is_report(text: Str, ledger: Ledger, members: [Name]) -> Bool {
  any lines: List<Text> {
    text == lines.join("\n") and report.reports_on(lines, ledger, members)
  }
}

// The locks are released by now, so a slow reader of the output holds nobody up.
fn show(outcome: Outcome) -> u8 {
  claim result == if outcome.notice_failure is none { 0 } else { 4 }
  claim Console.print called
  claim before Console.print(text) {
    is_report(text, outcome.ledger, outcome.ledger.pledges.keys().sorted())
  }

  Console.print(report.status(outcome.ledger).join("\n"))
  check_notices(outcome)
}

// The locks are released by now, so nobody waits while the figures are worked out.
fn show_gap(outcome: Outcome, name: Name?) -> u8 {
  claim result == if outcome.notice_failure is none { 0 } else { 4 }
  claim Console.print called
  claim before Console.print(text) {
    any lines: List<Text> {
      text == lines.join("\n") and report.reports_gap(lines, outcome.ledger, name)
    }
  }

  Console.print(report.gap(outcome.ledger, name).join("\n"))
  check_notices(outcome)
}

// The exit code that README.md promises.
spec fn promised_code(outcome: Outcome) -> Int {
  if outcome.refusal is not none { return 1 }
  if outcome.notice_failure is none { 0 } else { 4 }
}

fn ask(path: Path, name: Name, request: Request, old_spelling: Name? = none) -> u8 {
  claim if succeeds {
    any shared_folder.ask(_, member, asked, spelling) returned answer {
      member == name
        and asked == request
        and spelling == old_spelling
        and result == promised_code(answer.outcome)
    }
  }

  // A request gets a receipt, unless it's refused.
  claim if succeeds and result != 1 { Console.print called }
  claim before Console.print(text) {
    last shared_folder.ask returned answer
      and answer.outcome.refusal is none
      and is_report(text, answer.outcome.ledger, [answer.name])
  }

  Answer { name: meant, outcome } = shared_folder.ask(path, name, request, old_spelling)
  if outcome.refusal is some(reason) {
    _ = check_notices(outcome)
    return complain(:refused, reason.message())
  }

  Console.print(report.receipt(outcome.ledger, meant).join("\n"))
  check_notices(outcome)
}

fn correct_goal(path: Path, goal: Amount, may_seal: Bool) -> u8 {
  claim if succeeds {
    any shared_folder.correct_goal(_, asked, _) returned outcome {
      asked == goal and result == promised_code(outcome)
    }
  }

  // Unless it's refused, it prints the line for the project, and no other.
  claim if succeeds and result != 1 { Console.print called }
  claim before Console.print(text) {
    last shared_folder.correct_goal returned outcome
      and outcome.refusal is none
      and is_report(text, outcome.ledger, [])
  }

  outcome = shared_folder.correct_goal(path, goal, may_seal)
  if outcome.refusal is some(reason) {
    _ = check_notices(outcome)
    return complain(:refused, reason.message())
  }

  Console.print(report.overview(outcome.ledger).join("\n"))
  check_notices(outcome)
}

fn check_notices(outcome: Outcome) -> u8 {
  e = outcome.notice_failure else return 0
  complain(:notices_due, "the seal stands, but a notice is missing. `status` tries again: {e}")
}

fn run(path: Path, command: Command) -> u8 {
  claim before show(outcome) {
    shared_folder.create returned outcome or shared_folder.look returned outcome
  }

  // `gap` is about the name that was typed and the ledger that was read, and saves nothing.
  claim before show_gap(outcome, name) {
    shared_folder.look returned outcome and command is :gap(member) and name == member?.name
  }

  claim if command is :gap(_) { shared_folder.Turn.save never called }

  account = Process.user()
  match command {
    :open(title, open) => show(shared_folder.create(path, Ledger.new(title, open.goal.amount)))
    :pledge(member, typed, terms) =>
      ask(path, member.name, :add(terms.pledge(typed.amount, account)))
    :change(member, typed, terms) =>
      ask(path, member.name, :change(terms.pledge(typed.amount, account)))
    :withdraw(member) => ask(path, member.name, :withdraw(account), member.old_spelling)
    :status => show(shared_folder.look(path))
    :gap(member) => show_gap(shared_folder.look(path), member?.name)
    :fill(member, fill) => ask(path, member.name, :fill(fill.limit.amount, account))
    :goal(typed, correction) => correct_goal(path, typed.amount, correction.may_seal)
  }
}

// The longest call for help that has no request in it, as in FOLDER pledge --help.
const max_help_words = 3

// Prints the help or the mistake. Help in place of a request mustn't pass for that request's
// success.
fn show_usage(e: cli.Error) -> u8 {
  code = cli.report(e)
  if e.reason is :help and Env.args().size > max_help_words {
    return complain(:usage, "nothing was done, since the command line asks for help")
  }

  code
}

fn main() -> u8 {
  claim cli.read<Options> called
  claim before cli.read<Options>(_, _, _, rejects_repeats, _) { rejects_repeats }

  // The exit code is main's to choose. With `prints_help`, the library would exit with 0 by itself.
  claim before cli.read<Options>(_, _, _, _, prints_help) { not prints_help }

  // A command line that isn't carried out exits with 2, unless all it can be is a call for help.
  // The shortest requests are like FOLDER withdraw NAME, so three words can't hold both.
  claim cli.read<Options> never failed
    or result == 2
    or (result == 0
      and (any cli.read<Options>(_, _, _, _, _) failed e { e.reason is :help })
      and any Env.args() returned words { words.size <= 3 })

  // A member's request is reported as done only if it was made, and wasn't refused.
  claim every cli.read<Options>(_, _, _, _, _) returned options {
    options.command is :open(_, _) | :status | :gap(_) | :goal(_, _)
      or (result == 0 or result == 4)
        == any shared_folder.ask(_, _, _, _) returned answer { answer.outcome.refusal is none }
  }

  // So is a correction of the goal.
  claim every cli.read<Options>(_, _, _, _, _) returned options {
    options.command is not :goal(_, _)
      or (result == 0 or result == 4)
        == any shared_folder.correct_goal(_, _, _) returned outcome { outcome.refusal is none }
  }

  // A notice that couldn't be written is always reported, even after a refusal.
  claim after shared_folder.Turn.finish(_, _, _) returned outcome {
    outcome.notice_failure is none or io.report(4, _) called
  }

  // After a refusal or a mistake in the command line, nothing has been saved.
  claim if result == 1 or result == 2 { shared_folder.Turn.save never called }

  // By default a second --if-total would replace the first, and that condition would be lost.
  options = cli.read<Options>("iwill", reject_repeats: true, prints_help: false) catch e {
    return show_usage(e)
  }

  // The library lets a flag such as --seal be repeated, even so.
  if arguments.repeated_option(Env.args().map(word => "{word}")) is some(option) {
    return complain(:usage, "{option} was given twice (see --help)")
  }

  run(options.folder.path(), options.command) catch failure {
    match failure {
      Problem(problem) => explain(problem)
      io.Error(e) => complain(:folder_failed, "{e}")
    }
  }
}
