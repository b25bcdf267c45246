// The folder that the members share. All of the program's files are read and written here.
import file_details
import io
import json
import unix { ProcessControl }
import ./ledger { Ledger, Refusal, Request, Title }
import ./money { Amount }
import ./names { Name }
import ./report { Notice, says_what_is_owed }

const ledger_file = "ledger.json"
const lock_file = "ledger.lock"
const draft_file = ".draft"

pub type Problem =
  | no_project
  | other_project
  | old_notices
  | sticky_folder
  | moved
  | damaged(json.Error)
  | stale_ledger(notice: Text)  // The ledger is open, but this file says that it was sealed.
  | save_unconfirmed(io.Error)  // The new ledger may or may not be in place.

// How a command left the project. The ledger is durable, even if some notices couldn't be written.
pub data Outcome { ledger: Ledger, refusal: Refusal?, notice_failure: io.Error? }

// What a command asks to have changed. A request is for the old spelling if there's one with a
// pledge, and otherwise for the name.
pub type Amendment =
  | request(name: Name, old_spelling: Name?, Request)
  | goal(Amount, may_seal: Bool)

// How an amendment ended. A request has a member, which is the name that it was taken to mean.
pub data Answer { member: Name?, outcome: Outcome }

// One command's exclusive use of the folder, which lasts until this is dropped or the process dies.
type Turn { folder: io.Folder, folder_lock: io.Lock, file_lock: io.File }

// Returns whether the path still leads to this open folder. One that's a loop of links doesn't.
fn leads_to(path: Path, folder: io.Folder) -> Bool {
  there = io.stat(path) catch io.Error { reason: :invalid, .. } { none }
  there is some(found) and folder.stat() is some(own) and own.is_same_file(found)
}

// Waits for the other commands to finish. The lock on the folder is enough to keep them apart, even
// if someone deletes the lock file. But README.md promises that they wait for the file's lock too,
// so another program, such as a backup, may be holding just that one to keep them out.
fn take_turn(path: Path, take folder: io.Folder) -> Turn {
  claim if succeeds {
    io.Folder.lock returned _ and io.File.lock returned _ and io.Folder.sync returned _
  }

  // Once it has both locks, it finds that the path still leads to the folder.
  claim if succeeds {
    after io.File.lock(_, _, _) returned _ { leads_to(path, _) returned true }
  }

  // Both locks are exclusive, and are held before the folder is synced.
  claim before io.Folder.lock(_, _, is_shared) { not is_shared }
  claim before io.File.lock(_, _, is_shared) { not is_shared }
  claim before io.Folder.sync(_, _) { io.Folder.lock returned _ and io.File.lock returned _ }
  claim before io.Folder.open_to_write(_, file, _, _, _) { file == lock_file }
  claim never uses files except [
    io.Folder.lock,
    io.Folder.open_to_write,
    io.File.lock,
    io.Folder.sync,
    files.read,
  ]

  // The folder's permissions decide who takes part. One member's umask mustn't lock out the rest.
  _ = ProcessControl.umask(0)

  // The folder may be moved during either wait. If it was removed, the lock file can't be opened.
  folder_lock = folder.lock()
  if not leads_to(path, folder) { fail Problem.moved }
  file_lock = folder.open_to_write(lock_file, mode: 0o666, durable: false)
  file_lock.lock()
  if not leads_to(path, folder) { fail Problem.moved }

  // The last command may have been killed before its save was durable. Nothing may be reported on
  // the strength of a ledger that a power cut could still take back.
  folder.sync()
  Turn { folder, folder_lock, file_lock }
}

// Replaces a file in one step. The new file is read-only, and the name is durable after the
// folder's next sync. `Folder.save` won't do, since it refuses a file that another member owns.
fn Turn.put(self, name: Str, contents: [u8]) {
  claim before io.Folder.rename(_, _, _, _, _) { io.File.sync returned _ }

  // Only the draft is written or removed, and it's synced once it has all of the contents.
  claim before io.Folder.remove(_, file, _) { file == draft_file }
  claim before io.Folder.create_new(_, file, _, _, _) { file == draft_file }
  claim before io.File.add(_, added) { added == contents and io.File.add never called }
  claim before io.File.sync(_) { io.File.add returned _ }
  claim before io.Folder.rename(_, from, to, _, _) { from == draft_file and to == name }
  claim if succeeds { io.Folder.rename returned _ }
  claim never uses files except [
    io.Folder.remove,
    io.Folder.create_new,
    io.File.add,
    io.File.sync,
    io.File.close,
    io.Folder.rename,
  ]

  @folder.remove(draft_file, durable: false)
  draft = @folder.create_new(draft_file, replacing: none, mode: 0o444)
  draft.add(contents)
  draft.sync()
  draft.close()
  @folder.rename(draft_file, name, durable: false)
}

// Unlike an earlier look, this answer holds until the turn ends.
fn Turn.has_ledger(self) -> Bool {
  claim if succeeds { io.Folder.exists(_, ledger_file) returned result }

  @folder.exists(ledger_file)
}

// These three go by files' names alone, so they count a poster such as notice-board.txt.
fn is_named_like_notice(file: Str) -> Bool {
  file.starts_with("notice-") and file.ends_with(".txt")
}

fn Turn.has_file_named_like_notice(self) -> Bool {
  @folder.list_names().any(file => is_named_like_notice(file))
}

pub spec fn any_named_like_notice(files: [Text]) -> Bool {
  any file in files { file.starts_with("notice-") and file.ends_with(".txt") }
}

// Reads the file, to tell whether it's a notice of a project with this title. A notice is always a
// plain file. One that can't be read might be a notice, so that's a failure.
fn Turn.reads_as_notice(self, file: Str, title: Title) -> Bool {
  opened = @folder.open(file) catch io.Error {
    reason: :missing | :is_folder | :link | :not_file,
    ..,
  } {
    return false
  }

  report.starts_notice(opened.reader(max_bytes: report.heading_size(title)).read_all(), title)
}

// Notices are written only after the seal, so an open ledger beside its own is an old copy.
fn Turn.load(self) -> Ledger {
  claim if succeeds {
    any io.Folder.read(_, file, _) returned saved {
      file == ledger_file and json.means_as_saved(json.unmarked(saved), result)
    }
  }

  // It returns an open ledger only if no file that's named like a notice was found to be its own.
  claim if succeeds and result.seal is none {
    last io.Folder.list_names(_, "") returned files and every file in files {
      if file.starts_with("notice-") and file.ends_with(".txt") {
        Turn.reads_as_notice(_, file, result.title) returned false
      }
    }
  }

  claim if fails Problem.stale_ledger(file) { Turn.reads_as_notice(_, file, _) returned true }

  ledger = json.decode_saved<Ledger>(@folder.read(ledger_file)) catch json.Error(e) {
    fail Problem.damaged(e)
  }

  if ledger.seal is not none { return ledger }
  for file in @folder.list_names() {
    if is_named_like_notice(file) and @reads_as_notice(file, ledger.title) {
      fail Problem.stale_ledger(file)
    }
  }

  ledger
}

fn Turn.save(self, ledger: Ledger) {
  claim if succeeds { Turn.put returned _ and io.Folder.sync returned _ }
  claim before io.Folder.sync(_, _) { Turn.put returned _ }
  claim before Turn.put(_, file, saved) {
    file == ledger_file and json.means_as_saved(saved, ledger)
  }

  {
    @put(ledger_file, "{json.encode(ledger)}\n")
    @folder.sync()
  } catch e {
    fail Problem.save_unconfirmed(e)
  }
}

fn Turn.deliver(self, notice: Notice) {
  // It writes only this member's file, so never the ledger. If it succeeds, that file has the text.
  spec own_file = "notice-{notice.name}.txt"
  claim before Turn.put(_, name, text) { name == own_file and text == notice.text.bytes }
  claim if succeeds {
    Turn.put returned _ or any io.Folder.read(_, name, _) returned text {
      name == own_file and text == notice.text.bytes
    }
  }

  file = "notice-{notice.name}.txt"

  // Whatever else has that name isn't this notice, so it's replaced even if it can't be read.
  is_there = (@folder.read(file, max_bytes: notice.text.size) == notice.text.bytes) catch _ {
    false
  }

  if not is_there { @put(file, notice.text) }
}

// Ends the turn, after writing any notices that are due. Every command that's meant for this
// project ends so, which finishes the work of one that was killed after its seal. One notice's
// failure doesn't hold back the others.
fn Turn.finish(take self, take ledger: Ledger, refusal: Refusal? = none) -> Outcome {
  claim identical(result.ledger, old ledger) and result.refusal == refusal
  claim before Turn.deliver(_, _) { (old ledger).seal is not none }
  claim before Turn.deliver(_, notice) { says_what_is_owed(notice.text, old ledger, notice.name) }

  // Unless it reports a failure, everyone with a pledge in a sealed ledger has their notice.
  claim if result.notice_failure is none and (old ledger).seal is not none {
    every name, _ in (old ledger).pledges {
      any Turn.deliver(_, notice) returned _ { notice.name == name }
    }
  }

  var notice_failure: io.Error? = none
  notices = report.notices(ledger)
  for notice in notices {
    @deliver(notice) catch e { notice_failure = e }
  }

  if not notices.is_empty() {
    @folder.sync() catch e { notice_failure = e }
  }

  Outcome { ledger, refusal, notice_failure }
}

// Starts a project in a folder. It succeeds if that very project is already there.
pub fn create(path: Path, project: Ledger) -> Outcome {
  // It never saves over a ledger that's there, even one that can't be read.
  claim before Turn.save(_, ledger) { last Turn.has_ledger returned false and ledger == project }
  claim if succeeds { Turn.finish returned result }
  claim if succeeds {
    result.ledger.title == project.title and result.ledger.goal == project.goal
  }

  // It's refused for old notices only if a file is named like one, and there's no ledger. Then
  // nothing is written.
  claim if fails Problem.old_notices {
    last Turn.has_ledger returned false
      and (last io.Folder.list_names(_, "") returned files and any_named_like_notice(files))
      and Turn.put never called
  }

  folder = io.Folder.open_to_edit(path)

  // In a sticky folder, such as /tmp, one member can't replace a ledger that another has saved.
  if (file_details.metadata_of(folder).mode & 0o1000) != 0 { fail Problem.sticky_folder }

  turn = take_turn(path, folder)
  if not turn.has_ledger() {
    if turn.has_file_named_like_notice() { fail Problem.old_notices }
    turn.save(project)
    return turn.finish(project)
  }

  found = turn.load()
  if found.title != project.title or found.goal != project.goal { fail Problem.other_project }
  turn.finish(found)
}

// Looks for the ledger first, so that a mistyped path doesn't leave a lock file in another folder.
fn enter(path: Path) -> Turn {
  folder = io.Folder.open_to_edit(path)
  if not folder.exists(ledger_file) { fail Problem.no_project }
  take_turn(path, folder)
}

pub fn look(path: Path) -> Outcome {
  claim never uses Turn.save
  claim if succeeds { Turn.finish returned result }

  turn = enter(path)
  ledger = turn.load()
  turn.finish(ledger)
}

// The ledger is what a request or a correction of the goal has made of it.
spec fn is_amended(ledger: Ledger) -> Bool {
  (any Ledger.apply(applied, _, _, _) returned _ { identical(applied, ledger) })
    or any Ledger.correct_goal(corrected, _, _, _) returned _ { identical(corrected, ledger) }
}

// The ledger is the one that was just read, and nothing has been tried on it yet.
spec fn is_fresh(ledger: Ledger) -> Bool {
  Ledger.apply never called
    and Ledger.correct_goal never called
    and last Turn.load returned was
    and identical(was, ledger)
}

// Carries out a member's request, or corrects the goal. Every pledge stays locked from the read to
// the save, and the amendment and any seal are saved in one step. So a withdrawal comes wholly
// before a seal or wholly after it.
pub fn amend(path: Path, amendment: Amendment) -> Answer {
  // This very amendment is made, once, to the ledger that was read.
  claim before Ledger.apply(start, member, asked, _) {
    is_fresh(start)
      and amendment is :request(name, old_spelling, request)
      and asked == request
      and if old_spelling is some(spelling) and start.pledges.has(spelling) {
        member == spelling
      } else {
        member == name
      }
  }

  claim before Ledger.correct_goal(start, asked, allowed, _) {
    is_fresh(start) and amendment is :goal(goal, may_seal) and asked == goal and allowed == may_seal
  }

  // What's saved and reported is the result, so all that those two claim is true of the folder's
  // ledger. The rules in main.stet say the rest of when a ledger is saved.
  claim before Turn.save(_, saved) { is_amended(saved) }
  claim if succeeds {
    Turn.finish(_, result.outcome.ledger, result.outcome.refusal) returned result.outcome
  }

  claim if succeeds {
    if result.outcome.refusal is some(reason) {
      Turn.save never called
        and ((any Ledger.apply(_, _, _, _) failed why { why == reason })
          or any Ledger.correct_goal(_, _, _, _) failed why { why == reason })
    } else {
      is_amended(result.outcome.ledger)
    }
  }

  claim if succeeds {
    if result.member is some(member) {
      Ledger.apply(_, member, _, _) called
    } else {
      amendment is :goal(_, _)
    }
  }

  // Unless it's refused, a withdrawal has left the pledge out of the ledger or its seal, a `fill`
  // is sealed within its limit, and a new goal is the project's.
  claim if succeeds and result.outcome.refusal is none {
    spec left = result.outcome.ledger
    match amendment {
      :request(_, _, :add(_) | :change(_)) => true
      :request(_, _, :withdraw(_)) => result.member is some(member)
        and if left.seal is some(seal) {
          not seal.group.has(member)
        } else {
          not left.pledges.has(member)
        }
      :request(_, _, :fill(limit, _)) => result.member is some(member)
        and left.binds(member)
        and left.pledges[member].amount <= limit
      :goal(goal, _) => left.goal == goal
    }
  }

  // A new goal is saved with every pledge that was read, as it was.
  claim before Turn.save(_, saved) {
    if amendment is :goal(_, _) {
      last Turn.load returned was and identical(saved.pledges, was.pledges)
    }
  }

  turn = enter(path)
  found = turn.load()
  var ledger = copy found, member: Name? = none
  {
    match amendment {
      :request(name, old_spelling, request) => {
        meant = if old_spelling is some(spelling) and found.pledges.has(spelling) {
          spelling
        } else {
          name
        }

        member = meant
        ledger.apply(meant, request, Clock.now())
      }
      :goal(goal, may_seal) => ledger.correct_goal(goal, may_seal, Clock.now())
    }
  } catch reason {
    return Answer { member, outcome: turn.finish(found, reason) }
  }

  if ledger != found { turn.save(ledger) }
  Answer { member, outcome: turn.finish(ledger) }
}
