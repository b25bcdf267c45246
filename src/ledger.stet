// A project and its pledges. Every change searches for a group, and seals it if it funds the
// project.
import json { Json }
import ./money { Amount }
import ./names { Name }
import ./pledges { Group, Pledge, Pledges }
import ./search

pub type Title = Text where is_title(it), "has to be one line of text"

fn is_title(text: Str) -> Bool {
  not text.is_blank() and not text.chars.any(char => char.is_unsafe_to_print())
}

pub data Seal { group: Group, at: Moment }

pub type Ledger {
  pub readonly title: Title,
  pub readonly goal: Amount,
  pub readonly pledges: Pledges,
  pub readonly seal: Seal?,
}

pub Ledger is Json { is_saved = true }

// What a member asks for.
pub type Request = add(Pledge) | change(Pledge) | withdraw(account: Int)

pub table Refusal | message: Str {
  already_pledged | "already has a different pledge. Use `change` to replace it"
  no_pledge       | "has no pledge"
  other_account   | "has a pledge from another account, and only that one can alter it"
  depends_on_self | "can't be named in their own conditions"
  sealed          | "is too late: the pledge is sealed, and binding"
  closed          | "is too late: the project was funded and sealed without this pledge"
}

pub fn Ledger.new(title: Title, goal: Amount) -> Ledger {
  Ledger { title, goal, pledges: Map(), seal: none }
}

// Returns whether this member's pledge is binding.
pub fn Ledger.binds(self, name: Name) -> Bool { @seal is some(seal) and seal.group.has(name) }

// Carries out a member's request, or fails with a Refusal. Asking for what's already so succeeds,
// so that a command that was interrupted can be run again.
pub fn Ledger.apply(edit self, name: Name, request: Request, now: Moment) {
  if @refusal(name, request) is some(reason) { fail reason }
  if @seal is not none { return }

  match request {
    :add(pledge) | :change(pledge) => @pledges[name] = pledge
    :withdraw(_) => _ = @pledges.swap_remove(name)
  }

  group = search.largest_group(@pledges)
  if search.total_of(@pledges, group) >= @goal.units { @seal = Seal { group, at: now } }
}

fn Ledger.refusal(self, name: Name, request: Request) -> Refusal? {
  match request {
    :add(pledge) => @refusal_to_set(name, pledge, is_new: true)
    :change(pledge) => @refusal_to_set(name, pledge, is_new: false)
    :withdraw(account) => {
      current = @pledges.get(name) else return :no_pledge
      if @binds(name) {
        :sealed
      } else if current.account != account {
        :other_account
      } else {
        none
      }
    }
  }
}

fn Ledger.refusal_to_set(self, name: Name, pledge: Pledge, is_new: Bool) -> Refusal? {
  if @seal is not none {
    if not @binds(name) { return :closed }
    return if @pledges.get(name) == pledge { none } else { :sealed }
  }

  if pledge.names(name) { return :depends_on_self }
  current = @pledges.get(name) else return if is_new { none } else { :no_pledge }
  if current.account != pledge.account { return :other_account }
  if is_new and current != pledge { :already_pledged } else { none }
}
