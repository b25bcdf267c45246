# I Will If You Will

`iwill` collects conditional pledges for one project in a shared folder. After every change it finds
the largest group whose pledges all support each other. As soon as that group funds the project, its
pledges are sealed together and become binding, and everyone gets a notice.

## Running it
Build it on Linux with `stet build -o tmp/iwill`, and put that file on your PATH.

```sh
mkdir -m 2770 well    # then give it to the association's group, with chgrp
iwill well open "Village well" --goal 1000
iwill well pledge Ama 400 --if Kofi=300              # if Kofi gives 300 or more
iwill well pledge Esi 200 --unconditional
iwill well pledge Yaw 900 --if Abena                 # if Abena gives anything
iwill well change Esi 250 --if-total 1000            # if the group gives 1,000, counting Esi
iwill well withdraw Yaw
iwill well status                                    # says what each pledge is waiting for
iwill well goal 950                                  # the builder's quote has changed
iwill well gap                                       # says who could seal it, and with how much
iwill well pledge Kofi 350 --if Ama                  # this one seals Ama, Esi and Kofi
cat well/notice-ama.txt
```

A pledge may have any number of `--if` conditions and one `--if-total`, and all of them have to be met.
`change` replaces the conditions along with the amount, so state them again. Repeating a `pledge` changes
nothing, whatever the order of its conditions.

Until the seal, anyone who can write to the folder can raise or lower the goal with `goal`. The pledges
stay as they are, and an `--if-total` doesn't follow the goal. If what's supported already reaches the new
goal, `goal` is refused, and says how much would be binding. **Add `--seal` to seal the project at that goal,
for good.** A `goal` that was interrupted can be run again.

A name's *figure* is the least amount at which its pledge would seal the project, with its conditions and
every other pledge as they are. `gap` shows the figure of a newcomer, who is in no pledge or condition, and
then every name that needs less new money than that. `gap Kofi` shows just Kofi's, if he has one.

Figures go stale as people change their minds. `iwill well fill Kofi --up-to 500` makes or raises Kofi's
pledge to his figure at that moment, and seals the project in the same step. A new pledge is unconditional.
If it would take more than 500 in all, nothing changes. A `fill` that was interrupted can be run again.

Names ignore case and spacing, and ‘, ’ and ʼ are the plain apostrophe, so `N’Golo` is `n'golo`. Other
names that only look alike, such as `N´Golo`, or Turkish `IŞIK` and `Işık`, are different members. There's
no fixed list of members, so one person could pledge under both.

If `status` shows a name with a curly apostrophe, an earlier version saved it. To change that pledge,
first withdraw it, typed with that very apostrophe, and then pledge again. Until then, any other request under
that name is refused, and says which spelling to withdraw, and the name has no figure. If `status` shows both
spellings, they count as two pledges, and `fill` is refused until the curly one is withdrawn. A condition that
names the curly spelling isn't met by the new pledge, so its owner has to state it again.

| Exit code | Meaning |
|-|-|
| 0 | Done, and on the disk. |
| 1 | Refused, as when a withdrawal comes after the pledge was sealed. Neither a pledge nor the goal has changed. |
| 2 | A mistake in the command line, or `--help` along with a request. Nothing was done. |
| 3 | The folder couldn't be used, has moved, or has a ledger that's older than its notices. A change may or may not have been saved, so check `status`. |
| 4 | Done, and the project is sealed, but a notice couldn't be written. `status` tries again. |
| Other | The command was killed, or couldn't print (101, or 141 for a closed pipe). A change may have been saved, so check `status`. |

## The folder
The folder is on a local disk of one machine, which the members log in to. Network disks such as NFS
aren't supported, and neither is a folder that a sync service copies. The program doesn't detect them.

`ledger.json` has the pledges and the seal. A command locks the folder and `ledger.lock` with
`flock`, which locks every pledge, and then saves its change and any seal in one rename. Linux
releases the locks if the command is killed, and the next command writes any notices that are missing.

Each project needs its own folder. Where there's no ledger, `open` refuses a folder that has anything
named `notice-*.txt`, and leaves those as they are. If it can't list the folder, it exits with 3.

Putting back a copy of the ledger from before the seal doesn't reopen the project. While the ledger is open
and a `notice-*.txt` says that a project of this title was funded, every command exits with 3 and names
that file. Put back the sealed ledger to go on. If that's lost, the notices still say who owes what. Posters
and other titles' notices stop nothing, so long as they can be read. **Without the notices, an old copy can't
be recognized,** so keep them with the ledger.

To move a project, take its lock, and move the whole folder to a name that's free:

```sh
flock well mv -T well /srv/well
```

That keeps the folder's group and permissions, if you're in that group. So does `cp -a`, but `cp -r` doesn't,
and can shut the other members out. Leave no second copy in use, and give out the new path once the move is
done. A link to the folder works too, so you can leave one at the old path.

If a command's path leads to another folder or to none when its wait for the locks ends, it exits with 3 and
changes nothing. **A move that's made without the lock may go unnoticed,** and a change can then be lost. A
shell that's inside the folder moves with it, so there `.` means the old folder and not a copy.

Whoever can enter the folder can read the pledges. Whoever can write to it takes part, and is trusted
not to replace the ledger by hand.

## What's proved
Each proof is about one run of one command. It starts from the options as they were read, and ends at
the calls that write a file or print.

A *request* is a `pledge`, `change`, `withdraw` or `fill`, and its *receipt* is what it prints. A group
*supports itself* if it meets all of its members' conditions. An *old spelling* is a name that an earlier
version saved with a curly apostrophe. The rules treat it as a separate member. So someone with pledges
under both spellings can withdraw one and still be bound by the other, and a receipt shows only one.

**From the command to the ledger**
- A pledge from `pledge` or `change` has the amount and every condition that its options give, and no
  others. It's unconditional only if it says so. An `--if NAME=AMOUNT` whose amount can't be read never
  becomes a plain `--if NAME`.
- The request that's applied is the one that was given, for the account that ran the command. A project
  starts with the goal that was given, and with no pledges.
- A withdrawal goes to the old spelling that was typed, if that has a pledge. Otherwise, a request goes to
  the plain name. The receipt is about the one that was used.

**Who is sealed**
- Every condition of every sealed pledge is met by the sealed group itself, and that group funds the
  project. This is also checked each time that the ledger is read.
- The sealed group includes everyone who is in any group that supports itself, so people who depend
  only on each other are in. The search for that group always ends.
- A request or a `goal` that succeeds leaves the project open only if no such group could fund it.
  Two rules below assume that no hand edit has broken this: `gap` misses no name, and raising or repeating
  the goal seals nothing.
- A withdrawal that isn't refused leaves the pledge out of the ledger, or out of its seal if it has one.
- Until the seal, the ledger accepts a pledge under a free name, and a change or a withdrawal from the
  account that made the pledge, unless the new pledge names its own member. `pledge` never replaces a
  different pledge, and `change` never creates one. A name isn't free while its pledge is under an old
  spelling.
- A `pledge` with the same account, amount and conditions, in any order or number, is a repeat, and leaves
  the pledge as it was saved. Until the seal, `change` saves what was typed. After it, either succeeds
  exactly if it repeats a sealed pledge.
- A request is never refused for having no pledge, or as sealed without it, while a pledge under any spelling
  of that name is sealed or could yet be. One that's refused as sealed and binding has such a pledge in the
  seal. A spelling that it says to withdraw is that name's, and has a pledge that isn't sealed.
- A request alters nobody else's pledge, nor one that another account made. A refused one alters nothing.

**Figures, `gap` and `fill`**
- A figure is exact. A pledge of that amount, on the name's present conditions, seals the project with that
  name in it, and no smaller one does. Working out a figure always ends.
- A name has a figure whenever some amount would do, unless it's ruled out for an old spelling. Which
  names are ruled out is only tested. Some amount always does for a newcomer, and it's the same for all.
- `gap` saves no ledger, and any figure that it prints is right for the ledger that it read. Its list has
  just the names whose figures need less new money than a newcomer's, the least first and then by name.
- A `fill` that succeeds leaves this account's pledge sealed, within the limit and on the conditions that
  it had.
- Before the seal, `fill` succeeds exactly if the name is free or this account's, has no pledge under an
  old spelling, and has a figure within the limit. Then it pledges just that figure, and the seal binds no
  old spelling of that name.
- After the seal, `fill` succeeds exactly if this account's pledge under the plain name is sealed within
  the limit.

**Correcting the goal**
- `goal` gives the project the amount that was given, and leaves the title and every pledge as it read
  them, with their conditions and accounts. It's too late exactly if the project is sealed with another
  goal.
- A new goal binds nobody unless `--seal` was given. Without it, a new goal for an open project is refused
  exactly if the largest group funds it, and the amount that's given as binding is that group's.
- Unless it's refused, it seals the largest group exactly if that funds the goal. Raising or repeating the
  goal seals nothing.
- It exits with 0 or 4 only if a ledger with that goal was saved or was already there, or for a short call
  for help (below). Its one line says rightly whether the project is sealed.

**What's saved**
- Nothing is sealed twice. A command saves the ledger once at most, after taking both locks, and only
  where it has just found no ledger or has read one that isn't sealed. `open` never saves over a ledger.
  A ledger that's saved is either a new project or the result of one request or one correction of the goal.
- A project starts only if the folder was listed after the locks were taken, and had nothing named
  `notice-*.txt`. `open` is refused for notices only if there are some and there's no ledger, and then it
  has written neither a ledger nor a notice.
- Before a command goes by an open ledger, it lists the folder, and checks every `notice-*.txt` for being a
  notice with that title. It goes on only if none is. Recognizing a notice is only tested.
- Once it has both locks, a command checks that its path still leads to the folder, and reads or saves the
  ledger only if so. That it compares the right two folders, and rightly, is only tested.
- The JSON that's saved stands for exactly that ledger, and a ledger that's read is what its JSON says.
- Apart from the lock file and a draft, a command writes only the ledger and the notices. Each is synced
  before it's renamed into place, and a save of the ledger succeeds only once the folder is synced too.

**What people are told**
- A request exits with 0 or 4 only if it wasn't refused, and its result was saved or was already there.
  A command that exits with 1 or 2 hasn't saved the ledger.
- A command line that can't be read, or that asks for help, exits with 2. But a call for help of three words
  at most, such as `well pledge --help`, may exit with 0, since it's too short to hold a request as well.
- Notices are written only for a sealed ledger that was just saved or read. Each goes in its member's
  own file, and ends with what they owe: their amount if they're in the seal, and otherwise nothing.
  A command that shows a sealed project, or refuses a request to one, has written or checked the notice
  of everyone with a pledge, or else reports that one is missing.
- A request that succeeds gets a receipt. `status` and the receipts say rightly whether the project is
  sealed, and then how much is binding. They call a pledge "sealed" exactly if it's in the seal, and
  before that, "supported" exactly if it's in some group that supports itself. They say "withdrawn" only
  of a name with no pledge in the ledger.

## What's only tested
- That the locks are held to the end and keep commands apart, and that what was reported survives kills,
  power cuts and disk errors. So "a successful withdrawal is never counted" is proved of one command, and
  tested across several: on a simulated machine, and with real processes that race and are killed.
  So are "`fill` seals the project or changes nothing", "correcting the goal loses no pledge" and "every
  later command goes by a corrected goal".
- That a command exits with 3, and says why, if its folder has moved or its ledger is older than the notices,
  and that links, posters and other titles' notices stop nothing.
- That an option other than `--if` is a mistake if it's given twice.
- That `gap` lets go of the locks before it works out the figures.
- That a command works at all when the disk does. The proofs would let it fail with exit code 3. They would
  also let `open`, `status` and `gap` exit with 0 having done nothing, so it's only tested that an `open`
  that succeeds has started the project.
- Turning the typed words into options, names and amounts, and writing an amount in digits. So it's only
  tested that the apostrophes make one member, with every Unicode character and with drawn spellings.
- That a ledger which an earlier version saved still opens, and telling which names are old spellings.
- That a name is ruled out of having a figure only if it's an old spelling, or has its pledge only under one.
- The rest of the wording: the list of a pledge's conditions, what a pledge is waiting for, the total of
  an open project, the goal in the first line, a notice's date and totals, and the message of a refusal.
  Drawn runs of commands compare the output and the notices with a plain model that tries every possible
  group.
- That the search is quick. A command takes 0.1 to 0.3 s with 100,000 pledges in one chain. The one that
  seals also waits for the disk once for each notice.
- That `gap` is quick. It takes about 0.1 s with 1,000 pledges. It makes a search for each name from which
  someone wants more than it has pledged, so 10,000 pledges that each wait for a different cousin take
  18 s. `gap NAME` and `fill` work out just one figure.
- Several Linux accounts are only simulated.
