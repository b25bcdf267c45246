# I Will If You Will

`iwill` collects pledges for a village project from people who will give only on conditions, such as a cousin
also giving or the total reaching a target. Members add, change and withdraw their pledges in a folder that
they share on one Linux machine. After every change, the program finds the largest group whose pledges all
support each other. As soon as that group funds the project, its pledges are *sealed*: they become binding
together, for good, and everyone with a pledge gets a notice.

## Running a drive
Build the program with `stet build -o tmp/iwill`, and put that file on your PATH. Make a folder for the project,
and open it with a title and a goal. To let the other members in, give the folder to their group with `chgrp`.

```console
$ mkdir -m 2770 well
$ iwill well open "Village well" --goal 1000
Village well: open, with 0.00 of 1,000.00 supported
```

Members then pledge. `--if Abena` waits for Abena to give anything, `--if Kofi=300` waits for Kofi to give 300 or
more, and `--if-total 1000` waits for the group to give 1,000, counting this pledge. All of a pledge's conditions
have to be met, and only `--if` may be given more than once. A pledge with none has to say `--unconditional`.
A pledge is *supported* while its conditions are met, and is otherwise *set aside*.

```console
$ iwill well pledge Ama 400 --if Kofi=300
Village well: open, with 0.00 of 1,000.00 supported
  ama: 400.00 if kofi gives at least 300.00: set aside until kofi gives at least 300.00
$ iwill well pledge Esi 200 --unconditional
Village well: open, with 200.00 of 1,000.00 supported
  esi: 200.00: supported
$ iwill well pledge Yaw 900 --if Abena
Village well: open, with 200.00 of 1,000.00 supported
  yaw: 900.00 if abena gives: set aside until abena gives
```

Until the seal, the Linux account that made a pledge can take it back, as in `iwill well withdraw Yaw`, or replace
it with `change`. That replaces the conditions too, so state them again. `status` shows where everyone stands.

```console
$ iwill well change Esi 250 --if-total 1000
Village well: open, with 0.00 of 1,000.00 supported
  esi: 250.00 if the total reaches 1,000.00: set aside until the total reaches 1,000.00
$ iwill well status
Village well: open, with 0.00 of 1,000.00 supported
  ama: 400.00 if kofi gives at least 300.00: set aside until kofi gives at least 300.00
  esi: 250.00 if the total reaches 1,000.00: set aside until the total reaches 1,000.00
  yaw: 900.00 if abena gives: set aside until abena gives
```

Kofi's pledge now satisfies Ama and Esi, and funds the project. The whole group is sealed for its full amounts,
even when that's more than the goal. Yaw is still set aside, so he owes nothing, and it's too late for new pledges.

```console
$ iwill well pledge Kofi 350 --if Ama
Village well: sealed, with 1,000.00 of 1,000.00 binding
  kofi: 350.00 if ama gives: sealed
$ cat well/notice-ama.txt
To ama

Village well was funded on 2027-01-09 (UTC).
3 members will give 1,000.00 toward its goal of 1,000.00.

Your pledge was 400.00 if kofi gives at least 300.00.
It is sealed and binding. You owe 400.00.
$ tail -n 1 well/notice-yaw.txt
Its conditions weren't met, so it isn't counted. You owe nothing.
```

### If a drive stalls
A name's *figure* is the least amount at which its pledge would seal the project, with its conditions and every
other pledge as they are. `gap` shows the figure of a newcomer, who is in no pledge or condition, and then every
name that needs less new money than that. `gap Kofi` shows just Kofi's, if he has one.

Figures go stale as people change their minds. So `fill` makes or raises a pledge to its figure at that moment,
and seals the project in the same step. A new pledge is unconditional. If it would take more than `--up-to` in
all, nothing changes.

Until the seal, any member can raise or lower the goal with `goal`. The pledges stay as they are, and an
`--if-total` doesn't follow the goal. If what's supported already reaches the new goal, `goal` is refused, and
says how much would be binding. **Add `--seal` to seal the project at that goal, for good.**

```console
$ mkdir -m 2770 road
$ iwill road open Road --goal 1200
Road: open, with 0.00 of 1,200.00 supported
$ iwill road pledge Ama 700 --if Kofi
Road: open, with 0.00 of 1,200.00 supported
  ama: 700.00 if kofi gives: set aside until kofi gives
$ iwill road goal 1000
Road: open, with 0.00 of 1,000.00 supported
$ iwill road gap
Road: open, with 0.00 of 1,000.00 supported
A newcomer can seal it with 1,000.00
  kofi can seal it with 300.00
$ iwill road fill Kofi --up-to 500
Road: sealed, with 1,000.00 of 1,000.00 binding
  kofi: 300.00: sealed
```

### Exit codes
| Code | Meaning |
|-|-|
| 0 | It's done, and on the disk. |
| 1 | It was refused, as when a withdrawal comes after the pledge was sealed. Neither a pledge nor the goal has changed. |
| 2 | The command line has a mistake, or has `--help` along with a request. Nothing was done. |
| 3 | The folder couldn't be used, has moved, or has a ledger that's older than its notices. A change may or may not have been saved, so check `status`. |
| 4 | It's done, and the project is sealed, but a notice couldn't be written. `status` tries again. |
| Other | The command was killed, or couldn't print (101, or 141 for a closed pipe). A change may have been saved, so check `status`. |

An `open`, `pledge`, `change`, `fill` or `goal` that was interrupted can safely be run again. If a notice is missing
or has been edited, the next command writes it again.

## Limits
- The folder has to be on a local disk. Network disks such as NFS aren't supported, and neither is a folder that a
  sync service copies. The program doesn't detect them.
- Whoever can enter the folder can read the pledges. Whoever can write to it takes part, and is trusted not to
  replace `ledger.json`, which holds the pledges and the seal.
- Any member's account can pledge under a free name, as a secretary might, and only the ledger shows which one did.
- Names ignore case and spacing, and `N’Golo` is `n'golo`, as it is with ‘ or ʼ. Other names that only look alike,
  such as `N´Golo`, or Turkish `IŞIK` and `Işık`, are different members, so one person could pledge under both.
- A command locks the folder and `ledger.lock` with `flock`, and waits for as long as anyone else holds either.
  Commands that wait aren't served in order, so a later pledge can overtake a withdrawal.
- The program replaces or removes any file named `.draft`. At the seal, it replaces any `notice-NAME.txt` of a name
  with a pledge.
- Each project needs its own folder. Where there's no ledger, `open` refuses a folder that has anything named
  `notice-*.txt`, and leaves those as they are. It exits with 3 if it can't list the folder.
- A command takes 0.1 to 0.3 s with 100,000 pledges in one chain, and the one that seals also waits for the disk
  once for each notice. `gap` with no name slows down as more people are awaited. It takes about 0.1 s with an
  ordinary 1,000 pledges, but seconds if they each wait for ten different people who haven't pledged, and 18 s if
  10,000 each wait for a different one.

## What's proved
Each proof covers one run of one command, from the options as they were read to the calls that write a file or
print. The proofs treat an [old spelling](#old-spellings) as a separate member.

- **Who is sealed.** The sealed group meets every condition of every sealed pledge, and funds the project. It has
  everyone who could be in, even people who depend only on each other. A change that succeeds leaves the project
  open only if no group could fund it, and a sealed ledger is never saved over.
- **Pledges.** A pledge has the amount and conditions that were given. Nobody's command alters another name's
  pledge, or another account's. Until the seal, a pledge under a free name is accepted, and so is a change or a
  withdrawal from the account that made it, unless the new pledge waits for its own member. `pledge` never replaces
  a different pledge, and `change` never creates one.
- **Withdrawals.** One that succeeds leaves the pledge out of the ledger, or out of its seal. Nobody is refused as
  having no pledge, or as sealed without it, while a pledge under any spelling of their name can bind them.
- **Figures.** A figure would seal the project, and a cent less wouldn't. `gap` misses no figure that needs less new
  money than a newcomer's, unless the ledger was edited by hand. A `fill` that succeeds leaves the pledge sealed,
  within its limit and on the conditions that it had.
- **The goal.** Correcting it alters no pledge, and a new goal binds nobody unless `--seal` was given.
- **Saving.** A command saves the ledger once at most, after taking both locks, and syncs it before reporting
  success. One that exits with 1 or 2 hasn't saved it. `open` never saves over a ledger.
- **What people are told.** A pledge is shown as "sealed" or "supported" exactly if it is. Notices are written only
  after the seal, and each ends with what its member owes. A command that shows a sealed project has written or
  checked every notice, or else reports that one is missing.

## What's only tested
- The locks keep commands apart, and what was reported survives kills, power cuts and disk errors. So "a successful
  withdrawal is never counted" is proved of one command, and only tested across several, as are the rules on `fill`
  and `goal`. The tests use a simulated machine, and real processes that race and are killed.
- A command works at all when the disk does. The proofs would let it exit with 3, and would let `open`, `status` and
  `gap` exit with 0 having done nothing.
- A moved folder and an old copy of the ledger are recognized. It's only proved that the checks are made.
- Typed words become the right options, names and amounts, and amounts are shown in the right digits.
- Ledgers from earlier versions still open. The right names are taken for old spellings, and only the right ones
  are denied a figure because of one.
- The rest of the wording is right, such as the messages, the total of an open project and a notice's date. Drawn
  runs of commands are compared with a plain model that tries every possible group.
- Commands are quick, and `gap` holds nobody up while it works.
- Several Linux accounts can share a folder. They're only simulated.

## Rare matters
### Moving a project
Take its lock, and move the whole folder to a name that's free, as in `flock well mv -T well /srv/well`. That keeps
the folder's group and permissions, if you're in that group. So does `cp -a`, but `cp -r` doesn't, and can shut the
other members out. Leave no second copy in use, and then give out the new path, or leave a link at the old one.

A command that was waiting exits with 3, and changes nothing, if its path no longer leads to the same folder. **A move
that's made without the lock may go unnoticed,** and a change can then be lost. A shell that's inside the folder moves
with it, so there `.` means the old folder and not a copy.

### Putting back a backup
A copy of the ledger from before the seal doesn't reopen the project. Every command exits with 3, and names a notice
which says that the project was funded. Put back the sealed ledger to go on. If that's lost, the notices still say
who owes what. Posters and other titles' notices stop nothing, so long as they can be read. **Without the notices, an
old copy can't be recognized,** so keep them with the ledger.

### Old spellings
If `status` shows a name with a curly apostrophe, an earlier version saved it. To change that pledge, withdraw it,
typed with that very apostrophe, and pledge again. A condition that names the curly spelling isn't met by the new
pledge, so its owner has to state it again. If `status` shows both spellings, they count as two pledges. A command
shows only the one that it was about, so their member can withdraw one and still be bound by the other.

## Working on the code
NOTES.md has the rules that must always hold, and the finer ones. Start reading at src/main.stet, which hands each
command to src/shared_folder.stet for the files and locks, and from there to src/ledger.stet for the rules.
Tests of whole commands are in src/scenarios/, by subject, and the scripts in test/ try the built program. To check a
change, run `stet prove --thorough` and `stet test --thorough --scripts`.
