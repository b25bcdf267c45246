# Reviews

## 2027-01-09, after `goal` was added (0eeff5e)
One small bug, in the words of a refusal. No wrong seal, wrong figure, wrong notice or panic was found.

### What was tried
All of it was on the built program, from one Linux account. Other accounts were written into the ledger.
- 40,000 drawn commands in 1,000 drives, against a new model that tries every group and every amount. The exit
  codes, first lines, `gap` lists and amounts in the notices all agreed.
- 200 races of `goal`, `withdraw`, `fill` and `pledge`, half of them with a kill. Power cuts weren't tried.
- Odd options, amounts, titles and names, the largest amounts, and 14,375 accented names typed back.
- A ledger cut short at every byte; links, pipes and folders in place of its files; one project inside another;
  a failing write; closed output; and signals while waiting for the lock.
- Size: `goal`, `withdraw` and `gap` take about 3 s with a chain of 1,000,000 pledges.

### Bug: a bound member is told that the project was sealed without their pledge
It needs a ledger with an old spelling. Start from this `well/ledger.json`, with your own account for 0:

    {"title":"Well","goal":500,"pledges":{"n’golo":{"amount":400,"conditions":[],"account":0}}}

    iwill well pledge Ama 100 --unconditional       # seals Ama and n’golo
    iwill well pledge "N’Golo" 400 --unconditional  # the very pledge that he made, typed as he made it

- **Right:** a refusal as too late, as NOTES.md says, that doesn't tell him that he's out. His pledge of 400 is
  sealed, and he owes it.
- **Seen:** exit 1, and `n'golo is too late: the project was funded and sealed without this pledge`. Those are the
  words for someone who owes nothing. `fill "N’Golo" --up-to 400` says the same. `status` and his notice are right.

### For the owner to decide
README.md or NOTES.md allows each of these. Each was tried, and could hurt a member.
1. **A mistyped goal binds people for good** (the open question in NOTES.md). With another account's 400 supported
   toward 1,000, `goal 120` seals it. `goal 1200` and `withdraw` are then too late. The member owes 400 toward a
   project that isn't paid for, and nothing records who changed the goal. Should a `goal` that seals be confirmed?
2. **A member with pledges under both spellings can owe more than they were told.** Each case starts with `n'golo`
   and `n’golo` at 500 each, toward 1,200. Should the receipt mention the other pledge?
   - `withdraw "N'Golo"` says "withdrawn", and a second one says "has no pledge". Ama then pledges 700, and he owes 500.
   - `gap "N'Golo"` says 700. `change "N’Golo" 700 --unconditional` seals, and shows just the 700. He owes 1,200.
   - After `goal 1000` seals both, `fill "N'Golo" --up-to 500` succeeds, and shows just one 500. He owes 1,000.
   - `withdraw "N’Golo"`, run twice, removes both pledges.
3. **A withdrawal is lost if the folder is swapped for a copy while it waits.** Members are trusted not to replace
   the ledger, but this happens even to someone who takes the folder's lock to move it. Ama has 400 toward 1,000.
   During `flock well sh -c 'sleep 1; mv well old; cp -a old well'`, `iwill well withdraw Ama` waits, and then says
   "withdrawn" with exit 0, having changed `old`. Kofi pledges 600 in `well`, and Ama owes 400. Should a command
   fail if its folder has moved?
4. **One Turkish name can be bound twice.** After `pledge Işık 500`, `withdraw IŞIK` is refused, and
   `pledge IŞIK 500` seals both pledges.
5. **`gap` slows down with the number of awaited names.** With 1,000 pledges that each wait for 3 different people
   who haven't pledged, it takes 0.4 s. With 10 each it takes 3.9 s, and with 30 each, 26 s. NOTES.md promises two
   seconds only for an ordinary drive, and the last two hardly are.

## 2027-01-09, a second review of the same code (a9679d7)
No new bug. The one above is still there, and `change` has it too: after the seal, `change "N’Golo" 100
--unconditional` tells a member who is bound under the old spelling that it was "sealed without this pledge".

### What was tried
This looked where the first review didn't, again on the built program.
- A kill, and each of six errors, at every system call from opening the folder to printing. That was 3,920 runs of
  `open` and of every command that changes the ledger, each then run again. None tore a ledger, reported a false
  success or wrote a wrong or early notice, and running it again always finished the job.
- 600 drawn drives that were saved by builds of three earlier commits. All kept their `status` and notices. In the
  open ones, `goal` kept every pledge, and each could be withdrawn.
- Folders and files that another account owns, from a process with no privilege to override their permissions.
  A real second login and a real power cut are still untried.
- Folders reached through links or named like commands, copies made of hard links, bytes that aren't UTF-8, names
  and titles that look like JSON or like the output, and a reader of the output that waits for 35 s.
- 500 pledges at once, withdrawals during a stream of pledges, 80,000 conditions on one pledge, and a seal with
  10,000 notices (3 s).

### For the owner to decide
These are new, so the numbers go on from the list above. README.md or NOTES.md allows each, or doesn't rule it out.

6. **A member whose only pledge has an old spelling is told that he has none, and is then bound.** An earlier version
   saved `n’golo` 400, and `ama` 300 if he gives, toward 1,000. `change "N’Golo" 100 --unconditional` and
   `withdraw "N'Golo"` both exit with 1 and say `n'golo has no pledge`. Kofi pledges 300, and N’Golo owes 400. Even
   then, that `withdraw` says the same. Should they name the old spelling, as `pledge` and `fill` do?
7. **Mending an old spelling drops those who depend on it, and nothing tells them.** From the same start, N’Golo
   follows README.md: he withdraws, and pledges 400 again. Kofi pledges 300. Everyone's wish is met, but the project
   stays open at 700, and `gap` asks a newcomer for 300. If Esi fills that, Ama's notice says that her condition
   wasn't met, though N’Golo is sealed. Should the withdrawal say whose conditions have to be stated again?
8. **Any member can bind someone else, and nobody is shown who did.** Ama pledges 400 if Kofi gives 600, toward 1,000.
   Another account runs `pledge Kofi 600 --unconditional`. That seals both, and Kofi's notice says "Your pledge was
   600.00". If such a pledge doesn't seal at once, Kofi can't withdraw or change it. Only `ledger.json` has the
   account. Should `status`, the notice and that refusal say who entered the pledge?
9. **Putting back a backup of the ledger undoes the seal, and leaves false notices.** Toward 1,000, copy `ledger.json`
   when Ama has pledged 400, let Kofi seal it with 600, and put the copy back. `status` says "open" with no warning,
   `withdraw Ama` succeeds, and Esi seals it again with 1,000. The three notices now ask for 2,000, and Ama's still
   says that she owes 400. Members are trusted not to do this, but it's what one would do with a damaged ledger.
   Should an open ledger beside its own members' notices be refused?
10. **A withdrawal that's waiting can be overtaken by a later pledge.** Ama has 400 toward 1,000. During
    `flock well sleep 1`, she runs `withdraw Ama`, and 0.6 s later Kofi pledges 600. In 22 of 40 runs his went first,
    and she was told, rightly, that she was too late. The wait has no limit, and an account that can only read the
    folder can hold that lock too. Should README.md say that commands aren't served in order?
11. **A copied folder can shut out the other members.** With a umask of 022, `cp -r` gives `ledger.lock` mode 644.
    Even once the folder is 2770, other accounts' `withdraw` and `status` exit with 3, "access is denied", while the
    one who copied it can still seal their pledges. Should README.md say how to move a project?
12. **Two kinds of file in the folder are destroyed without a word.** `open` deletes a file named `.draft`, as any save
    does, and no page gives that name. And a `notice-board.txt` that was added after `open` is overwritten at the seal,
    if someone has pledged as `board`. Should README.md list the names that the program takes?
