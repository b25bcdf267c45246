# Reviews

## 2027-01-09, after `goal` was added (0eeff5e)
One small bug, in the words of a refusal. No wrong seal, wrong figure, wrong notice or panic was found.

### What was tried
All of it was on the built program, from one Linux account. Other accounts were written into the ledger.
- 40,000 drawn commands in 1,000 drives, against a new model that tries every group and every amount. The exit
  codes, first lines, `gap` lists and amounts in the notices all agreed.
- 200 races of `goal`, `withdraw`, `fill` and `pledge`, half of them with a kill. Power cuts weren't tried.
- Odd options, amounts, titles and names, the largest amounts, and 14,375 accented names typed back.
- A ledger cut short at every byte; links, pipes and folders in place of its files; one project inside another;
  a failing write; closed output; and signals while waiting for the lock.
- Size: `goal`, `withdraw` and `gap` take about 3 s with a chain of 1,000,000 pledges.

### Bug: a bound member is told that the project was sealed without their pledge
It needs a ledger with an old spelling. Start from this `well/ledger.json`, with your own account for 0:

    {"title":"Well","goal":500,"pledges":{"n’golo":{"amount":400,"conditions":[],"account":0}}}

    iwill well pledge Ama 100 --unconditional       # seals Ama and n’golo
    iwill well pledge "N’Golo" 400 --unconditional  # the very pledge that he made, typed as he made it

- **Right:** a refusal as too late, as NOTES.md says, that doesn't tell him that he's out. His pledge of 400 is
  sealed, and he owes it.
- **Seen:** exit 1, and `n'golo is too late: the project was funded and sealed without this pledge`. Those are the
  words for someone who owes nothing. `fill "N’Golo" --up-to 400` says the same. `status` and his notice are right.

### For the owner to decide
README.md or NOTES.md allows each of these. Each was tried, and could hurt a member.
1. **A mistyped goal binds people for good** (the open question in NOTES.md). With another account's 400 supported
   toward 1,000, `goal 120` seals it. `goal 1200` and `withdraw` are then too late. The member owes 400 toward a
   project that isn't paid for, and nothing records who changed the goal. Should a `goal` that seals be confirmed?
2. **A member with pledges under both spellings can owe more than they were told.** Each case starts with `n'golo`
   and `n’golo` at 500 each, toward 1,200. Should the receipt mention the other pledge?
   - `withdraw "N'Golo"` says "withdrawn", and a second one says "has no pledge". Ama then pledges 700, and he owes 500.
   - `gap "N'Golo"` says 700. `change "N’Golo" 700 --unconditional` seals, and shows just the 700. He owes 1,200.
   - After `goal 1000` seals both, `fill "N'Golo" --up-to 500` succeeds, and shows just one 500. He owes 1,000.
   - `withdraw "N’Golo"`, run twice, removes both pledges.
3. **A withdrawal is lost if the folder is swapped for a copy while it waits.** Members are trusted not to replace
   the ledger, but this happens even to someone who takes the folder's lock to move it. Ama has 400 toward 1,000.
   During `flock well sh -c 'sleep 1; mv well old; cp -a old well'`, `iwill well withdraw Ama` waits, and then says
   "withdrawn" with exit 0, having changed `old`. Kofi pledges 600 in `well`, and Ama owes 400. Should a command
   fail if its folder has moved?
4. **One Turkish name can be bound twice.** After `pledge Işık 500`, `withdraw IŞIK` is refused, and
   `pledge IŞIK 500` seals both pledges.
5. **`gap` slows down with the number of awaited names.** With 1,000 pledges that each wait for 3 different people
   who haven't pledged, it takes 0.4 s. With 10 each it takes 3.9 s, and with 30 each, 26 s. NOTES.md promises two
   seconds only for an ordinary drive, and the last two hardly are.
