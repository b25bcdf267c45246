# Notes

## Rules that must always hold
1. If my pledge is sealed, every condition that I set is met by the people sealed with me.
2. Nobody is left out who could have been in, even if we depend only on each other.
3. Nobody is bound unless the group funds the project, and a group that funds it is sealed at once.
4. If I'm told that my withdrawal succeeded, my pledge is never counted, whoever else is running a
   command and even if the power fails. Unless the ledger has old spellings, that's so whichever
   apostrophe was typed.
5. Whichever apostrophe I type, I'm never told "no pledge", or "sealed without this pledge", while one
   can bind me.
6. No pledge is sealed twice, and what is sealed never changes.
7. Nobody's command loses or alters my pledge, even one that corrects the goal while others are running.
8. I get a notice once the project is sealed, never before, and it says what I really owe.
9. A project never starts in a folder that has another project's notices, and is never sealed again
   beside its own. No command works while its ledger is open beside one of those, or beside a
   `notice-*.txt` that can't be read, since that might be one.
10. A ledger that an earlier version saved still opens, unless rule 9 stops it, and loses no pledge.
11. A figure is exact: if nothing else changes, pledging it seals the project, and a cent less doesn't.
12. `fill` either seals the project with me in it or changes no pledge, whoever else is running a
    command. It never binds me for more than my limit, or drops my conditions.
13. Once I'm told that the goal is corrected, every later command goes by it, even if the power fails.
14. A new goal binds nobody unless `--seal` was given.
15. A command works only in the folder that its path leads to when its wait for the locks ends.

## Other rules
These are the ones that neither SPEC.md nor README.md gives.

**Names and amounts**
- A name is saved, shown and put in its notice's file name in lower case, with single spaces and the plain
  apostrophe. Accents count, and `ŉ` is `'n`, since Unicode folds it to `ʼn`. In that form it has at most
  244 bytes, to fit in a file's name, and no `/`, `=` or characters that Unicode counts as invisible.
- An amount is more than 0, and is typed as digits with at most two decimal places. So `5.000`, `5,000`,
  `+5` and `5e3` are all refused. There's no currency.

**Pledges**
- A condition may name someone who hasn't pledged yet, but not the pledge's own member. Each `--if` counts,
  even if two name the same member.
- There are no negative conditions, such as "unless my brother gives". With those there may be no
  largest group.
- Withdrawing a name that has no pledge is refused, even the second time, so that a mistyped name is
  never reported as withdrawn.
- After the seal, withdrawing a pledge that was set aside succeeds, and it stays listed as not counted.
- If the pledge is another account's, `fill` is refused for that, and doesn't give the figure. A figure
  itself doesn't depend on which account asks.

**Repeats**
- An `open`, `pledge`, `change`, `fill` or `goal` that asks for what's already so succeeds and changes nothing.
  - For `open`, that's the project's title and its present goal. For `goal`, it's the present goal, with or
    without `--seal`.
  - For `pledge` and `change`, it's the same account, amount and conditions, in any order and however often
    each is given. After the seal, that pledge has to be in it. Before then, `change` saves the conditions as
    they were typed.
  - For `fill`, it's a pledge of this account's that's sealed within the limit, whichever command made it.

**Old spellings**
- An old spelling is a name that an earlier version saved with ‘, ’ or ʼ. It counts as a separate member, in
  pledges, conditions, the seal and notices, but has no figure. Only `withdraw` can reach it, when it has a
  pledge and is typed with those very apostrophes. Anything else that's typed means the plain name.
  - Before the seal, a pledge under it, whichever account made it, blocks the plain name's `fill`. If the plain
    name has no pledge, it also blocks that name's other requests, and leaves it with no figure. The refusal
    says which spelling to withdraw.
  - If it's sealed and the plain name isn't, the plain name's requests are refused as "sealed, and binding".
    But a plain pledge that was set aside can still be withdrawn. An old spelling that was set aside makes no
    difference after the seal.

**The goal and the folder**
- `goal` prints the first line of `status`. Its `--seal` makes no difference unless the new goal is funded. The
  ledger keeps neither the old goal nor who changed it, and a project's title can't be changed.
- `open` needs a folder that exists, and refuses one with the sticky bit, such as /tmp.
- `status` and `gap` take the locks too, so they don't work on a read-only disk.
- `gap` holds no lock while it works out the figures. That takes two seconds at most in an ordinary drive of
  1,000 pledges. It lists the least new money first, and ties by name.
- A project's own notice is a plain file, not a link, that's named `notice-*.txt` and whose first three lines
  are those of a notice with exactly this title. The member, the date and the rest of the file don't matter.
- An `open` that's refused leaves the folder's project alone, so it doesn't write missing notices.
