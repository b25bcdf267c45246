# Notes

## Open questions
- **Should a `notice-*.txt` that can't be read stop an open project?** The ticket says that a poster stops
  nothing, but such a file might be the project's own notice. Rule 15 wins, so every command exits with 3 and
  names the file, until it's made readable, renamed or removed.

## Rules that must always hold
1. If my pledge is sealed, every condition that I set is met by the people sealed with me.
2. Nobody is left out who could have been in, even if we depend only on each other.
3. Nobody is bound unless the group funds the project, and a group that funds it is sealed at once.
4. If I'm told that my withdrawal succeeded, my pledge is never counted, whoever else is running a
   command and even if the power fails. Unless the ledger has old spellings, that's so whichever
   apostrophe was typed.
5. No pledge is sealed twice, and what is sealed never changes.
6. Nobody's command loses or alters my pledge.
7. I get a notice once the project is sealed, never before, and it says what I really owe.
8. A ledger that opened before still opens, unless rule 15 stops it, and loses no pledge.
9. A project never starts in a folder that has another project's notices.
10. A figure is exact: if nothing else changes, pledging it seals the project, and a cent less doesn't.
11. `fill` either seals the project with me in it or changes no pledge, whoever else is running a
    command. It never binds me for more than my limit, or drops my conditions.
12. Correcting the goal never loses or alters a pledge, whoever else is running a command.
13. Once I'm told that the goal is corrected, every later command goes by it, even if the power fails.
14. A new goal binds nobody unless `--seal` was given.
15. A project is never sealed again beside its own notices. While its ledger is open beside one, no
    command works.
16. A command works only in the folder that its path leads to when its wait for the locks ends.
17. Whichever apostrophe I type, I'm never told "no pledge", or "sealed without this pledge", while one
    can bind me.

## Other rules
- A folder holds one project, and its seal closes it. Pledges that were set aside at that moment are
  never counted, and later ones are refused.
- Everyone with a pledge at the seal gets a notice. Those who were set aside are told that they owe nothing.
- There are no negative conditions, such as "unless my brother gives". With those there may be no
  largest group.
- Any account that can write to the folder may pledge under a free name, so a secretary can enter
  pledges for others. Only that account may change or withdraw the pledge, or raise it with `fill`.
- The whole of the largest group is sealed, for its full amounts, even if that's more than the goal.
- Names ignore case and extra spaces, and are shown in lower case. Accents count. A name has at most
  244 bytes, to fit in a file's name, and no `/`, `=` or characters that Unicode counts as invisible.
- A name is saved, shown and put in its notice's file name with the plain apostrophe, and its bytes are
  counted so. `ŉ` is `'n`, since Unicode folds it to `ʼn`. A title stays as typed.
- An old spelling is a name that an earlier version saved with ‘, ’ or ʼ. It stays as it is, in pledges,
  conditions, the seal and notices. If it has a pledge, `withdraw` with that very spelling (case and
  spacing aside) means that pledge, and otherwise it means the plain one. Every other command, and
  `--if`, always means the plain one.
- While a name has a pledge only under an old spelling, whichever account made it, `pledge`, `change`,
  `fill` and a `withdraw` with another spelling are refused, and say which spelling to withdraw first.
  Such a name has no figure, and neither has an old spelling itself, even one that's only in a condition.
- If an old spelling is sealed, those refusals say that the pledge is sealed and binding, even if the name
  has a plain pledge that was set aside. Withdrawing that plain one still succeeds. An old spelling that
  was set aside makes no difference after the seal.
- Before the seal, `fill` is refused in the same way if the name has a plain pledge as well as an old one,
  whoever made either. Such a name does have a figure, which `change` can pledge.
- An amount is more than 0, and is typed as digits with at most two decimal places. So `5.000`, `5,000`,
  `+5` and `5e3` are all refused. There's no currency.
- A pledge with no conditions has to say `--unconditional`, since it could be binding at once. The
  exception is one that `fill` makes, which always is.
- Only `--if` may be repeated, and each one counts, even if two name the same member. Any other option
  that's given twice, such as `--if-total` or `--seal`, is a mistake in the command line.
- A condition may name someone who hasn't pledged yet, but not the pledge's own member.
- `pledge` doesn't replace a different pledge, and `change` doesn't create one.
- Repeating an `open`, `pledge` or `change` that has taken effect succeeds and changes nothing. After
  the seal, that's so only for a pledge that was sealed.
- A pledge is a repeat if it has the same account, amount and conditions, in any order and however often
  each is given. The saved order stays, except that before the seal, `change` saves what was typed.
- A name's figure is the least amount at which its pledge would seal the project, with its conditions
  and every other pledge as they are. A name with no pledge is taken to give unconditionally. A newcomer,
  who is in no pledge or condition, always has a figure. It doesn't depend on which account asks.
- `gap` lists the names that need less new money than a newcomer, the least first and then by name. It
  alters no pledge, and holds no lock while it works out the figures. That takes two seconds at most in
  an ordinary drive of 1,000 pledges.
- `fill` makes or raises a pledge to exactly its figure, if that's within `--up-to`. If the pledge is
  another account's, the refusal says that, and not the figure. After the seal, `fill` succeeds only if
  this account's pledge under that name is sealed within the limit, whichever command made it.
- Withdrawing a name that has no pledge is refused, even the second time, so that a mistyped name is
  never reported as withdrawn.
- After the seal, withdrawing a pledge that was set aside succeeds, and it stays listed as not counted.
- A project's title can't be changed. Until the seal, any account that can write to the folder may raise
  or lower its goal with `goal`, which prints the first line of `status`. An `--if-total` doesn't follow
  the goal, and `open` goes by the new one. The ledger keeps neither the old goal nor who changed it.
- If the largest group funds the new goal, `goal --seal` seals it in the same step, and writes the notices.
  Otherwise `--seal` makes no difference.
- Giving the goal that the project already has succeeds, with or without `--seal`. After the seal, any
  other is too late.
- `open` needs a folder that exists, and refuses one with the sticky bit, such as /tmp.
- A command waits for the locks for as long as another holds them. `status` and `gap` take them too, so
  they don't work on a read-only disk.
- A project's own notice is a plain file, not a link, that's named `notice-*.txt` and whose first three lines
  are those of a notice with exactly this title. The member, the date and the rest of the file don't matter.
- A notice that's deleted or edited is written again by the next command, other than an `open` that's
  refused, which leaves the folder's project alone.
