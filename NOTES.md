# Notes

## Open questions
SPEC.md is silent on these. Each is followed by what the program does today.

- **Can a project be sealed more than once?** No. A folder holds one project, and its first seal
  closes it. Pledges that were set aside at that moment are never counted, and later ones are refused.
- **Is "each member" who gets a notice only a member of the sealed group?** Everyone who has a pledge
  at the seal gets one. Those who were set aside are told that they owe nothing.
- **May a condition be negative, as in "unless my brother gives"?** No. With those there may be no
  largest group, and the program would have to choose between members.
- **Who may act for a member?** Any account that can write to the folder may pledge under a name that
  is free, so a secretary can enter pledges for others. Only that account may change or withdraw it.

## Rules that must always hold
1. If my pledge is sealed, every condition that I set is met by the people sealed with me.
2. Nobody is left out who could have been in, even if we depend only on each other.
3. Nobody is bound unless the group funds the project, and a group that funds it is sealed at once.
4. If I'm told that my withdrawal succeeded, my pledge is never counted, whoever else is running a
   command and even if the power fails.
5. No pledge is sealed twice, and what is sealed never changes.
6. Nobody's command loses or alters my pledge.
7. I get a notice once the project is sealed, never before, and it says what I really owe.
