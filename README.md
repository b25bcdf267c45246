# I Will If You Will

`iwill` collects conditional pledges for one project in a shared folder. After every change it finds
the largest group whose pledges all support each other. As soon as that group funds the project, its
pledges are sealed together and become binding, and everyone gets a notice.

## Running it
Build it on Linux with `stet build -o tmp/iwill`, and put that file on your PATH.

```sh
mkdir -m 2770 well    # then give it to the association's group, with chgrp
iwill well open "Village well" --goal 1000
iwill well pledge Ama 400 --if Kofi=300              # if Kofi gives 300 or more
iwill well pledge Esi 200 --unconditional
iwill well pledge Yaw 900 --if Abena                 # if Abena gives anything
iwill well change Esi 250 --if-total 1000            # if the group gives 1,000, counting Esi
iwill well withdraw Yaw
iwill well status                                    # says what each pledge is waiting for
iwill well pledge Kofi 350 --if Ama                  # this one seals Ama, Esi and Kofi
cat well/notice-ama.txt
```

A pledge may have many conditions, and all of them have to be met. `change` replaces the conditions
along with the amount, so state them again.

| Exit code | Meaning |
|-|-|
| 0 | Done, and on the disk. |
| 1 | Refused, as when a withdrawal comes after the pledge was sealed. No pledge has changed. |
| 2 | A mistake in the command line. |
| 3 | The folder couldn't be used. A change may or may not have been saved, so check `status`. |
| 4 | Done, and the project is sealed, but a notice couldn't be written. `status` tries again. |

## The folder
`ledger.json` has the pledges and the seal. A command locks the folder and `ledger.lock` with
`flock`, which locks every pledge, and then saves its change and any seal in one rename. Linux
releases the locks if the command is killed, and the next command writes any notices that are missing.

Whoever can enter the folder can read the pledges. Whoever can write to it takes part, and is trusted
not to replace the ledger by hand. A folder that's copied between machines by a sync service won't
work, because locks don't travel with it.

## What's proved
- Every condition of every sealed pledge is met by the sealed group itself, and that group funds the
  project. This is also checked each time that the ledger is read.
- The sealed group includes everyone who is in any group that supports itself, so people who depend
  only on each other are in. A change leaves the project open only if no such group could fund it.
- A withdrawal that isn't refused leaves the pledge out of the ledger, or out of its seal if it has
  one. Until the seal, the ledger always accepts a withdrawal from the account that made the pledge.
- Nothing is sealed twice: no pledge, change or withdrawal alters a sealed ledger, or saves it again.
- A request alters nobody else's pledge, nor one that another account made. A refused one alters nothing.
- A request's outcome and its notices come from a ledger that it has just saved or read, and no notice
  is written for a ledger that isn't sealed.

## What's only tested
- That the locks keep commands apart, and that what was reported survives kills, power cuts and disk
  errors. So "a successful withdrawal is never counted" is proved of one command, and tested across
  several: on a simulated machine, and with real processes that race and are killed.
- Reading the command line, the ledger's JSON, and the words and amounts in `status` and the notices.
- That the search ends, and quickly. A command takes about 0.1 s with 100,000 pledges in one chain. The
  one that seals also waits for the disk once for each notice.
- Several Linux accounts are only simulated. Network disks such as NFS haven't been tried at all.
