# profiles

`profiles` lets a technician try new settings on a tablet without risking a device that won't start.
It keeps two settings profiles in a folder, one in each of two slots. A new profile is on trial for
a few boots, and becomes permanent only if you confirm it. If it runs out of boots or its slot is
half written, the tablet starts with the last confirmed profile.

## Trying a profile
From the top of this project, build the program and go to an empty folder:

    stet build -o tmp/profiles
    PATH="$PWD/tmp:$PATH"
    cd "$(mktemp -d)"

Stage a profile, boot it and confirm it. Each one that you stage gets a number, its *generation*.

    echo brightness=60 > good.conf
    profiles tablet stage good.conf             # makes the folder tablet/, and stages generation 1
    profiles tablet boot                        # prints brightness=60
    profiles tablet confirm 1

Now try a risky one for a single boot, and don't confirm it:

    echo brightness=0 > risky.conf
    profiles tablet stage risky.conf --boots 1  # stages generation 2
    profiles tablet boot                        # prints brightness=0
    profiles tablet boot                        # falls back, and prints brightness=60
    profiles tablet status                      # shows that generation 2 has expired

## Commands
| Command | What it does |
|-|-|
| `DIR stage FILE [--boots N]` | Puts FILE, or standard input for `-`, on trial for N boots (3 by default). It replaces any earlier trial. A profile is any 1 to 1,048,576 bytes. |
| `DIR boot` | Prints the settings to use, byte for byte. Standard error says which generation that is, and what went wrong, if anything. |
| `DIR confirm GENERATION` | Makes that trial permanent. The profile that was confirmed before it is then *superseded*. |
| `DIR reject GENERATION [--reason TEXT]` | Calls off that trial, whether it's unbooted, running or expired. |
| `DIR rollback GENERATION [--reason TEXT]` | Withdraws the last confirmed profile, and returns to the superseded one with no trial. |
| `DIR erase SLOT` | Empties slot `a` or `b`, and removes any hidden copies of settings that killed commands left in DIR. |
| `DIR status` | Shows what each slot holds, with any reason, and says if there's a hidden copy. It changes nothing. |
| `DIR show GENERATION` | Prints that profile's settings, whatever its state. It isn't a boot, and changes nothing. |

`reject` and `rollback` need an older, confirmed profile in the other slot. A profile that they've
rejected is never booted or confirmed, unless you stage it again. You can repeat `confirm`,
`reject`, `rollback` or `erase` if it was interrupted.

The exit code is 1 for a refusal, 2 for a wrong command line or a file error, and 3 if the work was
done but its output was lost. **A command that exits with 2 may have done its work,** so check
`status` when it tells you to.

## What to watch for
**Trying and backing out**
- Finish a file before you stage it. `stage` refuses one that changes while it's read, but can't
  notice a writer that has paused, or a rewrite of the same size within one tick of the disk's
  clock. Pipes and standard input aren't checked.
- Staging replaces the superseded profile, and so ends the chance to roll back, even if you then
  reject the new trial. So does erasing that profile.
- A damaged or erased slot's generation may be used again, so confirm the one that the latest boot
  reported. Once it has been used again, a late repeat of `reject` or `rollback` acts on the new
  profile.

**Erasing passwords**
- `erase` refuses the last confirmed profile. Confirm another or roll back, and then erase it.
- The disk's freed space isn't scrubbed, and your own copies, such as FILE, aren't touched.
- After a killed `erase`, trust `status`, since a refusal may tell of an erasure that a power cut
  can still undo.

**Locks and damage**
- Commands take turns by locking DIR. A boot waits at most 5 seconds, and then starts the last
  confirmed profile. The other commands wait as long as it takes.
- The 5 seconds cover only DIR's lock. Another program can still delay a boot's read of a slot.
- Restore or replace a store only under `flock DIR`, or a running command may change the wrong one.
- If the last confirmed slot is damaged or can't be read, a boot warns, and may start the superseded
  profile. A confirmed slot whose file has gone missing gives no warning.
- A slot's checksum detects accidents, but not tampering.
- A damaged slot of many gigabytes slows every command until you erase it, since each may have to
  read it through.
- A boot needs up to four times the larger profile's size in memory, and one that runs out isn't
  counted.

## Sharing a store between users
New slots and folders are private. To share a store with the group `technicians`, which should have
everyone who uses it, including its owner, the owner runs:

    chgrp technicians tablet tablet/slot-?
    chmod 770 tablet
    chmod 660 tablet/slot-?

**Run those again whenever `stage` has filled an empty slot,** since that makes a new, private file.
Until then, other users can't change the store, and their boots warn and pass that slot over.

## What's proved
These hold for one run of a command, whatever the slots contain and whichever file operations fail.
"The last confirmed profile" here means the newest confirmed one that can be read, and a change is
*durable* once a power cut can't undo it.
- A boot starts a trial only if it's the newest profile, has a boot left, and that boot has been
  durably counted. Otherwise it starts the last confirmed profile, if there is one.
- Only a `rollback` that names the last confirmed profile writes over it, and nothing erases it.
  Backing out leaves a confirmed profile to start, even if the write is torn.
- A profile is confirmed only by a `confirm` that names it, after a boot of it has been counted. One
  that's marked as expired or rejected is never booted or confirmed.
- A newly staged profile counts as the newest, even when the generation wraps to zero, and is never
  empty or too large.
- A slot that can be read counts as damaged exactly when its header or checksum is wrong, and one
  that was written whole reads back the same. For a file over the size limit, this supposes that it
  doesn't change while it's read.
- `stage`, `confirm`, `reject`, `rollback` and `erase` report success only once their change is
  durable. If one fails to save or remove a slot, it says that the change may have been made.

The proofs show what a command asks of the library and the disk, and trust those to carry it out.
They don't rule out a crash, a hang, or another program that changes DIR.

## What's only tested
- The checksum notices slots that are cut short, torn or have a flipped bit, and slots from the
  first release still read.
- What's saved is what the next run reads, so a trial never gets too many boots, and a confirmation,
  a rejection or an erasure lasts. The tests try simulated kills, power cuts and disk failures, real
  kills, and whole sequences of commands against a plain model.
- Commands that run at the same time take turns, and a boot stops waiting in time. A boot without
  the lock finds the last confirmed profile while others change the slots, though it can miss two
  confirmations and an erasure that all come within one tick of the disk's clock.
- `erase` and `status` recognize every hidden copy, and `erase` spares your own files.
- Valid commands succeed, new slots are private, and a changing FILE or linked slots are refused.
- A boot needs no more memory than staging did. slow/memory.py measures that, and is run by hand.
- The command line, most messages and the exit codes are right. That includes **what `status` says
  of each slot, and the generation that `stage` or a boot reports.**

`stet prove --list-claims` lists every claim, and `stet test --scripts` runs the tests. NOTES.md has
the finer rules, and AGENTS.md says where things are in the code.
