# profiles

A two-slot settings store for tablets. A new profile is on trial for a few boots, and becomes
permanent only if you confirm it. If it runs out of boots or its slot is half written, the device
starts with the last confirmed profile.

## Using it
`stet build` writes the program to tmp/main. With that on your PATH as `profiles`:

    echo brightness=60 > good.conf
    profiles tablet stage good.conf             # makes the folder tablet/, and stages generation 1
    profiles tablet boot                        # prints brightness=60
    profiles tablet confirm 1

    echo brightness=0 > risky.conf
    profiles tablet stage risky.conf --boots 1  # generation 2
    profiles tablet boot                        # prints brightness=0
    profiles tablet boot                        # not confirmed, so it prints brightness=60
    profiles tablet status

| Command | What it does |
|-|-|
| `DIR stage FILE [--boots N]` | Puts FILE, or standard input for `-`, on trial for N boots (3 by default). It replaces any earlier trial. |
| `DIR boot` | Prints the settings to use, byte for byte. Standard error says which generation that is, and what went wrong, if anything. |
| `DIR confirm GENERATION` | Makes that trial permanent. Give it the generation that the latest boot reported. It's safe to repeat. |
| `DIR reject GENERATION [--reason TEXT]` | Calls off that trial, whether it's unbooted, running or expired. |
| `DIR rollback GENERATION [--reason TEXT]` | Withdraws the last confirmed profile. The one that it superseded is the last confirmed again, with no trial. |
| `DIR erase SLOT` | Empties slot `a` or `b`, unless it holds the last confirmed profile. It's safe to repeat. |
| `DIR status` | Shows what each slot holds, and changes nothing. |
| `DIR show GENERATION` | Prints that profile's settings, byte for byte, whatever its state. It isn't a boot, and changes nothing. |

The exit code is 1 for a refusal, such as having nothing to boot, 2 for a wrong command line or a
file error, and 3 if the work was done but its output was lost.

A damaged or erased slot's generation may be used again, so an old number can come to name a
different profile. **Confirm the generation that the latest boot reported.**

A profile can be any bytes, and **at most 1,048,576** of them. Given more, `stage` exits with 1 and
changes nothing. A larger profile that's already in a slot can still be booted and confirmed. A boot
needs up to four times the larger profile's size in memory, and one that runs out isn't counted.

Commands take turns by locking DIR. A boot waits **at most 5 seconds** for that lock. After that it
warns, prints the last confirmed profile and exits with 0. It writes nothing, and uses none of a
trial's boots. With nothing confirmed, it prints nothing and exits with 2. The other commands wait
as long as it takes.

The slots are the files DIR/slot-a and DIR/slot-b. Each has a 32-bit generation, a state and the
settings, all under one CRC-32C, which detects accidents but not tampering. src/slot.stet has the
layout, src/slots.stet the rules, and src/store.stet the file operations.

## Backing out of a bad profile
`reject` is for a trial, and `rollback` for a profile that you've confirmed:

    profiles tablet reject 2 --reason 'screen stays dark'
    profiles tablet show 2                      # prints brightness=0

Either marks the profile as *rejected*. It keeps its slot, generation and settings until the next
`stage` replaces it, or you erase it. No boot starts it, even if the other slot is damaged, and it
can't be confirmed. To use those settings after all, stage them again.

Both refuse unless the other slot holds a whole, older, confirmed profile. **Staging replaces the
superseded profile, and so ends the chance to roll back,** even if you then reject the new trial.

`status` shows the reason, which is 1 to 200 bytes of UTF-8 with no control characters. It's safe to
repeat either command, and a repeat keeps the first reason, or lack of one.

## Erasing settings that you've finished with
    profiles tablet erase b                     # prints slot b is empty

This removes the slot's file, whether it holds a trial or an expired, rejected or superseded
profile, or is damaged. It also removes the hidden copies that killed commands may have left in DIR.
An erased trial is over, and **erasing the superseded profile ends the chance to roll back.**

**It refuses to erase the last confirmed profile,** which the tablet needs to start. To be rid of
that one, confirm a profile that has no password, or roll back, and then erase it.

**The disk's freed space isn't scrubbed,** so someone who can read the raw disk may still recover
the settings. Nor does `erase` touch copies that you made, such as the FILE that you staged.

## Sharing a store between users
A slot that the store creates has mode 0600, and a folder 0700, even under umask 000. One that
already exists keeps its mode. To share a store with the group `technicians`, its owner runs:

    chgrp technicians tablet tablet/slot-?
    chmod 770 tablet
    chmod 660 tablet/slot-?

**Run those again whenever `stage` has made a new slot,** since that is private even in a shared
folder. The first `stage` after the first confirmation makes slot-b, and one that fills an erased
slot makes that anew. Until it's shared, other users can't stage, confirm, back out or erase, and
their boots warn and pass it over.

Everyone who uses the store should be in that group, including its owner. A user who may only read
it (0750 and 0640) can't count a trial's boots, and so boots the last confirmed profile.

## What's proved
These hold for whatever the two files contain, and whichever file operations fail.
- **Reading.** A command reads the slots in DIR. Each is read from the file that it's saved to, and
  the two have different paths. Only a missing file counts as empty. A file counts as damaged
  exactly when its header or checksum is wrong, and one that was written whole decodes to the same
  profile.
- **Writing.** A command saves at most one slot, in DIR. Unless it's a `rollback` that names the
  last confirmed profile, that's never the slot where it found that profile, and if the write leaves
  its slot damaged, the profile is still the last confirmed one. Only a confirmation or that
  `rollback` puts another in its place.
- **Size.** Settings of more than 1,048,576 bytes are never saved, except to the slot that already
  held them, and no folder is made for them.
- **Booting.** A boot chooses the last confirmed profile, unless the newest one is a trial with a
  boot left and a durable save of its count has succeeded. That count leaves it one boot fewer. A
  boot never chooses an expired or rejected profile, and gives up only if it finds no confirmed one.
  It goes on to print the settings that it chose, and no others.
- **Waiting.** A command asks for the lock at most once, and sleeps nowhere else. A boot asks to
  wait 5 seconds, and the others without limit.
- **Ordering.** A later generation is newer than one up to 2,147,483,647 saves before it, across the
  wrap too. A staged profile is always the newest, however many trials came before it.
- **Confirming.** A profile becomes confirmed only by a `confirm` that names its generation, and
  only if it's the newest, has had a boot counted, and isn't marked as expired or rejected. A boot
  that falls back from a used-up trial marks it as expired, unless the lock or that save fails (see
  NOTES.md).
- **Backing out.** The rules accept `reject` exactly for a trial or an expired profile, `rollback`
  for a confirmed one, and either for a rejected one, when the other slot has an older, confirmed
  profile. The write keeps the generation and the settings. Whether it's finished or leaves its slot
  damaged, that older profile is then the last confirmed one, with no trial ahead of it. No other
  command rejects a profile, and only `stage` writes over a rejected one.
- **Erasing.** Only `erase` removes files, and only the named slot's and those that are named like a
  slot's unfinished save. It does so only if both slots could be read, and the last confirmed
  profile stays the same without that slot, and it syncs DIR first. It prints its result only after
  it has durably removed the slot's file and each such leftover that it listed, and has saved
  nothing. That those names cover all that a killed command leaves is only tested.
- **Showing.** `show` prints the settings of a slot that has that generation, and saves nothing.
- **Success.** `stage`, `confirm`, `reject` and `rollback` print their result and exit with 0 only
  after a durable save has succeeded, or for a repeat, a sync of DIR. `stage` syncs DIR before it
  overwrites a slot, and `confirm` before it refuses a profile as rejected. `status`, and a boot
  with no trial, sync it before they report, unless that sync fails.

## Where the proofs stop
- Each is about one run. They show which calls it makes to the library's `io.read`, `io.save`,
  `io.sync` and `io.lock`, and trust those and the disk to do as they say.
- They show that a lock is taken before the slots are read, but not that it's the right one or is
  still held. A boot whose lock fails reads them anyway, and saves nothing. Nothing keeps out
  another program that changes DIR.
- The last confirmed profile is the newest confirmed one that can be read. If its slot is damaged or
  can't be read, the proofs speak of what's left.
- They don't rule out a crash, such as running out of memory. That DIR isn't an empty path is
  checked at run time.

## What's only tested
- That the checksum notices damage: every truncation, flipped bit and tear of sample slots.
- That slots written by the first release still read.
- That what's saved is what the next run reads, so that a trial never gets too many boots, and a
  confirmation, a rejection or an erasure lasts. This is tried under simulated kills, power cuts and
  disk failures, and with real kills.
- That an interrupted `erase` leaves the slot as it was or empty, and never empty with a copy beside
  it.
- That a boot needs no more memory than staging did. slow/memory.py measures that, and is run by
  hand.
- That a profile of exactly 1,048,576 bytes is accepted, and that endless input is refused.
- That new slots and folders are private, as is whatever a killed run leaves behind, and that
  existing ones keep their modes.
- That `stage` and `erase` refuse slots that are links to one file, and that `erase` fails for a
  slot that's a symbolic link to another file.
- That commands which run at the same time take turns, and that a boot stops waiting in time.
- That a boot without the lock finds the last confirmed profile while others change the slots. It
  reads them again if slot b changed meanwhile, or if it found nothing confirmed and DIR changed.
  That goes by DIR's modification time, so it can miss two confirmations and an erasure that all
  come within one tick of the disk's clock.
- Whole sequences of commands across the wrap, with torn slots, power cuts and a full disk, against
  a plain model.
- That a valid command succeeds on a working disk, and that `stage` reads the FILE that it's given.
- Which reasons are accepted, and that the one that's saved is the one that was typed.
- The command line, the messages and warnings, and which exit code each failure gets.
