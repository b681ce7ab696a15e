# profiles

A two-slot settings store for tablets. A new profile is on trial for a few boots, and becomes
permanent only if you confirm it. If it runs out of boots or its slot is half written, the device
starts with the last confirmed profile.

## Using it
`stet build` writes the program to tmp/main. With that on your PATH as `profiles`:

    echo brightness=60 > good.conf
    profiles tablet stage good.conf             # makes the folder tablet/, and stages generation 1
    profiles tablet boot                        # prints brightness=60
    profiles tablet confirm 1

    echo brightness=0 > risky.conf
    profiles tablet stage risky.conf --boots 1  # generation 2
    profiles tablet boot                        # prints brightness=0
    profiles tablet boot                        # not confirmed, so it prints brightness=60
    profiles tablet status

| Command | What it does |
|-|-|
| `DIR stage FILE [--boots N]` | Puts FILE, or standard input for `-`, on trial for N boots (3 by default). It replaces any earlier trial. |
| `DIR boot` | Prints the settings to use, byte for byte. Standard error says which generation that is, and what went wrong, if anything. |
| `DIR confirm GENERATION` | Makes that trial permanent. Give it the generation that the latest boot reported. It's safe to repeat. |
| `DIR reject GENERATION [--reason TEXT]` | Calls off that trial, whether it's unbooted, running or expired. |
| `DIR rollback GENERATION [--reason TEXT]` | Withdraws the last confirmed profile. The one that it superseded is the last confirmed again, with no trial. |
| `DIR erase SLOT` | Empties slot `a` or `b`, unless it holds the last confirmed profile. It's safe to repeat. |
| `DIR status` | Shows what each slot holds, and changes nothing. |
| `DIR show GENERATION` | Prints that profile's settings, byte for byte, whatever its state. It isn't a boot, and changes nothing. |

The exit code is 1 for a refusal, such as having nothing to boot, 2 for a wrong command line or a
file error, and 3 if the work was done but its output was lost. **A command that exits with 2 may
have done its work.** If it failed while saving or removing a slot, or making that durable, it also
says `the change may have been made, so check status`.

A damaged or erased slot's generation may be used again, so an old number can come to name a
different profile. **Confirm the generation that the latest boot reported.**

A profile can be any bytes, and **from 1 to 1,048,576** of them. Given none or more, `stage` exits
with 1 and changes nothing. An empty or larger profile that's already in a slot can still be booted
and confirmed.

If FILE is a regular file whose size or modification time changes while it's read, `stage` exits
with 1 and changes nothing. It can't notice a writer that has paused, or a rewrite of the same size
within one tick of the disk's clock, so **finish a file before staging it.** Pipes and standard
input aren't checked.

A boot needs up to four times the larger profile's size in memory, and one that runs out isn't
counted. A damaged slot needs no more memory than a profile at the limit, however large it is. But
each command may have to read it through, so one of many gigabytes slows them until you erase it.

Commands take turns by locking DIR. A boot waits **at most 5 seconds** for that lock. After that it
warns, prints the last confirmed profile and exits with 0. It writes nothing, and uses none of a
trial's boots. With nothing confirmed, it prints nothing and exits with 2. The other commands wait
as long as it takes.

The slots are the files DIR/slot-a and DIR/slot-b. Each has a 32-bit generation, a state and the
settings, all under one CRC-32C, which detects accidents but not tampering. src/slot.stet has the
layout, src/slots.stet the rules, and src/store.stet the file operations.

## Backing out of a bad profile
`reject` is for a trial, and `rollback` for a profile that you've confirmed:

    profiles tablet reject 2 --reason 'screen stays dark'
    profiles tablet show 2                      # prints brightness=0

Either marks the profile as *rejected*. It keeps its slot, generation and settings until the next
`stage` replaces it, or you erase it. No boot starts it, even if the other slot is damaged, and it
can't be confirmed. To use those settings after all, stage them again.

Both refuse unless the other slot holds a whole, older, confirmed profile. **Staging replaces the
superseded profile, and so ends the chance to roll back,** even if you then reject the new trial.

`status` shows the reason, which is 1 to 200 bytes of UTF-8 with no control characters. It's safe to
repeat either command, and a repeat keeps the first reason, or lack of one.

## Erasing settings that you've finished with
    profiles tablet erase b                     # prints slot b is empty

This removes the slot's file, whether it holds a trial or an expired, rejected or superseded
profile, or is damaged. It also removes the hidden copies that killed commands may have left in DIR.
An erased trial is over, and **erasing the superseded profile ends the chance to roll back.**

While DIR has such a copy, `status` adds a line after the two slots: `a killed command left a hidden
copy of some settings, which erase clears`. If it can't list DIR, it warns that there may be one.

**It refuses to erase the last confirmed profile,** which the tablet needs to start. To be rid of
that one, confirm a profile that has no password, or roll back, and then erase it.

**The disk's freed space isn't scrubbed,** so someone who can read the raw disk may still recover
the settings. Nor does `erase` touch copies that you made, such as the FILE that you staged.

## Sharing a store between users
A slot that the store creates has mode 0600, and a folder 0700, even under umask 000. One that
already exists keeps its mode. To share a store with the group `technicians`, its owner runs:

    chgrp technicians tablet tablet/slot-?
    chmod 770 tablet
    chmod 660 tablet/slot-?

**Run those again whenever `stage` has made a new slot,** since that is private even in a shared
folder. The first `stage` after the first confirmation makes slot-b, and one that fills an erased
slot makes that anew. Until it's shared, other users can't stage, confirm, back out or erase, and
their boots warn and pass it over.

Everyone who uses the store should be in that group, including its owner. A user who may only read
it (0750 and 0640) can't count a trial's boots, and so boots the last confirmed profile.

## What's proved
These hold for one run of a command, whatever the two files contain, and whichever file operations
fail. A change is *durable* once a power cut can't undo it, and to *sync* DIR makes its changes so.
- **Reading.** A command reads each slot from the file in DIR that it's saved to, and the two have
  different paths. Only a missing file counts as empty. A file counts as damaged exactly when its
  header or checksum is wrong, and one that was written whole reads back as the same profile. A file
  of over 2 MB is taken into memory only after its checksum has been found right. For a file over
  the size limit, all this supposes that it doesn't change while it's read.
- **Writing.** A command saves at most one slot, in DIR. Only a `rollback` that names the last
  confirmed profile writes to that profile's slot. Any other write leaves it the last confirmed one,
  even if the write is torn, except that a finished `confirm` puts the trial in its place.
- **Size.** Settings that are empty or over 1,048,576 bytes are never staged, and no folder is made
  for them. Other commands save them only to the slot that already held them.
- **Booting.** A boot starts a trial only if it's the newest profile, has a boot left, and has been
  durably saved with one boot fewer. Otherwise it starts the last confirmed profile, and gives up
  only if it finds none. It never starts an expired or rejected profile. It prints the settings that
  it chose, and no others.
- **Waiting.** A command asks for the lock at most once, and sleeps nowhere else. A boot asks to
  wait 5 seconds, and the others without limit.
- **Ordering.** A later generation is newer than one up to 2,147,483,647 saves before it, across the
  wrap too. A staged profile is always the newest, however many trials came before it.
- **Confirming.** A profile becomes confirmed only by a `confirm` that names its generation, and
  only if it's the newest, has had a boot counted, and isn't marked as expired or rejected. A boot
  that falls back from a used-up trial marks it as expired, unless it can't lock DIR, or can't read
  or write that slot.
- **Backing out.** `reject` takes only a trial or an expired profile, and `rollback` only a
  confirmed one, though either may be repeated. Both need an older, confirmed profile in the other
  slot, and the next boot starts that one, even if the write is torn. The rejected profile keeps its
  generation and settings. No other command rejects a profile, and only `stage` writes over a
  rejected one.
- **Erasing.** `erase` never removes the last confirmed profile or the slot that you didn't name,
  and removes nothing unless it could read both slots. It reports success only after it has durably
  removed the named slot, and each file that it took for a killed command's leftover. Telling which
  files those are is only tested. It saves nothing, and no other command removes a slot.
- **Leftovers.** `status` tries to list DIR before it prints, and ends with its line about a hidden
  copy if it listed a file that `erase` would take for one.
- **Showing.** `show` prints the settings of a slot that has that generation, and saves nothing.
- **Success.** `stage`, `confirm`, `reject` and `rollback` report success only after a durable save,
  or for a repeat, a sync of DIR.
- **Failure.** If one of those, or `erase`, has tried to save or remove a slot and doesn't go on to
  report success, it says that the change may have been made. That refusals and earlier failures
  don't say so is only tested.
- **After a kill.** A killed command's work may not be durable yet. So `stage` and `erase` sync DIR
  before they change a slot, and `confirm` before it refuses a profile as rejected. `status`, and a
  boot with no trial, try to sync it before they report.

## Where the proofs stop
- They show which reads, saves, removals, syncs and locks a command asks for, and trust the library
  and the disk to carry those out.
- They cover the settings that are printed, and the lines about a hidden copy and a change that may
  have been made, but no other text. **What `status` says of each slot, and the generation that
  `stage` or a boot reports, are only tested.**
- They show that a lock is taken before the slots are read, but not that it's the right one or is
  still held. A boot whose lock fails reads them anyway, and saves nothing. Nothing keeps out
  another program that changes DIR.
- By the last confirmed profile, they mean the newest confirmed one that can be read. If a newer
  one's slot is damaged or can't be read, that may be the profile that it superseded.
- They don't rule out a crash, such as running out of memory, or show that a command finishes. That
  DIR isn't an empty path is checked at run time.

## What's only tested
- That the checksum notices damage: every truncation, flipped bit and tear of sample slots.
- That slots written by the first release still read.
- That what's saved is what the next run reads, so that a trial never gets too many boots, and a
  confirmation, a rejection or an erasure lasts. This is tried under simulated kills, power cuts and
  disk failures, and with real kills.
- That `erase` finds every hidden copy that a killed command left, and spares your own files in DIR.
- That `status` mentions a hidden copy only when there is one, and warns when it can't tell.
- That an interrupted `erase` leaves the slot as it was or empty, and never empty with a copy beside
  it.
- That a boot needs no more memory than staging did, and that a huge damaged slot costs no command
  more than that. slow/memory.py measures those, and is run by hand.
- That profiles of 1 byte and of 1,048,576 are accepted, and that endless input is refused.
- That `stage` refuses a FILE that changes while it's read.
- That new slots and folders are private, and that existing ones keep their modes. A killed
  command's hidden copy of a private slot is private too, but one of a shared slot may be shared.
- That `stage` and `erase` refuse slots that are links to one file, and that `erase` fails for a
  slot that's a symbolic link to another file, in DIR or out of it.
- That commands which run at the same time take turns, and that a boot stops waiting in time.
- That a boot without the lock finds the last confirmed profile while others change the slots. It
  reads them again if slot b changed meanwhile, or if it found nothing confirmed and DIR changed.
  That goes by DIR's modification time, so it can miss two confirmations and an erasure that all
  come within one tick of the disk's clock.
- Whole sequences of commands across the wrap, with torn slots, power cuts and a full disk, against
  a plain model.
- That a valid command succeeds on a working disk, and that `stage` reads the FILE that it's given.
- Which reasons are accepted, and that the one that's saved is the one that was typed.
- The command line, the messages and warnings, and which exit code each failure gets.
