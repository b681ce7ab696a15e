# Notes

## Open questions about the spec
None.

## Rules that must always hold
1. A tablet that has a confirmed profile starts, whoever holds the lock. If the newer slot is half
   written or has used up its trial boots, it starts with the last confirmed profile. That's so
   whatever a damaged slot holds, and however large it is.
2. A profile becomes permanent only when it's confirmed. Once I'm told so, it stays the last
   confirmed one until I confirm another, or withdraw it by a `rollback` that names it. Nothing else
   overwrites it, even when one trial follows another, and `erase` refuses it.
3. The newer profile is told from the older one, even across the counter's wrap.
4. A trial's settings are handed over only after that boot is counted on disk, and never more often
   than the trial allows, wherever the process is killed and whoever holds the lock.
5. No profile that's empty or over 1,048,576 bytes is ever staged, and refusing a profile changes
   nothing.
6. A slot that the store creates is private until its owner shares it.
7. Once I'm told that a profile is rejected, no later boot starts that profile, and it can't be
   confirmed, unless it's staged again.
8. Backing out always leaves the tablet a confirmed profile to start, wherever the process is
   killed.
9. A kill or a power cut during `erase` leaves the slot as it was, or empty. Once `erase` tells me
   that it's empty, it stays empty until I stage again.
10. I'm never told that a slot is empty while a leftover, which is a killed command's hidden copy of
    some settings, stays in DIR unmentioned. `erase` removes each one first, and `status` tells of
    them.

## Other rules that a user would notice
**Staging**
- Only `stage` makes the store's folder. For the other commands, a missing one is an error.
- Only staging raises the generation. The first is 1, and 0 follows 4,294,967,295. After
  2,147,483,647 stagings with no confirmation, the count starts again just after the confirmed
  profile's, since one more would look older than it.
- The limits on size are only for staging. An empty or larger profile that's already in a slot can
  be booted and confirmed.
- A regular FILE has changed if its size or modification time has. It's refused for that, even if it
  also looked empty or too large. One that's replaced by a rename while it's read is staged as it
  was when it was opened.

**Booting and confirming**
- A boot that was counted has used up one of the trial's boots, and lets the trial be confirmed,
  even if that boot was then killed or fell back.
- A trial stays confirmable until it's rejected, or a boot records that it has expired, which one
  that can't lock the store, or can't read or write the trial's slot, doesn't do.
- A new device has nothing to fall back to. If its first profile isn't confirmed in time, a boot
  fails until another is staged.
- A boot that can't write, as on a full disk, skips the trial and starts the last confirmed profile.
  It warns, and exits with 0.
- So does a boot whose lock fails or isn't free in time. It writes nothing, and uses none of a
  trial's boots. With nothing confirmed, it prints nothing and exits with 2, as any other command
  does if its lock fails.

**Backing out and erasing**
- A rejected profile keeps its slot, generation and settings until it's staged over or erased.
- A reason is 1 to 200 bytes of UTF-8 with no control characters, which are U+0000 to U+001F and
  U+007F to U+009F. It may begin with a dash. A repeat keeps the first reason, or the lack of one.
- A boot that had already read the slots when its profile was rejected or erased still starts that
  profile.
- `erase` removes the slot's file, whether it's damaged or holds a trial, which is then over, or an
  expired, rejected or superseded profile.
- `erase` clears the leftovers of both slots, since the same settings may have been staged to
  either. `status` tells of those in one line, however many there are, and clears none. If it can't
  list DIR, it warns that there may be one.

**After an interrupted command**
- An interrupted confirmation, rejection or erasure is made durable by the first `boot` or `status`
  that shows it. If the disk can't sync, they warn that a power cut may still undo it, and go on.
- Three refusals make what they tell of durable too: `confirm` of a rejected profile, and `reject`
  or `erase` of the last confirmed one. If the disk can't sync, those exit with 2 instead.
- Boots aside, a command says that the change may have been made if it fails while saving or
  removing a slot, or making that durable, as a repeated `confirm`, `reject` or `rollback` does. No
  other failure says so, even an `erase` that fails on a leftover, or a refusal whose sync fails.

**Slots that are damaged, unreadable or links**
- A boot warns of a slot that's damaged or can't be read, and uses what the other slot has.
- A damaged slot needs no more memory than a profile at the limit, however large it is.
- A slot that can't be read may hold the last confirmed profile. So `stage`, `confirm`, `reject`,
  `rollback` and `erase` refuse, with exit code 1, until it's mended or removed. `show` passes it
  over, so a generation that it holds "isn't in either slot".
- A slot also counts as unreadable if it's a symbolic link out of DIR, or is whole but in an unknown
  format, as a rejected slot is to a release from before `reject`.
- If one slot is a link to the other, `stage` and `erase` refuse until the link is removed. Saving
  or erasing a slot that's a symbolic link to some other file in DIR is a file error.

**Files and sharing**
- The slots are the files DIR/slot-a and DIR/slot-b. A new slot has mode 0600 and a new folder 0700,
  even under umask 000, and one that already exists keeps its mode.
- A leftover of a private slot is private too, but one of a shared slot may be shared.
- A user who may only read the store can't count a trial's boots, and so boots the last confirmed
  profile.
