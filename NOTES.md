# Notes

## Open questions about the spec
None.

## Rules that must always hold
1. If the newer slot is half written or has used up its trial boots, the device starts with the
   last confirmed profile. That's so whatever a damaged slot holds, and however large it is.
2. Nothing but a `rollback` overwrites the last confirmed profile, even when one trial follows
   another, and `erase` refuses it.
3. The newer profile is told from the older one, even across the counter's wrap.
4. A trial's settings are handed over only after that boot is counted on disk, and never more often
   than the trial allows, wherever the process is killed.
5. A profile becomes permanent only when it's confirmed, and once I'm told so, it stays permanent
   until I confirm another or roll it back.
6. No profile that's empty or over 1,048,576 bytes is ever staged, and refusing a profile changes
   nothing.
7. Whoever holds the lock, a tablet with a confirmed profile starts, and no trial is handed over
   uncounted.
8. A slot that the store creates is private until its owner shares it.
9. Once I'm told that a profile is rejected, no later boot starts that profile, and it can't be
   confirmed, unless it's staged again.
10. Backing out always leaves the tablet a confirmed profile to start, wherever the process is
    killed.
11. Only a `rollback` that names the last confirmed profile can withdraw it.
12. Once `erase` tells me that a slot is empty, it stays empty until I stage again, and DIR has no
    leftover copy of it, even from a command that was killed earlier.
13. A kill or a power cut during `erase` leaves the slot as it was, or empty.
14. `status` never shows an empty slot and keeps quiet about a leftover in DIR.

## Other rules that a user would notice
- A trial can be confirmed once a boot has been counted, even if that boot was then killed or fell
  back. It stays confirmable until it's rejected, or a boot records that it has expired, which one
  that can't lock the store, or can't read or write the trial's slot, doesn't do.
- A new device has nothing to fall back to. If its first profile isn't confirmed in time, a boot
  fails until another is staged.
- A FILE that changes while it's read is refused for that, even if it also looked empty or too
  large. One that's replaced by a rename meanwhile is staged as it was when it was opened.
- Only staging raises the generation.
- A boot that can't write, as on a full disk, skips the trial and starts the last confirmed profile.
  It warns, and exits with 0. So does a boot whose lock fails, where other commands exit with 2.
- A confirmation, a rejection or an erasure that was interrupted is made durable by the first `boot`
  or `status` that shows it. If the disk can't sync, they warn that a power cut may still undo it,
  and go on.
- So it is by a refusal that tells of it: `confirm` of a rejected profile, or `reject` or `erase` of
  the last confirmed one. If the disk can't sync, those exit with 2 instead.
- A repeated `confirm`, `reject` or `rollback` whose sync fails says that the change may have been
  made, as the first run would. An `erase` that fails on a leftover doesn't, since it hasn't touched
  the slot, and nor does a refusal whose sync fails.
- A boot that had already read the slots when its profile was rejected or erased still starts that
  profile.
- A reason's control characters are Unicode's: U+0000 to U+001F, and U+007F to U+009F. A reason may
  begin with a dash.
- A boot that's killed after it was counted has still used up one of the trial's boots.
- A slot that can't be read, or is whole but in an unknown format, may hold the last confirmed
  profile. So `stage`, `confirm`, `reject`, `rollback` and `erase` refuse until it's mended or
  removed, while `boot` warns and goes on with the other slot. `show` passes it over, so a
  generation that it holds "isn't in either slot".
- To a release from before `reject`, a rejected slot is in an unknown format.
- If one slot is a link to the other, `stage` and `erase` refuse until the link is removed.
- A slot that's a symbolic link to some other file in DIR can't be erased, just as it can't be saved
  to. That's a file error.
- A slot that's a symbolic link out of DIR can't be read, so `erase` refuses, and exits with 1.
- `erase` clears what killed commands left of both slots, since the same settings may have been
  staged to either. `status` tells of those in one line, however many there are, and clears none.
- If the last confirmed slot itself is damaged or can't be read, a boot warns and uses what the
  other slot has, which may be the profile that was confirmed before it.
- The first generation is 1, and 0 follows 4,294,967,295.
- After 2,147,483,647 stagings with no confirmation, the count starts again just after the confirmed
  profile's, since one more would look older than it.
- Only `stage` makes the store's folder. For the other commands, a missing one is an error.
