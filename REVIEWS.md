# Reviews

## 2027-01-06, of 57b654a
**No bug was found.** All of this was tried on the built program:
- 7,200 random commands against a separate model, across the wrap, with slots cut short, empty
  profiles, and a slot's own bytes as the settings.
- A kill at each system call of every command, and errors at each file call: 3,819 runs. Each left
  the slots as they were or as intended, handed over no uncounted trial, and left nothing that
  `erase` didn't clear.
- 60 boots at once of a trial with 7, and 497 boots without the lock beside staging, confirming,
  rolling back and erasing. Also a held lock, and DIR replaced while a command waited for it.
- Odd reasons, numbers and names for DIR, a store inside another, and the user's own files in DIR.
- Slots that are links, pipes or folders, input from slow pipes, the program piped into itself,
  closed or full outputs, and 1 MiB in both slots under `ulimit -v 64000`.

Real power cuts and a second user weren't tried. A denied read stood in for that user.

### For the owner to decide
Each of these was seen, and could hurt a technician. README.md or NOTES.md names all but the last
two. Unless it says otherwise, a case starts with generation 1 confirmed in slot a.
1. **`status` can say that a slot is empty while its password is in DIR.** Kill `stage` just before
   its rename. `status` says `slot b: empty`, but a hidden `.slot-b.*.saving~` has the settings
   until the next save there, or an `erase`. The ticket's rule begins "Once I'm told that a slot is
   empty", and NOTES.md holds only `erase` to it. Should `status` mention a leftover?
2. **Some passwords can't be erased.** `erase a` exits with 1, since that's the last confirmed
   profile (the open question in NOTES.md). And if reading slot b gives a disk error, `erase b`
   exits with 1 too, so the file has to be removed by hand.
3. **A boot that can't read the last confirmed slot starts the superseded profile.** Confirm 2, and
   deny the read of slot b or cut it short. The boot warns, prints generation 1 and exits with 0. In
   a shared store, other users meet this whenever a new slot hasn't been shared, and every `erase`
   that's followed by a `stage` makes a new, private one.
4. **A late `confirm` can make the wrong profile permanent.** Stage and boot 2, erase b, and stage
   and boot other settings, which are 2 again. A `confirm 2` that was meant for the first confirms
   the second.
5. **A trial that never ran can be confirmed.** Fail the last sync of its first boot. That boot
   warns and prints generation 1, and `confirm 2` then succeeds. An earlier ticket accepted this.
6. **An oversized damaged slot stops every boot.** After `truncate -s 400M dev/slot-b`, and under
   `ulimit -v 300000`, `boot` runs out of memory, prints no settings and exits with 102. So do
   `status`, `stage` and `erase b`, so no command mends it. The store never writes such a file.
7. **A boot without the lock can miss the confirmed profile.** Between its reads, confirm 2, confirm
   3 and erase b. It starts generation 3, as it should. But with DIR's modification time put back,
   to stand in for a coarse clock, it prints nothing and exits with 2.
8. **A boot can print a password after `erase` has reported.** Stall a trial's boot just before it
   prints, and erase that slot. The boot still hands over the trial.
9. **A failed pipe stages an empty profile.** With 2 confirmed, `dev show 9 | dev stage -` stages no
   bytes and exits with 0. That replaces generation 1, so `rollback 2` is refused, and the next boot
   gets no settings. A profile may be any bytes, but should an empty one be refused?
10. **A slot that's a symbolic link out of DIR is never read.** Move slot a elsewhere and link to
    it. `boot` says "access is denied" and finds nothing to start. `erase` of such a slot exits with
    1, as for any that can't be read, though NOTES.md calls erasing a link a file error, which is 2.

## 2027-01-06, second review, of f9bef2c
**No bug was found.** This looked where the first review didn't, again on the built program:
- Every pair of slot states under every command but `status`, in both orders, at the wrap and just
  short of half a turn apart: 6,144 runs against a separate model. Also 960 flipped bits, and the
  count starting again after 2,147,483,647 stagings.
- Stores and killed saves from three earlier releases, and those releases on a rolled-back store.
- Leftovers that are locked, several at once on a disk without record locks, and `erase` among
  100,000 files whose names resemble a leftover's and aren't UTF-8.
- Access lists, attributes, a slot's owner and group, strict umasks and an unreadable parent folder.
- DIR and FILE reached through links, `..` and `/./`, and a kill while `stage` makes nested folders.
- Terminals, non-blocking pipes, a reset socket, closed input, and signals part way through input.
- Low limits on open files and file size, and a kernel without `openat2`, `statx` or `faccessat2`.

Old kernels, odd disks and denials were stood in for by injected errors. Real power cuts and a
second user still haven't been tried.

### More for the owner to decide
Each of these was seen. None is counted as a bug, since each needs another program to interfere, a
fault, or a number that's used again, and the documents allow it or don't rule it out.

11. **Replacing DIR during a command can lose the last confirmed profile.** Have a trial in dev's
    slot b, and generation 2 confirmed in another store's slot b. Stall `dev erase b` as it finishes
    reading, and run `mv dev old; mv other dev`, as a restore might. It removes the confirmed
    profile, prints `slot b is empty` and exits with 0, and the trial's password is still in old/.
    `stage` writes over that profile in the same way. README.md says that nothing keeps out another
    program. Should it tell the technician to restore under `flock DIR`?
12. **`stage` can take a FILE that's being rewritten, with no warning.** Stall it between two reads
    of a 100 KB file, and rewrite that in place. It stages 4,096 old bytes and the rest new, and
    exits with 0. With no stall, and a rewrite every 2 ms, 111 of 1,000 stagings were empty or
    short. None was when the writer renamed its file into place. The result is only a trial, but it
    ends the chance to roll back. Should `stage` refuse a file that changed while it was read?
13. **A confirmed slot that has gone missing gives no warning.** Confirm 2 and remove slot-b, as a
    disk repair might. The boot says only `booting generation 1, confirmed`, where for a damaged
    slot it would warn. The store can't tell this from a rollback and an erasure.
14. **A `stage` that fails may still have staged.** With 2 confirmed, fail its last sync. It exits
    with 2, and says only "the system reported an error". But `rollback 2` is now refused, and the
    next boot starts the new trial. Should the message say to check `status`?
15. **A late `rollback` can withdraw the wrong profile,** as in 4. Reject 2, erase b, and stage,
    boot and confirm good settings, which are 2 again. A `rollback 2` that was meant as a repeat,
    which README.md calls safe, rejects the good ones.
16. **Some refusals tell of an erasure that isn't durable.** Kill `erase b` of trial 2 just before
    its last sync. `show 2` says that it "isn't in either slot", and `reject 2` that it "isn't on
    trial". Neither syncs DIR, as `status` does, so a power cut might still bring the trial back.
17. **Another program can delay a boot or make it pass over a slot, without writing one.** A write
    lease on the superseded slot, such as a stuck file server might hold, kept a boot waiting for
    45 seconds, since the limit of 5 is only for DIR's lock. And a tight loop of `chmod` on the last
    confirmed slot makes it unreadable, which leads to 3. One every millisecond did no harm.

## What the owner decided
Gaps 1, 6, 9, 12 and 14 have been mended. `erase` goes on refusing the last confirmed profile (2),
and NOTES.md records how a link out of DIR is treated (10). The others stay as they are.
