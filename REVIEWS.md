# Reviews

## 2027-01-06, of 57b654a
**No bug was found.** All of this was tried on the built program:
- 7,200 random commands against a separate model, across the wrap, with slots cut short, empty
  profiles, and a slot's own bytes as the settings.
- A kill at each system call of every command, and errors at each file call: 3,819 runs. Each left
  the slots as they were or as intended, handed over no uncounted trial, and left nothing that
  `erase` didn't clear.
- 60 boots at once of a trial with 7, and 497 boots without the lock beside staging, confirming,
  rolling back and erasing. Also a held lock, and DIR replaced while a command waited for it.
- Odd reasons, numbers and names for DIR, a store inside another, and the user's own files in DIR.
- Slots that are links, pipes or folders, input from slow pipes, the program piped into itself,
  closed or full outputs, and 1 MiB in both slots under `ulimit -v 64000`.

Real power cuts and a second user weren't tried. A denied read stood in for that user.

### For the owner to decide
Each of these was seen, and could hurt a technician. README.md or NOTES.md names all but the last
two. Unless it says otherwise, a case starts with generation 1 confirmed in slot a.
1. **`status` can say that a slot is empty while its password is in DIR.** Kill `stage` just before
   its rename. `status` says `slot b: empty`, but a hidden `.slot-b.*.saving~` has the settings
   until the next save there, or an `erase`. The ticket's rule begins "Once I'm told that a slot is
   empty", and NOTES.md holds only `erase` to it. Should `status` mention a leftover?
2. **Some passwords can't be erased.** `erase a` exits with 1, since that's the last confirmed
   profile (the open question in NOTES.md). And if reading slot b gives a disk error, `erase b`
   exits with 1 too, so the file has to be removed by hand.
3. **A boot that can't read the last confirmed slot starts the superseded profile.** Confirm 2, and
   deny the read of slot b or cut it short. The boot warns, prints generation 1 and exits with 0. In
   a shared store, other users meet this whenever a new slot hasn't been shared, and every `erase`
   that's followed by a `stage` makes a new, private one.
4. **A late `confirm` can make the wrong profile permanent.** Stage and boot 2, erase b, and stage
   and boot other settings, which are 2 again. A `confirm 2` that was meant for the first confirms
   the second.
5. **A trial that never ran can be confirmed.** Fail the last sync of its first boot. That boot
   warns and prints generation 1, and `confirm 2` then succeeds. An earlier ticket accepted this.
6. **An oversized damaged slot stops every boot.** After `truncate -s 400M dev/slot-b`, and under
   `ulimit -v 300000`, `boot` runs out of memory, prints no settings and exits with 102. So do
   `status`, `stage` and `erase b`, so no command mends it. The store never writes such a file.
7. **A boot without the lock can miss the confirmed profile.** Between its reads, confirm 2, confirm
   3 and erase b. It starts generation 3, as it should. But with DIR's modification time put back,
   to stand in for a coarse clock, it prints nothing and exits with 2.
8. **A boot can print a password after `erase` has reported.** Stall a trial's boot just before it
   prints, and erase that slot. The boot still hands over the trial.
9. **A failed pipe stages an empty profile.** With 2 confirmed, `dev show 9 | dev stage -` stages no
   bytes and exits with 0. That replaces generation 1, so `rollback 2` is refused, and the next boot
   gets no settings. A profile may be any bytes, but should an empty one be refused?
10. **A slot that's a symbolic link out of DIR is never read.** Move slot a elsewhere and link to
    it. `boot` says "access is denied" and finds nothing to start. `erase` of such a slot exits with
    1, as for any that can't be read, though NOTES.md calls erasing a link a file error, which is 2.
