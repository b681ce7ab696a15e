# profiles

A two-slot settings store for tablets. A new profile is on trial for a few boots, and becomes
permanent only if you confirm it. If it runs out of boots or its slot is half written, the device
starts with the last confirmed profile.

## Using it
`stet build` writes the program to tmp/main. With that on your PATH as `profiles`:

    echo brightness=60 > good.conf
    profiles tablet stage good.conf             # makes the folder tablet/, and stages generation 1
    profiles tablet boot                        # prints brightness=60
    profiles tablet confirm 1

    echo brightness=0 > risky.conf
    profiles tablet stage risky.conf --boots 1  # generation 2
    profiles tablet boot                        # prints brightness=0
    profiles tablet boot                        # not confirmed, so it prints brightness=60
    profiles tablet status

| Command | What it does |
|-|-|
| `DIR stage FILE [--boots N]` | Puts FILE, or standard input for `-`, on trial for N boots (3 by default). It replaces any earlier trial. |
| `DIR boot` | Prints the settings to use, byte for byte. Standard error says which generation that is, and what went wrong, if anything. |
| `DIR confirm GENERATION` | Makes that trial permanent. Give it the generation that `boot` reported. It's safe to repeat. |
| `DIR status` | Shows what each slot holds, and changes nothing. |

The exit code is 1 for a refusal, such as having nothing to boot, 2 for a wrong command line or a
file error, and 3 if the work was done but its output was lost.

A profile can be any bytes. It has no size limit, but a boot needs about six times its size in
memory. The slots are the files DIR/slot-a and DIR/slot-b. Each has a 32-bit generation, a state and
the settings, all under one CRC-32C, which detects accidents but not tampering. src/slot.stet has
the layout, src/slots.stet the rules, and src/store.stet the file operations.

## What's proved
These hold for whatever a command finds when it reads the two slots.
- No command writes to the slot of the last confirmed profile. If a write leaves the other slot
  damaged, that profile is still the last confirmed one. Only a confirmation puts another in its
  place.
- A boot chooses the last confirmed profile, unless the newest one is a trial with a boot left. It
  chooses that trial only once a durable save of its count, raised by one, has succeeded. It prints
  no settings but those that it chose.
- A later generation is newer than one up to 2,147,483,647 saves before it, across the wrap too. A
  staged profile is always the newest, however many trials came before it.
- Only the newest profile can become confirmed, and only if it has been booted and hasn't expired.
- A slot that was written whole decodes to the same profile.

## What's only tested
- That the checksum notices damage: every truncation, flipped bit and tear of sample slots.
- That what's saved is what the next run reads, so that a trial never gets too many boots and a
  confirmation lasts. This is tried under simulated kills, power cuts and disk failures, and with
  real kills.
- That commands which run at the same time take turns.
- Whole sequences of commands across the wrap, against a plain model.
- That the chosen settings do get printed, and the command line, messages and exit codes.
