# Notes

## Open questions about the spec
- **May a profile that has never booted be confirmed?** No, since a trial is there to show that the
  device starts.
- **May a trial be confirmed once its boots are used up?** Yes while its last boot is still the one
  that's running, and no once a boot has fallen back.
- **What does a new device fall back to?** Nothing. Its first profile is on trial like any other,
  and if that isn't confirmed in time, a boot fails until another is staged.
- **What counts as a save?** Staging does. Counting a boot and confirming keep the profile's
  generation, so that one number names it from the first boot to the confirmation.

## Rules that must always hold
1. If the newer slot is half written or has used up its trial boots, the device starts with the
   last confirmed profile.
2. Nothing overwrites the last confirmed profile, even when one trial follows another.
3. The newer profile is told from the older one, even across the counter's wrap.
4. A trial's settings are handed over only after that boot is counted on disk, and never more often
   than the trial allows, wherever the process is killed.
5. A profile becomes permanent only when it's confirmed, and once I'm told so, it stays permanent
   until I confirm another.
