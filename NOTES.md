# Notes

## Open questions
- **When are two rows the same reading?** A load profile has no row numbers, and after a clock is set back, two real readings can have the same time and even the same energy. We go by the order of the meter's table. Where that can't settle it, a row with the time and energy of a stored reading is taken as that reading, since billing twice is the worse harm.
- **Is overlapping energy billed?** Both readings of a repeated interval are energy that was used, so totals count both, and the overlap is flagged for staff to judge.

## Rules that must always hold
1. A transfer with a missing block is never stored as complete.
2. Nobody is billed twice for a reading that was fetched twice.
3. Every reading of a complete transfer is kept, even if the clock gave it the time of another.
4. No reading is invented, and a stored one is never changed or removed.
5. Every gap and every overlap in a meter's timestamps is flagged for billing staff.
6. Only billing staff can see readings.
