# Notes

## Open questions
SPEC.md is a brief, so these were decided here. Where there was a choice, the safer one was taken.
- **May milk move on a result that a control could still void?** No. A result counts only once the same analyzer has passed its next control. That costs a tanker a few minutes, and no milk ever has to be recalled.
- **Is a load a tanker or a compartment?** A compartment. A clean one unloads even if the next one on its tanker is waiting or rejected.
- **Is a load rejected if one farm is over the limit, but the mixture isn't?** Yes. Dilution doesn't make milk acceptable.
- **When is milk "released"?** When its silo is. Milk that has unloaded into a silo that hasn't passed is still held.

## Rules that must always hold
1. No milk unloads until its own sample has passed and every farm in it is cleared, and none is released until its silo has passed too.
2. A clean mixed sample clears a farm only when that farm's share is large enough for the test to detect a problem.
3. A failed control voids that analyzer's results since its last good control, and no milk moves on a result that is void or could become so.
4. Nobody's milk is rejected without a conclusive result over the limit, for that milk or for a farm in it.
5. When a mixture fails, every farm that went into it is checked.
6. Released, rejected and held liters equal the liters collected.
7. Milk isn't left waiting while there is an analyzer, and time, to decide it.
