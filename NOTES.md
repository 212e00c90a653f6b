# Notes

## Open questions
SPEC.md is a brief, so these were decided here. Where there was a choice, the safer one was taken.
- **May milk move on a result that a control could still void?** No. A result counts only once the same analyzer has passed its next control. That costs a tanker a few minutes, and no milk ever has to be recalled.
- **Is a load a tanker or a compartment?** A compartment. A clean one unloads even if the next one on its tanker is waiting or rejected.
- **Is a load rejected if one farm is over the limit, but the mixture isn't?** Yes. Dilution doesn't make milk acceptable.
- **How long does a silo wait for its loads?** For as long as one of them could still unload, up to `seal_by` if the file gives it. So without it, a tanker that unloads just before closing time can leave a silo of clean milk held. The alternative is to seal each silo while there's still time to test it, and leave that tanker full.
- **Whose rules say that two names differ only in case?** Unicode's default ones. So "Weiß" and "Weiss" are refused together, since both are "WEISS", while the Turkish "İpek" and "ipek" are two names.
- **When is milk "released"?** When its silo is. Milk that has unloaded into a silo that hasn't passed is still held.

## Rules that must always hold
1. No milk unloads until its own sample has passed and every farm in it is cleared, and none is released until its silo has passed too.
2. A clean mixed sample clears a farm only when that farm's share is large enough for the test to detect a problem.
3. A failed control voids that analyzer's results since its last good control, and no milk moves on a result that is void or could become so.
4. Nobody's milk is rejected without a conclusive result over the limit, for that milk or for a farm in it.
5. When a mixture fails, every farm that went into it is checked.
6. Released, rejected and held liters equal the liters collected.
7. Given a conclusive analyzer and enough time, no milk is left held, unless it missed its silo's `seal_by`.
8. No accepted morning has two spellings of one name.

## Other rules
- Milk that is exactly at the limit passes.
- A farm has one sample for the morning, however many loads its milk is in, and its result counts for all of them. A clean mixture clears a farm for that load only.
- A farm's own positive screen outranks a clean mixture. From the control that confirms it until a conclusive test settles it, it holds that farm's waiting loads, and any unreleased silo that has its milk.
- A positive screen holds nothing until its control confirms it, so a load whose mixture has cleared that farm can still move in those minutes.
- Sealed silos are tested first, then loads in order of arrival, and then farms that are only needed for tracing. A farm that holds up a silo or a load is tested with it. A sample goes to the analyzer that would answer first, counting the controls that it has to run on the way, and on a tie to the more sensitive one.
- Further tests are started on an unconfirmed result, though no milk moves on it.
- An analyzer runs its control early only when it has nothing else to read, and starts no sample that a control couldn't confirm by closing time.
- A tanker's wait for a control has no limit.
- A silo doesn't wait for a load with a farm that is known to be over the limit, or one that needs a test which no analyzer could confirm by `seal_by` or closing time. Each test is judged alone, as if there were no queue.
- A load that passes in the minute of `seal_by` still unloads. A silo that is empty then is sealed as soon as it has milk.
- A load that passes after its silo was sealed stays on its tanker, and is held. Unloading takes no time, and a silo has no capacity limit.
- A tanker that comes before opening is let in at opening. One that hasn't arrived counts as collected and held.
- After Ctrl-C, the report is of the last minute whose work was finished.
- A simulated fault lasts until it's repaired, so the next control always catches it.
- A simulated mixture's residue is rounded up to 0.01 µg/kg, once.
- A file is refused if it has an unknown field, a name with a space of any kind at either end, a name in `simulation` that isn't in the morning, an empty tanker or compartment, two tankers or analyzers with one name, or an analyzer that can't detect residue at the limit.
- A file is also refused if two farms, two silos, two tankers or two analyzers have names that differ only in case or in how an accent is encoded, and the message gives both spellings. "Sean" and "Seán" are two names, a farm may share its name with a tanker or a silo, and names print as they were written.
