# Notes

## Open questions
SPEC.md is a brief, so these were decided here. Where there was a choice, the safer one was taken.
- **May a sample use an analyzer's last kit?** No, since no control could confirm it. So an analyzer can stop with one kit unused.
- **Who gets the last kits, a silo with milk or a load?** The silo, or it would lose its test by waiting (rule 9). A load may have them if another analyzer could still test the silo afterward.
- **May a screening have the kit that an earlier batch needs for its control?** No, even if that batch could share the control after a silo's test, since its loads would then pass too late to unload there. The screening gets what is left once the silo is sealed.
- **Are kits saved for work that hasn't come up yet?** No: not for a silo that is still empty, a later tanker, or a positive screen to come. So a queue of loads can use every kit and unload into a silo that is then held, and tracing and early controls use kits as they always did.
- **Is a farm only needed for tracing if it's also in a waiting load that can pass without it?** No, since the owner said that any farm in a load in the yard is tested as before. So a failed silo's farm goes ahead of the loads if it's in one of them.
- **May milk move on a result that a control could still void?** No. A result counts only once the same analyzer has passed its next control. That costs a tanker a few minutes, and no milk ever has to be recalled.
- **Is a load a tanker or a compartment?** A compartment. A clean one unloads even if the next one on its tanker is waiting or rejected.
- **Is a load rejected if one farm is over the limit, but the mixture isn't?** Yes. Dilution doesn't make milk acceptable.
- **When is milk "released"?** When its silo is. Milk that has unloaded into a silo that hasn't passed is still held.

## Rules that must always hold
1. No milk unloads until its own sample has passed and every farm in it is cleared, and none is released until its silo has passed too.
2. A clean mixed sample clears a farm only when that farm's share is large enough for the test to detect a problem.
3. A failed control voids that analyzer's results since its last good control, and no milk moves on a result that is void or could become so.
4. Nobody's milk is rejected without a conclusive result over the limit, for that milk or for a farm in it.
5. When a mixture fails, every farm that went into it is checked, as far as time and kits allow.
6. Released, rejected and held liters equal the liters collected.
7. Given a conclusive analyzer with enough time and kits, no milk is left held, unless it missed its silo's `seal_by` or there was no room for it.
8. No accepted morning has two spellings of one name.
9. Unless a control fails, a silo never loses its own test by waiting for more milk.
10. Sealing a silo sooner never moves any milk on less evidence.
11. No silo ever holds more than its capacity.
12. Milk is released, rejected, held in doubt and traced with the silo that it really went into.
13. A load that has passed is never left on its tanker while a silo that it may use is unsealed and has room for it.
14. No analyzer starts more samples and controls than it has kits.
15. The report's count for an analyzer is exactly the samples and controls that it started.
16. No analyzer starts a farm that's only needed for tracing while it owes a control that clean milk is waiting for.
17. A trace never blames a compartment that added nothing.

## Other rules
- Milk that is exactly at the limit passes.
- A farm has one sample for the morning, however many loads its milk is in, and its result counts for all of them. A clean mixture clears a farm for that load only.
- A farm's own positive screen outranks a clean mixture. From the control that confirms it until a conclusive test settles it, it holds that farm's waiting loads, and any unreleased silo that has its milk.
- A positive screen holds nothing until its control confirms it, so a load whose mixture has cleared that farm can still move in those minutes.
- Within the time that isn't kept for silos, sealed silos are tested first, then loads in order of arrival, and then farms that are only needed for tracing. A farm that holds up a silo or a load is tested with it, and so is every farm of a waiting load that has failed. A sample goes to the analyzer that would answer first, counting the controls that are due on the way, and on a tie to the more sensitive one.
- Further tests are started on an unconfirmed result, though no milk moves on it.
- A waiting load or a sealed silo needs a clean reading of its own sample, of a farm in it that has screened positive, and of one that is too small a share for a mixture that has read clean or is being read. It needs none while it, or a farm in it, has a reading over the limit, even an unconfirmed one.
- An analyzer runs its control early only when it has nothing else to read, or has such a reading and only tracing to do. It starts no sample that a control couldn't confirm by closing time. If an early control would take a silo's time, the batch waits for the control after that silo's test.
- A tanker's wait for a control has no limit.
- A silo's last minute is the last in which it could be read, and that reading confirmed, by closing time. That counts the runs in progress, the controls that are due and the other silos that need a test, and supposes that the controls to come are good and the silo reads clean. No other sample may take that time, nor may a silo that got its first milk later.
- When several silos are waiting, the one that got its milk first may wait longest, if it has a load that needs the time. A later silo gets the latest turn that is left, and doesn't wait for a load that would miss it. If two got milk in the same minute, the first is the one whose first tanker came first, whatever the list's order. A spare's first tanker is the one that brought that milk, and if that load was also the first bound for the other silo, the other silo goes first.
- No time is kept for a silo's second test, after a positive screen. It goes ahead of the loads, but can't take the time of another silo's first test.
- A silo doesn't wait for a load that no longer fits in it, one with a farm that is known to be over the limit, one that needs a test which no analyzer could confirm by `seal_by`, or one that couldn't pass by the silo's last minute. Each test is judged alone, as if there were no queue.
- A sample or a control uses one of its analyzer's kits as it starts, whatever comes of it, so a run that Ctrl-C cuts short is counted. Kits are never shared or topped up. Running out voids nothing, and a repair goes ahead even with none left.
- Kits are kept for the first test of each silo with milk, and for the controls that those tests need. If there are too few, the silos that got milk first have them. Any other sample may have them if every open silo could still be tested, on some analyzer, with a kit set aside for its control and for each batch in progress. That can bring a silo's last minute forward, if a slower analyzer has to take it on. As a last resort, a conclusive test that milk is waiting for may have them if those batches could share the controls after the silos' tests. An early control that would cost a silo its test waits for that test.
- A silo doesn't wait for a load that there are no kits to pass, or whose test or control would leave too few for that silo and the ones waiting ahead of it.
- A silo that no analyzer has the time and the kits to test anyway takes loads until `seal_by` or closing time, so that tankers can empty.
- A spare is a listed silo that no compartment names. One with milk waits for any load that could still pass and would fit, wherever that load is bound. `seal_by` doesn't apply to it, and the rules about closing time do.
- When a load goes into a spare, each earlier spare in the list that has milk is sealed in that minute, once that minute's loads have unloaded, even if it's too late to test it, or its first milk came in that same minute. One that is empty stays open.
- A load that passes in the minute of `seal_by`, or in its silo's last minute, still unloads. A silo that is empty at `seal_by` is sealed as soon as it has milk.
- In the minute that a load passes, it unloads into its own silo if that's unsealed and it fits, and otherwise into the first spare in the list that's unsealed and where it fits. With nowhere to go, it's held on its tanker. Unloading takes no time, a load is never split, and a silo is never filled twice.
- Loads that pass in the same minute choose in order of arrival, and then in the file's order. A load is tested whether or not there's room for it, and no room is kept for one that hasn't passed.
- Without a list of silos, there's no spare, and a silo has no capacity limit.
- A tanker that comes before opening is let in at opening. One that hasn't arrived counts as collected and held.
- After Ctrl-C, the report is of the last minute whose work was finished.
- A simulated fault lasts until it's repaired, so the next control always catches it.
- A simulated mixture's residue is rounded up to 0.01 µg/kg, once.
- A file is refused if it has an unknown field, a name with a space of any kind at either end, a name in `simulation` that isn't in the morning, an empty tanker or compartment, two tankers or analyzers with one name, or an analyzer that can't detect residue at the limit.
- A file is refused if its list has a silo twice or lacks one that a compartment names, or if a compartment has no `silo` and there's no spare.
- A file is also refused if two farms, two silos, two tankers or two analyzers have names that differ only in case, in how an accent is encoded, in the kind or number of spaces between words, or in which of ' ‘ ’ they use, and the message gives both spellings. "Sean" and "Seán" are two names, a farm may share its name with a tanker or a silo, and names print as they were written.
- The message for a name with an invisible character gives the code of the first one, and does so for a name in `simulation` too. Joiners and variation selectors count, so a name that needs one, as some emoji and Persian words do, is refused.
- Case follows Unicode's default rules. So "Weiß" and "Weiss" are refused together, since both are "WEISS", while the Turkish "İpek" and "ipek" are two names.
