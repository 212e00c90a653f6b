# Notes

## Rules that must always hold
1. No milk unloads until its own sample has passed and every farm in it is cleared, and none is released until its silo has passed too, however soon that silo was sealed.
2. A clean mixed sample clears a farm only when that farm's share is large enough for the test to detect a problem.
3. A failed control voids that analyzer's results since its last good control, and no milk moves on a result that is void or could become so.
4. Nobody's milk is rejected without a conclusive result over the limit, for that milk or for a farm in it.
5. When a mixture fails, every farm that went into it is checked, as far as time and kits allow.
6. Released, rejected and held liters equal the liters collected.
7. Given a conclusive analyzer with enough time and kits, no milk is left held, unless it missed its silo's `seal_by` or there was no room for it.
8. No accepted morning has two spellings of one name.
9. Unless a control fails, a silo never loses its own test by waiting for more milk.
10. No silo ever holds more than its capacity.
11. Milk is released, rejected, held in doubt and traced with the silo that it really went into.
12. A load that has passed is never left on its tanker while a silo that it may use is unsealed and has room for it.
13. No analyzer starts more samples and controls than it has kits, and the report counts exactly those that it started.
14. No analyzer starts a farm that's only needed for tracing while it owes a control that clean milk is waiting for.
15. A trace never blames a compartment that added nothing.

## Other rules

### Results
- Milk that is exactly at the limit passes.
- A farm has one sample for the morning, and its result counts for every load that its milk is in. A clean mixture clears a farm for that load only.
- A farm's own positive screen outranks a clean mixture. From the control that confirms it until a conclusive test settles it, it holds that farm's waiting loads, and any unreleased silo that has its milk. Before that control it holds nothing.
- A tank is blamed alone when every farm in it is within the limit. A compartment is blamed beside its farms when the load measured over the limit and above their average. That's the average by liters of their own confirmed results, with each "at most" taken in full, rounded up to 0.01, and it takes such a level for every farm.

### The queue
- Within the time that isn't kept for silos, sealed silos are tested first, then loads in order of arrival, and then farms that are only needed for tracing. A farm that holds up a silo or a load is tested with it, and so is every farm of a waiting load that has failed.
- A farm in a waiting load never counts as only needed for tracing, even if that load could pass without it. So a failed silo's farm goes ahead of the loads if it's in one of them. In a load that is decided or in an open silo, it doesn't overtake an earlier farm that is only needed for tracing.
- A sample goes to the analyzer that would answer first, counting the controls that are due on the way, and on a tie to the more sensitive one. None is started that a control couldn't confirm by closing time. Further tests are started on an unconfirmed result.
- An analyzer runs its control early only when it has nothing else to read, or has only tracing to do and a clean reading that milk is waiting for. If that would take a silo's time or kits, the batch waits for the control after that silo's test.
- A waiting load or a sealed silo waits for a clean reading of its own sample, of a farm in it that has screened positive, and of one that is too small a share for a mixture that has read clean or is being read. It waits for none while it, or a farm in it, has a reading over the limit, even an unconfirmed one.

### Unloading and sealing
- A load unloads in the minute that it passes, even if that's the minute of `seal_by` or its silo's last minute. Unloading takes no time, and a silo is never filled twice. Loads that pass in the same minute choose their silos in order of arrival, and then in the file's order. When a spare takes the place of a load's own silo, the log and the report add `, instead of North`.
- A silo's last minute is the last in which it could be read, and that reading confirmed, by closing time. That counts the runs in progress, the controls that are due and the other silos that need a test, and supposes that the controls to come are good and the silo reads clean. No other sample may take that time, nor may a silo that got its first milk later. No time is kept for a silo's second test, after a positive screen, though that goes ahead of the loads.
- A silo with milk is sealed at `seal_by`, or once it has no load to wait for. So one that is empty at `seal_by` is sealed as soon as it has milk. Judging each test alone, as if there were no queue, it doesn't wait for a load that:
  - no longer fits in it, or has a farm that is known to be over the limit;
  - needs a test that no analyzer could confirm by `seal_by`, or couldn't pass by the silo's last minute;
  - has no kits to pass, or would leave too few for that silo and the ones waiting ahead of it.
- When several silos are waiting, the one that got its milk first may wait longest, if it has a load that needs the time, and a later one gets the latest turn that is left. If two got milk in the same minute, the first is the one whose first tanker came first, whatever the list's order. A spare's first tanker is the one that brought that milk, and if that load was also the first bound for the other silo, the other silo goes first.
- A silo that no analyzer has the time and the kits to test anyway takes loads until `seal_by` or closing time, so that tankers can empty.
- A spare with milk waits as any silo does, but for loads that are bound anywhere, and with no `seal_by`. It's also sealed when a load goes into a later spare in the list, once that minute's loads have unloaded, even if it's too late to test it, or its first milk came in that same minute. An empty spare stays open.

### Kits
- A sample or a control uses one of its analyzer's kits as it starts, whatever comes of it, so a run that Ctrl-C cuts short is counted. A repair uses none, and goes ahead with none left. Kits are never shared or topped up. Running out voids nothing, and the other analyzers take on what they can.
- Kits are kept for the first test of each silo with milk, and for the controls that those tests need. If there are too few, the silos that got milk first have them.
- Any other sample may have those kits if every open silo could still be tested, on some analyzer, with a kit set aside for that sample's control and for each batch in progress. That can bring a silo's last minute forward, if a slower analyzer has to take it on. As a last resort, a conclusive test that milk is waiting for may have them if those batches could share the controls after the silos' tests. A screening or a tracing run may not, and gets what is left once the silos are sealed.

### The clock and the simulation
- A tanker that comes before opening is let in at opening. One that hasn't arrived counts as collected and held.
- After Ctrl-C, the report is of the last minute whose work was finished.
- A simulated fault lasts until it's repaired, so the next control always catches it.
- A simulated mixture's residue is rounded up to 0.01 µg/kg, once.

### Refused files
- Besides a file that doesn't fit README.md's table, one is refused if it has an unknown field, a lab that doesn't close after it opens, an empty tanker or compartment, an analyzer that can't detect residue at the limit, or a name in `simulation` that isn't in the morning.
- A name is refused if it's empty, has a control character, or has a space of any kind at either end. So is one with an invisible character (one of Unicode's default ignorable ones), even in `simulation`, and the message gives the code of the first, such as `U+200B`.
- Two farms, silos, tankers or analyzers are refused if their names differ only in case, in how an accent is encoded, in the kind or number of spaces between words, or in which of ' ‘ ’ they use, and the message gives both spellings. So are two tankers, analyzers or listed silos with the very same name. Case follows Unicode's default rules, so "Weiß" and "Weiss" are refused together, while the Turkish "İpek" and "ipek" are two names, as are "Sean" and "Seán". A farm may share its name with a tanker, a silo or an analyzer, and names print as they were written.
