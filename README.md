# Release the Morning's Milk

Runs one morning in a dairy's residue lab. Tankers arrive with milk from several farms in each compartment. Simulated analyzers, all working at once, test samples from compartments, farms and silos. Clean milk unloads and is released, and a failed mixture is traced back to its source. The command prints a running log, and then a report of what was released, rejected or held, whose milk it was, and why.

    stet build
    tmp/main examples/tuesday.json               # the log and the report, at once
    tmp/main examples/tuesday.json --pace 100ms  # watch it: a lab minute takes 100 ms
    tmp/main --quiet < examples/tuesday.json     # only the report

That report is in [examples/tuesday.report](examples/tuesday.report). The pace never changes the outcome. Ctrl-C stops the morning and prints the report as it stands.

It exits with 0 if all the milk was released, 1 if any was rejected or is held, 2 for bad input, and 3 if the output couldn't be written.

## How milk is decided
- A **quick** analyzer says only whether it detects residue. A **conclusive** one measures it. A positive screen holds milk, and only a measurement over the limit rejects it.
- A result counts once its analyzer has passed the next **control**. A failed control voids the results since the last good one, and those samples are run again. With a steady queue, a tanker waits for its analyzer's whole batch, and a lower `control_every` shortens that wait.
- A **load** is one compartment. It unloads when its own sample has passed and every farm in it is cleared. It's rejected if it, or any farm in it, is over the limit.
- A clean mixture **clears a farm** only if that farm would be within the limit even if all the residue that the test could have missed were its own. With a limit of 4 and a test that detects 1, that takes a quarter of the load. A smaller farm has its own sample tested.
- A **silo** is sealed and sampled once no more of the loads bound for it can unload in time. Its milk is released when that sample passes.
- A silo with milk waits for more only while it could still be tested by closing time, and no other sample may take that time from it. A load that passes later is held on its tanker, unless a spare can take it. A failed control or a positive screen near closing time can still leave a silo held, and so can first milk that comes too late for a test.
- When a load or a silo fails, each of its farms is tested. If they're all within the limit, the tank itself is the source.
- A farm that's only needed for such **tracing** comes after every waiting load. An analyzer with a clean reading that a waiting load or a sealed silo still needs runs its control before it starts one.
- A trace that blames farms also blames the compartment, if the load measured over the limit and above what its farms could give. That's the average of their own confirmed results by liters, with each "at most" taken in full, rounded up to 0.01. It takes such a level for every farm.

## Capacities and spares
The file may list the dairy's silos. A listed silo that no compartment names is a **spare**.

    "silos": [{"name": "North", "capacity": 20000}, {"name": "Spare", "capacity": 30000}]

- In the minute that a load passes, it unloads into its own silo, if that's unsealed and the whole load fits. Otherwise it goes to the first spare in the list that's unsealed and where it fits, and the log and the report add `, instead of North`. With nowhere to go, it's held on its tanker.
- Loads that pass in the same minute choose in order of arrival, and then in the file's order. No room is kept for a load that hasn't passed, and no load is split. **This is first come, first served, so a load can be held although another packing had room for it.**
- No silo waits for a load that no longer fits in it. A spare with milk waits for any load that could still pass and would fit, wherever that load is bound. `seal_by` doesn't apply to spares, but the rules about closing time do.
- When a load goes into a spare, each earlier spare in the list that has milk is sealed, once that minute's loads have unloaded. A silo is never filled twice in a morning.

## Kits
An analyzer may have `kits`, the number that it starts with. Each sample and each control uses one as it starts, and a repair uses none. The report then has a line for it, just before the totals:

    Kits
      Strip: 5 of 1,000 used

- An analyzer starts no sample without a kit for the control that would confirm it, so **it can stop with one kit unused.** The others then take its work as far as they can, and milk that is still undecided is held.
- Kits are held back for a silo with milk only if using them would cost it its test. If a slower analyzer has to take that test on, the silo may be sealed sooner. A screening also leaves a kit for its own control and for each batch in progress. A silo doesn't wait for a load that there are no kits to spare for.
- **No kits are saved for a silo that is still empty, or for a later tanker or positive screen.** So a queue of loads can use them all and unload into a silo that is then held, although another order would have released some milk.

## The morning's file
It's JSON, like [examples/tuesday.json](examples/tuesday.json). Times are `HH:MM` on one day, volumes are whole liters, and levels are µg/kg with up to two decimal places.

A file is refused if the name of a farm, silo, tanker or analyzer has an invisible character (one of Unicode's default ignorable ones), and the message gives its code, such as `U+200B`. It's also refused if two of one kind have names that differ only in case, in how an accent is encoded, in the kind or number of spaces between words, or in which of ' ‘ ’ they use. **Other lookalikes remain two names,** such as a Latin O and a Cyrillic О, an apostrophe and a backtick, or Mc Grath and McGrath.

| Field | What it holds |
|-|-|
| `opens`, `closes` | The lab's hours. Milk that isn't decided by closing time is held. |
| `limit` | The most residue that milk may have. |
| `seal_by` (optional) | A silo with milk in it waits no longer than this for more, unless it's a spare. It can only seal a silo sooner than closing time would. Set it if a late tanker or a long queue shouldn't delay the rest. |
| `analyzers` | Each has a `name`, a `kind` (`quick` or `conclusive`), the level that it `detects`, and the `minutes` that a sample or a control takes. It runs at most `control_every` samples between controls (4 by default). After a failed control it's back in `repair_minutes`, or never if that's left out. Its `kits` are a whole number, 0 or more, with no limit if that's left out or null. |
| `silos` (optional) | Each has a `name`, and a `capacity` of at least 1 L. The list has to have every silo that a compartment names, and none twice. The report follows its order. Without it, silos have no limit. |
| `tankers` | Each has a `name`, the time that it `arrives`, and `compartments`. A compartment has the `silo` that it's bound for, and the liters from each of its `farms`. If there's a spare, it may leave out `silo`, to take whichever spare has room. Mallow's second compartment is the load `Mallow/2`. |
| `simulation` (optional) | What the lab has to find out. `farms` gives the residue in a farm's milk, by name. `loads` and `silos` give what a dirty tank adds, which may be a spare. Each of the `faults` names an `analyzer` that `reads` `low` or `high`, `from` a time until it's repaired. |

## What's proved, and what's tested
These rules are proved for every morning. The proofs cover the lab's own records and decisions. Reading the file (apart from the check on names), passing jobs and answers between the lab and its analyzers, and printing the log and the report are only tested.
- **Unloading and release.** No load unloads without confirmed results that clear its own sample and each of its farms. A mixture's result counts for a farm only if the farm's share is large enough. No milk is released unless the silo that it went into has a confirmed clean result too, and nothing is added to a sealed silo.
- **Capacities and spares.** No silo ever holds more than its capacity. A load goes into its own silo if that's unsealed and has room, or else into the first listed spare that is and has, and never into any other. A silo's contents are exactly the loads that went into it, and they share its fate. The order in which one minute's loads choose is only tested.
- **Dilution.** If the confirmed results are true, no load that unloads has milk from a farm that is over the limit. That they're true is only tested.
- **Positive screens.** While a farm has a confirmed positive screen and no confirmed conclusive result, no load with its milk unloads and no silo with its milk is released, however clean the mixture.
- **Rejection.** No load or silo is rejected without a confirmed measurement over the limit, of it or of a load or a farm in it. That it came from a conclusive analyzer is checked at run time, as below.
- **No needless wait.** Whenever the lab acts, it lets in every tanker that has come, rejects every waiting load that the results condemn, and releases every sealed silo that they clear. It unloads every load that they clear, if a silo that the load may use is unsealed and has room. That the tests get run, that the lab acts in the right minutes, and when it seals a silo are only tested.
- **Controls.** The lab takes in each answer once, as it's given. A reading is entered unconfirmed, for its own sample and no other. A good control confirms that analyzer's unconfirmed results, a failed one voids them, and neither touches any other result. Moving milk and planning tests never change a result. That controls come as often as `control_every` says, and that an analyzer reads nothing between a failed control and its repair, are only tested.
- **Final decisions.** An unloading, a release or a rejection is never taken back, and no silo is opened again.
- **Liters.** Each liter is counted once, under its load's fate, so released, rejected and held liters add up to the liters collected.
- **Blame.** A trace blames exactly the farms in that milk whose own samples have a confirmed measurement over the limit. So if time or kits run out, it can name one farm and miss another that was never measured. It blames the tank alone exactly when every farm is cleared by its own sample. A load counts as unexplained by its farms exactly as described above, and if the confirmed results are true, never when its compartment added nothing. Which loads the report traces, and that it then names the compartment beside the farms, are only tested.
- **Kits.** The lab never starts more samples and controls on an analyzer than it has kits, and always leaves it one for the control of what it has read. The lab's count is exactly the samples and controls that it has started. That the kits get used is only tested.
- **Time and kits left.** The formula for how many more samples an analyzer can read and confirm, in so much time or with so many kits, is exact. That the schedule gives it the right time and kits, and keeps enough of both for the silos, is only tested.
- **Names.** No accepted morning has two farms, two silos or two analyzers whose names match, and no names are refused as matching unless they do. None of those names has an invisible character. That matching ignores just the differences listed above is only tested, and so are the checks on tankers.

Only tested, by examples and on generated mornings that are compared with their true residues. Those have up to six loads and six farms, three different limits, shared tankers, early arrivals, `seal_by`, and lists with spares.
- Reading the file, the simulated milk and faults, the wording and figures of the log and the report, and the exit code.
- That, given a conclusive analyzer with enough time and no limit on its kits, only milk that missed `seal_by` or found no room is held, and every farm in a failed mixture is checked.
- When tankers are let in and silos are sealed: unless a control fails, a silo never loses its test by waiting. It doesn't wait for a late tanker that has no chance, and shuts out no load that passes in time. The first and last of these are also tried on clean mornings with up to 40 tankers and 8 silos.
- With a list, where each load goes and when each silo is sealed, against a replay of the log. That's also tried on clean mornings with up to 24 tankers and 8 silos.
- With few kits, that no silo loses its test by waiting, and that the report's counts match the log. On clean mornings with up to 20 tankers and time to spare, that a load is left untested only when no analyzer has two kits. With one conclusive analyzer and no failed control, that it doesn't stand idle on kits that no silo needs while a positive load or silo waits for it.
- On short mornings with many failures and few kits, that the quickest analyzer starts no farm that's only needed for tracing while a waiting load is untested, and that no analyzer does while it owes a control that clean milk is waiting for.
- The order in which samples are run. A queue of clean loads is read as early as the analyzers allow, but the schedule is a rule of thumb, and may not be the fastest.
- That the order and timing of the analyzers' tasks don't change the outcome, and that Ctrl-C never leaves a minute half done.
- A day with 90,000 farms and 250 analyzers, which takes a few seconds, with or without 300 spares or kits. It can take a minute or more if most of the milk screens positive, or if thousands of loads fit none of thousands of spares.

Checked at run time, so that a slip would stop the program:
- Every reading fits its analyzer: only a conclusive one measures or settles a positive screen, and none reads below the level that it detects. It's proved that no reading gets into the logbook without this check, and that a simulated analyzer's readings fit it.
- An analyzer is given a job only when it's idle.
- A silo's result is recorded only after the silo is sealed.
- The answers at each minute are those that are due, and each fits its job.
