# Release the Morning's Milk

This command runs one morning in a dairy's residue lab. Tankers arrive with milk from several farms in each compartment, and none may unload until it has passed a check. The command schedules those checks on simulated analyzers, releases the clean milk, and traces a failed mixture back to its source. It then reports what was released, rejected or held, whose milk it was, and why.

## Run a morning
In [examples/monday.json](examples/monday.json), one tanker comes, and Walsh's milk is over the limit.

```json
{
  "opens": "06:00", "closes": "09:00", "limit": 4,
  "analyzers": [
    {"name": "Strip", "kind": "quick", "detects": 1, "minutes": 5},
    {"name": "LC-MS", "kind": "conclusive", "detects": 0.1, "minutes": 20}
  ],
  "tankers": [
    {"name": "Mallow", "arrives": "06:00", "compartments": [
      {"silo": "North", "farms": {"Byrne": 5000}},
      {"silo": "North", "farms": {"Kelly": 3000, "Walsh": 1000}}
    ]}
  ],
  "simulation": {"farms": {"Walsh": 30}}
}
```

Build the command, and give it that file.

```sh
stet build
tmp/main examples/monday.json
```

It prints a log and then the report.

```
06:00  Load Mallow/1 is in the yard with 5,000 L
06:00  Load Mallow/2 is in the yard with 4,000 L
06:05    Strip reads load Mallow/1: below 1 µg/kg
06:10    Strip reads load Mallow/2: positive
06:15    Strip reads farm Kelly: below 1 µg/kg
06:20    Strip reads farm Walsh: positive
06:25    Strip passes its control, confirming load Mallow/1, load Mallow/2, farm Kelly, farm Walsh
06:25  Load Mallow/1 unloads into silo North
06:30    LC-MS reads load Mallow/2: 7.5 µg/kg
06:50    LC-MS reads farm Walsh: 30 µg/kg
07:10    LC-MS passes its control, confirming load Mallow/2, farm Walsh
07:10  Load Mallow/2 is REJECTED
07:10  Silo North is sealed and sampled
07:15    Strip reads silo North: below 1 µg/kg
07:20    Strip passes its control, confirming silo North
07:20  Silo North is RELEASED

The morning's milk at 07:20, against a limit of 4 µg/kg

Released loads
  Mallow/1: unloaded into silo North at 06:25
    (mixture)  5,000 L  has at most 1 µg/kg
    Byrne      5,000 L  cleared by the mixture

Rejected loads
  Mallow/2: rejected at 07:10, traced to Walsh
    (mixture)  4,000 L  is OVER THE LIMIT at 7.5 µg/kg
    Kelly      3,000 L  cleared: its own sample has at most 1 µg/kg
    Walsh      1,000 L  is OVER THE LIMIT at 30 µg/kg

Silos
  North: released at 07:20
    5,000 L from Mallow/1
    Its sample has at most 1 µg/kg

Totals
  Released   5,000 L
  Rejected   4,000 L
  Held           0 L
  Collected  9,000 L
```

With no file, it reads standard input. `--quiet` prints only the report. `--pace 100ms` lets you watch, by making each lab minute take 100 ms, and never changes the outcome. Ctrl-C stops the morning and prints the report as it stands. For a busier morning, try [examples/tuesday.json](examples/tuesday.json).

The command exits with 0 if all the milk was released, 1 if any was rejected or is held, 2 for bad input, and 3 if the output couldn't be written.

## What goes in the file
Times are `HH:MM` on one day, volumes are whole liters, and levels are µg/kg with up to two decimal places.

| Field | What it holds |
|-|-|
| `opens`, `closes` | These are the lab's hours. Milk that isn't decided by closing time is held. |
| `limit` | This is the most residue that milk may have. |
| `analyzers` | Each has a `name`, a `kind` (`quick` or `conclusive`), the level that it `detects`, and the `minutes` that a sample or a control takes. It may also have `control_every`, the most samples between controls (4 by default), `repair_minutes` after a failed control (by default it's never repaired), and a whole number of `kits`, 0 or more (no limit by default). Each sample and control uses a kit, and the report counts them. |
| `tankers` | Each has a `name`, the time that it `arrives`, and `compartments`. A compartment has the `silo` that it's bound for, and the liters from each of its `farms`. If there's a spare, it may leave out `silo` to take whichever spare has room. |
| `silos` (optional) | Each has a `name` and a `capacity` of at least 1 L, and the report follows their order. The list must have every silo that a compartment names, and any other in it is a **spare**. Without a list, silos have no limit. |
| `seal_by` (optional) | A silo with milk waits no later than this for more, unless it's a spare. |
| `simulation` (optional) | This is what the lab has to find out. `farms` gives the residue in a farm's milk, by name. `loads` and `silos` give what a dirty tank adds. Each of the `faults` names an `analyzer` that `reads` `low` or `high`, `from` a time until it's repaired. |

## How milk is decided
- A **quick** analyzer says only whether it detects residue, and a **conclusive** one measures it. A positive screen holds milk, and only a measurement over the limit rejects it.
- A result counts once its analyzer has passed its next **control**. A failed control voids the results since the last good one, and those samples are run again.
- A **load** is one compartment, such as `Mallow/2`, and doesn't wait for the rest of its tanker. It passes when its own sample is clean and every farm in it is cleared. It's rejected if it, or any farm in it, is over the limit.
- A clean mixture **clears a farm** only if the farm's share is large enough. With a limit of 4 and a test that detects 1, that takes a quarter of the load. A smaller farm has its own sample tested.
- A load that passes unloads into its own silo, if that's unsealed and has room for all of it. Otherwise it goes to the first spare in the list that can take it, or is held on its tanker.
- A **silo** is sealed and sampled once no more loads can unload in time for its test. Its milk is held until that sample passes, and is then **released**.
- When a load or a silo fails, each of its farms is tested. The report blames the farms that are over the limit, and the tank itself if the farms can't explain the residue.

[NOTES.md](NOTES.md) has the finer rules.

## Limits
- The schedule is a rule of thumb, and may not be the fastest. A tanker can wait for its analyzer's whole batch, however long that is. A lower `control_every` shortens the wait.
- Near closing time, a failed control, a positive screen or late first milk can leave a silo held. Setting `seal_by` makes silos stop waiting sooner.
- A sample that waits for a quicker analyzer can lose its turn near closing time.
- Silos are filled first come, first served. No load is split and no room is kept, so a load can be held although another packing had room for it.
- A load with nowhere to go is still tested, which uses time and kits.
- No kits are saved for an empty silo, a later tanker or a positive screen to come. So routine screens may use a conclusive analyzer's last kits, and loads may use every kit and unload into a silo that is then held.
- No sample takes an analyzer's last kit, since no control could confirm it. So one kit can go unused.
- If time or kits run out, a trace can name one farm and miss another.
- Two spellings of one name are refused, but other lookalikes count as two names, such as Mc Grath and McGrath, or a Latin O and a Cyrillic О. Invisible characters are refused, even the joiners and variation selectors that some emoji and Persian names need.
- A day with 90,000 farms and 250 analyzers takes a few seconds. It can take a minute or more if most of the milk screens positive, or if thousands of loads fit none of thousands of spares.

## What is proved
`stet prove` shows that these hold of the lab's records and decisions, on every morning.
- No load unloads without confirmed results that clear it and each of its farms. If those results are true, it has no milk from a farm that is over the limit.
- No milk is released until its silo has a confirmed clean result too. No milk unloads or is released while one of its farms has a confirmed positive screen that is unsettled.
- No milk is rejected without a confirmed measurement over the limit, of it or of a load or a farm in it.
- Whenever the lab acts, it lets in every tanker that has come, rejects every waiting load that the results condemn, unloads every cleared load that has a silo to go to, and releases every sealed silo that is cleared. No decision is taken back.
- A load goes into its own silo or else the first spare that can take it, and shares that silo's fate. No silo is overfilled, added to after sealing, or opened again.
- Each reading is entered once, unconfirmed, for its own sample. Only its analyzer's next control confirms or voids it.
- Released, rejected and held liters add up to the liters collected.
- A trace blames exactly the farms in that milk whose own samples have a confirmed measurement over the limit, and blames the tank alone exactly when every farm's own sample is clean. It blames a compartment beside its farms exactly when their results can't explain the mixture. If the confirmed results are true, that never happens to a clean compartment.
- No analyzer starts more samples and controls than it has kits, and it keeps one for any control that it owes. The lab counts them exactly, and its formula for how many more samples fit in the time or the kits is exact.
- No two farms, silos, tankers or analyzers in an accepted file have matching names, and none of their names has an invisible character. Names are refused as matching only if they do match.

## What is only tested
`stet test --scripts` tries these on examples, and on generated mornings that it compares with their true residues and their logs.
- The file is read correctly, and names match in just the ways that NOTES.md lists.
- The simulated milk and analyzers give true results until a fault begins.
- Samples are run in the right order, controls come as often as `control_every` says, and a failed analyzer reads nothing until it's repaired.
- Given a conclusive analyzer with enough time and kits, every failure is traced, and only milk that missed `seal_by` or found no room is held.
- The lab acts in the right minutes, and loads that pass together choose their silos in order.
- Silos are sealed at the right time, and none loses its test by waiting unless a control fails.
- Kits get used unless a silo needs them, and tracing gives way to waiting loads and to the controls that clean milk needs.
- The log, the report and the exit code say what the lab decided, and the report traces the right milk.
- The timing of the analyzers' tasks doesn't change the outcome, and Ctrl-C never leaves a minute half done.

A few rules are checked as the program runs, so a slip would stop it. Only a conclusive analyzer measures or settles a positive screen, and none reads below the level that it detects. Only an idle analyzer is given a job, each answer fits its job and comes when it's due, and a silo is read only after it's sealed.
