# Reviews

## 2027-01-09, at b00771a
Tried 340,000 random mornings against a separate checker of the log, with few kits, faults, spares, `seal_by` and closing at 23:59. None had a panic, a run after closing time, a reading left unconfirmed, an overspent or miscounted kit, or bad milk unloaded. Also tried odd numbers and names, repeated keys, a file cut short, doubled or reached through a link, piping the program into itself, a full disk, Ctrl-C and `--pace`. About 50 days with 90,000 farms and up to 1,000 silos, most with kits, each took under 8 s.

### Bug 1: near closing time, an analyzer with two or three kits left stands idle while milk is held for it
    {"opens": "06:00", "closes": "09:00", "limit": 4,
     "analyzers": [{"name": "Strip", "kind": "quick", "detects": 1, "minutes": 5},
       {"name": "LC-MS", "kind": "conclusive", "detects": 0.1, "minutes": 20, "kits": 3}],
     "tankers": [
       {"name": "Mallow", "arrives": "06:00", "compartments": [{"silo": "North", "farms": {"Byrne": 5000}}]},
       {"name": "Fermoy", "arrives": "08:00", "compartments": [{"silo": "South", "farms": {"Kelly": 20000}}]},
       {"name": "Kanturk", "arrives": "08:30", "compartments": [{"silo": "North", "farms": {"Ryan": 5000}}]}],
     "simulation": {"silos": {"South": 2}}}

**Right answer:** all 30,000 L are released. South screens positive at 08:15, and LC-MS is idle, so two of its kits would settle that by 08:55. North doesn't need them: Strip has no limit, and tests it from 08:40 to 08:50 either way. NOTES.md's rule 7 says that no milk is held given a conclusive analyzer with enough time and kits. With `"kits": 4`, the program does just this, and reports `LC-MS: 2 of 4 used`.

**What it did:** with 2 or 3 kits, LC-MS never runs. South's 20,000 L are held as "screened positive, and needs a conclusive test", above `LC-MS: 0 of 3 used`.

Bad milk goes unrejected in the same way. Keep those hours and analyzers, with one load for North at 06:00 and another at 08:10 from a farm at 30 µg/kg. The second is held with `0 of 3 used`, while with no limit it's rejected at 08:55 on two runs. Random mornings also left a failed load untraced with the time and kits to trace it, against rule 5.

NOTES.md's line that every open silo must be testable "after it and the batches in progress had their controls" can be read as allowing this. But no silo gains anything here from the kits that were kept.

### Bug 2 (smaller): a zero-width space at the end of a name makes a second farm
In the file above, leave out `kits`, write `"Byrne\u200b"` for `"Kelly"`, and make the simulation `{"farms": {"Byrne": 30}}`. Such a character can come in with a pasted name.

**Right answer:** the file is refused, with exit code 2. NOTES.md refuses "a name with a space of any kind at either end", and rule 8 allows no two spellings of one name.

**What it did:** it took them as two farms that print alike. The report rejects Byrne's 5,000 L as over the limit, and releases 20,000 L from Byrne as "cleared by the mixture". With one spelling, a farm's result counts for all its loads. A leading U+FEFF and a soft hyphen are accepted too, and so is a name that is only U+200B.

### For the owner to decide
These follow the rules as written, but could cost a user. Strip and LC-MS are as above, and the lab closes at 12:00.
- **Should routine screening use the conclusive analyzer's last kits?** Strip has no limit, LC-MS has 3 kits, and ten clean loads come at 06:00. LC-MS spends all three on two of them. A load at 30 µg/kg comes at 08:00, and is held and untraced, although Strip alone had the time for all ten.
- **Should a load with nowhere to go use kits?** Strip is alone with 9 kits, and `seal_by` is 06:30. Loads come for North at 06:00 and 07:00, and 20,000 L for South at 08:00. Two kits go on the second, although North is already released. South then has too few for its test, and its 20,000 L are held.
- **Should kits be saved for an empty silo?** Strip is alone with 4 kits, and two loads of 10,000 L come at opening. Both unload, and all 20,000 L are held. Testing just one would have released it.
- **Are "O'Brien" and "O’Brien" one farm?** Today they're two, with no warning, and with the same harm as in bug 2. So are "Ó Sé" with one space, two spaces or a no-break space.
- **Should a silo wait until its very last minute?** North has 20,000 L from 06:10, and waits for 1,000 L due at 11:40. Strip is alone, and goes blind at 11:55, so all 21,000 L are held. `seal_by` avoids this.
- **Is first come, first served good enough?** North holds 10,000 L and a spare 5,000 L. Loads of 4,000 L and then 10,000 L pass in one minute, and the second is held, although both would have fitted.

The two slow cases that README.md names took 27 s, with all 90,000 farms screening positive, and 10 s, with 8,000 loads that fit none of 3,000 spares.

## 2027-01-09, at 960fecb
This looked where the review above didn't: at the order of the queue, at dirty silos, and at analyzers that stand idle with no limit on kits. The code is the same, so the two bugs above still stand.

Tried 90,000 random mornings, with slow analyzers and many dirty silos. None had a panic, or a silo that lost its first test with time to spare and no failed control. Also tried a byte order mark, UTF-16, Latin-1, odd times and decimals, control characters in names, empty lists, and the largest `control_every` with the largest `kits`. Eight large days of other shapes, such as 5,000 silos, 2,000 analyzers or 28,800 faults, each took under 3 s. SIGINT, SIGTERM and SIGHUP each print the report, unless the output then goes unread for 5 s, when the program says that it gave up.

### Bug 3: when a silo screens positive, tracing its farms goes ahead of the waiting tankers, and clean milk is held
    {"opens": "06:00", "closes": "08:00", "limit": 4,
     "analyzers": [{"name": "Strip", "kind": "quick", "detects": 1, "minutes": 5},
       {"name": "LC-MS", "kind": "conclusive", "detects": 0.1, "minutes": 20}],
     "tankers": [
       {"name": "Mallow", "arrives": "06:00", "compartments": [
         {"silo": "North", "farms": {"A": 2000, "B": 2000, "C": 2000, "D": 2000}},
         {"silo": "North", "farms": {"E": 2000, "F": 2000, "G": 2000, "H": 2000}},
         {"silo": "North", "farms": {"I": 2000, "J": 2000, "K": 2000, "L": 2000}},
         {"silo": "North", "farms": {"M": 2000, "N": 2000, "O": 2000, "P": 2000}}]},
       {"name": "Fermoy", "arrives": "06:40", "compartments": [{"silo": "South", "farms": {"Kelly": 20000}}]}],
     "simulation": {"silos": {"North": 2}}}

**Right answer:** Strip reads Fermoy/1 from 06:40, it unloads at 06:50, and all 52,000 L are released. NOTES.md puts "loads in order of arrival, and then farms that are only needed for tracing", unless a farm "holds up a silo or a load". Farms A to P hold up nothing. Their mixtures cleared them at 06:25, and North waits only for its own conclusive test. The program itself releases North at 07:50, with no confirmed result for N, O or P.

**What it did:** from 06:40 to 07:50, the two analyzers started 13 of those farms while Fermoy/1 stood untested. It was read at 07:55 and unloaded at 08:00, too late for South's test, so its 20,000 L are held. The result is the same with North at 9 µg/kg, and with Fermoy in the yard from 06:15.

It doesn't take an early closing time. Close at 12:00, and give Strip 16 kits and LC-MS 2. Tracing then uses the kits while Fermoy/1 waits, and it's never tested. In NOTES.md's order, those kits release all 52,000 L.

### For the owner to decide
These follow the rules as written, but could cost a user. Strip and LC-MS are as above, and the lab opens at 06:00.
- **Should a trace say when the farms that it blames can't explain the residue?** A load has 9,700 L from a clean farm and 300 L from Kelly at 5 µg/kg, and its compartment adds 50. The mixture measures 50.15, of which Kelly explains 0.15. The report says just "traced to Kelly", so nobody is told to wash the compartment.
- **Should tracing delay a control that milk is waiting for?** LC-MS is alone, takes 10 minutes, and the lab closes at 07:30. A load from eight farms comes at 06:00 in a compartment that adds 9 µg/kg, and 20,000 clean liters come for another silo at 06:30. They read clean at 07:00, but two farms of the rejected load are read before the control, so they unload at 07:30 and are held. A control at 07:00 would have released them.
- **Should a slow analyzer stay idle while a sample waits for a quicker one?** LC-MS has `control_every` 1, a second conclusive analyzer detects 1 and takes 30 minutes, and the lab closes at 07:30. A clean load comes at 06:10, and one at 30 µg/kg for another silo at 06:30. The second waits for LC-MS, loses that turn to the first one's silo, and is held untested. The other analyzer never runs, and could have rejected it. About 1 in 200 of the mornings checked for this left a load untested in such a way.
