# Campus Meter Balance

This server tells a university's energy manager where the campus's electricity went. The buildings, solar roofs and batteries all have meters, which send their readings over UDP whenever they like. The manager connects over TCP, and can ask for three main reports:

- `BUILDINGS` says how much energy each building used.
- `LOSSES` says where energy went missing.
- `BACKWARD` names the meters that seem to be wired backward.

If a meter stops reporting, the server works out its energy from the meters around it, and revises that estimate when the meter returns. Every figure says whether it was measured or estimated.

## Try it
A *site file* lists the meters. In [example/site.json](example/site.json), the meter `campus` is on a cable that supplies two buildings, `hall` and `lab`, and a `battery`. The lab has a solar roof, `lab-roof`.

You need bash and openssl. From the top of this repository, build the server and start it. Meters sign their readings with keys made from the secret, and the manager `ann` logs in with the token.

    stet build
    export METER_SECRET=change-this-long-secret MANAGER_TOKENS=ann:change-this-long-token
    tmp/main --site example/site.json --data data --meters 127.0.0.1:7001 --manager 127.0.0.1:7000 &

It warns that it has no data yet, and no backup. Once it says that it's listening, send two readings from each meter but the hall's. A *reading* has a time and two running totals in watt-hours. The first total is the *import*, which flowed away from the grid, and the second is the *export*, which flowed toward it.

    hmac() { printf %s "$2" | openssl dgst -sha256 -hmac "$1" -r | cut -c1-64; }
    send() { echo "$* $(hmac "$(hmac "$METER_SECRET" "$1")" "$*")" >&4; head -1 <&4; }
    exec 4<> /dev/udp/127.0.0.1/7001
    send campus 2027-01-04T10:00:00Z 50000 0;  send campus 2027-01-04T10:15:00Z 59000 0
    send lab 2027-01-04T09:55:00Z 7000 0;      send lab 2027-01-04T10:20:00Z 12000 0
    send lab-roof 2027-01-04T10:00:00Z 0 100;  send lab-roof 2027-01-04T10:15:00Z 0 600
    send battery 2027-01-04T10:00:00Z 300 0;   send battery 2027-01-04T10:15:00Z 2300 0

Each one is answered with `OK`. Now log in, and ask what the buildings used from 10:00 to 10:15.

    exec 3<> /dev/tcp/127.0.0.1/7000
    printf 'LOGIN change-this-long-token\nBUILDINGS 2027-01-04T10:00:00Z 2027-01-04T10:15:00Z\n' >&3
    head -4 <&3

Each reply begins with `OK` and its number of rows, so that prints:

    OK 0
    OK 2
    hall net=4000:deduced net_periods=1/1 use=4000:deduced use_periods=1/1
    lab net=3000:interpolated net_periods=1/1 use=3500:interpolated use_periods=1/1

The lab drew 5,000 Wh in 25 minutes, so 3,000 Wh fall in these 15. It also used the 500 Wh that its roof made. The hall sent nothing, but the campus drew 9,000 Wh, and the lab and the battery account for only 5,000 of them. The other 4,000 are the hall's.

Stop the server with `kill $!`. The readings stay in the folder `data`.

## Terms
**The site.** The meters form a tree. The meters directly behind one are its *branches*, and it's their *parent*. A *feeder* is a meter on a cable that passes on all that it gets. The site file may give a feeder a *load*, which is a steady draw that has no meter, such as a pump.

**Figures.** Time is cut into *periods* of equal length, and a report covers a *range* of them. A meter's two running totals are its *registers*. Its *net* in a period is its import less its export. A building's *use* is its net less the nets of its branches. A *figure* is an amount of energy with one of three labels, which go from the strongest to the weakest:

- It's `measured` if the meter has a reading at each end of the period.
- It's `interpolated` if it's a share of the difference between readings at other times.
- It's `deduced` if it comes from other meters.

The first two kinds are a meter's *own* figures.

**Bad readings.** A *stray* is a lone reading that's out of line with those on each side of it, and a *void* reading is one that the manager has set aside. Neither counts toward any figure. If a register goes down from one of the other readings to the next, the meter was *reset*, and those two cover none of the time between them.

**Corrections.** The manager can say that a meter was *reversed* (wired backward), *absent* (not connected) or *replaced* by a new one. Such a *correction* is *in force* until it's withdrawn. A meter is *rewired* at a moment when it begins or stops being reversed.

**Silences.** A meter is *silent* in a period that its readings don't wholly cover, such as the one that its latest reading falls in, unless it's absent. Two or more silent branches of one feeder form a *group*, which shares one *combined* estimate. Two successive readings that are far apart, by default over an hour, make an *ended silence*, unless the meter was reset between them. Its total is known, but not how that was shared among its periods. A range *cuts* a silence if it has only part of it.

**Losses.** A feeder's *loss* is its net, less its branches' nets and its load. A small loss or gain is allowed, which is the feeder's *tolerance*, and a period with a larger one is *off*. A period is *rough* if its loss rests on a share of an ended silence. Any other period that has a loss is *checked*. A feeder's *verdict* is `balanced` if every period was checked and nothing wrong was found.

## What's proved
The compiler proves these statements for every input, on each call that returns. Overflow and indexes are checked at run time. The proofs trust the library that stores the data, and they stop short of parsing text and printing rows. Each link leads to the exact claims.

**A meter's periods agree with its readings** ([src/alignment.stet](src/alignment.stet), [src/stints.stet](src/stints.stet), [src/overlay.stet](src/overlay.stet)).
- Take two readings on boundaries of a range's periods, with no reset or replacement between them. The periods between them add up to their exact difference, for import and for export, before a reversed meter's registers are swapped. No period's import or export is negative.
- A meter has its own figure just when its readings cover the whole period, and that figure has the right label.
- Only strays and void readings are left out, and a meter's history is split at just the replacements that are in force.
- A meter's import and export are swapped, or it counts as absent, in just the periods that [its corrections](#corrections) apply to.

**Deductions and losses add up** ([src/balance_rules.stet](src/balance_rules.stet), [src/balance_harms.stet](src/balance_harms.stet)), on the tree and the loads that the site file describes.
- A silent feeder whose branches are all known gets their sum plus its load. On a feeder whose net is known, a lone unknown branch gets exactly what's left over. Two or more get that as one combined estimate, and no figure each. Absent meters take no part, and nothing else is deduced.
- Every such figure is labeled `deduced`, and none overwrites a meter's own.
- Deduction adds no error. Suppose that the meters' own figures and the loads are just what flowed, and that absent meters carried nothing. If no feeder loses anything, every deduced figure is right. If just one does, its loss is exactly right or is unknown.
- A building's use and a feeder's loss are exactly as defined above, with the weakest label of the meters' figures.

**The totals and verdicts follow from the periods** ([src/buildings.stet](src/buildings.stet), [src/losses.stet](src/losses.stet), [src/silences.stet](src/silences.stet)).
- Each total in `BUILDINGS` and `LOSSES` is the exact sum of the periods that have a figure, with their count and their weakest label.
- A period is `balanced` just when it's checked and its loss is within the tolerance. A range is never `balanced` if any of its periods is rough or has no loss.
- A range is judged on the losses of its checked periods, and on the sum of the rough ones whose silences it doesn't cut. If there are any, it passes just when those losses, added without their signs, are within the sum of their tolerances.

**What's saved stays saved, and only the right people can change it** ([src/state.stet](src/state.stet), [src/decisions.stet](src/decisions.stet), [src/collector.stet](src/collector.stet), [src/manager.stet](src/manager.stet)).
- A saved reading is never altered or dropped, though it may be voided for good. The same goes for a correction, though it may be withdrawn for good. Both rules are also checked on every write.
- A reading is saved only if it has its own meter's signature. A bad signature gets the same refusal whatever the secret is, though that says nothing of timing.
- A reading, a correction or a withdrawal is confirmed only after it's saved, and the last two are saved under the manager's name. Voiding takes only the reading that was named.
- Unless the store fails, saving refuses a reading only if its time has other values or was voided. It refuses a correction just when that clashes with a different one in force, or is a new replacement that would leave a reset within 24 hours and isn't forced. A correction that's refused or repeated changes nothing.
- Until a client has given a valid token, it can't read, void or correct anything.

## What's only tested
- **How the energy between two readings is shared among its periods** is compared with a slow, separate model on random campuses, including revisions, loads and rewirings ([src/model.tests](src/model.tests)). The model also checks the tolerance, the verdict when something is wrong, the count of periods that are off, and the printed rows. It shows that figures don't depend on the range, the order of arrival, repeats or withdrawn corrections.
- **Which meters `BACKWARD` names** is tested by examples, and on random campuses whose real flows are known and that have at most one reversed meter ([src/wiring.tests](src/wiring.tests), [src/verdicts.tests](src/verdicts.tests)). Verdicts are compared with real flows in the same way.
- **That a returning meter does no harm** is tested at random ([src/returning.tests](src/returning.tests)). If it returns with just what was deduced for it, and the others were silent for at most half as long, no amount changes. If it's one of a group of buildings on a feeder that loses nothing, nobody is deduced below zero.
- **That corrections lose no energy and make none up** is tested at random ([src/corrections.tests](src/corrections.tests)), within the [limits](#limits) below. So is the handling of strays ([src/strays.tests](src/strays.tests)), and that a load acts as a building that measured it would, if the tolerance has no percentage ([src/loads.tests](src/loads.tests)).
- **That no meter is left unknown if the others determine it** is tried for every set of silent meters in one tree ([src/balance.tests](src/balance.tests)).
- **That what was acknowledged survives** crashes, disk faults and races is tested by simulation ([src/main.tests](src/main.tests)).
- **The rest** is tested by examples. That includes parsing, computing a signature, checking a token, listing readings and corrections, and letting every good reading and login through.

To check it all, run `stet prove --thorough` and `stet test --thorough --scripts`.

## Reference
[NOTES.md](NOTES.md) has the finer rules that this leaves out.

### The site file
It lists up to 1,000 meters, each after its `parent`. A meter's `kind` is `feeder`, `building`, `solar` or `battery`. A feeder has to have a branch, a building may have some, and the others have none. The file applies to all of history.

| Optional setting | Default | Meaning |
|-|-|-|
| `period_minutes` | 15 | This is the length of a period. It has to divide an hour, and periods are counted in UTC. |
| `silent_after_minutes` | 60 | Readings that are further apart than this make an ended silence. |
| `tolerance` | `{"percent": 2, "watt_hours": 50}` | A feeder may be off by the sum of these in each period, plus what's allowed to each silent feeder in its balance. |

A feeder states its load as in `{"name": "main", "kind": "feeder", "unmetered_watts": 500}`. That's a whole number from 0, the default, to 1,000,000,000. The server refuses to start if it has any other value, or is on a meter that isn't a feeder.
- The load is drawn behind the feeder's meter, beside its branches, whichever way the feeder's net flows.
- By minute M of each hour in UTC, it has used watts × M / 60 watt-hours, rounded down. A period's load is the difference between its two ends.
- It comes off the loss in every report, so a loss may be negative. A silent feeder carries its branches and its load, and silent branches get only what the load leaves.
- It's taken as exact, so it changes no label. It has no row, and isn't a branch when the tolerance is worked out.

### Meters, over UDP
A datagram is `METER TIME IMPORT EXPORT SIGNATURE`. The time is RFC 3339, and the registers are watt-hours of up to 15 digits. The signature is the hex HMAC-SHA-256 of all that's before the last space. Its key is the meter's own, which is the lower-case hex HMAC-SHA-256 of the meter's name under `METER_SECRET`.

| Reply | Meaning |
|-|-|
| `OK METER TIME` | The reading is on disk. |
| `ERR down METER TIME` | It couldn't be saved. Send it again, as you would after no reply. Repeats are harmless. |
| `ERR conflict METER TIME` | Other values were sent for that time. |
| `ERR future METER TIME` | The time is over five minutes ahead of the server's clock. |
| `ERR unknown METER TIME` | The meter isn't in the site file. |
| `ERR voided METER TIME` | The manager voided the reading for that time. |
| `ERR syntax` or `ERR signature` | The datagram is bad. One that's unsigned or over 256 bytes gets no reply at all. |

### Strays
Take a reading and its meter's saved readings just before and after it, void ones aside. It's a stray if neither register goes down from the one before to the one after, but either of its own is below the one before or above the one after. A neighbor counts even if it's a stray itself.

A stray is acknowledged and kept, but is left out of every figure. It's judged afresh if a late reading, a void or a replacement changes its neighbors.

### The manager, over TCP
The first line is `LOGIN TOKEN`. Each request is a line, and its reply is `OK n` and n rows, or `ERR word`. A range includes FROM but not TO, and both have to be on period boundaries. It may have 40,000 periods, or 4,000,000 divided by the number of meters if that's fewer.

| Request | Rows |
|-|-|
| `BUILDINGS FROM TO` | Each building's `net` and `use`, and then each group's `combined` estimate |
| `LOSSES FROM TO` | Each feeder's `verdict` and `loss`, and how many periods were off and were checked |
| `BACKWARD FROM TO` | Each meter that seems to be wired backward. Its `evidence` is `direction` if its energy flowed a way that it can't, and `balance` if reversing it would make its feeders add up better |
| `PERIODS METER FROM TO` | One meter, period by period |
| `BALANCE FEEDER FROM TO` | One feeder's loss, period by period |
| `READINGS METER FROM` | The meter's next 1,000 readings. A stray's row ends with `stray=yes` |
| `VOID METER TIME` | None. It leaves a reading out of every figure, for good |
| `REVERSED`, `ABSENT` or `REPLACED` | The correction's row (see [Corrections](#corrections)) |
| `WITHDRAW NUMBER` | None. It ends a correction, for good |
| `CORRECTIONS` | Every correction's row, by number. A withdrawn one ends with `withdrawn_by=NAME` |

A figure is written `WATT_HOURS:LABEL`, or `unknown`. A sum has the weakest label of its parts, and `net_periods=90/96` says that it covers 90 of 96 periods.

The errors `login` and `command` close the connection. The others are `unknown`, `not_feeder`, `missing`, `time`, `range`, `too_long`, `value`, `future`, `feeder`, `conflict`, `mismatch` and `down`.

### Verdicts
| Verdict | Meaning |
|-|-|
| `balanced` | Every period was checked, and nothing wrong was found. |
| `partial` | Nothing wrong was found, but not every period was checked. |
| `losing` or `gaining` | The total loss or gain is over the tolerance. |
| `uneven` | The errors are over the tolerance, but cancel out. |
| `unchecked` | There's nothing to judge. |

A feeder has a loss for a period if it has its own figure, and each branch that isn't absent has one of its own or from the meters behind it. That period is rough if it overlaps an ended silence of any meter whose own figure stands in the balance, even behind a silent feeder. `BALANCE` shows its loss, but calls it `unchecked`, and it doesn't count in `off_periods`.

The verdict of `LOSSES` and the balance evidence of `BACKWARD` take a feeder's rough periods together as one long period, with the sum of their losses and of their tolerances. They leave out a rough period if the range cuts any of its silences.

### When a silent meter returns
The energy between two readings is usually spread at a steady rate. In an ended silence, it instead follows the estimates that the other meters gave, and is revised to the meter's real total.

If a building was in a group of only buildings, those periods have *caps*, for import and export separately. A cap is what the period would start from if the group's combined estimate were the building's own. What's over a cap is taken off, and shared among the others of those periods in proportion to their room. If there's too little room, each gets its cap, and they're topped up evenly, so their total doesn't change. A group that has any other kind of meter caps nothing.

### Corrections
A correction alters no reading, and every report follows it at once. When it's on disk, the reply is its row, as in `1 REVERSED hall - 2026-12-01T02:00:00Z by=ann`. That has its number, the request with times in UTC, and the name of the manager's token. Repeating a correction that's in force gives that row again.

The ranges of `REVERSED` and `ABSENT` are on period boundaries, and may have any length or reach into the future. FROM or TO may be `-`, for no limit.

**`REVERSED METER FROM TO`** says that a meter was wired backward. In each period that begins in the range, its own import and export swap places, and keep their label. When its silence is revised, the estimates allow for that.

A building or a roof may be rewired between two successive readings. Whatever of a register would be spread steadily, or topped up evenly, then goes only to the periods where, after any swap, it's a building's import or a roof's export. Estimates from other meters are followed as usual. Feeders and batteries can flow either way, so theirs goes to all of those periods.

**`ABSENT METER FROM TO`** says that a building, roof or battery wasn't connected. It's absent in each period that begins in the range, unless its readings wholly cover that period. It then has no figure and isn't silent. Balances, groups and `use` are worked out as though it weren't listed, and `PERIODS` gives `net=absent`. Its row in `BUILDINGS` leaves those periods out of both sides of each count, and is dropped if none remain. Mark the meters behind it separately.

**`REPLACED METER TIME IMPORT EXPORT NEW_IMPORT NEW_EXPORT`** gives the old meter's closing registers and the new one's opening registers, at any whole second. Each pair counts as a reading at TIME for its own side alone, and is never a stray. Nothing is compared across TIME, and a period that it splits is `measured` only if each part has a reading at both ends. If the old meter can't be read, give `- -` for its pair, and it's silent from its last reading until TIME. What the meter sends for TIME itself is kept, but is a stray, and is nobody's neighbor. `READINGS` lists only what the meter sent, unswapped.

A replacement with the wrong time can make up a whole register of energy. So it's refused with `mismatch` if, with it in force, the meter would be reset between two successive readings that are both at most 24 hours from TIME. Its pairs count as readings, and strays and voids don't. If the meter really was reset, end the request with the word `FORCE`, which skips just this check and isn't part of the row. Later readings never end a correction.

Besides `mismatch`, a correction can get `unknown`, `time` or `range`, as a report can, or one of these:
- `value` means that a register or a number is malformed.
- `future` means that TIME is over five minutes ahead.
- `feeder` means that `ABSENT` names one.
- `missing` means that no correction has that number.
- `conflict` means that the meter has a different correction of that kind in force, with an overlapping range or the same TIME.

## Limits
These all follow from the rules, but could mislead a manager.

### A total is far too high or too low
- Some bad readings aren't strays, and count as `measured` until they're voided. That happens with two in a row (70,000, 0, 0 and 70,200 give 70,200 Wh), in a meter's first reading, and beside a real reset. A bad latest reading counts until the next one arrives. A real reset can also pass for a stray: 0, 5,000, 0 and 1,000 give 1,000 Wh.
- One reading from an unset clock, dated 1970, replaces all of a meter's deduced past with almost nothing. Void it.
- Only readings that are already saved can show a mistimed replacement. One that's sent before the readings around it is accepted, and stays in force.
- Sharing energy across a rewiring is a guess. It takes a building to have only drawn between the two readings, and a roof to have only supplied. A feeder's or a battery's total can be wrong there.
- A backward meter that's replaced partway through a period can't be put right for that period, since `REVERSED` takes whole periods.
- The rows of `BUILDINGS` can add up to more than the campus drew. A group that has a feeder includes every building behind it, even one that has its own row.

### A building has energy that isn't its own, or less than none
- A meter that's added to the site file is silent in all earlier periods until it's marked `ABSENT`. Till then it's deduced to have used its feeder's old losses, and that feeder's past is `unchecked`.
- `ABSENT` stops working when a disconnected meter returns, since its readings then cover that time. The way around it is a replacement at the moment of return, with no closing registers, and the meter's last registers as the opening ones. For a lab that read 7,000 and came back at 03:00, send `REPLACED lab 2026-12-01T03:00:00Z - - 7000 0` as well.
- A load is the same in every hour of history. While the real one is off, its feeder shows a gain, or a lone silent branch is deduced too low, even below zero.
- A cap doesn't recover a building's real pattern. Two buildings that return after about as long are each capped alone, so a third can still be deduced below zero.
- A silence of over 3,000 periods loses its estimates when it ends, and is spread at a steady rate. With one-minute periods, that's 50 hours.
- A meter behind an absent building keeps its own figures, but stands in no balance and no `use`. So a roof that fed the feeder before its building was connected shows there as a gain, or is taken off a silent branch.

### A verdict is wrong
- A `balanced` range can have a period that's far off, since the tolerance is summed over the range. Look at `off_periods`.
- Readings that are over a period apart, but too close to make a silence, are spread steadily and still checked. So on the default settings, a meter that reports hourly can make a sound feeder `uneven`. Lower `silent_after_minutes` to have those periods count as rough.
- A sound feeder can seem to be losing or gaining if only part of a silence is judged. That happens when it overlaps another that the range cuts, or has a period with no loss, as when another meter was reset. A range that has both silences often helps. It doesn't if the feeder between them is silent for part of the time, and if two meters report on alternate hours, every range cuts a silence.

### `BACKWARD` names a good meter
- Anything that makes a sound feeder seem off can get a good meter blamed. A roof that feeds it from behind an absent building is one more such cause.
- With two reversed feeders on one parent, it can name only good meters.
- A feeder behind another is judged by its own tolerance plus its parent's. So a small reversed one on a large campus can be missed, and a good battery behind it named instead. The same can happen if a better suspect is named on its parent, so ask again after each correction.

### `BACKWARD` misses a reversed meter
- It can miss two like batteries that are both reversed on one feeder, and a battery whose charge and discharge cancel out over the rough periods. It never names a battery behind a building.
- A good meter that's itself outdone by a better suspect, and so isn't named, can still hide a reversed one on its other feeder.
- Direction is judged over the whole range, so it can miss a meter that was reversed for only part of it.
- A building that has a roof or a battery behind it can flow either way, and so can a feeder that has roofs and any load, however small. They can be named only by a balance, so such a building is missed if its feeder is `unchecked`, even if its `use` is negative. A roof or a battery counts for every meter above it, even through an absent building, unless it's itself absent for the whole range.
- Short periods can hide a reversed roof, since the tolerance's watt-hours are allowed in each one. A roof of 9 kW that's named with 15-minute periods can be missed with one-minute periods.

### Running the server
- A report over 1,000 meters and four million readings took 4.6 to 6.5 s. Allow about 0.5 s for each million readings in the range, even to ask about one meter, since every report reads the whole site. Reports are made one at a time, and meters don't wait for them.
- A report that doesn't fit in memory resets its connection. The longest one on 1,000 meters, with 28 feeders and silences of every length, takes about 550 MB and works with a `STET_MEMORY` of 1G. With 499 feeders that have a building each, it takes about 740 MB. That's at the very edge of what fits in 1G, and has failed there, so give it 2G.
- `VOID` can't be traced. No report shows that a reading was voided, or by whom.
- Nothing is encrypted, and replies to meters aren't signed. Use a network that you trust, or a tunnel.
- Once a correction has been saved, a build from before corrections refuses the data.
