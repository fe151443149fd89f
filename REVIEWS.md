# Reviews

## 2027-01-08, of d159c4f
I tried these on the built server, over its sockets:
- 1,000 random campuses with loads, glitches, voids and every correction, against a model in Python, over five ranges each. Every row of `PERIODS`, `BUILDINGS`, `LOSSES` and `BALANCE` agreed. I wrote the model after reading the code, and it shares bugs 1 and 2.
- `BACKWARD` on three days of a campus with 11 meters and three loads. It cleared the sound campus, named each lone reversed meter, and missed one or both of 9 of the 55 reversed pairs.
- Odd site files, loads, datagrams, times and registers; strangers; requests that were cut short or too long; a second server on the same data through a link; and racing readings and corrections over eight restarts. Nothing went wrong.
- Each file of saved data cut, emptied, removed or with a bit flipped. The server gave the same answers, refused to start or said `ERR down`, with one exception. If it's killed and its journal is then cut, it starts without the readings and corrections that were cut off, and logs only a torn line.
- Sites of 1,000 meters that were flat, paired or one chain, and one with four million readings. No report took over 2 s.

Unless a case says otherwise, `period_minutes` is 60, and the other settings are at their defaults. Registers are listed hourly from 00:00 UTC on 2026-12-01, and are 0 unless they're given. A dash means no reading, and a report covers the hours listed. `main` is a feeder, and `hall` and `lab` are buildings on it.

### Bugs
**1. A meter that's rewired between two readings loses energy once it's marked `REVERSED`.**
- Input: the site is just `hall`, with the solar `roof` behind it. `hall` imports 0, 1000, 2000, 3000, 4000. The roof makes 1,000 Wh an hour, and is backward until it's rewired at 02:00, so it imports 0, -, -, -, 2000 and exports 0, -, -, -, 2000. Send `REVERSED roof - 2026-12-01T02:00:00Z`.
- Right: the roof supplied 4,000 Wh, so the hall's `use` is 8000. README.md said that "replacing or rewiring a meter loses no energy and makes none up". One more reading of the roof, at 02:00, does give 8000.
- Seen: `use=4000:interpolated use_periods=4/4`. Each of the roof's hours has a net of 0, with an import and an export of 500. All that it made is gone, and no report warns of it.
- It needs no silence. Let `main` import 0, 1000, 2000, 3000, 4000 and have only `hall`, with the same correction. The hall's import/export is 0/0 at 00:00, 0/500 at 00:30, 0/1500 at 01:30, 500/2000 at 02:30, 1500/2000 at 03:30 and 2000/2000 at 04:00. It used 4,000 Wh, but gets `net=3000`, and the sound `main` is `losing loss=1000` with `checked_periods=4/4`.

**2. A short silence is shaped by a relative's silence of over 3,000 periods.** Only the periods are wrong, and not their total.
- Input: `main` imports 0, 1000, 4000, and `hall` 0, -, 2000. `lab` imports 0 at 2026-07-29T01:00:00Z, and 3001000 at 02:00, which is 3,001 periods later.
- Right: `PERIODS hall` gives 1000 and 1000. NOTES.md says that silences are filled shortest first, and that estimates use only earlier rounds. Both meters were silent, so nothing tells their hours apart. It does give that if the lab's silence is 3,000 periods.
- Seen: `net=0:interpolated` and `net=2000:interpolated`.

**3. An allowed report doesn't fit in the 1G that README.md asks for.** It takes an unusual site.
- Input: `period_minutes` is 15. `main` has 499 feeders, each with one building. Counting periods from the report's start, each building reports at -2999, 1, 2000, 3999 and 6999, and each feeder at every 1,000 from -3000 to 7000. Nine feeders instead have the ever shorter silences across each end that test/largest.py makes. Ask for `BUILDINGS` over 4,000 periods, with `STET_MEMORY=1G`.
- Right: the rows, since README.md says that the largest report takes 550 MB.
- Seen: the report runs out of memory at about 750 MB, and its connection is reset. Meters are still answered. With two buildings on each of 333 feeders it's answered, in about 700 MB.

### For the owner to decide
Each of these follows the rules as they're written, and could mislead a manager. README.md's limits don't give the first five.
1. **With two reversed sub-feeders, `BACKWARD` can name only good meters.** `main` has the feeder `north`, with a roof and a load of 500 W, and the feeder `yard`, with a battery. Each hour, the roof exports 3000, the battery imports 2000 and `main` exports 500. Both sub-feeders are backward, so `north` imports 2500 and `yard` exports 2000. `BACKWARD` names just `main` and the battery, each with `if_reversed=0:measured`.
2. **`ABSENT` stops working when a disconnected meter comes back.** `main` imports 1,500 Wh an hour and `hall` 1,000. `lab` reads 7000 at 00:00, and is marked absent until 03:00. Up to 03:00, `main` is `losing loss=1500:measured`. Once the lab reads 7400 at 04:00, that range is `unchecked`, and the lab is given 300 Wh for hours in which it wasn't connected.
3. **A meter that reports less often than once a period gets sound meters blamed, on the default settings.** In quarters of an hour, `main` imports 0, 2500, 6000, 8500, 12000, and `hall` 0, -, -, -, 12000. A battery beside it imports 0, 500, 500, 1000, 1000 and exports 0, 0, 500, 500, 1000. `main` is `uneven` with `checked_periods=4/4`, and `BACKWARD` names the battery.
4. **A silence of over 3,000 periods loses its estimates when it ends.** With one-minute periods, that's 50 hours. A minute of `60000:deduced` became `19:interpolated`, though the meter returned with just what had been deduced.
5. **A range can be `balanced` with a period far off.** A feeder that carries 100 kWh an hour and loses 40 kWh in one hour is `balanced` for the day, with `off_periods=1`.
6. **A stated load that's off can make a silent building negative.** With a load of 5,000 W, `main` at 3,000 Wh an hour and `lab` at 2,000, `hall` has `use=-12000:deduced` in three hours.
7. **Any load can hide a reversed feeder of roofs.** One that supplies 3 kW on a campus of 1 MW is named with no load, and isn't with a load of 10 W. It still shows as `losing`.
8. **A silence that's cut can make a sound feeder `losing`.** `main` imports 0, 4000, 6000, 8000, `hall` 0, -, 4000, 5000, and `lab` 0, 1000, -, 3000. Up to 02:00, the row reads `verdict=losing loss=0:interpolated`. A reset of a third meter can also make it `losing`.
9. **Some glitches still ruin a total, which is called `measured`.** Both 0, 70000, 70100, 70200 and 70000, 0, 0, 70200 give 70,200 Wh, and a last reading of 999999 counts in full. A real reset can also pass for a glitch: 0, 5000, 0, 1000 gives 1,000 Wh with `net_periods=3/3`, since the 5000 is a stray.
10. **The other limits that are written down hold as they're described.** `BACKWARD` missed two like batteries, a battery whose flows cancel in a silence, a building with a roof and no feeder, and a building that was reversed for a third of the range. It named a good battery behind a small reversed sub-feeder. A newly listed building took on its feeder's old loss. A roof behind an absent building took its output off a silent sibling.

## 2027-01-08, a second review, of 4aae7b4
The code is as it was for the review above, so its three bugs are still open. I looked elsewhere, on the built server:
- `BACKWARD` on 300 random campuses made from known flows, with uneven reporting times, small losses, silent sub-feeders and one reversed meter. It always named that meter, and named nobody once it was marked. In 12 it also named an exact tie.
- 200 random campuses with silences within a second of the rounds' limits, on one-minute periods, and again after a restart with longer ones. For the meters that I sampled, the periods added up to the readings, and didn't depend on the range.
- A month of 1,000 meters that each report every minute, which is 45 million readings, with reports while they arrived and then a kill. The rows that I checked were exact, and it took about 270 MB.
- The data folder removed, moved or replaced while in use, and a disk that refused writes and then recovered. The server said `ERR down`, and acknowledged nothing that it hadn't saved.
- Data from the build before corrections, and going back to that build; 600 idle strangers on 256 file descriptors; unread replies of 66 MB; a stop during reports; reports that ran out of memory while meters sent; CRLF and half-closed connections; and the years 1970 and 9999. No reading was lost, and no answer was wrong.

The cases are written as in the review above. A rate is in watt-hours an hour, with hourly readings from 00:00 to 03:00.

### Bugs
**1. A right `ABSENT` makes `BACKWARD` name a good feeder.**
- Input: the solar `roof` is behind `lab`, which has no readings. `hall` imports at 1000, the roof exports at 3000, and so `main` exports at 2000. Send `ABSENT lab - -`.
- Right: `BACKWARD` gives no rows, as it does before the correction. Every meter is wired right. README.md allows for a roof that feeds the feeder before its building is connected, and says that `BACKWARD` "ignores a roof or a battery behind a meter only if that's absent". This roof is never absent.
- Seen: `main evidence=direction net=-6000:measured`. A manager who then sends `REVERSED main - -` gets an empty `BACKWARD`, which seems to confirm it, while the campus's export now counts as import.

**2. While a sub-feeder is silent, `BACKWARD` can name a good meter beside the reversed one.** It's rare, and none of the random campuses had it.
- Input: `main` has `hall`, the battery `cell` and the feeder `mid`, which has no readings. `mid` has the feeder `north`, which has `battery`. `main` imports at 990, `hall` at 1000 and `battery` at 2000, and `cell` exports at 2000. Only `north` is backward, so it exports at 2000.
- Right: just `north`. NOTES.md says that only the best meter on a feeder is named, and that a silent feeder's branches count as its parent's. It does give that if `mid` reports its 2000, or if `main` imports at 1000.
- Seen: both `north evidence=balance mismatch=23970:deduced if_reversed=30:deduced` and `cell evidence=balance mismatch=11970:deduced if_reversed=30:deduced`.

### For the owner to decide
Each of these follows the rules as they're written, and could mislead a manager.
1. **When one of two silent meters returns, the other can go far below zero.** `main` imports 0, 1000, 2000, 12000, and up to 02:00, `hall+lab` has `combined=2000:deduced`. Then `hall` sends 0, -, -, 10500. In that same range, it now has `use=7000:interpolated`, and `lab` has `use=-5000:deduced`. The combined estimate plays no part in the revision.
2. **A replacement whose time is an hour early makes up a whole register of energy.** In half hours, `hall` imports 70000, 70500, 71000, 71500, 72000, 250, 750. `REPLACED` at 02:15, with `72250 0 0 0`, gives the right 3,000 Wh. At 01:15 it's accepted too, and gives `net=74250:measured net_periods=2/3`, with no stray.
3. **A backward meter that's replaced partway through a period can't be put right.** `main` imports at 1000, and has only `hall`. That imports 0, 0, 500, 1500 and exports 0, 1000, 0, 0, and is `REPLACED` at 01:30 with `0 1500 0 0`. `REVERSED` until 01:30 is refused. Until 01:00 or 02:00, it gives `net=2000:measured` for 3,000 Wh, and makes `main` `losing`. This is akin to the first review's bug 1, but here the registers at that moment are known.
4. **A group can count a building that has its own row.** `main` imports at 10000, and has `lab` and the feeder `north`, with `hall` and `annex`. Of those four only `hall` reports, at 8000. `BUILDINGS` gives the hall 24000 and `lab+north` 30000, so its rows add up to 54,000 Wh of 30,000. The 6,000 that the two silent buildings used is in no row.
5. **One reading from an unset clock wipes out a meter's deduced past.** `main` imports at 3000 and `hall` at 1000, and `lab` imports -, -, -, 6000, so it has `use=6000:deduced`. Once it sends 0 for 1970-01-01T00:01:00Z, it has `use=1:interpolated use_periods=3/3`.
6. **Short periods hide a reversed roof.** A backward roof makes 9 kW for six hours, beside a hall of 12 kW. Over that day, `BACKWARD` names it with 15-minute periods. With one-minute periods it names nobody, though `main` is `gaining` with `off_periods=360`.
7. **README.md's advice to ask about a range that has both silences doesn't always help.** `main` imports 0, 1000, 2000, 5000, 8000, and has only the feeder `north`, which imports 0, 1000, 2000, -, -. Behind that, `hall` and `lab` each import 0, -, -, -, 4000. Nothing is lost, and the range has both silences, but `main` is `losing loss=2000:deduced loss_periods=4/4`. And if two meters report on alternate hours, every range cuts a silence. One such gave `verdict=losing loss=-1000:interpolated`.
8. **`VOID` can't be traced.** It's for good, yet neither `READINGS` nor `CORRECTIONS` shows that a reading was voided, or by whom.
9. **One meter's report costs as much as the whole site's.** On the 45 million readings, `PERIODS` for one building took 24 s, as `BUILDINGS` did. That's about 0.5 s a million, where README.md says 0.3 s. While a backlog was arriving at 17,000 readings a second, `BUILDINGS` took up to 99 s.
