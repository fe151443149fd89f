# Reviews

## 2027-01-08, of d159c4f
I tried these on the built server, over its sockets:
- 1,000 random campuses with loads, glitches, voids and every correction, against a model in Python, over five ranges each. Every row of `PERIODS`, `BUILDINGS`, `LOSSES` and `BALANCE` agreed. I wrote the model after reading the code, and it shares bugs 1 and 2.
- `BACKWARD` on three days of a campus with 11 meters and three loads. It cleared the sound campus, named each lone reversed meter, and missed one or both of 9 of the 55 reversed pairs.
- Odd site files, loads, datagrams, times and registers; strangers; requests that were cut short or too long; a second server on the same data through a link; and racing readings and corrections over eight restarts. Nothing went wrong.
- Each file of saved data cut, emptied, removed or with a bit flipped. The server gave the same answers, refused to start or said `ERR down`, with one exception. If it's killed and its journal is then cut, it starts without the readings and corrections that were cut off, and logs only a torn line.
- Sites of 1,000 meters that were flat, paired or one chain, and one with four million readings. No report took over 2 s.

Unless a case says otherwise, `period_minutes` is 60, and the other settings are at their defaults. Registers are listed hourly from 00:00 UTC on 2026-12-01, and are 0 unless they're given. A dash means no reading, and a report covers the hours listed. `main` is a feeder, and `hall` and `lab` are buildings on it.

### Bugs
**1. A meter that's rewired between two readings loses energy once it's marked `REVERSED`.**
- Input: the site is just `hall`, with the solar `roof` behind it. `hall` imports 0, 1000, 2000, 3000, 4000. The roof makes 1,000 Wh an hour, and is backward until it's rewired at 02:00, so it imports 0, -, -, -, 2000 and exports 0, -, -, -, 2000. Send `REVERSED roof - 2026-12-01T02:00:00Z`.
- Right: the roof supplied 4,000 Wh, so the hall's `use` is 8000. README.md said that "replacing or rewiring a meter loses no energy and makes none up". One more reading of the roof, at 02:00, does give 8000.
- Seen: `use=4000:interpolated use_periods=4/4`. Each of the roof's hours has a net of 0, with an import and an export of 500. All that it made is gone, and no report warns of it.
- It needs no silence. Let `main` import 0, 1000, 2000, 3000, 4000 and have only `hall`, with the same correction. The hall's import/export is 0/0 at 00:00, 0/500 at 00:30, 0/1500 at 01:30, 500/2000 at 02:30, 1500/2000 at 03:30 and 2000/2000 at 04:00. It used 4,000 Wh, but gets `net=3000`, and the sound `main` is `losing loss=1000` with `checked_periods=4/4`.

**2. A short silence is shaped by a relative's silence of over 3,000 periods.** Only the periods are wrong, and not their total.
- Input: `main` imports 0, 1000, 4000, and `hall` 0, -, 2000. `lab` imports 0 at 2026-07-29T01:00:00Z, and 3001000 at 02:00, which is 3,001 periods later.
- Right: `PERIODS hall` gives 1000 and 1000. NOTES.md says that silences are filled shortest first, and that estimates use only earlier rounds. Both meters were silent, so nothing tells their hours apart. It does give that if the lab's silence is 3,000 periods.
- Seen: `net=0:interpolated` and `net=2000:interpolated`.

**3. An allowed report doesn't fit in the 1G that README.md asks for.** It takes an unusual site.
- Input: `period_minutes` is 15. `main` has 499 feeders, each with one building. Counting periods from the report's start, each building reports at -2999, 1, 2000, 3999 and 6999, and each feeder at every 1,000 from -3000 to 7000. Nine feeders instead have the ever shorter silences across each end that test/largest.py makes. Ask for `BUILDINGS` over 4,000 periods, with `STET_MEMORY=1G`.
- Right: the rows, since README.md says that the largest report takes 550 MB.
- Seen: the report runs out of memory at about 750 MB, and its connection is reset. Meters are still answered. With two buildings on each of 333 feeders it's answered, in about 700 MB.

### For the owner to decide
Each of these follows the rules as they're written, and could mislead a manager. README.md's limits don't give the first five.
1. **With two reversed sub-feeders, `BACKWARD` can name only good meters.** `main` has the feeder `north`, with a roof and a load of 500 W, and the feeder `yard`, with a battery. Each hour, the roof exports 3000, the battery imports 2000 and `main` exports 500. Both sub-feeders are backward, so `north` imports 2500 and `yard` exports 2000. `BACKWARD` names just `main` and the battery, each with `if_reversed=0:measured`.
2. **`ABSENT` stops working when a disconnected meter comes back.** `main` imports 1,500 Wh an hour and `hall` 1,000. `lab` reads 7000 at 00:00, and is marked absent until 03:00. Up to 03:00, `main` is `losing loss=1500:measured`. Once the lab reads 7400 at 04:00, that range is `unchecked`, and the lab is given 300 Wh for hours in which it wasn't connected.
3. **A meter that reports less often than once a period gets sound meters blamed, on the default settings.** In quarters of an hour, `main` imports 0, 2500, 6000, 8500, 12000, and `hall` 0, -, -, -, 12000. A battery beside it imports 0, 500, 500, 1000, 1000 and exports 0, 0, 500, 500, 1000. `main` is `uneven` with `checked_periods=4/4`, and `BACKWARD` names the battery.
4. **A silence of over 3,000 periods loses its estimates when it ends.** With one-minute periods, that's 50 hours. A minute of `60000:deduced` became `19:interpolated`, though the meter returned with just what had been deduced.
5. **A range can be `balanced` with a period far off.** A feeder that carries 100 kWh an hour and loses 40 kWh in one hour is `balanced` for the day, with `off_periods=1`.
6. **A stated load that's off can make a silent building negative.** With a load of 5,000 W, `main` at 3,000 Wh an hour and `lab` at 2,000, `hall` has `use=-12000:deduced` in three hours.
7. **Any load can hide a reversed feeder of roofs.** One that supplies 3 kW on a campus of 1 MW is named with no load, and isn't with a load of 10 W. It still shows as `losing`.
8. **A silence that's cut can make a sound feeder `losing`.** `main` imports 0, 4000, 6000, 8000, `hall` 0, -, 4000, 5000, and `lab` 0, 1000, -, 3000. Up to 02:00, the row reads `verdict=losing loss=0:interpolated`. A reset of a third meter can also make it `losing`.
9. **Some glitches still ruin a total, which is called `measured`.** Both 0, 70000, 70100, 70200 and 70000, 0, 0, 70200 give 70,200 Wh, and a last reading of 999999 counts in full. A real reset can also pass for a glitch: 0, 5000, 0, 1000 gives 1,000 Wh with `net_periods=3/3`, since the 5000 is a stray.
10. **The other limits that are written down hold as they're described.** `BACKWARD` missed two like batteries, a battery whose flows cancel in a silence, a building with a roof and no feeder, and a building that was reversed for a third of the range. It named a good battery behind a small reversed sub-feeder. A newly listed building took on its feeder's old loss. A roof behind an absent building took its output off a silent sibling.
