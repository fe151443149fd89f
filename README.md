# Campus Meter Balance

A collector for a tree of energy meters. Meters send cumulative readings over UDP whenever they like. The server divides the energy into common periods, deduces a silent meter from its relatives, and revises that estimate when the meter returns. Over TCP, the energy manager reads building totals, unexplained losses and meters that seem to be wired backward, and corrects the figures for meters that were reversed, absent or replaced.

## Try it
Build it with `stet build`, and start it:

    export METER_SECRET=change-this-long-secret MANAGER_TOKENS=ann:change-this-long-token
    tmp/main --site example/site.json --data data --meters 127.0.0.1:7001 --manager 127.0.0.1:7000 &

Once it says that it's listening, send some readings from bash. The hall stays silent.

    hmac() { printf %s "$2" | openssl dgst -sha256 -hmac "$1" -r | cut -c1-64; }
    send() { echo "$* $(hmac "$(hmac "$METER_SECRET" "$1")" "$*")" >&4; head -1 <&4; }
    exec 4<> /dev/udp/127.0.0.1/7001
    send campus 2027-01-04T10:00:00Z 50000 0;  send campus 2027-01-04T10:15:00Z 59000 0
    send lab 2027-01-04T09:55:00Z 7000 0;      send lab 2027-01-04T10:20:00Z 12000 0
    send lab-roof 2027-01-04T10:00:00Z 0 100;  send lab-roof 2027-01-04T10:15:00Z 0 600
    send battery 2027-01-04T10:00:00Z 300 0;   send battery 2027-01-04T10:15:00Z 2300 0

    exec 3<> /dev/tcp/127.0.0.1/7000
    printf 'LOGIN change-this-long-token\nBUILDINGS 2027-01-04T10:00:00Z 2027-01-04T10:15:00Z\n' >&3
    head -4 <&3

After an `OK` for each reading, that prints:

    OK 0
    OK 2
    hall net=4000:deduced net_periods=1/1 use=4000:deduced use_periods=1/1
    lab net=3000:interpolated net_periods=1/1 use=3500:interpolated use_periods=1/1

## The site file
It lists up to 1,000 meters, each after its `parent`, as [example/site.json](example/site.json) does. A `feeder` should equal the sum of its branches and any stated load. A `building` uses energy itself, and may have other meters behind it. A `solar` roof or a `battery` has no branches.

| Optional setting | Default | Meaning |
|-|-|-|
| `period_minutes` | 15 | The length of a period. |
| `silent_after_minutes` | 60 | Between readings that are further apart, energy follows what the meter's relatives saw, and not a steady rate. |
| `tolerance` | `{"percent": 2, "watt_hours": 50}` | A feeder may be off by the sum of these in each period, plus what's allowed to each silent sub-feeder in its balance. |

A feeder that supplies a steady load with no meter, such as a pump, can state it: `{"name": "main", "kind": "feeder", "unmetered_watts": 500}`. That's a whole number from 0, the default, to 1,000,000,000. The server refuses to start if it has any other value, or is on a meter that isn't a feeder. Like the rest of the file, it applies to all of history.
- The load is drawn behind the feeder's meter, beside its branches, whichever way the feeder's net flows. By minute M of each hour in UTC it has used watts × M / 60 watt-hours, rounded down, and a period's load is the difference between its two ends.
- The feeder's loss is its net, less its branches and that load, and may be negative. `BALANCE`, `LOSSES` and the balance evidence of `BACKWARD` all use that loss.
- Deduction allows for it too. A silent feeder carries its branches and its load, and silent branches get only what the load leaves.
- It's taken as exact, so it changes no label. It has no row, and isn't a branch when the tolerance is worked out.

## Meters, over UDP
A datagram is `METER TIME IMPORT EXPORT SIGNATURE`. The time is RFC 3339, and the registers are watt-hours of up to 15 digits. Import flows away from the grid. The signature is the hex HMAC-SHA-256 of all that's before the last space. Its key is the meter's own: the lower-case hex HMAC-SHA-256 of its name under `METER_SECRET`.

The reply is `OK METER TIME` once the reading is on disk. Repeats are harmless, so send again after no reply or `ERR down METER TIME`. In place of `down`, the word may be `conflict` (other values were sent for that time), `future`, `unknown` (not in the site file) or `voided`. A bad datagram gets `ERR syntax` or `ERR signature`, or nothing if it's unsigned or over 256 bytes.

A lone glitch usually needs no `VOID`. Take a reading and its meter's saved readings just before and after it, void ones aside. It's a *stray* if neither register goes down from the one before to the one after, but either of its own is below the one before or above the one after. A neighbor counts even if it's a stray itself. A stray is acknowledged and kept, but is left out of every figure, as though it were void. It's judged afresh if a late reading, a void or a replacement changes its neighbors.

## The manager, over TCP
The first line is `LOGIN TOKEN`. Each request is a line, and its reply is `OK n` and n rows, or `ERR word`. A range includes FROM but not TO, and both have to be on period boundaries.

| Request | Rows |
|-|-|
| `BUILDINGS FROM TO` | Each building's `net` (import less export) and `use` (net less the meters behind it), and then the `combined` estimate of each group of meters that were silent together |
| `LOSSES FROM TO` | Each feeder's `loss`, how many periods were off, how many were checked, and a `verdict`: `balanced`, `partial` (nothing wrong was found, but not every period was checked), `losing`, `gaining`, `uneven` (errors cancel out) or `unchecked` (there's nothing to judge) |
| `BACKWARD FROM TO` | Each meter that seems to be wired backward, with the evidence |
| `PERIODS METER FROM TO` | One meter, period by period |
| `BALANCE FEEDER FROM TO` | One feeder's loss, period by period |
| `READINGS METER FROM` | The meter's next 1,000 readings. A stray's row ends with `stray=yes` |
| `VOID METER TIME` | None. It leaves a glitched reading out of every figure, for good |
| `REVERSED`, `ABSENT` or `REPLACED` | The correction's row (see below) |
| `WITHDRAW NUMBER` | None. It ends a correction, for good |
| `CORRECTIONS` | Every correction's row, by number. A withdrawn one ends with `withdrawn_by=NAME` |

A figure is `WATT_HOURS:SOURCE`, or `unknown`. It's `measured` if there are readings at both ends of the period, `interpolated` if it's a share of the difference between readings at other times, and `deduced` if it comes from other meters. A sum has the weakest source of its parts, and `net_periods=90/96` says how many periods it covers.

Two successive readings that are more than `silent_after_minutes` apart, with no register going down, are an *ended silence*, of which only the total is known. A feeder's period that has a loss is *rough* if it overlaps an ended silence of a meter whose own figure stands in its balance, even behind a silent sub-feeder. Any other period that has a loss is *checked*, and only those count in `off_periods`. `BALANCE` shows a rough period's loss, but calls it `unchecked`. The verdict of `LOSSES` and the balance evidence of `BACKWARD` take a feeder's rough periods together as one long period, with the sum of their losses and of their tolerances. They leave out a rough period if any of its silences begins before FROM or ends after TO.

When a building's silence is revised, the periods in which it was in a group of only buildings have caps, for import and export separately. A cap is what the period would start from if the group's combined estimate were the building's own. What's over a cap is cut, and shared among the others of those periods in proportion to their room. If there's too little room, each gets its cap, and they're topped up evenly. So their total doesn't change. A group that has any other kind of meter caps nothing.

The errors are `login` and `command`, which close the connection, and `unknown`, `not_feeder`, `missing`, `time`, `range`, `too_long`, `value`, `future`, `feeder`, `conflict`, `mismatch` and `down`. A report's range may have 40,000 periods, or 4,000,000 divided by the number of meters if that's fewer. The largest report takes about 3 s, or 5 s and 550 MB if silences of every length overlap. Corrections on every meter add about 1 s and 50 MB. It takes about 0.3 s for each million readings, so longer if meters report many times a period. Reports are made one at a time, and meters don't wait for them. One that doesn't fit in about half of the server's memory limit resets its connection, so the largest needs a `STET_MEMORY` of 1G or more.

Nothing is encrypted and replies to meters aren't signed, so use a network that you trust, or a tunnel.

## Corrections
A correction alters no reading, and every report follows it at once. When it's on disk, the reply is its row: its number, the request with times in UTC, and the name of the manager's token, as in `1 REVERSED hall - 2026-12-01T02:00:00Z by=ann`. Repeating one that's in force gives that row again.

**`REVERSED METER FROM TO`** says that a meter was wired backward. In each period that begins in the range, its own import and export swap places, and keep their label. When its silence is revised, the estimates allow for that.

A building or a roof may be rewired between two successive readings, so that only some of the periods between them are reversed. Whatever of a register would be spread steadily, or topped up evenly, then goes only to the periods where, after any swap, it's a building's import or a roof's export. Estimates from relatives are followed as usual. Feeders and batteries can flow either way, so theirs goes to all of those periods.

**`ABSENT METER FROM TO`** says that a building, roof or battery wasn't connected. It's *absent* in each period that begins in the range, unless its readings wholly cover that period. It then has no figure and isn't silent: balances, groups and `use` are worked out as though it weren't listed. `PERIODS` gives `net=absent`. Its row in `BUILDINGS` leaves those periods out of both sides of each count, and is dropped if none remain. Mark the meters behind it separately.

These ranges are on period boundaries, and may have any length or reach into the future. FROM or TO may be `-`, for no limit.

**`REPLACED METER TIME IMPORT EXPORT NEW_IMPORT NEW_EXPORT`** gives the old meter's closing registers and the new one's opening registers, at any whole second. Each pair counts as a reading at TIME for its own side alone, and is never a stray. Nothing is compared across TIME. If the old meter can't be read, give `- -` for its pair, and it's silent from its last reading until TIME. What the meter sends for TIME itself is kept, but is a stray, and is nobody's neighbor. `READINGS` lists only what the meter sent, unswapped.

A replacement with the wrong time can make up a whole register of energy. So it's refused with `mismatch` if, with it in force, the meter would count as reset between two successive readings that are both at most 24 hours from TIME. Its pairs count as readings, and strays and voids don't. If the meter really was reset, end the request with the word `FORCE`, which skips just this check and isn't part of the row. Later readings never end a correction.

The refusals are `unknown`, `time` and `range`, as for a report, and `value` (a register or a number is malformed), `future` (TIME is over five minutes ahead), `feeder` (`ABSENT` names one), `missing` (no correction has that number), `conflict` (the meter has a different correction of that kind in force, with an overlapping range or the same TIME) and `mismatch`.

Once a correction has been saved, a build from before corrections refuses the data.

## Limits
- Two glitches in a row can still need `VOID`: 70,000, 0, 0 and 70,200 give 70,200 Wh, `measured`. So can a glitch in a meter's first reading, or one beside a real reset. A glitch in its latest reading counts until the next one arrives.
- Only readings that are already saved can show a mistimed replacement. One that's sent before the readings around it is accepted, and stays in force.
- Sharing energy across a rewiring is a guess. It takes a building to have only drawn between the two readings, and a roof to have only supplied. A feeder's or a battery's total can be wrong there.
- A cap doesn't recover each building's real pattern. It only keeps one building from getting more than its whole group had. Two that return after about as long are each capped alone, so a third can still be deduced below zero.
- Leaving out one silence can cut another that overlaps it. What's left of that one is still judged, though only its whole total is known, so a sound feeder can seem off, and `BACKWARD` can blame a good meter. Ask about a range that has both silences. A silence is also cut by any period in it that has no loss, as when another meter was reset.
- `BACKWARD` can miss two like batteries that are both reversed on one feeder, a reversed battery whose charge and discharge cancel out over the rough periods, and a reversed building with a solar roof on a feeder that's unchecked, even if its `use` is negative. It never names a battery behind a building.
- `BACKWARD` judges direction over the whole range, and a roof or a battery counts for every meter above it, even through an absent building, unless it's itself absent for all of the range. So a reversed building whose roof was added partway through can be named only by its feeder's balance, unless the range ends before that. A feeder that has roofs and a stated load can flow either way, so it too can be named only by a balance.
- `BACKWARD` judges a sub-feeder by its own tolerance plus its parent's. So it can miss a small reversed one on a large campus, and name a good battery behind it instead. The same can happen if a better meter is named on that sub-feeder's parent, so ask again after each correction.
- A meter behind an absent building keeps its own figures, but stands in no balance and no `use`. So a roof that fed the feeder before its building was connected shows there as a gain, and can still get a good meter named by balance in `BACKWARD`.
- A stated load is the same in every hour of history. While the real one is off, its feeder shows a gain, and a lone silent branch is deduced too low.

## What's proved
These hold for each call that returns. Overflow and indexes are checked at run time. The proofs take the store's word for its tables, and for a change being on disk when it returns. They begin once a site file, a datagram or a request has been read, and end before a row is printed. The reading and the printing are only tested, and so is working out a feeder's tolerance, a signature or whether a token is valid.

**From the saved readings to a meter's periods** ([src/stints.stet](src/stints.stet), [src/strays.stet](src/strays.stet), [src/alignment.stet](src/alignment.stet), [src/silences.stet](src/silences.stet), [src/overlay.stet](src/overlay.stet)), for any range, and whether energy is spread steadily or revised to follow estimates:
- A meter's history is cut at just the replacements that are in force. Each side has what was sent strictly within it, and its own pairs of registers.
- A reading is left out of its side as a stray just when the rule above says so. The rest of this list is about the readings that are neither strays nor void.
- Take any two readings on one side, with no register going down between them. If both are on boundaries of the range's periods, the periods between them add up to their exact difference, for import and for export. Otherwise the periods that lie between them have no more than that, and the periods that take them both in have no less, unless one of those is silent.
- Those sums hold before `REVERSED` swaps anything. Which side of a rewiring gets each register's energy is only tested.
- No period's import or export is negative, and its net is their difference.
- A meter has a figure of its own just when its readings cover the whole period, with no register going down. That figure is `measured` just when there's a reading at each end, and is otherwise `interpolated`. If a replacement cuts the period, each part has to meet those tests with its own side's readings.
- A period's import and export are swapped, with the same label, just when it begins in a `REVERSED` range that's in force. A meter is absent in a period just when that begins in an `ABSENT` range that's in force, the meter has no figure of its own there, and it isn't a feeder.
- Each ended silence, however long, is noted in just the periods that it overlaps, along with whether the range cuts it.

**From a period's own figures to its deductions** ([src/balance_rules.stet](src/balance_rules.stet), [src/balance_harms.stet](src/balance_harms.stet)):
- A site that's accepted is the tree that its file describes, with each meter after its parent. Each feeder has just the load that the file states, and no other meter has one.
- Deductions and losses use each load's watt-hours for that period, rounded as above. For `BACKWARD`, and for revising a silence that has ended, that's only tested.
- A meter's own figure is never replaced, and all that deduction adds is marked as `deduced`.
- An absent meter gets no figure, and is in no group. In the rest of this list, it doesn't count as a branch.
- A silent feeder whose branches are all known gets their sum plus its load. After that, on a feeder whose supply is known, a lone unknown branch gets exactly what balances it, load included. Two or more get one combined estimate that balances it, and no figure of their own. Nothing else is deduced.
- Deduction adds no error of its own. Suppose that each meter's own figure and each stated load is just what flowed in the period, and that absent meters carried nothing. (An `interpolated` figure is often inexact, even from a good meter.)
  - If no feeder loses anything, every deduced figure and combined estimate is right.
  - If just one feeder loses something on top of its load, its loss is exactly that, or is `unknown`. When it's `unknown`, that energy can end up in a deduced figure or in the loss of a feeder above it.
- A feeder has a loss for a period just when its own meter has a figure, and each branch has one of its own or from the meters below it.
- That period is rough just when a meter whose own figure stands in the balance, at any depth, has an ended silence in it. It's `balanced` just when it isn't rough and its loss is within the tolerance.
- A building's use and a feeder's loss are the exact difference between its meter and its branches, less the feeder's load, with the weakest of those meters' sources.

**From periods to the totals of `BUILDINGS` and `LOSSES`:**
- Each building, group and feeder gets the exact sum of its figures in the periods that have one, with the weakest of their sources and the number of those periods. A building's count is out of the periods in which it wasn't absent.
- A range is never `balanced` if any of its periods is rough or has no loss.
- A feeder's verdict rests on its checked periods, and on the sum of the rough ones whose silences the range doesn't cut. It's `unchecked` just when there are none of either. Otherwise it's `balanced` or `partial` just when those losses, added without their signs, are within the sum of their tolerances. So a `balanced` range can have periods that are off.

**What's saved, and who may do what:**
- No code alters or drops a saved reading, except to set it aside unchanged as void. A void reading never comes back. Both are also checked on every write.
- No code alters or drops a correction, except to mark it as withdrawn, once. So its number is never reused. That's also checked on every write.
- Unless the store fails, the change that saves a correction gives `conflict` just when it clashes with one that's in force, and isn't a repeat. It gives `mismatch` just when any other new replacement, unless it's forced, would leave a reset within 24 hours ([src/mismatch.stet](src/mismatch.stet)). It refuses nothing else. A repeat or a refusal changes nothing. A correction or a withdrawal is confirmed only after its change has returned, is saved under the name that the client's token gave, and touches no reading or other correction.
- A datagram is accepted as genuine just when it has the signature of the meter that it names, and no other is saved. The meter is told `OK` only after a change that holds that very reading has returned. Unless the store fails, that change refuses a reading only if its time has other values or was voided.
- A datagram that isn't genuine gets the same refusal whatever the secret is. That says nothing of timing.
- Until a client has given a valid token, it can't read, void or correct anything, and is sent only `ERR login`. `VOID` takes only the reading that it names.

## What's only tested
- **Against a plain model of the reports,** on random campuses with random loads and corrections ([src/model.tests](src/model.tests)): how the energy between two readings is shared among its periods, steadily or by a revision and its caps, and how that allows for swaps, rewirings and absences; that figures don't depend on the range, on repeats, on withdrawn corrections or on the order of arrival; the tolerance, with that of silent sub-feeders, the other verdicts and `off_periods`; and that each row of `PERIODS`, `BUILDINGS`, `LOSSES`, `BALANCE` and `READINGS` prints the right figures.
- **On random campuses, with no model:** that a meter which returns with just what was deduced for it changes no amount, if its relatives were silent for at most half as long ([src/returning.tests](src/returning.tests)); that when one of a group of buildings returns, on a feeder that loses nothing, nobody is deduced below zero; and that glitches change no total unless two come in a row.
- **On random campuses whose meters report only on boundaries,** where one missed reading makes a silence: that a range with a loss in every period, and no silence cut, gets the verdict that the real flows deserve, or `partial` ([src/verdicts.tests](src/verdicts.tests)); and that with no losses and no tolerance, `BACKWARD` over such a range names nobody on a sound campus, and names a lone reversed meter that puts a feeder off.
- **On random corrections, with no model** ([src/corrections.tests](src/corrections.tests)): that meters which were always backward, once marked, give every row of figures that they would have given if wired right; that listing meters which are always absent changes no other row; that replacing a meter, or rewiring it at the time of one of its readings, loses no energy and makes none up; that the same goes for rewiring a building that only draws or a roof that only supplies, on any boundary, if it has no relatives; and that a replacement with the wrong time, between two meters whose registers are far apart, is refused or gives the right total.
- **On random campuses made from known flows** ([src/wiring.tests](src/wiring.tests)): that whichever meters are absent, `BACKWARD` names no good one for its direction; and that whichever feeders are silent, a lone reversed meter gets only the best named, or all that tie.
- **On random loads, with no model** ([src/loads.tests](src/loads.tests)): that a stated load gives the same rows as a building that measures it would, if the tolerance has no percentage.
- **On every set of silent meters in one tree:** that no meter is left unknown if the others determine it.
- **By examples:** the rest of `BACKWARD`, and the pages of `READINGS`; that corrections are numbered from 1, and how their rows read; reading the text of the site file, a datagram or a request; how a signature is computed and a token is checked; refusing an unknown meter or a future time; and that any other genuine reading, or a valid login, gets through.
- **By simulation:** that acknowledged readings, corrections and withdrawals survive crashes and disk faults, and races between readings and voids, and between corrections.
