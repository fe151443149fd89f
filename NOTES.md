# Notes

## Rules that must always hold
1. The periods between two readings that aren't strays add up to their exact difference in watt-hours, with any swaps undone, unless the meter was reset or replaced between them, and none of them is negative. A replacement's registers count as a reading on their own side.
2. A lone silent meter gets exactly what balances its feeder, after that feeder's stated load. When it returns, its own readings replace that estimate.
3. Two silent meters on one feeder get only a combined estimate, and neither gets a figure of its own. A sub-feeder that's deduced from below isn't one of the two, and nor is an absent meter.
4. Every figure says whether it was measured, interpolated or deduced, and never claims to be better than what it was made from.
5. A feeder is never called `balanced`, for a period or a range, if any of that time is rough or has no loss, as when its own balance is standing in for a silent meter.
6. A reading that was acknowledged is never lost or altered, even by a correction, though the manager may void it, and nobody but its meter can send one.
7. A period's figures depend only on which readings there are and which corrections are in force: not on their order, on repeats, on withdrawn corrections, or on the range of the report.
8. A meter that was always backward, once marked so, gives every figure that it would have given if wired right.
9. Listing a meter that's always absent changes no other figure.
10. A correction that was confirmed is never lost or altered, though a manager may withdraw it, for good. Its number is never reused.
11. A stated load is never reported as a loss, and a real loss on top of it still shows in full.
12. Rewiring a building that only draws, or a roof that only supplies, on a period boundary and with no estimates from relatives, loses no energy once it's marked.

## Other rules
README.md explains the terms, and has the rest of the rules.

**Readings and the site file**
- A reading's time may be any whole second from 1970 on, so a backlog can be sent late and in any order. The reply gives that time in UTC, and a leap second counts as the second after it.
- Readings and corrections are saved by the meter's name. If the site file drops a meter, that meter's corrections can still be listed and withdrawn, and its readings count again once it's listed again. If the file makes a meter a feeder, `ABSENT` no longer has any effect on it.
- A load is written as plain digits, so `null`, `500.0` and `"500"` are refused.

**Deductions and totals**
- A silent feeder is deduced from its branches and its stated load if the branches are all known or absent, and otherwise from its parent and siblings. So one whose branches are all absent gets just its load. A figure or a combined estimate that's deduced from above includes that feeder's losses.
- Only a feeder balances. A building uses an unknown amount itself, so a silent meter behind one is never deduced from it.
- A total has the weakest label of its periods, even if there are readings at both ends of its range. A group's row counts all of the range's periods, even if one of its meters is absent in some.

**Silences that have ended**
- An ended silence's estimates are scaled down to its real total, or topped up evenly, for import and export separately. They then count as interpolated. A period that had no estimate starts from a steady share. What the meter itself reported of a period is first taken off that period's estimate.
- A silence of over 3,000 periods is filled first, so it does shape a relative's shorter one. The rest are filled in rounds, shortest first. The last round has those of over 1,500 periods, the one before it those of over 750, and so on by halves. Estimates use only what's already filled. So among those, a relative's silence always counts if it's at most half as long, and two in one round give each other no estimate, though their group may cap both.
- A group caps a returning building even if its buildings have roofs or batteries behind them. A cap is never below zero, so a group that drew leaves no room for export.
- A loss during a meter's silence shows once the meter returns, in a range that has the whole silence. Its total is then right, but it's spread over the whole silence.
- If an ended silence covers part of a period in which its meter is absent, that part has no estimate, and makes no feeder's period rough.

**Tolerance**
- The percentage is of the feeder's net, or of its branches' nets added without their signs if that's more. A silent sub-feeder that's deduced from below passes its loss up with its tolerance, from any depth. That tolerance is worked out in the same way, from its deduced net and its branches.

**`BACKWARD`**
- A meter whose energy can only go one way seems backward if its net goes the other way by more than the tolerance's watt-hours a period. So ask about a solar roof over a range that has daylight. A building behind an absent one counts when direction is judged, as a roof or a battery does.
- Any other meter seems backward if reversing it would remove half of its feeders' mismatch, and three quarters of the part that's over the tolerance. It's tried against all of a feeder's rough periods, even if it stands in the balance of only some of them.
- Of such meters on one feeder, only the best is named, or all that tie. While a feeder is silent, its branches count as its parent's. If that's for only part of the range, a better meter hides another just if it would remove at least half as much on the feeder that the other helps most.
- A meter that seems backward is only named. Its figures stay as it reported them until it's marked `REVERSED`, and `BACKWARD` then judges the swapped ones.

**Corrections**
- A building is taken to draw across a rewiring even if it has a roof or a battery behind it.
- A replacement's registers are given as the meters show them, even if they're wired backward.
- Any reset within 24 hours makes a replacement a `mismatch`, even one beyond another replacement. `WITHDRAW` and `VOID` are never refused for leaving one. `FORCE` is in capitals, and a line that has it on any other request isn't a command.
- A correction with several mistakes gets the first of `unknown`, `time`, `range`, `value`, `future`, `feeder`, `conflict` and `mismatch`. A range from `-` to the start of 1970 is empty. A number is just digits, so `WITHDRAW 0` is `missing` and `WITHDRAW -1` is `value`.
