# Campus Meter Balance

A collector for a tree of energy meters. Meters send cumulative readings over UDP whenever they like. The server divides the energy into common periods, deduces a silent meter from its relatives, and revises that estimate when the meter returns. Over TCP, the energy manager reads building totals, unexplained losses and meters that seem to be wired backward.

## Try it
Build it with `stet build`, and start it:

    export METER_SECRET=change-this-long-secret MANAGER_TOKENS=ann:change-this-long-token
    tmp/main --site example/site.json --data data --meters 127.0.0.1:7001 --manager 127.0.0.1:7000 &

Once it says that it's listening, send some readings from bash. The hall stays silent.

    hmac() { printf %s "$2" | openssl dgst -sha256 -hmac "$1" -r | cut -c1-64; }
    send() { echo "$* $(hmac "$(hmac "$METER_SECRET" "$1")" "$*")" >&4; head -1 <&4; }
    exec 4<> /dev/udp/127.0.0.1/7001
    send campus 2027-01-04T10:00:00Z 50000 0;  send campus 2027-01-04T10:15:00Z 59000 0
    send lab 2027-01-04T09:55:00Z 7000 0;      send lab 2027-01-04T10:20:00Z 12000 0
    send lab-roof 2027-01-04T10:00:00Z 0 100;  send lab-roof 2027-01-04T10:15:00Z 0 600
    send battery 2027-01-04T10:00:00Z 300 0;   send battery 2027-01-04T10:15:00Z 2300 0

    exec 3<> /dev/tcp/127.0.0.1/7000
    printf 'LOGIN change-this-long-token\nBUILDINGS 2027-01-04T10:00:00Z 2027-01-04T10:15:00Z\n' >&3
    head -4 <&3

After an `OK` for each reading, that prints:

    OK 0
    OK 2
    hall net=4000:deduced net_periods=1/1 use=4000:deduced use_periods=1/1
    lab net=3000:interpolated net_periods=1/1 use=3500:interpolated use_periods=1/1

## The site file
It lists up to 1,000 meters, each after its `parent`, as [example/site.json](example/site.json) does. A `feeder` should equal the sum of its branches. A `building` uses energy itself, and may have other meters behind it. A `solar` roof or a `battery` has no branches.

| Optional setting | Default | Meaning |
|-|-|-|
| `period_minutes` | 15 | The length of a period. |
| `silent_after_minutes` | 60 | Between readings that are further apart, energy follows what the meter's relatives saw, and not a steady rate. |
| `tolerance` | `{"percent": 2, "watt_hours": 50}` | A feeder may be off by the sum of these in each period. |

## Meters, over UDP
A datagram is `METER TIME IMPORT EXPORT SIGNATURE`. The time is RFC 3339, and the registers are watt-hours of up to 15 digits. Import flows away from the grid. The signature is the hex HMAC-SHA-256 of all that's before the last space. Its key is the meter's own: the lower-case hex HMAC-SHA-256 of its name under `METER_SECRET`.

The reply is `OK METER TIME` once the reading is on disk. Repeats are harmless, so send again after no reply or `ERR down METER TIME`. In place of `down`, the word may be `conflict` (other values were sent for that time), `future`, `unknown` (not in the site file) or `voided`. A bad datagram gets `ERR syntax` or `ERR signature`, or nothing if it's unsigned or over 256 bytes.

## The manager, over TCP
The first line is `LOGIN TOKEN`. Each request is a line, and its reply is `OK n` and n rows, or `ERR word`. A range includes FROM but not TO, and both have to be on period boundaries.

| Request | Rows |
|-|-|
| `BUILDINGS FROM TO` | Each building's `net` (import less export) and `use` (net less the meters behind it), and then the `combined` estimate of each group of meters that were silent together |
| `LOSSES FROM TO` | Each feeder's `loss`, how many periods were off, and a `verdict`: `balanced`, `losing`, `gaining`, `uneven` (errors cancel out) or `unchecked` |
| `BACKWARD FROM TO` | Each meter that seems to be wired backward, with the evidence |
| `PERIODS METER FROM TO` | One meter, period by period |
| `BALANCE FEEDER FROM TO` | One feeder's loss, period by period |
| `READINGS METER FROM` | The meter's next 1,000 readings |
| `VOID METER TIME` | None. It leaves a glitched reading out of every figure, for good |

A figure is `WATT_HOURS:SOURCE`, or `unknown`. It's `measured` if there are readings at both ends of the period, `interpolated` if it's a share of the difference between readings at other times, and `deduced` if it comes from other meters. A sum has the weakest source of its parts, and `net_periods=90/96` says how many periods it covers.

The errors are `login` and `command`, which close the connection, and `unknown`, `not_feeder`, `missing`, `time`, `range`, `too_long` and `down`. A range may have 40,000 periods, or 4,000,000 divided by the number of meters if that's fewer. The largest report takes about 2 s and about 400 MB. Nothing is encrypted and replies to meters aren't signed, so use a network that you trust, or a tunnel.

## What's proved
These hold for each call that returns. Overflow and indexes are checked at run time.
- Adding the energy between two consecutive readings to the periods that hold them raises those periods by exactly the difference, for import and for export, whether it's spread steadily or revised to follow estimates. No other period changes, and none is negative.
- On a feeder whose supply is known, a lone unknown branch gets exactly what balances it. Two or more get one combined estimate that balances it, and no figure of their own.
- Deduction never replaces a meter's own figure, and all that it adds is marked as deduced.
- A total, a building's use and a feeder's loss are the exact sum or difference of the figures that they're given, and never have a better source than those.
- A feeder has a loss for a period exactly when its own meter has a figure, and each branch has one of its own or from the meters below it.

**Checked on every write:** a saved reading is never altered or dropped, except to be voided.

**Only tested:** finding the readings for a report, and passing the right figures from each of those steps to the next; telling a silent, a measured and an interpolated period apart; how a revision is shaped; that deduction reaches every meter that it can (against a model); that figures don't depend on the range or the order of arrival; verdicts and backward wiring; signatures, logins and the text of replies; and that acknowledged readings survive crashes and disk faults.
