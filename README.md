# Campus Meter Balance

A collector for a tree of energy meters. A meter sends `METER TIME IMPORT EXPORT SIGNATURE` over UDP, and gets `OK METER TIME` once the reading is on disk.

The energy manager connects over TCP, sends `LOGIN TOKEN`, and then asks for reports.
