#!/usr/bin/env python3
"""Runs the built server on the largest site, and asks for the longest report of each kind.

Every meter is silent for 3,000 periods across each end of the range, and ever shorter silences
cross the ends of those, which makes a report about as wide as it can be. In between, a meter reports
once in the number of periods that the argument gives. The reports are then made again, with every
kind of correction on every meter that can have it, and last with the largest load on every feeder.
"""
import concurrent.futures, functools, hmac, json, os, select, socket, subprocess, sys, time
from fractions import Fraction

SECRET, TOKEN = "a secret for this test", "a-token-for-this-test"
PORT = int(os.environ["PORT"])
STRIDE = int(sys.argv[1]) if len(sys.argv) > 1 else 100
START, PERIOD, PERIODS, LONGEST_GAP = 1_600_000_200, 900, 4_000, 3_000

# Each meter's parent and watt-hours per period. The last feeder loses some.
METERS = {"campus": (None, 0)}
for feeder in range(27):
    METERS[f"f{feeder}"] = ("campus", 36_000 + (5_000 if feeder == 26 else 0))
    METERS.update({f"b{feeder}-{n}": (f"f{feeder}", 1_000) for n in range(36)})
METERS["campus"] = (None, 27 * 36_000 + 5_000)
assert len(METERS) == 1_000


def stamp(period):
    return time.strftime("%Y-%m-%dT%H:%M:%SZ", time.gmtime(int(START + period * PERIOD)))


def sign(key, message):
    return hmac.digest(key.encode(), message.encode(), "sha256").hex()


key_of = functools.cache(lambda meter: sign(SECRET, meter))


def reading(meter, period, is_glitch=False):
    imported = 0 if is_glitch else METERS[meter][1] * (period + 2 * LONGEST_GAP)
    message = f"{meter} {stamp(period)} {imported} 0"
    return f"{message} {sign(key_of(meter), message)}".encode()


def send_all(datagrams):
    """Sends them a batch at a time, each until it's acknowledged."""
    with socket.socket(type=socket.SOCK_DGRAM) as udp:
        udp.connect(("127.0.0.1", PORT + 1))
        udp.settimeout(2)
        for at in range(0, len(datagrams), 200):
            waiting = {b"OK %b %b\n" % tuple(d.split()[:2]): d for d in datagrams[at:at + 200]}
            deadline = time.time() + 60
            while waiting:
                assert time.time() < deadline, "readings weren't acknowledged"
                for datagram in waiting.values():
                    udp.send(datagram)
                try:
                    while waiting:
                        reply = udp.recv(256)
                        assert reply.startswith(b"OK "), reply
                        waiting.pop(reply, None)
                except TimeoutError:
                    pass


def ask(request, times=f"{stamp(0)} {stamp(PERIODS)}"):
    """Returns a report's rows, and checks that meters are still answered while it's made."""
    with socket.create_connection(("127.0.0.1", PORT)) as tcp, tcp.makefile() as lines:
        tcp.sendall(f"LOGIN {TOKEN}\n".encode())
        assert lines.readline() == "OK 0\n"
        began, longest_wait = time.time(), 0
        tcp.sendall(f"{request} {times}\n".encode())
        while not select.select([tcp], [], [], 0.05)[0]:
            sent = time.time()
            send_all([reading("campus", 1)])
            longest_wait = max(longest_wait, time.time() - sent)
        status = lines.readline()
        assert status.startswith("OK "), status
        print(f"{request}: {time.time() - began:.1f} s, and a meter waited {longest_wait:.2f} s")
        assert longest_wait < 5
        return [lines.readline().rstrip() for _ in range(int(status[3:]))]


def correct(requests):
    with socket.create_connection(("127.0.0.1", PORT)) as tcp, tcp.makefile() as lines:
        tcp.sendall(f"LOGIN {TOKEN}\n".encode())
        assert lines.readline() == "OK 0\n"
        for request in requests:
            tcp.sendall(f"{request}\n".encode())
            assert lines.readline() == "OK 1\n"
            assert lines.readline().endswith(f" {request} by=test\n")


def replacement(meter, period):
    """The new meter starts where the old one ended, so no total changes."""
    pair = f"{int(METERS[meter][1] * (period + 2 * LONGEST_GAP))} 0"
    return f"REPLACED {meter} {stamp(period)} {pair} {pair}"


def start():
    server = subprocess.Popen(
        [os.environ["PROGRAM"], "--site", "site.json", "--data", "data",
         "--manager", f"127.0.0.1:{PORT}", "--meters", f"127.0.0.1:{PORT + 1}"],
        env={**os.environ, "METER_SECRET": SECRET, "MANAGER_TOKENS": f"test:{TOKEN}",
             "STET_MEMORY": "1G"},
        stdout=subprocess.PIPE)
    assert server.stdout.readline().startswith(b"listening")
    return server


def write_site(**feeder_settings):
    with open("site.json", "w") as site:
        json.dump({"meters": [
            {"name": name, "parent": parent,
             **({"kind": "building"} if name[0] == "b" else {"kind": "feeder", **feeder_settings})}
            for name, (parent, _) in METERS.items()]}, site)


write_site()
server = start()
try:
    began = time.time()
    periods = [1 - LONGEST_GAP, *range(1, PERIODS - 1, STRIDE), PERIODS - 1, PERIODS - 1 + LONGEST_GAP]
    for period in periods:
        skipped = "b1-1" if period in (periods[0], periods[-1]) else None  # It's silent across them.
        send_all([reading(meter, period) for meter in METERS if meter != skipped])
    print(f"about {len(periods) * len(METERS)} readings: {time.time() - began:.1f} s")

    start_edge, end_edge = periods[0], periods[-1]
    for halvings in range(1, 10):
        meter, gap = f"b1-{halvings}", LONGEST_GAP >> halvings
        inner = [start_edge + 1, end_edge - 1]
        start_edge, end_edge = inner[0] - gap, inner[1] + gap
        send_all([reading(meter, period) for period in [*inner, start_edge, end_edge]])

    # Every other reading is a zero, so all are strays, and a report has to look past them.
    for edge in (periods[0], periods[-2]):
        send_all([reading("b2-0", edge + Fraction(step, 10), is_glitch=step % 2)
                  for step in range(1, 10 * LONGEST_GAP)])

    # What was acknowledged has to survive this.
    server.kill()
    server.wait()
    server = start()

    # The server's memory can hold only one of these at a time.
    with concurrent.futures.ThreadPoolExecutor(4) as managers:
        buildings, *others = managers.map(ask, ["BUILDINGS"] * 4)
    assert all(other == buildings for other in others)
    assert len(buildings) == 972
    assert all(" net=4000000:interpolated net_periods=4000/4000 " in row for row in buildings)
    # A period is checked unless it's between readings that are over an hour apart.
    checked = sum(end - start for start, end in zip(periods, periods[1:]) if end - start <= 4)
    losses = ask("LOSSES")
    assert len(losses) == 28 and all(row.endswith(f" checked_periods={checked}/4000") for row in losses)
    assert [row for row in losses if "verdict=partial loss=0:" not in row] == [
        "f26 verdict=losing loss=20000000:interpolated loss_periods=4000/4000"
        f" off_periods={checked} checked_periods={checked}/4000"]
    assert sum(" net=1000:" in row for row in ask("PERIODS b0-0")) == PERIODS
    assert sum(" loss=5000:" in row for row in ask("BALANCE f26")) == PERIODS
    assert ask("BACKWARD") == []

    # Every meter is backward, and its readings cover the range, so none is absent there.
    began = time.time()
    requests = [f"REVERSED {meter} - -" for meter in METERS]
    requests += [f"ABSENT {meter} - -" for meter in METERS if meter[0] == "b"]
    requests += [replacement(meter, 2_000.5) for meter in METERS]
    requests += [replacement("b0-0", period + 0.25) for period in range(1, PERIODS - 1)]
    with concurrent.futures.ThreadPoolExecutor(8) as managers:
        list(managers.map(correct, [requests[first::8] for first in range(8)]))
    print(f"{len(requests)} corrections: {time.time() - began:.1f} s")
    server.kill()
    server.wait()
    server = start()

    assert [int(row.split()[0]) for row in ask("CORRECTIONS", "")] == [*range(1, len(requests) + 1)]
    assert ask("BUILDINGS") == [row.replace("=4000000:", "=-4000000:") for row in buildings]
    assert [row.split()[:3] for row in ask("LOSSES") if "verdict=partial loss=0:" not in row] == [
        ["f26", "verdict=gaining", "loss=-20000000:interpolated"]]
    assert sum(" net=-1000:" in row for row in ask("PERIODS b0-0")) == PERIODS
    assert sum(" loss=-5000:" in row for row in ask("BALANCE f26")) == PERIODS
    assert len(ask("BACKWARD")) == len(METERS)
    assert len(ask("READINGS b0-0", stamp(0))) == min(len(periods) - 1, 1_000)

    server.terminate()
    assert server.wait(20) == 0

    write_site(unmetered_watts=1_000_000_000)
    server = start()
    load = 250_000_000  # in each period
    assert ask("BUILDINGS") == [row.replace("=4000000:", "=-4000000:") for row in buildings]
    assert [row.split()[:3] for row in ask("LOSSES")] == [
        [name, "verdict=gaining", f"loss={-(load + 5_000 * (name == 'f26')) * PERIODS}:interpolated"]
        for name in METERS if name[0] != "b"]
    assert sum(" net=-1000:" in row for row in ask("PERIODS b0-0")) == PERIODS
    assert sum(f" loss={-load - 5_000}:" in row for row in ask("BALANCE f26")) == PERIODS
    assert len(ask("BACKWARD")) == len(METERS)

    server.terminate()
    assert server.wait(20) == 0
finally:
    server.kill()
