"""The largest site, and how the scripts here start the built server on it and talk to it."""
import functools, hmac, json, os, select, socket, subprocess, time

SECRET, TOKEN = "a secret for this test", "a-token-for-this-test"
PORT = int(os.environ["PORT"])
START, PERIOD, PERIODS, LONGEST_REVISABLE = 1_600_000_200, 900, 4_000, 3_000

# Each meter's parent and watt-hours per period. The last feeder loses some.
METERS = {"campus": (None, 0)}
for feeder in range(27):
    METERS[f"f{feeder}"] = ("campus", 36_000 + (5_000 if feeder == 26 else 0))
    METERS.update({f"b{feeder}-{n}": (f"f{feeder}", 1_000) for n in range(36)})
METERS["campus"] = (None, 27 * 36_000 + 5_000)
assert len(METERS) == 1_000


def stamp(period):
    return time.strftime("%Y-%m-%dT%H:%M:%SZ", time.gmtime(int(START + period * PERIOD)))


def sign(key, message):
    return hmac.digest(key.encode(), message.encode(), "sha256").hex()


key_of = functools.cache(lambda meter: sign(SECRET, meter))


def register(meter, period):
    return int(METERS[meter][1] * (period + 2 * LONGEST_REVISABLE))


def datagram(meter, period, imported, exported):
    message = f"{meter} {stamp(period)} {imported} {exported}"
    return f"{message} {sign(key_of(meter), message)}".encode()


def reading(meter, period, is_glitch=False):
    return datagram(meter, period, 0 if is_glitch else register(meter, period), 0)


def send_all(datagrams):
    """Sends them a batch at a time, each until it's acknowledged."""
    with socket.socket(type=socket.SOCK_DGRAM) as udp:
        udp.connect(("127.0.0.1", PORT + 1))
        udp.settimeout(2)
        for at in range(0, len(datagrams), 200):
            waiting = {b"OK %b %b\n" % tuple(d.split()[:2]): d for d in datagrams[at:at + 200]}
            deadline = time.time() + 60
            while waiting:
                assert time.time() < deadline, "readings weren't acknowledged"
                for each in waiting.values():
                    udp.send(each)
                try:
                    while waiting:
                        reply = udp.recv(256)
                        assert reply.startswith(b"OK "), reply
                        waiting.pop(reply, None)
                except TimeoutError:
                    pass


def ask(request, times=f"{stamp(0)} {stamp(PERIODS)}"):
    """Returns a report's rows, and checks that meters are still answered while it's made."""
    with socket.create_connection(("127.0.0.1", PORT)) as tcp, tcp.makefile() as lines:
        tcp.sendall(f"LOGIN {TOKEN}\n".encode())
        assert lines.readline() == "OK 0\n"
        began, longest_wait = time.time(), 0
        tcp.sendall(f"{request} {times}\n".encode())
        while not select.select([tcp], [], [], 0.05)[0]:
            sent = time.time()
            send_all([reading("campus", 1)])
            longest_wait = max(longest_wait, time.time() - sent)
        status = lines.readline()
        assert status.startswith("OK "), status
        print(f"{request}: {time.time() - began:.1f} s, and a meter waited {longest_wait:.2f} s")
        assert longest_wait < 5
        return [lines.readline().rstrip() for _ in range(int(status[3:]))]


def correct(requests):
    with socket.create_connection(("127.0.0.1", PORT)) as tcp, tcp.makefile() as lines:
        tcp.sendall(f"LOGIN {TOKEN}\n".encode())
        assert lines.readline() == "OK 0\n"
        for request in requests:
            tcp.sendall(f"{request}\n".encode())
            assert lines.readline() == "OK 1\n"
            assert lines.readline().endswith(f" {request.removesuffix(' FORCE')} by=test\n")


def replacement(meter, period):
    """The new meter starts where the old one ended, so no total changes."""
    pair = f"{register(meter, period)} 0"
    return f"REPLACED {meter} {stamp(period)} {pair} {pair}"


def start():
    server = subprocess.Popen(
        [os.environ["PROGRAM"], "--site", "site.json", "--data", "data",
         "--manager", f"127.0.0.1:{PORT}", "--meters", f"127.0.0.1:{PORT + 1}"],
        env={**os.environ, "METER_SECRET": SECRET, "MANAGER_TOKENS": f"test:{TOKEN}",
             "STET_MEMORY": "1G"},
        stdout=subprocess.PIPE)
    assert server.stdout.readline().startswith(b"listening")
    return server


def write_site(**feeder_settings):
    with open("site.json", "w") as site:
        json.dump({"meters": [
            {"name": name, "parent": parent,
             **({"kind": "building"} if name[0] == "b" else {"kind": "feeder", **feeder_settings})}
            for name, (parent, _) in METERS.items()]}, site)
