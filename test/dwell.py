#!/usr/bin/env python3
"""Sets a dwell on the built server, and watches its source through a run of faults and orders."""
import json
import os
import socket
import subprocess

SOURCES = ["gps", "galileo", "ptp", "irig", "ntp"]

command = [os.environ["PROGRAM"], "--port", "0", "--ntp-port", "0"]
server = subprocess.Popen(command, stdout=subprocess.PIPE)
caller = socket.socket(socket.AF_INET, socket.SOCK_DGRAM)
caller.settimeout(30)


def exchange(port, datagram):
    caller.sendto(datagram, ("127.0.0.1", port))
    return caller.recv(4096)


def ask(op, **fields):
    return json.loads(exchange(json_port, json.dumps({"op": op, **fields}).encode()))


def after(op, **fields):
    """Makes a change, and returns the source that `time` then names."""
    reply = ask(op, **fields)
    assert reply["ok"], reply
    return ask("time").get("source")


def check_no_dwell():
    assert ask("status")["dwell_seconds"] == 0
    after("skip", seconds=600)
    assert after("remove", source="gps") == "galileo"
    assert after("reconnect", source="gps") == "gps"


def check_a_source_is_kept():
    after("dwell", seconds=60)
    assert after("remove", source="gps") == "galileo"
    assert after("reconnect", source="gps") == "galileo"
    assert exchange(ntp_port, b"\x23" + bytes(47))[12:16] == b"GAL\0"
    assert after("skip", seconds=50) == "galileo"
    assert after("skip", seconds=11) == "gps"


def check_orders_and_a_new_dwell():
    after("skip", seconds=100)
    assert after("delay", source="gps", ns=1000) == "galileo"
    assert after("delay", source="gps", ns=0) == "galileo"
    assert after("follow", source="ptp") == "ptp"
    assert after("auto") == "gps"
    assert after("delay", source="gps", ns=1000) == "gps"
    assert after("dwell", seconds=0) == "galileo"
    assert after("delay", source="gps", ns=0) == "gps"


def check_no_flicker():
    after("dwell", seconds=60)
    seen = [after("skew", source="gps", ns=500)] + [after("skip", seconds=1) for _ in range(300)]
    assert 1 <= sum(one != other for one, other in zip(seen, seen[1:])) <= 6, seen
    after("skew", source="gps", ns=0)


def check_return_to_an_ordered_source():
    after("follow", source="ptp")
    assert after("remove", source="ptp") == "gps"
    assert after("reconnect", source="ptp") == "ptp"
    assert after("auto") == "gps"


def check_holdover():
    for source in SOURCES:
        after("remove", source=source)
    assert ask("time")["mode"] == "holdover"
    for source in ["irig", "gps", "galileo", "ptp", "ntp"]:
        assert after("reconnect", source=source) == "irig"
    assert after("skip", seconds=61) == "gps"


def check_restart_and_limits():
    after("remove", source="gps")
    assert after("reconnect", source="gps") == "galileo"
    after("restart")
    assert after("skip", seconds=2) == "gps"
    for seconds in [-1, 1.5, 3601]:
        assert ask("dwell", seconds=seconds)["error"] == "bad_request"
        assert ask("status")["dwell_seconds"] == 60
    after("dwell", seconds=3600)
    assert ask("status")["dwell_seconds"] == 3600


def check_longest_dwell():
    assert after("skew", source="gps", ns=3_000_000) == "galileo"
    assert after("skew", source="gps", ns=0) == "galileo"
    assert after("skip", seconds=3540) == "galileo"
    assert after("skip", seconds=61) == "gps"
    assert after("skip", seconds=86400) == "gps"


try:
    json_port = int(server.stdout.readline().removeprefix(b"listening on 127.0.0.1:"))
    ntp_port = int(server.stdout.readline().removeprefix(b"ntp listening on 127.0.0.1:"))
    check_no_dwell()
    check_a_source_is_kept()
    check_orders_and_a_new_dwell()
    check_no_flicker()
    check_return_to_an_ordered_source()
    check_holdover()
    check_restart_and_limits()
    check_longest_dwell()
    server.terminate()
    assert server.wait(10) == 0
finally:
    server.kill()
