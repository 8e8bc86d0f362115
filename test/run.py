#!/usr/bin/env python3
"""Tries the built server on real sockets: many callers at once, the longest skip, and a flood."""
import json
import os
import socket
import subprocess
import time
from concurrent.futures import ThreadPoolExecutor

SOURCES = ["gps", "galileo", "ptp", "irig", "ntp"]


class Caller:
    def __init__(self, port):
        self.port = port
        self.socket = socket.socket(socket.AF_INET, socket.SOCK_DGRAM)
        self.socket.settimeout(30)
        self.socket.connect(("127.0.0.1", port))

    def ask(self, op, **fields):
        self.socket.send(json.dumps({"op": op, **fields}).encode())
        return json.loads(self.socket.recv(4096))

    def order(self, op, **fields):
        reply = self.ask(op, **fields)
        assert reply["ok"], reply


def poll(port):
    caller = Caller(port)
    return [caller.ask("time") for _ in range(2000)]


def check_concurrent_polls_in_holdover(caller):
    for source in SOURCES:
        caller.order("remove", source=source)
    with ThreadPoolExecutor(16) as pool:
        runs = list(pool.map(poll, [caller.port] * 16))

    for run in runs:
        times = [int(reply["time_ns"]) for reply in run]
        assert times == sorted(times)
    replies = sorted((reply for run in runs for reply in run), key=lambda r: int(r["time_ns"]))
    for before, after in zip(replies, replies[1:]):
        assert int(before["time_ns"]) < int(after["time_ns"]), (before, after)
        assert before["error_bound_ns"] <= after["error_bound_ns"], (before, after)
        assert after["mode"] == "holdover", after

    for source in SOURCES:
        caller.order("reconnect", source=source)


def check_longest_skip(caller):
    began = time.monotonic()
    caller.order("skip", seconds=86400)
    print(f"skipping a day took {time.monotonic() - began:.2f} s")
    assert caller.ask("time")["error_bound_ns"] < 1000


def check_largest_skews(caller):
    caller.order("skew", source="gps", ns=10**18)
    caller.order("skew", source="galileo", ns=-(10**18))
    reply = caller.ask("follow", source="gps")
    assert reply["error"] == "contradicted", reply
    assert abs(reply["disagreement"][0]["offset_ns"] - 2 * 10**18) <= 250, reply


def check_only_the_latest_changes_are_remembered(caller):
    padding = "x" * 950
    for number in range(10_001):
        caller.order("restart", id=number, padding=padding)
    boot = caller.ask("status")["boot"]
    caller.order("restart", id=1, padding=padding)
    assert caller.ask("status")["boot"] == boot
    caller.order("restart", id=0, padding=padding)
    assert caller.ask("status")["boot"] == boot + 1


def check_junk_is_ignored(caller):
    for junk in [b"", b"\xff" * 1024, b"[" * 1024, b'{"op":' * 170, b" " * 65000]:
        caller.socket.send(junk)
    assert caller.ask("status", id=5)["id"] == 5


server = subprocess.Popen([os.environ["PROGRAM"], "--port", "0"], stdout=subprocess.PIPE)
try:
    caller = Caller(int(server.stdout.readline().removeprefix(b"listening on 127.0.0.1:")))
    assert abs(int(caller.ask("time")["time_ns"]) - time.time_ns()) < 5 * 10**9
    check_concurrent_polls_in_holdover(caller)
    check_longest_skip(caller)
    check_largest_skews(caller)
    check_only_the_latest_changes_are_remembered(caller)
    check_junk_is_ignored(caller)
    server.terminate()
    assert server.wait(10) == 0
    assert server.stdout.read() == b"", "without --ntp-port, there's no second line"
finally:
    server.kill()
