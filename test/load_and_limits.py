#!/usr/bin/env python3
"""Tries the built server on real sockets: many callers at once, the longest skip, and a flood."""
import time
from concurrent.futures import ThreadPoolExecutor

from helpers import Caller, running_server


def poll(port):
    caller = Caller(port)
    return [caller.ask("time") for _ in range(2000)]


def check_concurrent_polls_in_holdover(caller):
    caller.change_all("remove")
    with ThreadPoolExecutor(16) as pool:
        runs = list(pool.map(poll, [caller.json_port] * 16))

    for run in runs:
        times = [int(reply["time_ns"]) for reply in run]
        assert times == sorted(times)
    replies = sorted((reply for run in runs for reply in run), key=lambda r: int(r["time_ns"]))
    for before, after in zip(replies, replies[1:]):
        assert int(before["time_ns"]) < int(after["time_ns"]), (before, after)
        assert before["error_bound_ns"] <= after["error_bound_ns"], (before, after)
        assert after["mode"] == "holdover", after

    caller.change_all("reconnect")


def check_longest_skip(caller):
    began = time.monotonic()
    caller.change("skip", seconds=86400)
    print(f"skipping a day took {time.monotonic() - began:.2f} s")
    assert caller.ask("time")["error_bound_ns"] < 1000


def check_largest_skews(caller):
    caller.change("skew", source="gps", ns=10**18)
    caller.change("skew", source="galileo", ns=-(10**18))
    reply = caller.ask("follow", source="gps")
    assert reply["error"] == "contradicted", reply
    assert abs(reply["disagreement"][0]["offset_ns"] - 2 * 10**18) <= 250, reply


def check_only_the_latest_changes_are_remembered(caller):
    padding = "x" * 950
    for number in range(10_001):
        caller.change("restart", id=number, padding=padding)
    boot = caller.ask("status")["boot"]
    caller.change("restart", id=1, padding=padding)
    assert caller.ask("status")["boot"] == boot
    caller.change("restart", id=0, padding=padding)
    assert caller.ask("status")["boot"] == boot + 1


def check_junk_is_ignored(caller):
    for junk in [b"", b"\xff" * 1024, b"[" * 1024, b'{"op":' * 170, b" " * 65000]:
        caller.send(caller.json_port, junk)
    assert caller.ask("status", id=5)["id"] == 5


with running_server(with_ntp=False) as caller:
    assert abs(int(caller.ask("time")["time_ns"]) - time.time_ns()) < 5 * 10**9
    check_concurrent_polls_in_holdover(caller)
    check_longest_skip(caller)
    check_largest_skews(caller)
    check_only_the_latest_changes_are_remembered(caller)
    check_junk_is_ignored(caller)
