#!/usr/bin/env python3
"""Sets a dwell on the built server, and watches its source through a run of faults and orders."""
from helpers import running_server


def source_after(caller, op, **fields):
    """Makes a change, and returns the source that `time` then names."""
    caller.change(op, **fields)
    return caller.ask("time")["source"]


def check_no_dwell(caller):
    assert caller.ask("status")["dwell_seconds"] == 0
    caller.change("skip", seconds=600)
    assert source_after(caller, "remove", source="gps") == "galileo"
    assert source_after(caller, "reconnect", source="gps") == "gps"


def check_a_source_is_kept(caller):
    caller.change("dwell", seconds=60)
    assert source_after(caller, "remove", source="gps") == "galileo"
    assert source_after(caller, "reconnect", source="gps") == "galileo"
    assert caller.exchange(caller.ntp_port, b"\x23" + bytes(47))[12:16] == b"GAL\0"
    assert source_after(caller, "skip", seconds=50) == "galileo"
    assert source_after(caller, "skip", seconds=11) == "gps"


def check_orders_and_a_new_dwell(caller):
    caller.change("skip", seconds=100)
    assert source_after(caller, "delay", source="gps", ns=1000) == "galileo"
    assert source_after(caller, "delay", source="gps", ns=0) == "galileo"
    assert source_after(caller, "follow", source="ptp") == "ptp"
    assert source_after(caller, "auto") == "gps"
    assert source_after(caller, "delay", source="gps", ns=1000) == "gps"
    assert source_after(caller, "dwell", seconds=0) == "galileo"
    assert source_after(caller, "delay", source="gps", ns=0) == "gps"


def check_no_flicker(caller):
    caller.change("dwell", seconds=60)
    seen = [source_after(caller, "skew", source="gps", ns=500)]
    seen += [source_after(caller, "skip", seconds=1) for _ in range(300)]
    assert 1 <= sum(one != other for one, other in zip(seen, seen[1:])) <= 6, seen
    caller.change("skew", source="gps", ns=0)


def check_return_to_an_ordered_source(caller):
    caller.change("follow", source="ptp")
    assert source_after(caller, "remove", source="ptp") == "gps"
    assert source_after(caller, "reconnect", source="ptp") == "ptp"
    assert source_after(caller, "auto") == "gps"


def check_holdover(caller):
    caller.change_all("remove")
    assert caller.ask("time")["mode"] == "holdover"
    for source in ["irig", "gps", "galileo", "ptp", "ntp"]:
        assert source_after(caller, "reconnect", source=source) == "irig"
    assert source_after(caller, "skip", seconds=61) == "gps"


def check_restart_and_limits(caller):
    caller.change("remove", source="gps")
    assert source_after(caller, "reconnect", source="gps") == "galileo"
    caller.change("restart")
    assert source_after(caller, "skip", seconds=2) == "gps"
    for seconds in [-1, 1.5, 3601]:
        assert caller.ask("dwell", seconds=seconds)["error"] == "bad_request"
        assert caller.ask("status")["dwell_seconds"] == 60
    caller.change("dwell", seconds=3600)
    assert caller.ask("status")["dwell_seconds"] == 3600


def check_longest_dwell(caller):
    assert source_after(caller, "skew", source="gps", ns=3_000_000) == "galileo"
    assert source_after(caller, "skew", source="gps", ns=0) == "galileo"
    assert source_after(caller, "skip", seconds=3540) == "galileo"
    assert source_after(caller, "skip", seconds=61) == "gps"
    assert source_after(caller, "skip", seconds=86400) == "gps"


with running_server(with_ntp=True) as caller:
    check_no_dwell(caller)
    check_a_source_is_kept(caller)
    check_orders_and_a_new_dwell(caller)
    check_no_flicker(caller)
    check_return_to_an_ordered_source(caller)
    check_holdover(caller)
    check_restart_and_limits(caller)
    check_longest_dwell(caller)
