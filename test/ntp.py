#!/usr/bin/env python3
"""Polls the built server's NTP port on real sockets, through a run of staged failures."""
import json
import os
import select
import struct
import subprocess

from helpers import command, running_server

SECOND = 10**9
ORIGIN = bytes(range(1, 9))
REQUEST = b"\x23\x00\x06" + bytes(37) + ORIGIN


def poll(caller, beginning, request=REQUEST):
    reply = caller.exchange(caller.ntp_port, request)
    assert len(reply) == 48 and reply.startswith(bytes.fromhex(beginning)), reply.hex()
    assert reply[24:32] == ORIGIN, reply.hex()
    return reply


def is_refused(caller, code):
    reply = poll(caller, "E4 00 06 EC 00 00 00 00 FF FF FF FF")
    return reply[12:] == code + bytes(8) + ORIGIN + bytes(16)


def is_ignored(caller, datagram):
    caller.send(caller.ntp_port, datagram)
    return not select.select([caller.socket], [], [], 0.2)[0]


def date_at(reply, at):
    """In nanoseconds since 1970, for any date until 2106."""
    seconds, fraction = struct.unpack_from(">II", reply, at)
    return (seconds - 2_208_988_800) % 2**32 * SECOND + fraction * SECOND // 2**32


def dispersion_of(error_bound):
    return -(-error_bound * 65_536 // SECOND)


def timestamps(reply):
    if reply.startswith(b"{"):
        return [int(json.loads(reply)["time_ns"])]
    return [date_at(reply, 32), date_at(reply, 40)]


def check_polls(caller):
    caller.change("skip", seconds=600)
    reply = poll(caller, "24 01 06 EC 00 00 00 00 00 00 00 01 47 50 53 00")
    assert date_at(reply, 16) <= date_at(reply, 32) < date_at(reply, 40)
    poll(caller, "1C", b"\x1b" + REQUEST[1:])
    poll(caller, "24", b"\xe3" + REQUEST[1:] + bytes(20))


def check_junk_is_ignored(caller):
    wrong_kinds = [bytes([first]) + REQUEST[1:] for first in [0x24, 0x26, 0x13]]
    wrong_sizes = [b"", REQUEST[:47], REQUEST.ljust(1025), REQUEST.ljust(65_000)]
    for junk in wrong_kinds + wrong_sizes + [b'{"op":"restart"}'.ljust(48)]:
        assert is_ignored(caller, junk), junk[:48]
    status = caller.ask("status")
    assert status["boot"] == 1 and status["ntp_requests"] == 3, status
    assert status["ntp_fault"] == "none" and status["ntp_limit_ns"] == SECOND, status
    poll(caller, "24", REQUEST.ljust(1024))


def check_both_ports_show_one_clock(caller, at_once):
    requests = [(caller.json_port, b'{"op":"time"}'), (caller.ntp_port, REQUEST)] * 1000
    times = []
    for start in range(0, len(requests), at_once):
        for port, datagram in requests[start : start + at_once]:
            caller.send(port, datagram)
        for _ in range(at_once):
            times += timestamps(caller.socket.recv(4096))
    assert len(times) == 3000 and times == sorted(set(times))


def check_changes_of_source(caller):
    caller.change("skew", source="gps", ns=3_000_000)
    assert poll(caller, "24 01")[12:16] == b"GAL\0"
    caller.change("follow", source="ntp")
    assert poll(caller, "24 02")[12:16] == b"NTP\0"
    caller.change("skew", source="gps", ns=0)
    caller.change("auto")


def check_holdover_and_the_limit(caller):
    caller.change("skip", seconds=600)
    caller.change_all("remove")
    caller.change("skip", seconds=3600)

    # The bound depends on how many real seconds have passed, so src/ntp.tests has the exact figures.
    before = caller.ask("time")["error_bound_ns"]
    reply = poll(caller, "24 01")
    after = caller.ask("time")["error_bound_ns"]
    assert dispersion_of(before) <= int.from_bytes(reply[8:12], "big") <= dispersion_of(after)
    assert reply[12:16] == b"HOLD"
    assert 3599 * SECOND < date_at(reply, 40) - date_at(reply, 16) < 3660 * SECOND

    caller.change("ntp_limit", ns=50_000)
    warned = poll(caller, "E4 10")
    assert warned[12:24] == reply[12:24]
    assert date_at(reply, 40) < date_at(warned, 32) < date_at(warned, 40)
    assert date_at(warned, 40) < int(caller.ask("time")["time_ns"])

    caller.change_all("reconnect")
    caller.change("skip", seconds=120)
    poll(caller, "24 01")
    for limit in [0, 16 * SECOND + 1]:
        assert caller.ask("ntp_limit", ns=limit)["error"] == "bad_request"


def check_refusals(caller):
    caller.change_all("remove")
    caller.change("restart")
    assert is_refused(caller, b"INIT") and caller.ask("status")["ntp_limit_ns"] == 50_000
    caller.change("ntp_fault", fault="deny")
    assert is_refused(caller, b"DENY")

    caller.change_all("reconnect")
    caller.change("skip", seconds=120)
    caller.change("ntp_fault", fault="rate")
    assert is_refused(caller, b"RATE")

    caller.change("ntp_fault", fault="silent")
    count = caller.ask("status")["ntp_requests"]
    assert is_ignored(caller, REQUEST) and caller.ask("time")["ok"]
    assert caller.ask("status")["ntp_requests"] == count + 1

    caller.change("ntp_fault", fault="none")
    poll(caller, "24 01")
    assert caller.ask("ntp_fault", fault="slow")["error"] == "bad_request"


def check_leap_past_2036(caller):
    caller.change_all("skew", ns=4 * 10**17)
    caller.change("skip", seconds=2)
    poll(caller, "E4 10 06 EC 00 00 00 00 FF FF FF FF")
    caller.change("restart")
    caller.change("skip", seconds=120)

    before = int(caller.ask("time")["time_ns"]) // SECOND
    (seconds,) = struct.unpack_from(">I", poll(caller, "24 01"), 40)
    after = int(caller.ask("time")["time_ns"]) // SECOND
    assert before <= seconds - 2_208_988_800 + 4_294_967_296 <= after


def check_taken_port_is_refused(port, ntp_port):
    ended = subprocess.run(command(port, ntp_port), capture_output=True, text=True, timeout=30)
    assert ended.returncode == 1 and ended.stdout == "", ended
    assert str(ntp_port) in ended.stderr and "in use" in ended.stderr, ended


with running_server(with_ntp=True) as caller:
    check_polls(caller)
    check_junk_is_ignored(caller)
    check_both_ports_show_one_clock(caller, at_once=1)
    check_changes_of_source(caller)
    check_holdover_and_the_limit(caller)
    check_refusals(caller)
    check_leap_past_2036(caller)
    check_both_ports_show_one_clock(caller, at_once=40)
    check_taken_port_is_refused(0, caller.ntp_port)
    check_taken_port_is_refused(os.environ["PORT"], os.environ["PORT"])
