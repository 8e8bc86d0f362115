"""Starts, asks and stops the built server, for the scripts beside this file."""
import json
import os
import socket
import subprocess
from contextlib import contextmanager

HOST = "127.0.0.1"
SOURCES = ["gps", "galileo", "ptp", "irig", "ntp"]


class Caller:
    """Uses one socket for both ports, so that replies arrive in the order that they were sent."""

    def __init__(self, json_port, ntp_port=None):
        self.json_port = json_port
        self.ntp_port = ntp_port
        self.socket = socket.socket(socket.AF_INET, socket.SOCK_DGRAM)
        self.socket.settimeout(30)

    def send(self, port, datagram):
        self.socket.sendto(datagram, (HOST, port))

    def exchange(self, port, datagram):
        self.send(port, datagram)
        reply, sender = self.socket.recvfrom(4096)
        assert sender == (HOST, port), sender
        return reply

    def ask(self, op, **fields):
        return json.loads(self.exchange(self.json_port, json.dumps({"op": op, **fields}).encode()))

    def change(self, op, **fields):
        """Sends a request that has to be accepted."""
        reply = self.ask(op, **fields)
        assert reply["ok"], reply

    def change_all(self, op, **fields):
        for source in SOURCES:
            self.change(op, source=source, **fields)


def command(json_port, ntp_port=None):
    ntp_flags = [] if ntp_port is None else ["--ntp-port", str(ntp_port)]
    return [os.environ["PROGRAM"], "--port", str(json_port), *ntp_flags]


def read_port(output, prefix):
    return int(output.readline().removeprefix(f"{prefix} {HOST}:".encode()))


@contextmanager
def running_server(with_ntp):
    """Yields a Caller of a new server, which then has to stop cleanly when it's told to."""
    server = subprocess.Popen(command(0, 0 if with_ntp else None), stdout=subprocess.PIPE)
    try:
        json_port = read_port(server.stdout, "listening on")
        ntp_port = read_port(server.stdout, "ntp listening on") if with_ntp else None
        yield Caller(json_port, ntp_port)
        server.terminate()
        assert server.wait(10) == 0
        assert server.stdout.read() == b"", "it prints one line for each port, and no more"
    finally:
        server.kill()
