#!/usr/bin/env python3
"""Drops a performer's network under the built relay, which takes about three minutes.

    stet build && slow/dropped.py tmp/main

It needs Linux. It's in Python because losing every packet takes a filter on the client's socket.
"""
import contextlib
import ctypes
import socket
import struct
import subprocess
import sys
import tempfile
import time
from concurrent.futures import ThreadPoolExecutor
from pathlib import Path

PROGRAM = Path(sys.argv[1]).resolve()
SCRIPT = Path(__file__).resolve().parent.parent / "examples/flood.txt"
BENS_LINE = "FOR 3 Ben: Our cradles knocked against the ceiling\n"
SO_ATTACH_FILTER, SO_DETACH_FILTER = 26, 27
DROP_EVERYTHING = ctypes.create_string_buffer(struct.pack("HBBI", 6, 0, 0, 0))  # ret #0


class Client:
    def __init__(self, port, name):
        self.socket = socket.create_connection(("127.0.0.1", port))
        self.heard = ""
        self.say(f"/join {name}")
        self.listen(1)

    def say(self, line):
        self.socket.sendall(f"{line}\n".encode())

    def listen(self, seconds):
        end = time.monotonic() + seconds
        while (left := end - time.monotonic()) > 0:
            self.socket.settimeout(left)
            with contextlib.suppress(socket.timeout):
                piece = self.socket.recv(1 << 16)
                assert piece, "the relay hung up"
                self.heard += piece.decode()

    def lose_network(self):
        program = struct.pack("HP", 1, ctypes.addressof(DROP_EVERYTHING))
        self.socket.setsockopt(socket.SOL_SOCKET, SO_ATTACH_FILTER, program)

    def regain_network(self):
        self.socket.setsockopt(socket.SOL_SOCKET, SO_DETACH_FILTER, 0)


@contextlib.contextmanager
def ana_and_ben():
    command = [PROGRAM, "--listen", "127.0.0.1:0", "--script", SCRIPT]
    with tempfile.TemporaryDirectory() as folder, subprocess.Popen(
        command, cwd=folder, stdout=subprocess.PIPE, stderr=subprocess.DEVNULL, text=True
    ) as relay:
        try:
            port = int(relay.stdout.readline().rsplit(":", 1)[1])
            ana, ben = Client(port, "Ana"), Client(port, "Ben")
            ana.listen(1)
            ana.heard = ben.heard = ""
            yield ana, ben
        finally:
            relay.terminate()


def drop(quiet, quiet_before=0):
    """After `quiet_before` seconds Ben drops for good, and nothing is sent to him for `quiet` more."""
    with ana_and_ben() as (ana, ben):
        ana.listen(quiet_before)
        ben.lose_network()
        began = time.monotonic()
        for second in range(118):
            if second == quiet:
                ana.say("/start 3")
            elif second > quiet and second % 20 == 0:
                ana.say("are you there, Ben?")
            ana.listen(1)
            if "LEFT Ben\n" in ana.heard:
                break

        took = time.monotonic() - began
        assert "LEFT Ben\n" in ana.heard and took <= 120, "Ben still counts as connected"
        ana.say("/start 3")  # in case she hasn't yet
        ana.listen(5)
        assert BENS_LINE in ana.heard.split("LEFT Ben\n")[1], "his line wasn't supplied"
        return f"left after {took:.0f} s"


def outage(quiet, is_busy):
    """After that many quiet seconds, Ben drops for ten."""
    with ana_and_ben() as (ana, ben):
        ana.listen(quiet)
        ben.lose_network()
        for second in range(10):
            if is_busy:
                ana.say(f"chatter {second}")
            ana.listen(1)

        ben.regain_network()
        ana.listen(125)
        ben.say("still here")
        ana.listen(1)
        ben.listen(1)
        assert "LEFT" not in ana.heard, "Ben was disconnected"
        assert ben.heard == ana.heard and "still here" in ben.heard, "Ben missed something"
        return "stayed"


# A line that's sent just before a quiet connection would have been given up is the slowest case.
cases = [(drop, quiet) for quiet in [0, *range(3, 120, 5), 120]]
# The quickest is a drop just before a quiet connection is next probed.
cases += [(drop, 120, quiet_before) for quiet_before in range(4, 16)]
cases += [(outage, quiet, is_busy) for quiet in range(0, 40, 4) for is_busy in (False, True)]
with ThreadPoolExecutor(len(cases)) as pool:
    runs = [pool.submit(*case) for case in cases]

for (check, *arguments), run in zip(cases, runs):
    print(check.__name__, *arguments, f"FAILED: {run.exception()}" if run.exception() else run.result())

sys.exit(any(run.exception() for run in runs))
