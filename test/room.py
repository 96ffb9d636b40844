#!/usr/bin/env python3
"""Fills the built relay, which has room for one connection for each MB of its memory limit."""
import contextlib
import random
import socket
from concurrent.futures import ThreadPoolExecutor

from harness import PORT, TOKENS, offer, run_against_new_relay


def knock(connections, role, opening=""):
    """Returns a socket that `connections` will close, or None if the relay is full."""
    relay = connections.enter_context(socket.create_connection(("127.0.0.1", PORT), timeout=120))
    relay.sendall(f"{role} {TOKENS[role]}\n{opening}".encode())
    with relay.makefile("rb") as incoming:
        line = incoming.readline()
    if line == b"welcome\n":
        return relay

    assert line.startswith(b"error full "), line
    relay.close()
    return None


def more_callers_than_there_is_room_for():
    offer("accepts=docx produces=odt")
    with contextlib.ExitStack() as connections:
        request = "convert from=docx to=odt\n"
        let_in = [bool(knock(connections, "caller", request)) for _ in range(600)]
        assert let_in == [True] * 495 + [False] * 105, f"{sum(let_in)} were let in"
        offer("accepts=docx produces=odt")


def leave(relay, bad_line):
    """Hangs up, after a bad line if there is one, and waits until the relay has too."""
    relay.sendall(bad_line)
    relay.shutdown(socket.SHUT_WR)
    with relay, relay.makefile("rb") as incoming:
        assert (b"error bad-line " in incoming.read()) == bool(bad_line)


def any_comings_and_goings(room, kept):
    """Peers of both roles sign in, most without a request or an offer, and some leave again."""
    rng = random.Random(room)
    with contextlib.ExitStack() as connections:
        present = []
        for turn in range(room * 8):
            if present and rng.randrange(4) == 0:
                leave(present.pop(rng.randrange(len(present))), rng.choice([b"", b"bye\n"]))
                continue

            role = "converter" if rng.randrange(4) == 0 else "caller"
            opening = "offer accepts=a produces=b\n" if role == "converter" and turn % 2 else ""
            peer = knock(connections, role, opening)
            is_due = len(present) < (room - kept if role == "caller" else room)
            assert bool(peer) == is_due, f"a {role} came with {len(present)} of {room} taken"
            if peer:
                present.append(peer)

        for _ in range(room - len(present)):
            assert knock(connections, "converter")


def callers_who_rush_the_door(room, kept):
    with contextlib.ExitStack() as connections:
        with ThreadPoolExecutor(8) as callers:
            peers = callers.map(lambda _: knock(connections, "caller"), range(room))
        assert sum(map(bool, peers)) == room - kept
        for _ in range(kept):
            offer("accepts=a produces=b")


run_against_new_relay(more_callers_than_there_is_room_for, megabytes=512)
for room, kept in [(19, 4), (32, 8), (63, 15), (64, 16), (100, 16)]:
    for check in [any_comings_and_goings, callers_who_rush_the_door]:
        run_against_new_relay(check, room, kept, megabytes=room)
