#!/usr/bin/env python3
"""Resets connections to the built relay, after their sending sides have been closed."""
import contextlib
import pathlib
import socket
import struct
import time

from harness import PORT, Converter, connect, convert, expect_done, offer, run_against_new_relay

HELLO = "data 5\nhelloend 5"
SOCKETS = pathlib.Path("/proc/net/tcp")


@contextlib.contextmanager
def soon_after_reset(relay, incoming):
    """Closes the sending side, and resets a second later. The block then has two seconds."""
    relay.shutdown(socket.SHUT_WR)
    time.sleep(1)
    relay.setsockopt(socket.SOL_SOCKET, socket.SO_LINGER, struct.pack("ii", 1, 0))
    incoming.close()
    relay.close()
    start = time.monotonic()
    yield
    assert time.monotonic() - start < 2


def a_caller_whose_job_is_running():
    word = Converter("word")
    word.relay.settimeout(10)
    caller = connect("caller", f"convert from=docx to=odt\n{HELLO}")
    word.read_job()
    with soon_after_reset(*caller):
        assert word.incoming.readline() == word.job + b" cancel\n"
    word.answer(b"fail canceled\n")

    # The next caller only closes its sending side.
    relay, incoming = connect("caller", f"convert from=docx to=odt\n{HELLO}")
    relay.shutdown(socket.SHUT_WR)
    word.read_job()
    time.sleep(3)
    word.answer(b"data 5\nhello", b"end 5\n")
    assert incoming.read() == b"chain docx word odt\ndata 5\nhellodone 5 lost=\n"


def a_waiting_caller():
    word = Converter("word")
    offer("accepts=odt produces=pdf")
    _long_job = connect("caller", f"convert from=docx to=odt\n{HELLO}")
    word.read_job()
    with soon_after_reset(*connect("caller", f"convert from=docx to=pdf\n{HELLO}")):
        expect_done(convert("from=odt to=pdf", [b"hello"]), [b"hello"])


def relay_catches_up(peer):
    """Returns whether the relay reads all that the peer has sent, within about half a second."""
    ports = [f"{PORT:04X}", f"{peer.getsockname()[1]:04X}"]
    for pause in [0.001, 0.01, 0.1, 0.5]:
        time.sleep(pause)
        for row in SOCKETS.read_text().splitlines():
            _, local, remote, _, queues, *_ = row.split()
            if [local[-4:], remote[-4:]] == ports and queues.endswith(":00000000"):
                return True
    return False


def a_converter_whose_output_is_held_up():
    word, _print = Converter("word"), Converter("converter", "accepts=odt produces=pdf")
    relay, incoming = connect("caller", f"convert from=docx to=pdf\n{HELLO}")
    relay.settimeout(10)
    assert incoming.readline().startswith(b"chain ")
    word.read_job()

    # With much more than this, TCP would hold the close back, and the relay would never see it.
    while relay_catches_up(word.relay):
        word.answer(b"data 16384\n" + bytes(16384))
    with soon_after_reset(word.relay, word.incoming):
        assert incoming.readline() == b"error dropped word left before it had finished\n"


run_against_new_relay(a_caller_whose_job_is_running)
run_against_new_relay(a_waiting_caller)
if SOCKETS.exists():
    run_against_new_relay(a_converter_whose_output_is_held_up)
