#!/usr/bin/env python3
"""Resets connections to the built relay, after their sending sides have been closed."""
import contextlib
import socket
import struct
import time

from harness import (
    SOCKETS, Converter, connect, convert, expect_done, offer, run_against_new_relay,
    send_until_held_up)

HELLO = "data 5\nhelloend 5"


@contextlib.contextmanager
def soon_after_reset(relay, incoming):
    """Closes the sending side, and resets a second later. The block then has two seconds."""
    relay.shutdown(socket.SHUT_WR)
    time.sleep(1)
    relay.setsockopt(socket.SOL_SOCKET, socket.SO_LINGER, struct.pack("ii", 1, 0))
    incoming.close()
    relay.close()
    start = time.monotonic()
    yield
    assert time.monotonic() - start < 2


def a_caller_whose_job_is_running():
    word = Converter("word")
    word.relay.settimeout(10)
    caller = connect("caller", f"convert from=docx to=odt\n{HELLO}")
    word.read_job()
    with soon_after_reset(*caller):
        assert word.incoming.readline() == word.job + b" cancel\n"
    word.answer(b"fail canceled\n")

    # The next caller only closes its sending side.
    relay, incoming = connect("caller", f"convert from=docx to=odt\n{HELLO}")
    relay.shutdown(socket.SHUT_WR)
    word.read_job()
    time.sleep(3)
    word.answer(b"data 5\nhello", b"end 5\n")
    assert incoming.read() == b"chain docx word odt\ndata 5\nhellodone 5 lost=\n"


def a_waiting_caller():
    word = Converter("word")
    offer("accepts=odt produces=pdf")
    _long_job = connect("caller", f"convert from=docx to=odt\n{HELLO}")
    word.read_job()
    with soon_after_reset(*connect("caller", f"convert from=docx to=pdf\n{HELLO}")):
        expect_done(convert("from=odt to=pdf", [b"hello"]), [b"hello"])


def a_converter_whose_output_is_held_up():
    word, _print = Converter("word"), Converter("converter", "accepts=odt produces=pdf")
    relay, incoming = connect("caller", f"convert from=docx to=pdf\n{HELLO}")
    relay.settimeout(10)
    assert incoming.readline().startswith(b"chain ")
    word.read_job()
    send_until_held_up(word.relay, word.job + b" ")
    with soon_after_reset(word.relay, word.incoming):
        assert incoming.readline() == b"error dropped word left before it had finished\n"


def a_caller_at_any_stage(stage, is_held_up):
    word, twin = Converter("word"), Converter("twin")
    offer("accepts=odt produces=pdf")
    long_jobs = []
    for converter in [word, twin] if stage == "waiting" else [word]:
        long_jobs.append(connect("caller", f"convert from=docx to=odt\n{HELLO}"))
        converter.read_job()

    relay, incoming = connect("caller", "convert from=docx to=pdf retries=1")
    if stage != "waiting":
        assert incoming.readline().startswith(b"chain docx twin ")
    if stage == "retried":
        twin.drop_out()
        assert incoming.readline().startswith(b"retry ")
    if is_held_up:
        send_until_held_up(relay)
    else:
        relay.sendall(b"end 0\n")
    with soon_after_reset(relay, incoming):
        expect_done(convert("from=odt to=pdf", [b"hello"]), [b"hello"])


run_against_new_relay(a_caller_whose_job_is_running)
run_against_new_relay(a_waiting_caller)
if SOCKETS.exists():
    run_against_new_relay(a_converter_whose_output_is_held_up)
for stage in ["waiting", "running", "retried"]:
    for is_held_up in {False, SOCKETS.exists()}:
        run_against_new_relay(a_caller_at_any_stage, stage, is_held_up)
