#!/usr/bin/env python3
"""Sends SIGTERM to the example converter at each stage of a job, on the built relay."""
import os
import signal

from harness import connect, example_converter, expect_done, read_outcome, run_against_new_relay

LARGE = bytes(range(256)) * (128 << 10)  # 32 MB, which is more than the sockets hold.


def ask():
    relay, incoming = connect("caller", "convert from=docx to=odt")
    relay.settimeout(30)
    return relay, incoming


def begin_job(document):
    relay, incoming = ask()
    assert incoming.readline() == b"chain docx word odt\n"
    relay.sendall(b"data %d\n%b" % (len(document), document))
    return relay, incoming


def expect_no_chain():
    assert ask()[1].readline().startswith(b"error no-chain ")


def while_idle(terminate):
    terminate()


def while_it_reads(terminate):
    relay, incoming = begin_job(b"lease")
    terminate()
    expect_no_chain()
    terminate()
    relay.sendall(b"end 5\n")
    expect_done(read_outcome(incoming), [b"lease"])


def while_its_command_runs(terminate):
    relay, incoming = begin_job(b"lease")
    relay.sendall(b"end 5\n")
    with open("gate", "w"):  # The command has begun once this opens, and runs until it's closed.
        terminate()
        expect_no_chain()
    expect_done(read_outcome(incoming), [b"lease"])


def while_it_writes(terminate):
    relay, incoming = begin_job(LARGE)
    relay.sendall(b"end %d\n" % len(LARGE))
    incoming.peek()
    terminate()
    expect_done(read_outcome(incoming), [LARGE])


def at_every_stage():
    os.mkfifo("gate")
    for check, command in [
        (while_idle, "cat"),
        (while_it_reads, "cat"),
        (while_its_command_runs, "cat gate -"),
        (while_it_writes, "cat"),
    ]:
        for kill in [os.kill, os.killpg]:
            with example_converter(command) as converter:
                check(lambda: kill(converter.pid, signal.SIGTERM))
                assert converter.wait(30) == 0
            expect_no_chain()


run_against_new_relay(at_every_stage)
