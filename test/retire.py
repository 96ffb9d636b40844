#!/usr/bin/env python3
"""Sends SIGTERM to the example converter at each stage of a job, on the built relay."""
import contextlib
import os
import pathlib
import signal
import socket
import subprocess

CLIENT = pathlib.Path(__file__).parent.parent / "examples" / "client.py"
PORT = int(os.environ["PORT"])
ADDRESS = f"127.0.0.1:{PORT}"
LARGE = bytes(range(256)) * (128 << 10)  # 32 MB, which is more than the sockets hold.


@contextlib.contextmanager
def started(arguments, **variables):
    """Runs a program in a group of its own, and waits for its first line."""
    with subprocess.Popen(
        arguments, env={**os.environ, **variables}, stdout=subprocess.PIPE, start_new_session=True,
    ) as process:
        try:
            assert process.stdout.readline()
            yield process
        finally:
            process.kill()


def ask():
    relay = socket.create_connection(("127.0.0.1", PORT), timeout=30)
    relay.sendall(b"caller demo-token-for-ann\nconvert from=docx to=odt\n")
    incoming = relay.makefile("rb")
    assert incoming.readline() == b"welcome\n"
    return relay, incoming


def begin_job(document):
    relay, incoming = ask()
    assert incoming.readline() == b"chain docx word odt\n"
    relay.sendall(b"data %d\n%b" % (len(document), document))
    return relay, incoming


def expect_no_chain():
    assert ask()[1].readline().startswith(b"error no-chain ")


def expect_done(incoming, document):
    output = bytearray()
    while (line := incoming.readline()).startswith(b"data "):
        output += incoming.read(int(line.split()[1]))
    assert line == b"done %d lost=\n" % len(document), line
    assert output == document


def while_idle(terminate):
    terminate()


def while_it_reads(terminate):
    relay, incoming = begin_job(b"lease")
    terminate()
    expect_no_chain()
    terminate()
    relay.sendall(b"end 5\n")
    expect_done(incoming, b"lease")


def while_its_command_runs(terminate):
    relay, incoming = begin_job(b"lease")
    relay.sendall(b"end 5\n")
    with open("gate", "w"):  # The command has begun once this opens, and runs until it's closed.
        terminate()
        expect_no_chain()
    expect_done(incoming, b"lease")


def while_it_writes(terminate):
    relay, incoming = begin_job(LARGE)
    relay.sendall(b"end %d\n" % len(LARGE))
    incoming.peek()
    terminate()
    expect_done(incoming, LARGE)


os.mkfifo("gate")
with started(
    [os.environ["PROGRAM"], "--listen", ADDRESS],
    CALLER_TOKENS="ann:demo-token-for-ann",
    CONVERTER_TOKENS="word:demo-token-for-word",
):
    for check, command in [
        (while_idle, "cat"),
        (while_it_reads, "cat"),
        (while_its_command_runs, "cat gate -"),
        (while_it_writes, "cat"),
    ]:
        for kill in [os.kill, os.killpg]:
            offer = [CLIENT, ADDRESS, "offer", command, "accepts=docx", "produces=odt"]
            with started(offer, RELAY_TOKEN="demo-token-for-word") as converter:
                check(lambda: kill(converter.pid, signal.SIGTERM))
                assert converter.wait(30) == 0
            expect_no_chain()
