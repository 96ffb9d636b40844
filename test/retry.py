#!/usr/bin/env python3
"""Has the built relay retry jobs, for the example caller and at the limits on copies."""
import os
import pathlib
import socket
import subprocess

from harness import PORT, TOKENS, connect, run_against_new_relay

CLIENT = pathlib.Path(__file__).parent.parent / "examples" / "client.py"


class Converter:
    """A connection that answers only when it's told to."""

    def __init__(self, name, fields="accepts=docx produces=odt"):
        self.relay, self.incoming = connect("converter", f"offer {fields}", name)
        assert self.incoming.readline() == b"ready\n"

    def read_job(self):
        self.job = self.incoming.readline().split()[0]
        document = bytearray()
        while (words := self.incoming.readline().split())[1] == b"data":
            document += self.incoming.read(int(words[2]))
        assert words == [self.job, b"end", b"%d" % len(document)], words
        return document

    def answer(self, *frames):
        self.relay.sendall(b"".join(b"%b %b" % (self.job, frame) for frame in frames))

    def drop_out(self):
        self.relay.shutdown(socket.SHUT_RDWR)


def the_example_caller(twin_finishes):
    word, twin = Converter("word"), Converter("twin")
    source, target = pathlib.Path("lease.docx"), pathlib.Path(f"{twin_finishes}.odt")
    source.write_bytes(b"hello")
    fields = ["from=docx", "to=odt", "retries=1"]
    with subprocess.Popen(
        [CLIENT, f"127.0.0.1:{PORT}", "convert", source, target, *fields],
        env={**os.environ, "RELAY_TOKEN": TOKENS["caller"]}, stdout=subprocess.PIPE, text=True,
    ) as caller:
        assert word.read_job() == b"hello"
        word.answer(b"data 8\nXXXXXXXX", b"data 1\nX")  # The second waits for the first to go out.
        word.drop_out()
        assert twin.read_job() == b"hello"
        twin.answer(b"data 5\nhello", *[b"end 5\n"] * twin_finishes)
        twin.drop_out()
        said = caller.stdout.read().splitlines()

    assert said == [
        "chain docx word odt",
        "retry dropped word left before it had finished",
        "chain docx twin odt",
        *["done 5 lost="] * twin_finishes,
    ], said
    if twin_finishes:
        assert caller.returncode == 0 and target.read_bytes() == b"hello"
    else:
        assert caller.returncode == 1 and not target.exists()


for twin_finishes in [True, False]:
    run_against_new_relay(the_example_caller, twin_finishes)
