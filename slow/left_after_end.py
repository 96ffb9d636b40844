#!/usr/bin/env python3
"""Holds up a departed converter's output for longer than keepalive takes to find that it has gone.

It takes about two minutes, on Linux: PROGRAM=tmp/main PORT=7070 slow/left_after_end.py
"""
import pathlib
import sys
import time

sys.path.append(str(pathlib.Path(__file__).parent.parent / "test"))
from harness import Converter, connect, run_against_new_relay, send_until_held_up


def a_converter_that_left_after_its_end():
    word, printer = Converter("word"), Converter("converter", "accepts=odt produces=pdf")
    _relay, incoming = connect("caller", "convert from=docx to=pdf\nend 0")
    word.read_job()
    word.answer(b"end %d\n" % send_until_held_up(word.relay, word.job + b" "))
    word.incoming.close()
    word.relay.close()

    time.sleep(130)
    printer.read_job()
    printer.answer(b"end 0\n")
    assert incoming.read() == b"chain docx word odt converter pdf\ndone 0 lost=\n"


run_against_new_relay(a_converter_that_left_after_its_end)
