#!/usr/bin/env python3
"""Has the built relay report the longest lists of losses that its limits allow."""
import threading
from concurrent.futures import ThreadPoolExecutor

from harness import Converter, connect, convert, expect_done, names, offer, run_against_new_relay


def features_of(numbers):
    return ",".join(sorted(name for number in numbers for name in names(number)))


def the_longest_list_of_losses():
    for step in range(256):
        offer(f"accepts={step} produces={step + 1} preserves={','.join(names(step))}")

    expect_done(convert("from=0 to=256", [b"lease"]), [b"lease"], features_of(range(256)))


def the_longest_lists_of_losses_all_at_once():
    """240 converters answer together. Each loses all that the other 255 preserve."""
    all_have_started = threading.Barrier(240)

    def in_step(chunk):
        all_have_started.wait()
        return chunk

    for number in range(256):
        offer(f"accepts={number} produces=pdf preserves={','.join(names(number))}", in_step)

    with ThreadPoolExecutor(240) as callers:
        replies = callers.map(lambda own: convert(f"from={own} to=pdf", [b"a"]), range(240))
    for own, reply in enumerate(replies):
        expect_done(reply, [b"a"], features_of(set(range(256)) - {own}))


def the_longest_list_of_losses_after_three_retries():
    """All 256 converters are replaced between attempts, by ones with features of their own."""
    def join(number, accepts):
        fields = f"accepts={accepts} produces=pdf preserves={','.join(names(number))}"
        return Converter("converter", fields)

    working = join(0, "docx")
    others = [join(number, "tiff") for number in range(1, 256)]
    _caller, told = connect("caller", "convert from=docx to=pdf retries=3\nend 0")
    assert told.readline().startswith(b"chain ")
    for first in [256, 511, 766]:
        for other in others:
            other.leave()
        others = [join(first + number, "tiff") for number in range(1, 255)]
        working, crashed = join(first, "docx"), working
        crashed.leave()
        assert told.readline().startswith(b"retry ") and told.readline().startswith(b"chain ")

    assert working.read_job() == b""
    working.answer(b"end 0\n")
    line = told.readline().decode()
    assert line == f"done 0 lost={features_of(set(range(1021)) - {766})}\n", line[:100]


run_against_new_relay(the_longest_list_of_losses_after_three_retries)
run_against_new_relay(the_longest_list_of_losses)
run_against_new_relay(the_longest_lists_of_losses_all_at_once, megabytes=512)
