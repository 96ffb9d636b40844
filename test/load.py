#!/usr/bin/env python3
"""Tries the built relay on real sockets, with large documents and at its limits."""
import contextlib
import itertools
import random
import threading
import time
from concurrent.futures import ThreadPoolExecutor

from harness import (
    Converter, connect, convert, expect_done, names, new_relay, offer, run_against_new_relay)

MEGABYTE = random.Random(1).randbytes(1 << 20)


def a_document_larger_than_the_relays_memory():
    offer("accepts=a produces=b", bytes.upper)
    offer("accepts=b produces=c", lambda chunk: chunk.hex().encode())
    reply = convert("from=a to=c", [MEGABYTE] * 600)
    expect_done(reply, [MEGABYTE.upper().hex().encode()] * 600)


def a_converter_that_writes_far_more_than_it_reads():
    offer("accepts=a produces=b", lambda chunk: chunk * 20)
    zeros = bytes(1 << 20)
    expect_done(convert("from=a to=b", [zeros] * 20), [zeros] * 400)


def a_dropout_in_mid_stream():
    offer("accepts=a produces=b")
    offer("accepts=b produces=c", quit_after=5 << 20)
    offer("accepts=c produces=d")
    said, _ = convert("from=a to=d", [MEGABYTE] * 100)
    assert said == "error dropped converter left before it had finished\n", said

    offer("accepts=b produces=c")
    expect_done(convert("from=a to=d", [MEGABYTE]), [MEGABYTE])


def a_thousand_callers_at_once():
    all_have_started = threading.Event()
    for fields in ["accepts=a produces=b", "accepts=b produces=c"] * 4:
        offer(fields, lambda chunk: all_have_started.wait() and chunk)

    documents = [[b"%d " % number * 10_000] for number in range(1000)]
    with ThreadPoolExecutor(len(documents)) as callers:
        replies = callers.map(lambda document: convert("from=a to=c", document), documents)
        all_have_started.set()
    for reply, document in zip(replies, documents):
        expect_done(reply, document)


FEATURES = ",".join(names("feature"))


def the_longest_chain_with_the_longest_lists():
    essential = ",".join(names("feature"))
    for step in range(256):
        accepts, produces = ",".join(names(step)), ",".join(names(step + 1))
        offer(f"accepts={accepts} produces={produces} preserves={essential}")

    lost = names("lost")[0]
    optional = ",".join(names("feature")[1:] + [lost])
    fields = f"from={names(0)[0]} to={names(256)[0]} essential={essential} optional={optional}"
    expect_done(convert(fields, [MEGABYTE]), [MEGABYTE], lost)


def a_pool_of_converters_that_know_many_formats():
    formats, features = ",".join(names("format")), ",".join(names("feature")[:20])
    for _ in range(100):
        offer(f"accepts={formats} produces={formats} preserves={features}")

    fields = f"from={names('format')[0]} to={names('format')[1]} optional={features}"
    for _ in range(300):
        expect_done(convert(fields, [b"lease"]), [b"lease"])


def offer_the_largest_roster(kinds, keeps_features):
    """255 converters of so many kinds form a ring, and one more leads into it."""
    for number in range(255):
        accepts, produces = ",".join(names((number + 1) % kinds)), ",".join(names(number % kinds))
        offer(f"accepts={accepts} produces={produces} preserves={FEATURES}")
    way_in = names(1 % kinds)[1]
    offer(f"accepts=docx produces={way_in} preserves={FEATURES if keeps_features else ''}")


def searches_of_the_largest_roster(kinds, keeps_features):
    offer_the_largest_roster(kinds, keeps_features)

    # Only a feature that's lost should cost a search of its own.
    for _ in range(100 if keeps_features else 10):
        reply = convert(f"from=docx to={names(0)[0]} optional={FEATURES}", [b"lease"])
        expect_done(reply, [b"lease"], "" if keeps_features else FEATURES)


def a_shutdown_during_many_long_searches():
    with new_relay() as relay:
        offer_the_largest_roster(255, keeps_features=False)
        request = f"convert from=docx to={names(0)[0]} optional={FEATURES}"
        callers = [connect("caller", request) for _ in range(300)]
        start = time.monotonic()
        relay.terminate()
        replies = [incoming.readline() for _, incoming in callers]
        assert time.monotonic() - start < 3
        assert all(reply.startswith((b"chain ", b"error stopping ")) for reply in replies)
        for end in itertools.chain(*callers):
            end.close()


def form_a_line(fields):
    """700 callers wait for a converter that's in use, until it leaves."""
    with contextlib.ExitStack() as connections:
        def ask(request):
            _, incoming = map(connections.enter_context, connect("caller", request))
            return incoming

        bottleneck = Converter("converter", f"accepts=docx produces=0 preserves={FEATURES}")
        request = f"convert from=docx {fields}"
        assert ask(request).readline().startswith(b"chain ")
        waiting = [ask(request) for _ in range(700)]
        expect_done(convert("from=pdf to=pdf", [b"lease"]), [b"lease"])

        bottleneck.drop_out()
        for incoming in waiting:
            assert incoming.readline().startswith(b"error no-chain ")


def a_line_for_a_long_chain():
    for step in range(255):
        offer(f"accepts={step} produces={step + 1}")
    form_a_line("to=128")


def a_line_beside_converters_that_almost_fit():
    offer(f"accepts=0 produces=1 preserves={FEATURES}")
    for _ in range(254):
        offer(f"accepts=0 produces=1 preserves={FEATURES.rpartition(',')[0]}")
    form_a_line(f"to=1 essential={FEATURES}")


def a_line_beside_two_idle_pools():
    for number in range(255):
        offer(f"accepts=0 produces={1 + number % 2} preserves={FEATURES}")
    form_a_line(f"to=1 essential={FEATURES}")


for check in [
    a_document_larger_than_the_relays_memory,
    a_converter_that_writes_far_more_than_it_reads,
    a_dropout_in_mid_stream,
    a_thousand_callers_at_once,
    the_longest_chain_with_the_longest_lists,
]:
    run_against_new_relay(check)

run_against_new_relay(a_pool_of_converters_that_know_many_formats, max_cpu_seconds=10)
for shape in itertools.product([1, 16, 255], [True, False]):
    run_against_new_relay(searches_of_the_largest_roster, *shape, max_cpu_seconds=10)
for check in [
    a_line_for_a_long_chain,
    a_line_beside_converters_that_almost_fit,
    a_line_beside_two_idle_pools,
]:
    run_against_new_relay(check, max_cpu_seconds=10)
a_shutdown_during_many_long_searches()
