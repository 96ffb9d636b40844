#!/usr/bin/env python3
"""Takes a line of 900 callers through the built relay while converters come and go."""
import contextlib
import threading
import time
from concurrent.futures import ThreadPoolExecutor

from harness import Converter, connect, offer, run_against_new_relay

FORMATS = ",".join(f"f{number}" for number in range(30))
FEATURES = [f"k{number}" for number in range(10)]
WORD = "accepts=docx produces=odt preserves=k0"


def serve(word, is_replaced):
    """Plays word for 900 jobs."""
    for _ in range(900):
        document = word.read_job()
        time.sleep(0.01)
        leaving = word
        if is_replaced:
            word = Converter("word", WORD)
            leaving.relay.sendall(b"retire\n")
        leaving.answer(b"data 2\n" + document, b"end 2\n")


@contextlib.contextmanager
def reconnecting(fields):
    """Has a converter reconnect ten times a second."""
    def reconnect():
        while not is_over.is_set():
            converter = Converter("twin", fields)
            time.sleep(0.1)
            converter.drop_out()

    is_over = threading.Event()
    with ThreadPoolExecutor(1) as threads:
        outcome = threads.submit(reconnect)
        try:
            yield
        finally:
            is_over.set()
    outcome.result()


def a_long_line(is_replaced, do_requests_differ=False):
    for _ in range(100):
        offer(f"accepts={FORMATS} produces={FORMATS} preserves={','.join(FEATURES)}")
    threading.Thread(target=serve, args=[Converter("word", WORD), is_replaced], daemon=True).start()

    wishes = [",".join(FEATURES[1:] + [str(own)] * do_requests_differ) for own in range(900)]
    callers = [
        connect("caller", f"convert from=docx to=odt optional=k0,{lost}\ndata 2\nhiend 2")
        for lost in wishes
    ]
    for (relay, incoming), lost in zip(callers, wishes):
        with relay, incoming:
            reply = incoming.read().decode()
        assert reply == f"chain docx word odt\ndata 2\nhidone 2 lost={lost}\n", reply


def a_long_line_beside_an_unrelated_converter():
    with reconnecting("accepts=png produces=jpg"):
        a_long_line(is_replaced=False)


def different_requests_beside_a_converter_that_they_might_use():
    with reconnecting("accepts=docx produces=odt preserves=k1"):
        a_long_line(is_replaced=True, do_requests_differ=True)


run_against_new_relay(a_long_line, True, max_cpu_seconds=15)
run_against_new_relay(a_long_line_beside_an_unrelated_converter, max_cpu_seconds=15)
run_against_new_relay(different_requests_beside_a_converter_that_they_might_use)
