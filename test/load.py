#!/usr/bin/env python3
"""Tries the built relay on real sockets, with large documents and at its limits."""
import contextlib
import hashlib
import itertools
import math
import os
import random
import resource
import socket
import subprocess
import threading
import time
from concurrent.futures import ThreadPoolExecutor

PORT = int(os.environ["PORT"])
TOKENS = {role: os.urandom(16).hex() for role in ["caller", "converter"]}
MEGABYTE = random.Random(1).randbytes(1 << 20)


def connect(role, opening):
    relay = socket.create_connection(("127.0.0.1", PORT), timeout=120)
    relay.setsockopt(socket.IPPROTO_TCP, socket.TCP_NODELAY, 1)
    relay.sendall(f"{role} {TOKENS[role]}\n{opening}\n".encode())
    incoming = relay.makefile("rb")
    assert incoming.readline() == b"welcome\n"
    return relay, incoming


def offer(fields, change=lambda chunk: chunk, quit_after=None):
    """Starts a converter that answers each chunk at once, and doesn't read while it writes."""
    relay, incoming = connect("converter", f"offer {fields}")
    assert incoming.readline() == b"ready\n"

    def serve():
        with relay, incoming:
            while line := incoming.readline():
                match line.split():
                    case [_, b"convert", _, _]:
                        sent = 0
                    case [job, b"data", size]:
                        chunk = change(incoming.read(int(size)))
                        relay.sendall(b"%b data %d\n%b" % (job, len(chunk), chunk))
                        sent += len(chunk)
                        if quit_after and sent >= quit_after:
                            return
                    case [job, b"end", _]:
                        relay.sendall(b"%b end %d\n" % (job, sent))
                    case [job, b"cancel"]:
                        relay.sendall(b"%b fail canceled\n" % job)

    threading.Thread(target=serve, daemon=True).start()


def convert(fields, chunks):
    """Sends the chunks as one frame. Returns the output's digest and the relay's last line."""
    relay, incoming = connect("caller", f"convert {fields}")

    def upload():
        size = sum(map(len, chunks))
        with contextlib.suppress(OSError):  # The last line says what went wrong.
            for chunk in [b"data %d\n" % size, *chunks, b"end %d\n" % size]:
                relay.sendall(chunk)
            relay.shutdown(socket.SHUT_WR)

    with relay, incoming, ThreadPoolExecutor(1) as uploader:
        uploader.submit(upload)
        output = hashlib.sha256()
        while (line := incoming.readline()).startswith((b"chain ", b"data ")):
            if line.startswith(b"data "):
                output.update(incoming.read(int(line.split()[1])))
    return output.hexdigest(), line.decode()


def expect_done(reply, chunks, lost=""):
    digest = hashlib.sha256()
    for chunk in chunks:
        digest.update(chunk)
    assert reply == (digest.hexdigest(), f"done {sum(map(len, chunks))} lost={lost}\n"), reply


def a_document_larger_than_the_relays_memory():
    offer("accepts=a produces=b", bytes.upper)
    offer("accepts=b produces=c", lambda chunk: chunk.hex().encode())
    reply = convert("from=a to=c", [MEGABYTE] * 600)
    expect_done(reply, [MEGABYTE.upper().hex().encode()] * 600)


def a_converter_that_writes_far_more_than_it_reads():
    offer("accepts=a produces=b", lambda chunk: chunk * 20)
    zeros = bytes(1 << 20)
    expect_done(convert("from=a to=b", [zeros] * 20), [zeros] * 400)


def a_dropout_in_mid_stream():
    offer("accepts=a produces=b")
    offer("accepts=b produces=c", quit_after=5 << 20)
    offer("accepts=c produces=d")
    _, line = convert("from=a to=d", [MEGABYTE] * 100)
    assert line == "error dropped converter left before it had finished\n", line

    offer("accepts=b produces=c")
    expect_done(convert("from=a to=d", [MEGABYTE]), [MEGABYTE])


def a_thousand_callers_at_once():
    all_have_started = threading.Event()
    for fields in ["accepts=a produces=b", "accepts=b produces=c"] * 4:
        offer(fields, lambda chunk: all_have_started.wait() and chunk)

    documents = [[b"%d " % number * 10_000] for number in range(1000)]
    with ThreadPoolExecutor(len(documents)) as callers:
        replies = callers.map(lambda document: convert("from=a to=c", document), documents)
        all_have_started.set()
    for reply, document in zip(replies, documents):
        expect_done(reply, document)


def names(prefix):
    return [f"{prefix}-{number}-".ljust(64, "x") for number in range(64)]


FEATURES = ",".join(names("feature"))


def the_longest_chain_with_the_longest_lists():
    essential = ",".join(names("feature"))
    for step in range(256):
        accepts, produces = ",".join(names(step)), ",".join(names(step + 1))
        offer(f"accepts={accepts} produces={produces} preserves={essential}")

    lost = names("lost")[0]
    optional = ",".join(names("feature")[1:] + [lost])
    fields = f"from={names(0)[0]} to={names(256)[0]} essential={essential} optional={optional}"
    expect_done(convert(fields, [MEGABYTE]), [MEGABYTE], lost)


def features_of(numbers):
    return ",".join(sorted(name for number in numbers for name in names(number)))


def the_longest_list_of_losses():
    for step in range(256):
        offer(f"accepts={step} produces={step + 1} preserves={','.join(names(step))}")

    expect_done(convert("from=0 to=256", [b"lease"]), [b"lease"], features_of(range(256)))


def the_longest_lists_of_losses_all_at_once():
    """240 converters answer together. Each loses all that the other 255 preserve."""
    all_have_started = threading.Barrier(240)

    def in_step(chunk):
        all_have_started.wait()
        return chunk

    for number in range(256):
        offer(f"accepts={number} produces=pdf preserves={','.join(names(number))}", in_step)

    with ThreadPoolExecutor(240) as callers:
        replies = callers.map(lambda own: convert(f"from={own} to=pdf", [b"a"]), range(240))
    for own, reply in enumerate(replies):
        expect_done(reply, [b"a"], features_of(set(range(256)) - {own}))


def a_pool_of_converters_that_know_many_formats():
    formats, features = ",".join(names("format")), ",".join(names("feature")[:20])
    for _ in range(100):
        offer(f"accepts={formats} produces={formats} preserves={features}")

    fields = f"from={names('format')[0]} to={names('format')[1]} optional={features}"
    for _ in range(300):
        expect_done(convert(fields, [b"lease"]), [b"lease"])


def searches_of_the_largest_roster(kinds, keeps_features):
    """255 converters of so many kinds form a ring, and one more leads into it."""
    for number in range(255):
        accepts, produces = ",".join(names((number + 1) % kinds)), ",".join(names(number % kinds))
        offer(f"accepts={accepts} produces={produces} preserves={FEATURES}")
    way_in = names(1 % kinds)[1]
    offer(f"accepts=docx produces={way_in} preserves={FEATURES if keeps_features else ''}")

    # Only a feature that's lost should cost a search of its own.
    for _ in range(100 if keeps_features else 10):
        reply = convert(f"from=docx to={names(0)[0]} optional={FEATURES}", [b"lease"])
        expect_done(reply, [b"lease"], "" if keeps_features else FEATURES)


def form_a_line(fields):
    """700 callers wait for a converter that's in use, until it leaves."""
    with contextlib.ExitStack() as connections:
        def join(role, opening):
            return [connections.enter_context(end) for end in connect(role, opening)]

        bottleneck, incoming = join(
            "converter", f"offer accepts=docx produces=0 preserves={FEATURES}")
        assert incoming.readline() == b"ready\n"
        request = f"convert from=docx {fields}"
        assert join("caller", request)[1].readline().startswith(b"chain ")
        waiting = [join("caller", request)[1] for _ in range(700)]
        expect_done(convert("from=pdf to=pdf", [b"lease"]), [b"lease"])

        bottleneck.shutdown(socket.SHUT_RDWR)
        for incoming in waiting:
            assert incoming.readline().startswith(b"error no-chain ")


def a_line_for_a_long_chain():
    for step in range(255):
        offer(f"accepts={step} produces={step + 1}")
    form_a_line("to=128")


def a_line_beside_converters_that_almost_fit():
    offer(f"accepts=0 produces=1 preserves={FEATURES}")
    for _ in range(254):
        offer(f"accepts=0 produces=1 preserves={FEATURES.rpartition(',')[0]}")
    form_a_line(f"to=1 essential={FEATURES}")


def a_line_beside_two_idle_pools():
    for number in range(255):
        offer(f"accepts=0 produces={1 + number % 2} preserves={FEATURES}")
    form_a_line(f"to=1 essential={FEATURES}")


def knock(connections, role, opening=""):
    """Returns a socket that `connections` will close, or None if the relay is full."""
    relay = connections.enter_context(socket.create_connection(("127.0.0.1", PORT), timeout=120))
    relay.sendall(f"{role} {TOKENS[role]}\n{opening}".encode())
    with relay.makefile("rb") as incoming:
        line = incoming.readline()
    if line == b"welcome\n":
        return relay

    assert line.startswith(b"error full "), line
    relay.close()
    return None


def more_callers_than_there_is_room_for():
    offer("accepts=docx produces=odt")
    with contextlib.ExitStack() as connections:
        request = "convert from=docx to=odt\n"
        let_in = [bool(knock(connections, "caller", request)) for _ in range(600)]
        assert let_in == [True] * 495 + [False] * 105, f"{sum(let_in)} were let in"
        offer("accepts=docx produces=odt")


def leave(relay, bad_line):
    """Hangs up, after a bad line if there is one, and waits until the relay has too."""
    relay.sendall(bad_line)
    relay.shutdown(socket.SHUT_WR)
    with relay, relay.makefile("rb") as incoming:
        assert (b"error bad-line " in incoming.read()) == bool(bad_line)


def any_comings_and_goings(room, kept):
    """Peers of both roles sign in, most without a request or an offer, and some leave again."""
    rng = random.Random(room)
    with contextlib.ExitStack() as connections:
        present = []
        for turn in range(room * 8):
            if present and rng.randrange(4) == 0:
                leave(present.pop(rng.randrange(len(present))), rng.choice([b"", b"bye\n"]))
                continue

            role = "converter" if rng.randrange(4) == 0 else "caller"
            opening = "offer accepts=a produces=b\n" if role == "converter" and turn % 2 else ""
            peer = knock(connections, role, opening)
            is_due = len(present) < (room - kept if role == "caller" else room)
            assert bool(peer) == is_due, f"a {role} came with {len(present)} of {room} taken"
            if peer:
                present.append(peer)

        for _ in range(room - len(present)):
            assert knock(connections, "converter")


def callers_who_rush_the_door(room, kept):
    with contextlib.ExitStack() as connections:
        with ThreadPoolExecutor(8) as callers:
            peers = callers.map(lambda _: knock(connections, "caller"), range(room))
        assert sum(map(bool, peers)) == room - kept
        for _ in range(kept):
            offer("accepts=a produces=b")


def cpu_of_ended_relays():
    times = os.times()
    return times.children_user + times.children_system


def run_against_new_relay(check, *args, megabytes=1024, max_cpu_seconds=math.inf):
    name = " ".join([check.__name__, *map(str, args)])
    cpu_before = cpu_of_ended_relays()
    variables = {f"{role.upper()}_TOKENS": f"{role}:{token}" for role, token in TOKENS.items()}
    relay = subprocess.Popen(
        [os.environ["PROGRAM"], "--listen", f"127.0.0.1:{PORT}"],
        env={**os.environ, **variables, "STET_MEMORY": str(megabytes << 20)},
        stdout=subprocess.PIPE,
    )
    try:
        assert relay.stdout.readline().startswith(b"listening")
        start = time.monotonic()
        check(*args)
        print(f"{name}: {time.monotonic() - start:.1f} s", flush=True)
        relay.terminate()
        assert relay.wait(10) == 0
    finally:
        relay.kill()

    cpu = cpu_of_ended_relays() - cpu_before
    assert cpu <= max_cpu_seconds, f"{name} took {cpu:.1f} s of the relay's CPU"


_, most_files = resource.getrlimit(resource.RLIMIT_NOFILE)
resource.setrlimit(resource.RLIMIT_NOFILE, (most_files, most_files))
for check in [
    a_document_larger_than_the_relays_memory,
    a_converter_that_writes_far_more_than_it_reads,
    a_dropout_in_mid_stream,
    a_thousand_callers_at_once,
    the_longest_chain_with_the_longest_lists,
    the_longest_list_of_losses,
]:
    run_against_new_relay(check)

run_against_new_relay(the_longest_lists_of_losses_all_at_once, megabytes=512)
run_against_new_relay(more_callers_than_there_is_room_for, megabytes=512)
for room, kept in [(19, 4), (32, 8), (63, 15), (64, 16), (100, 16)]:
    for check in [any_comings_and_goings, callers_who_rush_the_door]:
        run_against_new_relay(check, room, kept, megabytes=room)

run_against_new_relay(a_pool_of_converters_that_know_many_formats, max_cpu_seconds=10)
for shape in itertools.product([1, 16, 255], [True, False]):
    run_against_new_relay(searches_of_the_largest_roster, *shape, max_cpu_seconds=10)
for check in [
    a_line_for_a_long_chain,
    a_line_beside_converters_that_almost_fit,
    a_line_beside_two_idle_pools,
]:
    run_against_new_relay(check, max_cpu_seconds=10)
