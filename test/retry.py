#!/usr/bin/env python3
"""Has the built relay retry jobs, for the example caller and at the limits on copies."""
import pathlib
import random
import threading

from harness import (
    Converter, connect, digest, example_caller, expect_done, offer, read_outcome,
    run_against_new_relay)

MIB = 1 << 20
NOISE = random.Random(1).randbytes(17 * MIB)


def the_example_caller(twin_finishes):
    word, twin = Converter("word"), Converter("twin")
    source, target = pathlib.Path("lease.docx"), pathlib.Path(f"{twin_finishes}.odt")
    source.write_bytes(b"hello")
    with example_caller(source, target, "retries=1") as caller:
        assert word.read_job() == b"hello"
        word.answer(b"data 8\nXXXXXXXX", b"data 1\nX")  # The second waits for the first to go out.
        word.drop_out()
        assert twin.read_job() == b"hello"
        twin.answer(b"data 5\nhello", *[b"end 5\n"] * twin_finishes)
        twin.drop_out()
        said = caller.stdout.read().splitlines()

    assert said == [
        "chain docx word odt",
        "retry dropped word left before it had finished",
        "chain docx twin odt",
        *["done 5 lost="] * twin_finishes,
    ], said
    if twin_finishes:
        assert caller.returncode == 0 and target.read_bytes() == b"hello"
    else:
        assert caller.returncode == 1 and not target.exists()


def begin_job(word, document, frame_size=MIB):
    """Returns the caller's reader, once word has read the whole document."""
    relay, incoming = connect("caller", "convert from=docx to=odt retries=1")
    assert incoming.readline() == b"chain docx word odt\n"
    pieces = (document[at:at + frame_size] for at in range(0, len(document), frame_size))
    frames = b"".join(b"data %d\n%b" % (len(piece), piece) for piece in pieces)
    threading.Thread(target=relay.sendall, args=[frames + b"end %d\n" % len(document)]).start()
    assert word.read_job() == document
    return incoming


def expect_retry(incoming, document):
    retried = "retry failed word no\nchain docx twin odt\n"
    expect_done(read_outcome(incoming), [document], after=retried)


def expect_no_retry(incoming):
    assert read_outcome(incoming) == ("error failed word no\n", digest([]))


def the_largest_copy():
    word = Converter("word")
    offer("accepts=docx produces=odt", name="twin")
    largest, too_large = NOISE[:16 * MIB], NOISE[:16 * MIB + 1]

    incoming = begin_job(word, largest)
    word.answer(b"fail no\n")
    expect_retry(incoming, largest)

    incoming = begin_job(word, too_large)
    word.answer(b"fail no\n")
    expect_no_retry(incoming)

    incoming = begin_job(word, too_large)
    size = len(too_large)
    frames = [b"data %d\n%b" % (size, too_large), b"end %d\n" % size]
    threading.Thread(target=word.answer, args=frames).start()
    expect_done(read_outcome(incoming), [too_large])


def a_dropout_partway_through_a_document_that_outgrows_its_copy():
    offer("accepts=docx produces=odt", bytes.upper, quit_after=MIB, name="word")
    offer("accepts=docx produces=odt", name="twin")
    source, target = pathlib.Path("large.docx"), pathlib.Path("large.odt")
    source.write_bytes(NOISE)
    with example_caller(source, target, "retries=1") as caller:
        assert "retry dropped word " in caller.stdout.read()
    assert caller.returncode == 0 and target.read_bytes() == NOISE


def more_copies_than_fit():
    words = [Converter("word") for _ in range(5)]
    offer("accepts=docx produces=odt", name="twin")
    documents = [NOISE[number:number + 15 * MIB] for number in range(5)]
    callers = [begin_job(word, document) for word, document in zip(words, documents)]
    for word, incoming in zip(words, callers):
        word.answer(b"fail no\n")
        incoming.peek()
    for incoming, document in zip(callers[:4], documents):
        expect_retry(incoming, document)
    expect_no_retry(callers[4])

    sixth = begin_job(words[0], documents[4])
    words[0].answer(b"fail no\n")
    expect_retry(sixth, documents[4])


def a_copy_that_comes_a_byte_at_a_time():
    word = Converter("word")
    offer("accepts=docx produces=odt", name="twin")
    incoming = begin_job(word, NOISE[:300_000], frame_size=1)
    word.answer(b"fail no\n")
    expect_retry(incoming, NOISE[:300_000])


run_against_new_relay(the_largest_copy)
run_against_new_relay(a_dropout_partway_through_a_document_that_outgrows_its_copy)
run_against_new_relay(more_copies_than_fit, megabytes=512)
run_against_new_relay(a_copy_that_comes_a_byte_at_a_time, megabytes=20)
for twin_finishes in [True, False]:
    run_against_new_relay(the_example_caller, twin_finishes)
