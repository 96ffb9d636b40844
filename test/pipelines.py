#!/usr/bin/env python3
"""Gives the example converter pipelines whose parts fail, on the built relay."""
import gzip
import itertools
import pathlib

from harness import example_caller, example_converter, offer, run_against_new_relay


def result_for(document, *fields):
    """Returns what the example caller prints after its first chain, and its file or None."""
    source, target = pathlib.Path("lease.docx"), pathlib.Path("lease.odt")
    source.write_bytes(document)
    target.unlink(missing_ok=True)
    first, *said = "".join(example_caller(source, target, *fields).communicate()).splitlines()
    assert first == "chain docx word odt", first
    return said, target.read_bytes() if target.exists() else None


def failure(code):
    return [f"error failed word exit code {code}"], None


def a_file_that_is_cut_short():
    text = b"".join(b"clause %d\n" % number for number in range(100_000))
    packed = gzip.compress(text)
    with example_converter("gunzip | tr a-z A-Z"):
        assert result_for(packed) == (["done 1288890 lost="], text.upper())
        assert result_for(packed[:len(packed) // 2]) == failure(1)


def a_retry_after_two_parts_fail():
    with example_converter("(exit 3) | (cat; exit 4) | cat"):
        offer("accepts=docx produces=odt", name="twin")
        assert result_for(b"hello", "retries=1") == (
            ["retry failed word exit code 4", "chain docx twin odt", "done 5 lost="], b"hello")


def other_commands():
    for command, outcome in [
        ("yes | head -c 5", failure(141)),
        ("false; cat", (["done 5 lost="], b"hello")),
        ("sh -c 'kill -9 $$'", failure(137)),
        (r"echo -n $FROM'\t'$TO {a,b}", (["done 14 lost="], b"docx\todt {a,b}")),
    ]:
        with example_converter(command):
            assert result_for(b"hello") == outcome, command


def every_pipeline_of_up_to_three_parts():
    """A part may succeed, fail before or after its output, or be killed. Each reads all its input."""
    codes = {
        "cat": 0,
        "(cat > /dev/null; exit 3)": 3,
        "(cat; exit 4)": 4,
        "sh -c 'cat; kill -9 $$'": 137,
    }
    for size in [1, 2, 3]:
        for parts in itertools.product(codes, repeat=size):
            failed = [codes[part] for part in parts if codes[part]]
            outcome = failure(failed[-1]) if failed else (["done 5 lost="], b"hello")
            with example_converter(" | ".join(parts)):
                assert result_for(b"hello") == outcome, parts


for check in [
    every_pipeline_of_up_to_three_parts,
    a_file_that_is_cut_short,
    a_retry_after_two_parts_fail,
    other_commands,
]:
    run_against_new_relay(check)
