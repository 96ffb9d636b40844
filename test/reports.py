#!/usr/bin/env python3
"""Sends the built relay the largest reports of losses that its limits allow."""
from harness import Converter, connect, names, run_against_new_relay

SHARED = ",".join(names("shared"))


def start_job(preserves, fields=""):
    """Starts an empty document through a converter for each list. Returns them and the caller."""
    crew = [
        Converter("converter", f"accepts={step} produces={step + 1} preserves={features}")
        for step, features in enumerate(preserves)
    ]
    _, told = connect("caller", f"convert from=0 to={len(crew)} {fields}\nend 0")
    assert told.readline().startswith(b"chain ")
    return crew, told


def answer(converter, reports):
    assert converter.read_job() == b""
    for features in reports:
        converter.answer(f"lost {features}\n".encode())
    converter.answer(b"end 0\n")


def every_converter_of_the_longest_chain_loses_everything():
    crew, told = start_job([SHARED] * 256, f"optional={SHARED}")
    for converter in crew:
        answer(converter, [*names("shared"), SHARED])
    assert told.readline().decode() == f"done 0 lost={SHARED}\n"


def every_essential_feature_is_lost():
    crew, told = start_job([SHARED] * 256, f"essential={SHARED}")
    answer(crew[0], [SHARED])
    assert told.readline().decode() == f"error failed converter lost {SHARED}\n"


def more_features_are_reported_than_fit_in_memory():
    [converter], told = start_job([SHARED], f"optional={SHARED}")
    answer(converter, (",".join(names(prefix)) for prefix in [*range(20_000), "shared"]))
    assert told.readline().decode() == f"done 0 lost={SHARED}\n"


run_against_new_relay(every_converter_of_the_longest_chain_loses_everything)
run_against_new_relay(every_essential_feature_is_lost)
run_against_new_relay(more_features_are_reported_than_fit_in_memory, megabytes=64)
