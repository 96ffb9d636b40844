#!/usr/bin/env python3
"""Checks what the example caller does to its output path, on the built relay."""
import os
import pathlib
import stat

from harness import example_caller, example_converter, run_against_new_relay


def make_file(path, mode, text=b"old"):
    path = pathlib.Path(path)
    path.parent.mkdir(exist_ok=True)
    path.write_bytes(text)
    path.chmod(mode)


def listing(top="."):
    """Returns where each link points, each folder's mode, and each file's mode and bytes."""
    def describe(path):
        if path.is_symlink():
            return os.readlink(path)
        mode = stat.S_IMODE(path.stat().st_mode)
        return (mode, path.read_bytes()) if path.is_file() else mode

    return {str(path): describe(path) for path in pathlib.Path(top).rglob("*")}


def convert(source, target):
    caller = example_caller(source, target)
    caller.communicate()
    return caller.returncode


def a_private_file_a_link_and_a_new_file():
    make_file("private", 0o600, b"hello")
    make_file("vault/lease", 0o640)
    os.symlink("vault/lease", "link")
    before, targets = listing(), ["link", "new", "private"]

    with example_converter("false"):
        assert [convert("private", target) for target in targets] == [1, 1, 1]
    assert listing() == before

    with example_converter("tr a-z A-Z"):
        assert [convert("private", target) for target in targets] == [0, 0, 0]
    assert listing() == before | {
        "private": (0o600, b"HELLO"),
        "vault/lease": (0o640, b"HELLO"),
        "new": (0o644, b"HELLO"),
    }, listing()


os.umask(0o022)
for check in [
    a_private_file_a_link_and_a_new_file,
]:
    run_against_new_relay(check)
