#!/usr/bin/env python3
"""Checks what the example caller does to its output path, on the built relay."""
import contextlib
import itertools
import os
import pathlib
import stat
import struct
import time

from harness import Converter, example_caller, example_converter, run_against_new_relay

OUTPUT = b"SECRET" * 5000  # More than a file's buffer holds.


def make_file(path, mode, text=b"old"):
    path = pathlib.Path(path)
    path.parent.mkdir(exist_ok=True)
    path.write_bytes(text)
    path.chmod(mode)


def listing(top="."):
    """Returns where each link points, each folder's mode, and each file's mode and bytes."""
    def describe(path):
        if path.is_symlink():
            return os.readlink(path)
        mode = stat.S_IMODE(path.stat().st_mode)
        return (mode, path.read_bytes()) if path.is_file() else mode

    return {str(path): describe(path) for path in pathlib.Path(top).rglob("*")}


def exit_code_of_caller(source, target):
    caller = example_caller(source, target)
    caller.communicate()
    return caller.returncode


def a_private_file_a_link_and_a_new_file():
    make_file("private", 0o600, b"hello")
    make_file("vault/lease", 0o640)
    os.symlink("vault/lease", "link")
    before, targets = listing(), ["link", "new", "private"]

    with example_converter("false"):
        assert [exit_code_of_caller("private", target) for target in targets] == [1, 1, 1]
    assert listing() == before

    with example_converter("tr a-z A-Z"):
        assert [exit_code_of_caller("private", target) for target in targets] == [0, 0, 0]
    assert listing() == before | {
        "private": (0o600, b"HELLO"),
        "vault/lease": (0o640, b"HELLO"),
        "new": (0o644, b"HELLO"),
    }, listing()


def a_file_with_a_second_hard_link():
    make_file("linked", 0o644, b"hello")
    os.link("linked", "other")
    before = listing()
    with example_converter("tr a-z A-Z"):
        assert exit_code_of_caller("linked", "linked") == 0
    assert listing() == before | {"linked": (0o644, b"HELLO"), "other": (0o644, b"hello")}


def wait_for_partial_output(top):
    """Returns the files that have some of the output."""
    for _ in range(3000):
        files = [path for path in top.rglob("*") if path.is_file() and not path.is_symlink()]
        if found := [path for path in files if path.read_bytes().startswith(b"SECRET")]:
            return found
        time.sleep(0.01)
    raise AssertionError("no output was written")


def exposure(path):
    """Returns what the group and others may do to the file, if its folder lets anyone reach it."""
    return path.stat().st_mode & 0o077 if path.parent.stat().st_mode & 0o011 else 0


def every_kind_of_path():
    """The file is behind up to two links, and has any of these modes or doesn't exist yet."""
    word = Converter("word")
    make_file("source", 0o644, b"hello")
    cases = itertools.product([0, 1, 2], [None, 0o400, 0o600, 0o640, 0o775], [True, False])
    for number, (links, mode, finishes) in enumerate(cases):
        top = pathlib.Path(str(number))
        (top / "vault").mkdir(parents=True)
        paths = [top / "vault/lease", top / "relative", top / "absolute"]
        paths[1].symlink_to("vault/lease")
        paths[2].symlink_to(paths[1].absolute())
        if mode:
            make_file(paths[0], mode)
        before, due = listing(top), mode or 0o644

        with example_caller("source", paths[links]):
            word.read_job()
            word.answer(b"data %d\n%b" % (len(OUTPUT), OUTPUT))
            exposed = [path for path in wait_for_partial_output(top) if exposure(path) & ~due]
            word.answer(b"end %d\n" % len(OUTPUT) if finishes else b"fail no\n")
        assert not exposed
        change = {str(paths[0]): (due, OUTPUT)} if finishes else {}
        assert listing(top) == before | change, (links, oct(due), finishes)


def access(path):
    status = os.stat(path)
    lists = [os.getxattr(path, name) for name in os.listxattr(path) if "acl" in name]
    return status.st_mode, status.st_uid, status.st_gid, lists


def files_whose_mode_is_not_the_whole_story():
    """One has another owner and group, one an access list, and one a folder that hands one out."""
    targets = ["owned", "listed", "shared/unlisted"]
    for target in targets:
        make_file(target, 0o640)

    # The owner may do anything, user 4321 may read, and the group and others may do nothing.
    entries = [(1, 7, -1), (2, 4, 4321), (4, 0, -1), (16, 4, -1), (32, 0, -1)]
    readers = struct.pack("<I", 2) + b"".join(struct.pack("<HHi", *entry) for entry in entries)
    with contextlib.suppress(OSError):  # Only root may give a file away.
        os.chown("owned", 4321, 4321)
    with contextlib.suppress(OSError):  # Not every file system has access lists.
        os.setxattr("listed", "system.posix_acl_access", readers)
        os.setxattr("shared", "system.posix_acl_default", readers)

    with example_converter("echo new"):
        for target in targets:
            before = access(target)
            assert exit_code_of_caller(target, target) == 0
            assert pathlib.Path(target).read_bytes() == b"new\n"
            assert access(target) == before, target


def links_that_lead_to_no_ordinary_file():
    os.mkfifo("pipe")
    for name in ["pipe", "loop", "missing/lease", "."]:
        os.symlink(name, "loop")
        before = listing()
        with example_converter("cat"):
            assert exit_code_of_caller(__file__, "loop") == 1 and listing() == before, name
        os.remove("loop")


os.umask(0o022)
for check in [
    a_private_file_a_link_and_a_new_file,
    a_file_with_a_second_hard_link,
    every_kind_of_path,
    files_whose_mode_is_not_the_whole_story,
    links_that_lead_to_no_ordinary_file,
]:
    run_against_new_relay(check)
