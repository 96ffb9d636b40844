#!/usr/bin/env python3
"""A caller and a converter for the relay. Both read their token from RELAY_TOKEN.

  client.py HOST:PORT convert INPUT OUTPUT FIELD...
  client.py HOST:PORT offer SHELL_COMMAND FIELD...

With retries=N, the caller saves only the output of the attempt that finished.
The converter runs its command in bash, and fails a job if any part of a pipeline fails.
It retires on SIGTERM: it finishes any job, and then exits with 0.
"""
import contextlib
import errno
import os
import signal
import socket
import stat
import subprocess
import sys
import tempfile
import threading

# Not every sh has pipefail. The other options make bash treat startup, braces and echo as sh does.
SHELL = ["bash", "--norc", "+B", "-O", "xpg_echo", "-o", "pipefail", "-c"]
ACCESS_LIST = "system.posix_acl_access"


def read_words(incoming):
    line = incoming.readline().decode()
    if not line.endswith("\n"):
        sys.exit("the connection was cut off")
    if line.startswith("error "):
        sys.exit(line.strip())
    return line.split()


def dial(address):
    host, port = address.rsplit(":", 1)
    relay = socket.create_connection((host, int(port)))
    relay.setsockopt(socket.IPPROTO_TCP, socket.TCP_NODELAY, 1)
    return relay


def sign_in(relay, role, opening):
    """Signs in and sends the opening line. Returns a reader for the socket."""
    relay.sendall(f"{role} {os.environ['RELAY_TOKEN']}\n{' '.join(opening)}\n".encode())
    incoming = relay.makefile("rb")
    read_words(incoming)
    print(*read_words(incoming), flush=True)
    return incoming


def upload(relay, document):
    size = 0
    with contextlib.suppress(ConnectionError):  # The reading side reports why.
        while chunk := document.read(65536):
            relay.sendall(b"data %d\n%b" % (len(chunk), chunk))
            size += len(chunk)
        relay.sendall(b"end %d\n" % size)


def access_list(path):
    """Returns None if the file has none, or if this isn't Linux."""
    try:
        return os.getxattr(path, ACCESS_LIST) if hasattr(os, "getxattr") else None
    except OSError as error:
        if error.errno not in (errno.ENODATA, errno.ENOTSUP):
            raise


def copy_access(target, partial):
    """If the target exists, opens the partial output to the same people, and to no others."""
    try:
        old = os.stat(target)
    except FileNotFoundError:
        return
    if not stat.S_ISREG(old.st_mode):
        sys.exit(f"{target} isn't an ordinary file")

    for owner, group in [(-1, old.st_gid), (old.st_uid, -1)]:
        with contextlib.suppress(OSError):  # Only root may choose these freely.
            os.chown(partial, owner, group)
    if listed := access_list(target):
        os.setxattr(partial, ACCESS_LIST, listed)
    elif access_list(partial):
        os.removexattr(partial, ACCESS_LIST)

    mode = stat.S_IMODE(old.st_mode)
    if os.stat(partial).st_gid != old.st_gid:
        common = mode & (mode >> 3) & 0o7
        mode = (mode & 0o700) | (common << 3) | common
    os.chmod(partial, mode)


def convert(address, source, target, *fields):
    """Creates or replaces the target file only once the relay has said that it's finished."""
    document = open(source, "rb")
    relay = dial(address)
    incoming = sign_in(relay, "caller", ["convert", *fields])
    threading.Thread(target=upload, args=(relay, document), daemon=True).start()
    destination = os.path.realpath(target)

    # Nobody else may enter this folder.
    with tempfile.TemporaryDirectory(dir=os.path.dirname(destination)) as folder:
        with open(os.path.join(folder, "partial"), "wb") as partial:
            copy_access(target, partial.name)
            while (words := read_words(incoming))[0] != "done":
                if words[0] == "data":
                    partial.write(incoming.read(int(words[1])))
                    continue
                print(*words, flush=True)
                if words[0] == "retry":
                    partial.seek(0)
                    partial.truncate()
        copy_access(target, partial.name)  # It may have changed during the job.
        os.replace(partial.name, destination)
    print(*words)


@contextlib.contextmanager
def sigterm_deferred():
    mask = signal.pthread_sigmask(signal.SIG_BLOCK, [signal.SIGTERM])
    try:
        yield
    finally:
        signal.pthread_sigmask(signal.SIG_SETMASK, mask)


def offer(address, command, *fields):
    """Pipes each whole document through a shell command."""
    relay = dial(address)

    def send(line, body=b""):
        # `retire` mustn't land inside a frame. If the relay has gone, the next read reports it.
        with sigterm_deferred(), contextlib.suppress(ConnectionError):
            relay.sendall(f"{line}\n".encode() + body)

    with sigterm_deferred():  # `retire` has to follow `ready`.
        signal.signal(signal.SIGTERM, lambda *_: send("retire"))
        incoming = sign_in(relay, "converter", ["offer", *fields])

    while True:
        match read_words(incoming):
            case ["retired"]:
                return
            case [_, "convert", source, target]:
                document = bytearray()
                variables = {**os.environ, "FROM": source, "TO": target}
            case [_, "data", size]:
                document += incoming.read(int(size))
            case [job, "cancel"]:
                send(f"{job} fail canceled")
            case [job, "end", _]:
                # In a session of its own, the command outlives a SIGTERM to this process's group.
                run = subprocess.run(
                    [*SHELL, command], env=variables, input=document, stdout=subprocess.PIPE,
                    start_new_session=True)
                if run.returncode == 0:
                    send(f"{job} data {len(run.stdout)}", run.stdout)
                    send(f"{job} end {len(run.stdout)}")
                else:
                    # A command that's killed has the same code alone as it has in a pipeline.
                    code = run.returncode if run.returncode > 0 else 128 - run.returncode
                    send(f"{job} fail exit code {code}")


match sys.argv[1:]:
    case [address, "convert", source, target, *fields]:
        convert(address, source, target, *fields)
    case [address, "offer", command, *fields]:
        offer(address, command, *fields)
    case _:
        sys.exit(__doc__)
