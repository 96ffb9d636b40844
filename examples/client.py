#!/usr/bin/env python3
"""A caller and a converter for the relay. Both read their token from RELAY_TOKEN.

  client.py HOST:PORT convert INPUT OUTPUT FIELD...
  client.py HOST:PORT offer SHELL_COMMAND FIELD...
"""
import contextlib
import os
import socket
import subprocess
import sys
import tempfile
import threading


def read_words(incoming):
    line = incoming.readline().decode()
    if not line.endswith("\n"):
        sys.exit("the connection was cut off")
    if line.startswith("error "):
        sys.exit(line.strip())
    return line.split()


def connect(address, role, opening):
    """Signs in and sends the opening line. Returns the socket and a reader for it."""
    host, port = address.rsplit(":", 1)
    relay = socket.create_connection((host, int(port)))
    relay.sendall(f"{role} {os.environ['RELAY_TOKEN']}\n{' '.join(opening)}\n".encode())
    incoming = relay.makefile("rb")
    read_words(incoming)
    print(*read_words(incoming), flush=True)
    return relay, incoming


def upload(relay, document):
    size = 0
    with contextlib.suppress(ConnectionError):  # The reading side reports why.
        while chunk := document.read(65536):
            relay.sendall(b"data %d\n%b" % (len(chunk), chunk))
            size += len(chunk)
        relay.sendall(b"end %d\n" % size)


def convert(address, source, target, *fields):
    """Creates the target file only once the relay has said that it's finished."""
    document = open(source, "rb")
    relay, incoming = connect(address, "caller", ["convert", *fields])
    threading.Thread(target=upload, args=(relay, document), daemon=True).start()
    with tempfile.TemporaryDirectory(dir=os.path.dirname(target) or ".") as folder:
        with open(os.path.join(folder, "partial"), "wb") as partial:
            while (words := read_words(incoming))[0] != "done":
                partial.write(incoming.read(int(words[1])))
        os.replace(partial.name, target)
    print(*words)


def offer(address, command, *fields):
    """Pipes each whole document through a shell command."""
    relay, incoming = connect(address, "converter", ["offer", *fields])
    while True:
        match read_words(incoming):
            case [_, "convert", source, target]:
                document = bytearray()
                variables = {**os.environ, "FROM": source, "TO": target}
            case [_, "data", size]:
                document += incoming.read(int(size))
            case [job, "cancel"]:
                relay.sendall(f"{job} fail canceled\n".encode())
            case [job, "end", _]:
                run = subprocess.run(
                    command, shell=True, env=variables, input=document, stdout=subprocess.PIPE)
                if run.returncode == 0:
                    size = len(run.stdout)
                    relay.sendall(
                        f"{job} data {size}\n".encode() + run.stdout + f"{job} end {size}\n".encode())
                else:
                    relay.sendall(f"{job} fail exit code {run.returncode}\n".encode())


match sys.argv[1:]:
    case [address, "convert", source, target, *fields]:
        convert(address, source, target, *fields)
    case [address, "offer", command, *fields]:
        offer(address, command, *fields)
    case _:
        sys.exit(__doc__)
