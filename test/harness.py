"""Starts the built relay and plays its peers, for the scripts beside this file."""
import contextlib
import hashlib
import math
import os
import pathlib
import resource
import socket
import subprocess
import threading
import time
from concurrent.futures import ThreadPoolExecutor

CLIENT = pathlib.Path(__file__).parent.parent / "examples" / "client.py"
PORT = int(os.environ["PORT"])
SOCKETS = pathlib.Path("/proc/net/tcp")  # Only Linux has it.
NAMES = {"caller": ["caller"], "converter": ["converter", "word", "twin"]}
TOKENS = {name: os.urandom(16).hex() for known in NAMES.values() for name in known}


def connect(role, opening, name=None):
    relay = socket.create_connection(("127.0.0.1", PORT), timeout=120)
    relay.setsockopt(socket.IPPROTO_TCP, socket.TCP_NODELAY, 1)
    relay.sendall(f"{role} {TOKENS[name or role]}\n{opening}\n".encode())
    incoming = relay.makefile("rb")
    assert incoming.readline() == b"welcome\n"
    return relay, incoming


class Converter:
    """A connection that answers only when it's told to."""

    def __init__(self, name, fields="accepts=docx produces=odt"):
        self.relay, self.incoming = connect("converter", f"offer {fields}", name)
        assert self.incoming.readline() == b"ready\n"

    def read_job(self):
        self.job = self.incoming.readline().split()[0]
        document = bytearray()
        while (words := self.incoming.readline().split())[1] == b"data":
            document += self.incoming.read(int(words[2]))
        assert words == [self.job, b"end", b"%d" % len(document)], words
        return document

    def answer(self, *frames):
        self.relay.sendall(b"".join(b"%b %b" % (self.job, frame) for frame in frames))

    def drop_out(self):
        self.relay.shutdown(socket.SHUT_RDWR)

    def leave(self):
        """Closes the connection, and waits until the relay has too."""
        self.relay.shutdown(socket.SHUT_WR)
        with self.relay, self.incoming:
            self.incoming.read()


def offer(fields, change=lambda chunk: chunk, quit_after=None, name="converter"):
    """Starts a converter that answers each chunk at once, and doesn't read while it writes."""
    converter = Converter(name, fields)
    relay, incoming = converter.relay, converter.incoming

    def serve():
        with relay, incoming:
            while line := incoming.readline():
                match line.split():
                    case [_, b"convert", _, _]:
                        sent = 0
                    case [job, b"data", size]:
                        chunk = change(incoming.read(int(size)))
                        relay.sendall(b"%b data %d\n%b" % (job, len(chunk), chunk))
                        sent += len(chunk)
                        if quit_after and sent >= quit_after:
                            return
                    case [job, b"end", _]:
                        relay.sendall(b"%b end %d\n" % (job, sent))
                    case [job, b"cancel"]:
                        relay.sendall(b"%b fail canceled\n" % job)

    threading.Thread(target=serve, daemon=True).start()


def read_outcome(incoming):
    """Reads the rest of what a caller is sent. Returns its lines, and a digest of its output."""
    said, output = "", hashlib.sha256()
    while line := incoming.readline().decode():
        if line.startswith("data "):
            output.update(incoming.read(int(line.split()[1])))
        else:
            said += line
    return said, output.hexdigest()


def digest(chunks):
    output = hashlib.sha256()
    for chunk in chunks:
        output.update(chunk)
    return output.hexdigest()


def expect_done(outcome, chunks, lost="", after=""):
    """The output has to be these chunks, and `after` any lines before the `done`."""
    done = f"done {sum(map(len, chunks))} lost={lost}\n"
    assert outcome == (after + done, digest(chunks)), outcome


def convert(fields, chunks):
    """Sends the chunks as one frame. Returns the outcome that follows the `chain` line."""
    relay, incoming = connect("caller", f"convert {fields}")

    def upload():
        size = sum(map(len, chunks))
        with contextlib.suppress(OSError):  # The last line says what went wrong.
            for chunk in [b"data %d\n" % size, *chunks, b"end %d\n" % size]:
                relay.sendall(chunk)
            relay.shutdown(socket.SHUT_WR)

    with relay, incoming, ThreadPoolExecutor(1) as uploader:
        uploader.submit(upload)
        line = incoming.readline()
        assert line.startswith(b"chain "), line
        return read_outcome(incoming)


def relay_catches_up(peer):
    """Returns whether the relay reads all that the peer has sent, within about half a second."""
    ports = [f"{PORT:04X}", f"{peer.getsockname()[1]:04X}"]
    for pause in [0.001, 0.01, 0.1, 0.5]:
        time.sleep(pause)
        for row in SOCKETS.read_text().splitlines():
            _, local, remote, _, queues, *_ = row.split()
            if [local[-4:], remote[-4:]] == ports and queues.endswith(":00000000"):
                return True
    return False


def send_until_held_up(peer, prefix=b""):
    """Returns how much it sent. With much more, TCP would keep a close from reaching the relay."""
    size = 0
    while relay_catches_up(peer):
        peer.sendall(prefix + b"data 16384\n" + bytes(16384))
        size += 16384
    return size


@contextlib.contextmanager
def example_converter(command):
    """Connects examples/client.py as word, in a process group of its own."""
    with subprocess.Popen(
        [CLIENT, f"127.0.0.1:{PORT}", "offer", command, "accepts=docx", "produces=odt"],
        env={**os.environ, "RELAY_TOKEN": TOKENS["word"]}, stdout=subprocess.PIPE,
        start_new_session=True,
    ) as converter:
        try:
            assert converter.stdout.readline() == b"ready\n"
            yield converter
            converter.terminate()
            assert converter.wait(30) == 0
        finally:
            converter.kill()


def example_caller(source, target, *fields):
    """Starts examples/client.py on a document."""
    return subprocess.Popen(
        [CLIENT, f"127.0.0.1:{PORT}", "convert", source, target, "from=docx", "to=odt", *fields],
        env={**os.environ, "RELAY_TOKEN": TOKENS["caller"]},
        stdout=subprocess.PIPE, stderr=subprocess.PIPE, text=True)


def names(prefix):
    return [f"{prefix}-{number}-".ljust(64, "x") for number in range(64)]


def cpu_of_ended_relays():
    times = os.times()
    return times.children_user + times.children_system


@contextlib.contextmanager
def new_relay(megabytes=1024):
    """Starts the relay, which the block has to terminate."""
    variables = {
        f"{role.upper()}_TOKENS": ",".join(f"{name}:{TOKENS[name]}" for name in known)
        for role, known in NAMES.items()
    }
    relay = subprocess.Popen(
        [os.environ["PROGRAM"], "--listen", f"127.0.0.1:{PORT}"],
        env={**os.environ, **variables, "STET_MEMORY": str(megabytes << 20)},
        stdout=subprocess.PIPE,
    )
    try:
        assert relay.stdout.readline().startswith(b"listening")
        yield relay
        assert relay.wait(10) == 0
    finally:
        relay.kill()


def run_against_new_relay(check, *args, megabytes=1024, max_cpu_seconds=math.inf):
    name = " ".join([check.__name__, *map(str, args)])
    cpu_before = cpu_of_ended_relays()
    with new_relay(megabytes) as relay:
        start = time.monotonic()
        check(*args)
        print(f"{name}: {time.monotonic() - start:.1f} s", flush=True)
        relay.terminate()

    cpu = cpu_of_ended_relays() - cpu_before
    assert cpu <= max_cpu_seconds, f"{name} took {cpu:.1f} s of the relay's CPU"


_, most_files = resource.getrlimit(resource.RLIMIT_NOFILE)
resource.setrlimit(resource.RLIMIT_NOFILE, (most_files, most_files))
