#!/usr/bin/env python3
"""Sends the built program's report to each kind of place, and its picture to that place by each of
its names, and then elsewhere. Both have to arrive whole, or else the run is refused and writes nothing.
"""
import contextlib
import fcntl
import os
import socket
import subprocess
import tempfile
import termios
import threading
import tty

PROGRAM = os.environ["PROGRAM"]


def contents(path):
    with open(path, "rb") as file:
        return file.read()


class File:
    def __init__(self, path, before=b""):
        self.path, self.before, self.names = path, before, [path, f"./{path}", "hard", "soft"]
        with open(path, "wb") as file:
            file.write(before)
        os.link(path, "hard")
        os.symlink(path, "soft")
        self.descriptor = os.open(path, os.O_WRONLY | os.O_APPEND)

    def received(self):
        os.close(self.descriptor)
        assert contents(self.path).startswith(self.before)
        return contents(self.path).removeprefix(self.before)


class Stream:
    def __init__(self, reader, writer, names=()):
        self.descriptor, self.names, self.pieces = writer, list(names), []
        self.thread = threading.Thread(target=self.read, args=[reader], daemon=True)
        self.thread.start()

    def read(self, reader):
        with contextlib.suppress(OSError):  # That's how a terminal ends.
            while piece := os.read(reader, 65536):
                self.pieces.append(piece)
        os.close(reader)

    def received(self):
        os.close(self.descriptor)
        self.thread.join()
        return b"".join(self.pieces)


def named_pipe():
    os.mkfifo("pipe")
    reader = os.open("pipe", os.O_RDONLY | os.O_NONBLOCK)
    writer = os.open("pipe", os.O_WRONLY)
    os.set_blocking(reader, True)
    return Stream(reader, writer, ["pipe"])


def terminal():
    reader, writer = os.openpty()
    tty.setraw(writer)
    return Stream(reader, writer, [os.ttyname(writer), "/dev/tty"])


def adopt_terminal():
    """Makes standard output the program's own terminal, if it's a terminal."""
    if os.isatty(1):
        fcntl.ioctl(1, termios.TIOCSCTTY, 0)


def run(descriptor, out):
    command = [PROGRAM] if out == "ferry.svg" else [PROGRAM, f"--out={out}"]
    session = {"start_new_session": True, "preexec_fn": adopt_terminal}
    return subprocess.run(command, stdout=descriptor, stderr=subprocess.PIPE, timeout=60, **session)


@contextlib.contextmanager
def new_folder():
    with tempfile.TemporaryDirectory(dir=".") as folder, contextlib.chdir(folder):
        os.symlink("/dev/stdout", "link")
        yield


def check_refused(ended):
    assert ended.returncode == 2 and b"standard output" in ended.stderr, ended


PLACES = [
    lambda: File("ferry.svg"),
    lambda: File("log", b"an earlier report\n"),
    lambda: Stream(*os.pipe()),
    lambda: Stream(*[end.detach() for end in socket.socketpair()]),
    named_pipe,
    terminal,
]
ALIASES = ["/dev/stdout", "/dev/../dev/stdout", "/dev/fd/1", "link"]

REPORT = subprocess.check_output([PROGRAM])
PICTURE = contents("ferry.svg")

for make_place in PLACES:
    with new_folder():
        place = make_place()
        files = sorted(os.listdir())
        for out in ALIASES + place.names:
            check_refused(run(place.descriptor, out))
        assert place.received() == b"" and sorted(os.listdir()) == files

    # The first save makes the file, and the second replaces it.
    with new_folder():
        place = make_place()
        for out in ["other.svg", "other.svg", "/dev/null"]:
            assert run(place.descriptor, out).returncode == 0
        assert place.received() == REPORT * 3 and contents("other.svg") == PICTURE

for out in ["/dev/null", "/dev/./null"]:
    assert run(subprocess.DEVNULL, out).returncode == 0
check_refused(run(subprocess.DEVNULL, "/dev/stdout"))
