"""Starts the built server and talks to it, for the scripts in test/."""
import contextlib
import datetime
import os
import resource
import socket
import subprocess

PORT = int(os.environ["PORT"])
DAY = 1440
FIRST_DAY = datetime.datetime(2025, 3, 3)


def stamp(minute):
    """The time that's this many minutes after the start of FIRST_DAY."""
    return (FIRST_DAY + datetime.timedelta(minutes=minute)).strftime("%Y-%m-%dT%H:%M:00Z")


def token(name):
    return f"{name}-0123456789abcdef"


@contextlib.contextmanager
def running(trailers, max_files=None):
    def limit_files():
        resource.setrlimit(resource.RLIMIT_NOFILE, (max_files, max_files))

    environment = dict(
        os.environ,
        TRUCK_TOKENS=",".join(f"{name}:{token(name)}" for name in trailers),
        STAFF_TOKENS=f"ann:{token('ann')}",
    )
    command = [os.environ["PROGRAM"], "--listen", f"127.0.0.1:{PORT}"]
    server = subprocess.Popen(
        command, env=environment, stdout=subprocess.PIPE, preexec_fn=limit_files if max_files else None
    )
    try:
        assert server.stdout.readline().startswith(b"listening"), "the server didn't start"
        yield server
    finally:
        server.kill()
        server.wait()


class Client:
    def __init__(self, role, name):
        self.name = name
        self.socket = socket.create_connection(("127.0.0.1", PORT), timeout=120)
        self.replies = self.socket.makefile()
        assert self.send(f"{role} {token(name)}") == "OK"

    def send(self, request):
        self.socket.sendall(f"{request}\n".encode())
        return self.replies.readline().rstrip()

    def upload(self, compartment, start, lines):
        header = f"BATCH {self.name} {compartment} {stamp(start)} {len(lines)}"
        return self.send("\n".join([header, *lines]))

    def query(self, request):
        status, count = self.send(request).split(" ", 1)
        assert status == "OK", f"{request} gave {status} {count}"
        return [self.replies.readline().rstrip() for _ in range(int(count))]


def fields(line):
    return dict(word.split("=") for word in line.split() if "=" in word)
