"""Starts the built server and talks to it, for the scripts beside this one.

The test runner sets PROGRAM and PORT, and starts each script in an empty folder.
"""
import os
import resource
import secrets
import socket
import subprocess
from contextlib import contextmanager

PROGRAM = os.environ["PROGRAM"]
PORT = int(os.environ["PORT"])
STAFF = secrets.token_hex(16)


@contextmanager
def running_server(data="data", max_files=None):
    """Gives the server's process once it's listening, and kills it when the `with` ends."""

    def limit_files():
        resource.setrlimit(resource.RLIMIT_NOFILE, (max_files, max_files))

    server = subprocess.Popen(
        [PROGRAM, "--listen", f"127.0.0.1:{PORT}", "--data", data],
        env={**os.environ, "STAFF_TOKENS": f"sam:{STAFF}"},
        stdout=subprocess.PIPE,
        preexec_fn=limit_files if max_files else None,
    )
    try:
        assert server.stdout.readline().startswith(b"listening on ")
        yield server
    finally:
        server.kill()
        server.wait()


class Connection:
    """A connection that has yet to sign in. It closes when its `with` ends."""

    def __init__(self, timeout=60):
        self.socket = socket.create_connection(("127.0.0.1", PORT), timeout=timeout)
        self.replies = self.socket.makefile(encoding="utf-8")

    def __enter__(self):
        return self

    def __exit__(self, *_):
        self.replies.close()
        self.socket.close()

    def write(self, text):
        self.socket.sendall(text.encode())

    def read_line(self):
        return self.replies.readline().rstrip("\n")

    def send_all(self, lines):
        self.write("".join(f"{line}\n" for line in lines))
        return [self.read_line() for _ in lines]

    def send(self, line):
        return self.send_all([line])[0]

    def listing(self, line):
        """Returns the words of each line that's listed."""
        reply = self.send(line)
        assert reply.startswith("OK "), reply
        return [self.read_line().split() for _ in range(int(reply[3:]))]


def signed_in(token, timeout=120):
    connection = Connection(timeout)
    greeting = connection.send(f"LOGIN {token}")
    assert greeting.startswith("OK "), greeting
    return connection
