#!/usr/bin/env python3
"""Usage: send.py HOST:PORT TOKEN COMMAND...

Signs in to the server, sends each command as a line, and prints the replies. It's for trying the
server out, as README.md does. Other users of this machine can see a token on a command line.
"""
import socket
import sys
import time


def connect(host, port):
    """Waits up to ten seconds for a server that's still starting."""
    for _ in range(100):
        try:
            return socket.create_connection((host, port))
        except ConnectionRefusedError:
            time.sleep(0.1)
    sys.exit(f"Nothing is listening on {host}:{port}.")


if len(sys.argv) < 4:
    sys.exit(__doc__)
address, token, *commands = sys.argv[1:]
host, _, port = address.rpartition(":")
with connect(host, int(port)) as connection, connection.makefile(encoding="utf-8") as replies:
    connection.sendall("".join(f"{line}\n" for line in [f"LOGIN {token}", *commands]).encode())
    connection.shutdown(socket.SHUT_WR)  # The server hangs up once it has replied to them all.
    greeting = replies.readline().rstrip("\n")
    if not greeting.startswith("OK "):
        sys.exit(f"Can't sign in: {greeting}")
    print(replies.read(), end="")
