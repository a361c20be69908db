"""A pretend feeder host on this machine, which stops after ten quiet minutes.

Usage: feeder_host.py PORT SLOT=FEEDER ...
"""
import socket
import sys


def line_of(*fields):
    body = ";".join(fields) + ";"
    value = 1
    for byte in body.encode():
        value = (value * 10 + byte) % 97
    return f"{body}{value:02}\n"


def serve(listener, feeders):
    listener.settimeout(600)
    while True:
        try:
            connection, _ = listener.accept()
        except OSError:
            return
        with connection:
            request = connection.makefile().readline()
            slot = request.removeprefix("WHO;").split(";")[0]
            if request == line_of("WHO", slot):
                reply = ("FEEDER", feeders[slot], slot) if slot in feeders else ("EMPTY",)
                connection.sendall(line_of(*reply).encode())


if __name__ == "__main__":
    feeders = dict(pair.split("=") for pair in sys.argv[2:])
    serve(socket.create_server(("127.0.0.1", int(sys.argv[1]))), feeders)
