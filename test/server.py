"""Starts the built server for the scripts beside this file, and talks to it."""
import contextlib
import os
import socket
import subprocess
import tempfile
import time

CONSOLE = int(os.environ["PORT"])
PROBES = CONSOLE + 1
PROJECT = os.path.join(os.path.dirname(os.path.abspath(__file__)), "..")


def command(probes=PROBES, console=CONSOLE):
    return [os.environ["PROGRAM"], "--probes", f"127.0.0.1:{probes}", "--console", str(console)]


class Server:
    def __init__(self, folder):
        self.folder = folder
        self.process = None
        self.probes = socket.socket(socket.AF_INET, socket.SOCK_DGRAM)
        self.probes.connect(("127.0.0.1", PROBES))
        self.probes.settimeout(60)

    def start(self):
        self.process = subprocess.Popen(command(), stdout=subprocess.PIPE, cwd=self.folder)
        assert self.process.stdout.readline().startswith(b"console on"), "the server didn't start"

    def kill(self):
        self.process.kill()
        self.process.wait()

    def connect(self):
        return socket.create_connection(("127.0.0.1", CONSOLE), timeout=60)

    def exchange(self, line):
        """Returns the lines of the reply, with the `ok` or the error that ends it."""
        with self.connect() as console:
            console.sendall(line.encode() + b"\n")
            lines = []
            for reply in console.makefile(encoding="utf-8"):
                lines.append(reply.rstrip("\n"))
                if reply == "ok\n" or reply.startswith("error: "):
                    return lines
        raise AssertionError(f"no answer to {line[:20]}")

    def ask(self, line):
        """Returns the words of each line of a reply that has to succeed."""
        *lines, last = self.exchange(line)
        assert last == "ok", last
        return [it.split() for it in lines]

    def light(self, name, curve, placements, seconds_ago):
        """Starts a firing, and returns its start in Unix seconds."""
        lit = int(time.time()) - seconds_ago
        self.ask(f"start {name} {curve} {time.strftime('%FT%TZ', time.gmtime(lit))} {placements}")
        return lit

    def send(self, readings):
        """Sends each (probe, time, degrees) at once, and returns the answers' words."""
        for probe, at, degrees in readings:
            self.probes.send(f"{probe} {at} {degrees}".encode())
        return [self.probes.recv(64).split()[0].decode() for _ in readings]


@contextlib.contextmanager
def running():
    """A server with no data, which is killed at the end."""
    with tempfile.TemporaryDirectory(dir=".") as folder:
        server = Server(folder)
        try:
            server.start()
            yield server
        finally:
            if server.process:
                server.kill()
            server.probes.close()
