"""Starts the built server, and talks to it. PROGRAM is its path, and PORT is a free port."""
import contextlib
import os
import socket
import subprocess
import tempfile
import time

from .maps import schools

PORT = int(os.environ["PORT"])
TOKEN = "a-token-made-up-for-tests"


class Client:
    def __init__(self):
        self.socket = socket.create_connection(("127.0.0.1", PORT), timeout=120)
        self.socket.setsockopt(socket.IPPROTO_TCP, socket.TCP_NODELAY, 1)
        self.lines = self.socket.makefile(encoding="utf-8")

    def send(self, text):
        self.socket.sendall(text.encode())

    def read(self):
        line = self.lines.readline()
        assert line, "the server closed the connection"
        return line.rstrip("\n")

    def ask(self, request):
        self.send(request + "\n")
        return self.read()


def staff():
    client = Client()
    assert client.ask(f"AUTH {TOKEN}") == "OK"
    return client


def start(folder, **settings):
    command = [os.environ["PROGRAM"], "--listen", f"127.0.0.1:{PORT}", "--data", folder]
    environment = {**os.environ, "TOKENS": f"clerk:{TOKEN}", **settings}
    server = subprocess.Popen(command, env=environment, stdout=subprocess.PIPE)
    assert server.stdout.readline().startswith(b"listening")
    return server


@contextlib.contextmanager
def new_server(memory):
    with tempfile.TemporaryDirectory(dir=".") as folder:
        server = start(folder, STET_MEMORY=memory)
        try:
            yield server
        finally:
            server.kill()
            server.wait()


def load(client, count):
    return client.ask(f"LOAD\n{schools(count)}COMMIT")


def amend(client, edition, lines):
    return client.ask(f"AMEND {edition}\n{lines}COMMIT")


def open_bulk_call(edition):
    lister = Client()
    assert lister.ask("BULK") == f"READY {edition} 1024"
    return lister


def finished_audit(seconds=300):
    client = staff()
    for _ in range(seconds * 10):
        head = client.ask("AUDIT")
        if "running" not in head:
            return [head] + [client.read() for _ in range(int(head.split()[-1]))]
        time.sleep(0.1)
    raise AssertionError("the audit didn't finish")


def timed(label, work):
    began = time.monotonic()
    result = work()
    print(f"{label}: {time.monotonic() - began:.2f} s", flush=True)
    return result


def processor_ticks(folder):
    with open(f"{folder}/stat") as file:
        return sum(map(int, file.read().rsplit(")", 1)[1].split()[11:13]))
