"""Starts the built server, and talks to it. PROGRAM is its path, and PORT is a free port."""
import os
import socket
import statistics
import subprocess
import tempfile
import time

PORT = int(os.environ["PORT"])
TOKEN = "a-token-made-up-for-tests"


class Client:
    def __init__(self):
        self.socket = socket.create_connection(("127.0.0.1", PORT), timeout=120)
        self.socket.setsockopt(socket.IPPROTO_TCP, socket.TCP_NODELAY, 1)
        self.lines = self.socket.makefile(encoding="utf-8")

    def send(self, text):
        self.socket.sendall(text.encode())

    def read(self):
        line = self.lines.readline()
        assert line, "the server closed the connection"
        return line.rstrip("\n")

    def ask(self, request):
        self.send(request + "\n")
        return self.read()


class Clerk(Client):
    """A client that has signed in. Each of its changes returns the server's reply."""

    def __init__(self):
        super().__init__()
        assert self.ask(f"AUTH {TOKEN}") == "OK"

    def load(self, lines):
        return self.ask(f"LOAD\n{lines}COMMIT")

    def amend(self, edition, lines):
        self.send_amendment(edition, lines)
        return self.read()

    def send_amendment(self, edition, lines):
        """As `amend`, but it leaves the reply to be read later."""
        self.send(f"AMEND {edition}\n{lines}COMMIT\n")

    def rename(self, district, new_name):
        return self.ask(f"RENAME {district} {new_name}")


class Server:
    """Runs the server on a new folder, for the length of a `with` block. `memory` is its limit."""

    def __init__(self, memory=None):
        self.settings = {"STET_MEMORY": memory} if memory else {}

    def __enter__(self):
        self.scratch = tempfile.TemporaryDirectory(dir=".")
        self.folder = os.path.join(self.scratch.name, "data")
        self.start()
        return self

    def __exit__(self, *_):
        self.kill()
        self.scratch.cleanup()

    def start(self):
        command = [os.environ["PROGRAM"], "--listen", f"127.0.0.1:{PORT}", "--data", self.folder]
        environment = {**os.environ, "TOKENS": f"clerk:{TOKEN}", **self.settings}
        self.process = subprocess.Popen(command, env=environment, stdout=subprocess.PIPE)
        assert self.process.stdout.readline().startswith(b"listening")

    def kill(self):
        self.process.kill()
        self.process.wait()

    def kill_and_restart(self):
        self.kill()
        self.start()

    def shut_down(self, seconds):
        """Asks it to stop, which it has to do cleanly and in that time."""
        self.process.terminate()
        assert self.process.wait(seconds) == 0

    def processor_seconds(self, serving_thread_only=False):
        """The processor time that it has used, which is steady on a busy machine."""
        pid = self.process.pid
        path = f"/proc/{pid}/task/{pid}/stat" if serving_thread_only else f"/proc/{pid}/stat"
        with open(path) as file:
            ticks = sum(map(int, file.read().rsplit(")", 1)[1].split()[11:13]))
        return ticks / os.sysconf("SC_CLK_TCK")


def open_bulk_call(edition):
    lister = Client()
    assert lister.ask("BULK") == f"READY {edition} 1024"
    return lister


def rows_for(lister, queries):
    """Gives an open bulk call its whole list, and returns the rows."""
    points = "".join(f"POINT {query}\n" for query in queries)
    lister.send(f"CREDIT {len(queries)}\n{points}END\n")
    return [line for line in iter(lister.read, f"DONE {len(queries)}") if line.startswith("ROW")]


def change_in_a_row(label, change, replies):
    """Calls `change(clerk, i)` for each of the replies, from edition 1 on, and expects that reply.

    Returns the bulk call that was opened before each change, and their median time.
    """
    clerk, listers, times = Clerk(), [], []
    for i, reply in enumerate(replies):
        listers.append(open_bulk_call(i + 1))
        began = time.monotonic()
        assert change(clerk, i) == reply
        times.append(time.monotonic() - began)
    print(f"{label}: {statistics.median(times):.2f} s each, and {max(times):.2f} s at most")
    return listers, statistics.median(times)


def finished_audit(seconds=300):
    client = Clerk()
    for _ in range(seconds * 10):
        head = client.ask("AUDIT")
        if "running" not in head:
            return [head] + [client.read() for _ in range(int(head.split()[-1]))]
        time.sleep(0.1)
    raise AssertionError("the audit didn't finish")


def timed(label, work):
    began = time.monotonic()
    result = work()
    print(f"{label}: {time.monotonic() - began:.2f} s", flush=True)
    return result
