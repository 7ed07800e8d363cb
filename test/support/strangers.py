"""Crowds of callers without a token, who keep the server busy or fill its memory."""
import contextlib
import multiprocessing
import select

from .server import Client


def bulk(credit, query, count):
    return f"BULK\nCREDIT {credit}\n" + f"POINT {query}\n" * count


@contextlib.contextmanager
def non_readers(requests):
    """Opens a connection for each text, and sends it."""
    clients = [Client() for _ in requests]
    try:
        for client, text in zip(clients, requests):
            client.send(text)
        yield
    finally:
        for client in clients:
            client.lines.close()
            client.socket.close()


def keep_asking(requests, stop):
    sockets = {Client().socket: text.encode() for text in requests}
    for connection, text in sockets.items():
        connection.sendall(text)
    while not stop.is_set():
        for ready in select.select(sockets, [], [], 0.1)[0]:
            if ready.recv(1 << 20).endswith(b"\n"):
                ready.sendall(sockets[ready])


@contextlib.contextmanager
def readers(requests):
    """Opens a connection for each line, and sends it again whenever its reply has come."""
    stop = multiprocessing.Event()
    askers = [
        multiprocessing.Process(target=keep_asking, args=(requests[i::2], stop), daemon=True)
        for i in range(2)
    ]
    for asker in askers:
        asker.start()
    try:
        yield
    finally:
        stop.set()
        for asker in askers:
            asker.join()
    assert all(asker.exitcode == 0 for asker in askers)
