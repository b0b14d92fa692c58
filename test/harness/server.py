"""Runs the built server, and sends it requests."""
import collections
import contextlib
import http.client
import json
import os
import random
import secrets
import subprocess
import threading
import time

ADMIN = secrets.token_hex(16)

Reply = collections.namedtuple("Reply", ["status", "body"])

_thread = threading.local()
_timers = []
_timeout = None


def _connection():
    """Each thread keeps one of its own, so that requests can race."""
    if not hasattr(_thread, "connection"):
        _thread.connection = http.client.HTTPConnection("127.0.0.1", int(os.environ["PORT"]))
    _thread.connection.timeout = _timeout
    return _thread.connection


def request(token, method, path, body=None, key=None):
    """Returns the Reply, whatever its status. `key` is an idempotency key.

    A body that's a dict is sent as JSON, bytes as they are, and an iterator of bytes in chunks.
    """
    headers = {"authorization": f"Bearer {token}", "content-type": "application/json"}
    if key:
        headers["idempotency-key"] = key

    began, connection = time.monotonic(), _connection()
    connection.request(method, path, json.dumps(body) if isinstance(body, dict) else body, headers)
    reply = connection.getresponse()
    text = reply.read()
    took = time.monotonic() - began

    route = method + " " + "/".join(":id" if part.isdigit() else part for part in path.split("/"))
    for slowest in _timers:
        slowest[route] = max(slowest.get(route, 0), took)
    return Reply(reply.status, json.loads(text) if text else None)


def call(token, method, path, body=None, status=(200, 201, 204)):
    """Checks that the reply has one of these statuses, and returns its body."""
    reply = request(token, method, path, body)
    assert reply.status in status, (method, path, reply.status, str(reply.body)[:300])
    return reply.body


@contextlib.contextmanager
def timing():
    """Yields a dict of each route that's called meanwhile, and the most seconds that it took."""
    _timers.append({})
    try:
        yield _timers[-1]
    finally:
        _timers.pop()


@contextlib.contextmanager
def serving(timeout=60):
    """Runs the server, and then prints each route's time. A request may take `timeout` seconds."""
    global _timeout
    _timeout = timeout
    random.seed(1)
    environment = {**os.environ, "ADMIN_TOKEN": ADMIN}
    with open("server.log", "w") as log:
        server = subprocess.Popen([os.environ["PROGRAM"]], env=environment, stderr=log)

    with timing() as slowest:
        try:
            _wait_until_up()
            yield
        finally:
            _connection().close()  # so that the server needn't wait for it
            server.terminate()
            server.wait()
            for route, seconds in slowest.items():
                print(f"{seconds * 1000:6.0f} ms  {route}")


def _wait_until_up():
    connection = _connection()
    for _ in range(600):
        try:
            connection.request("GET", "/healthz")
            reply = connection.getresponse()
            reply.read()
            if reply.status == 200:
                return
        except OSError:
            connection.close()
        time.sleep(0.1)
    raise SystemExit("the server didn't start")
