"""Starts the built server, sends it requests, and reports the slowest to each route."""
import collections
import http.client
import json
import os
import subprocess
import tempfile
import threading
import time
from concurrent.futures import ThreadPoolExecutor

ADMIN = "the-admin-token-for-this-script"

local = threading.local()
slowest = collections.defaultdict(float)


def send(token, method, path, body=None):
    """Returns the reply's status and body."""
    if not hasattr(local, "connection"):
        local.connection = http.client.HTTPConnection("127.0.0.1", int(os.environ["PORT"]))
    headers = {"authorization": f"Bearer {token}", "content-type": "application/json"}
    data = None if body is None else json.dumps(body, ensure_ascii=False).encode()
    began = time.monotonic()
    local.connection.request(method, path, data, headers)
    response = local.connection.getresponse()
    text = response.read()
    route = method + " " + "/".join(":id" if p.isdigit() else p for p in path.split("?")[0].split("/"))
    slowest[route] = max(slowest[route], time.monotonic() - began)
    return response.status, json.loads(text) if text else None


def call(token, method, path, body=None):
    status, reply = send(token, method, path, body)
    assert status < 300, (method, path[:80], status, reply)
    return reply


def wait_until_up(server):
    for _ in range(600):
        assert server.poll() is None, "the server ended"
        try:
            return call(ADMIN, "GET", "/accounts")
        except ConnectionError:
            del local.connection
            time.sleep(0.1)
    raise AssertionError("the server didn't start")


def join(name, role):
    return call(ADMIN, "POST", "/accounts", {"name": name, "role": role})["token"]


def at_once(action, items):
    local.connection.close()  # It could sit idle for longer than the server keeps it open.
    with ThreadPoolExecutor(4) as pool:
        return list(pool.map(action, items))


def with_server(play):
    log = tempfile.TemporaryFile("w+")
    settings = {**os.environ, "ADMIN_TOKEN": ADMIN}
    server = subprocess.Popen([os.environ["PROGRAM"]], env=settings, stderr=log)
    try:
        wait_until_up(server)
        play(join("vai", "volunteer"), join("rosa", "reviewer"))
    finally:
        server.terminate()
        server.wait()
        log.seek(0)
        print("".join(line for line in log if " audit: " not in line), end="")
        for route, seconds in slowest.items():
            print(f"{route}: at most {seconds * 1000:.0f} ms")
