# Starts the built server, and calls it over a real socket. The program's path is in PROGRAM, and a
# free port in PORT.
import http.client
import json
import os
import socket
import subprocess
import time

PORT = int(os.environ["PORT"])
TOKENS = {role: f"token-of-the-{role}-for-tests" for role in ["architect", "monitor", "operator"]}
ENV = {**os.environ, **{f"{role.upper()}_TOKENS": f"{role}:{token}" for role, token in TOKENS.items()}}


def start(data):
    """Starts the server on a folder of data, and waits until it's listening."""
    server = subprocess.Popen([os.environ["PROGRAM"]], env={**ENV, "DATA": data})
    while server.poll() is None:
        try:
            socket.create_connection(("127.0.0.1", PORT)).close()
            return server
        except ConnectionRefusedError:
            time.sleep(0.05)
    raise AssertionError("the server didn't start")


def stop(server):
    """Kills the server, and waits until its port is free for the next one."""
    server.kill()
    server.wait()


def call(role, method, path, body=None, status=200):
    headers = {"Content-Type": "application/json", "Authorization": f"Bearer {TOKENS[role]}"}
    sent = None if body is None else json.dumps(body)
    began = time.monotonic()
    connection = http.client.HTTPConnection("127.0.0.1", PORT, timeout=60)
    connection.request(method, path, sent, headers)
    response = connection.getresponse()
    text = response.read()
    connection.close()
    print(f"{time.monotonic() - began:5.2f} s  {response.status} {method} {path[:50]}", flush=True)
    assert response.status == status, text[:500]
    return json.loads(text) if text else None


def get(path):
    return call("operator", "GET", path)


def report(machines, state):
    for at in range(0, len(machines), 10_000):
        batch = [{"machine": name, "state": state, "ttl_seconds": 600} for name in machines[at:at + 10_000]]
        assert call("monitor", "POST", "/reports", {"reports": batch})["accepted"] == len(batch)
