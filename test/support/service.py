"""Starts the built server and calls it, for the scripts in test/."""
import contextlib
import http.client
import json
import os
import secrets
import subprocess
import time

ADMIN_TOKEN = secrets.token_hex(16)
KINDS = ["entrance", "duct", "exchange"]


class Server:
    def __init__(self, port):
        self.port = port

    def call(self, method, path, body=None):
        """Returns the reply's status and its JSON."""
        headers = {"authorization": f"Bearer {ADMIN_TOKEN}", "content-type": "application/json"}
        connection = http.client.HTTPConnection("127.0.0.1", self.port, timeout=60)
        with contextlib.closing(connection):
            connection.request(method, path, None if body is None else json.dumps(body), headers)
            reply = connection.getresponse()
            return reply.status, json.loads(reply.read() or "null")

    def ok(self, method, path, body=None):
        status, reply = self.call(method, path, body)
        assert 200 <= status < 300, (method, path, status, reply)
        return reply

    def timed(self, method, path, body=None):
        """Like `ok`, and prints how long the request took."""
        start = time.monotonic()
        reply = self.ok(method, path, body)
        print(f"{time.monotonic() - start:.2f} s: {method} {path}")
        return reply

    def all_ids(self, url):
        """Follows `next` to the end of a list. The url ends in ? or &."""
        page = self.ok("GET", url)
        ids = [item["id"] for item in page["items"]]
        while page.get("next"):
            page = self.ok("GET", f"{url}after={page['next']}")
            assert page["items"][0]["id"] > ids[-1], "the list started over"
            ids += [item["id"] for item in page["items"]]
        return ids

    def register(self, codes):
        """Gives the codes each kind in turn, so any three in a row make a full path."""
        for at, code in enumerate(codes):
            self.ok("POST", "/facilities", {"code": code, "kind": KINDS[at % 3]})


def full_path(codes):
    return {"facilities": codes, "is_fully_recorded": True}


def circuit(reference, codes, capacity, cents=100):
    return {"reference": reference, "capacity": capacity, "monthly_cents": cents, "path": full_path(codes)}


def order(customer, main, backup, calls):
    return {"customer_id": customer, "main_id": main, "backup_id": backup, "calls": calls, "backup_calls": calls}


@contextlib.contextmanager
def running(port_offset=0):
    server = Server(int(os.environ["PORT"]) + port_offset)
    settings = {**os.environ, "PORT": str(server.port), "ADMIN_TOKEN": ADMIN_TOKEN}
    process = subprocess.Popen([os.environ["PROGRAM"]], env=settings)
    try:
        deadline = time.monotonic() + 60
        while True:
            try:
                server.ok("GET", "/facilities")
                break
            except ConnectionRefusedError:
                assert process.poll() is None and time.monotonic() < deadline, "it didn't start"
                time.sleep(0.1)
        yield server
    finally:
        process.terminate()
        process.wait()
