"""Runs the built server, and calls it as a player's page would."""
import contextlib
import http.client
import json
import os
import re
import subprocess
import tarfile
import time
import uuid
from pathlib import Path

LOG = Path("server.log")


def let_play_go_first():
    """Call this first in any script that keeps the machine busy, by Chromium or by many players at once.

    The scripts all start together. On a busy machine, play.sh tries to delete Chromium's profile while
    Chromium is still writing to it, and fails. It can stand one busy script beside it, and that's
    largest_round.py, which has the most to do. The data_before_*.py scripts are too light to matter.
    """
    time.sleep(20)


def restore(archive):
    """Gives the server the data that an earlier release saved."""
    Path("data").mkdir(mode=0o700)
    with tarfile.open(Path(__file__).with_name(archive)) as saved:
        for file in saved:
            Path("data", file.name).write_bytes(saved.extractfile(file).read())


@contextlib.contextmanager
def running_server():
    with LOG.open("w") as log:
        settings = {**os.environ, "SMTP": "log"}
        server = subprocess.Popen([os.environ["PROGRAM"]], env=settings, stdout=subprocess.PIPE, stderr=log)
        try:
            assert server.stdout.readline().startswith(b"ready"), LOG.read_text()
            yield
        finally:
            server.terminate()
            server.wait()


def mailed_code(email):
    for _ in range(600):
        found = re.search(f'to "{re.escape(email)}".*?mail: +(\\S+)', LOG.read_text(), re.S)
        if found:
            return found[1]
        time.sleep(0.05)
    raise TimeoutError(f"no code was mailed to {email}")


class Player:
    def __init__(self):
        self.cookie = ""
        self.connection = http.client.HTTPConnection("127.0.0.1", int(os.environ["PORT"]), timeout=60)

    def call(self, export, status=200, keep_open=False, **arguments):
        headers = {
            "content-type": "application/json",
            "cookie": self.cookie,
            "idempotency-key": uuid.uuid4().hex,
        }
        self.connection.request("POST", f"/_calls/{export}", json.dumps(arguments), headers)
        reply = self.connection.getresponse()
        body = reply.read()
        if not keep_open:
            self.connection.close()
        assert reply.status == status, (export, reply.status, body)
        self.cookie = reply.getheader("set-cookie", self.cookie).split(";")[0]
        return json.loads(body)


def joined(name, email):
    player, account = Player(), dict(name=name, email=email, password="a-password")
    player.call("account/join", **account)
    player.call("account/join", **account, code=mailed_code(email))
    return player


def signed_in(email):
    player = Player()
    player.call("account/sign_in", email=email, password="a-password")
    return player
