"""What the scripts in this folder share."""
import collections
import json
import os
import signal
import socket
import subprocess
import threading
import time

PROGRAM = os.environ["PROGRAM"]

Run = collections.namedtuple("Run", "lines seconds megabytes")


def lines(events):
    return "".join(json.dumps(event) + "\n" for event in events).encode()


def write_feed(events):
    """Writes the file that `run_on_feed` reads, without holding all of it in memory."""
    with open("feed", "w") as feed:
        feed.writelines(json.dumps(event) + "\n" for event in events)


def run_on_feed(arguments, prefix, count=None, time_limit=None):
    """Runs the program with no mail service, and keeps the lines that begin with the prefix.

    It's killed once it has printed `count` of those, or when the time limit is up.
    """
    start = time.monotonic()
    with open("feed", "rb") as feed, socket.socket() as unreachable:
        unreachable.bind(("127.0.0.1", 0))
        url = f"http://127.0.0.1:{unreachable.getsockname()[1]}"
        program = subprocess.Popen(
            [PROGRAM, *arguments],
            stdin=feed,
            stdout=subprocess.PIPE,
            stderr=subprocess.DEVNULL,
            env=dict(os.environ, MAIL_URL=url, MAIL_TOKEN="t"),
            text=True,
        )
        timer = threading.Timer(time_limit, os.kill, [program.pid, signal.SIGKILL])
        timer.start()
        found = []
        try:
            for line in program.stdout:
                if line.startswith(prefix):
                    found.append(line.rstrip("\n"))
                if len(found) == count:
                    break
        finally:
            timer.cancel()
            os.kill(program.pid, signal.SIGKILL)
            usage = os.wait4(program.pid, 0)[2]
    return Run(found, time.monotonic() - start, usage.ru_maxrss // 1024)


def run_until_receipts(folder, count, time_limit=None):
    """Kills the worker once that many requests have receipts, as it would go on to send letters."""
    return run_on_feed(["run", "--data", folder], "catch-up ", count, time_limit)
