"""A stand-in for the mail service, which prints each letter once.

    python3 examples/mail_service.py PORT [COMMAND...]

If there's a command, it's run once the stand-in is listening, and the two end together.
"""
import json
import subprocess
import sys
import threading
from http.server import BaseHTTPRequestHandler, ThreadingHTTPServer


def create(port, deliver):
    """Returns a server that passes `deliver` each letter whose key is new."""
    keys, lock = set(), threading.Lock()

    class Handler(BaseHTTPRequestHandler):
        protocol_version = "HTTP/1.1"

        def do_POST(self):
            letter = json.loads(self.rfile.read(int(self.headers["content-length"])))
            key = self.headers["idempotency-key"]
            with lock:
                if key not in keys:
                    keys.add(key)
                    deliver(letter)
            self.send_response(202)
            self.send_header("content-length", "0")
            self.end_headers()

        def log_message(self, *_):
            pass

    return ThreadingHTTPServer(("127.0.0.1", port), Handler)


def show(letter):
    print(f"To: {letter['to']}\nSubject: {letter['subject']}\n\n{letter['text']}", flush=True)


if __name__ == "__main__":
    server = create(int(sys.argv[1]), show)
    if command := sys.argv[2:]:
        threading.Thread(target=server.serve_forever, daemon=True).start()
        sys.exit(subprocess.call(command))
    server.serve_forever()
