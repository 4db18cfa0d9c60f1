"""A pretend payment server, for the demo and the tests. It keeps its charges in memory.

Usage: python3 demo/payment_server.py PORT. It stops by itself after ten minutes.

A card that starts with "closed" is closed, and one that starts with "empty" has no funds. One that
starts with "lossy" is charged, but the reply is lost.
"""
import collections
import http.server
import json
import sys
import threading
import time
import urllib.parse


class PaymentServer(http.server.ThreadingHTTPServer):
    def __init__(self, port, key_seconds=3600):
        super().__init__(("127.0.0.1", port), Handler)
        self.key_seconds = key_seconds
        self.lock = threading.Lock()
        self.charges = []
        self.by_reference = collections.defaultdict(list)
        self.by_key = {}
        self.after_charge = lambda charge: None
        threading.Thread(target=self.serve_forever, daemon=True).start()

    def charge(self, key, asked):
        made_at, first = self.by_key.get(key, (0, None))
        if first and time.time() - made_at < self.key_seconds:
            return first

        charge = {
            **asked,
            "id": f"ch_{len(self.charges) + 1}",
            "key": key,
            "status": "succeeded",
            "created": time.strftime("%Y-%m-%dT%H:%M:%SZ", time.gmtime()),
        }
        if asked["card"].startswith("closed"):
            charge.update(status="declined", reason="card_closed")
        elif asked["card"].startswith("empty"):
            charge.update(status="declined", reason="insufficient_funds")

        self.charges.append(charge)
        self.by_reference[asked["reference"]].append(charge)
        self.by_key[key] = (time.time(), charge)
        self.after_charge(charge)
        return charge


class Handler(http.server.BaseHTTPRequestHandler):
    protocol_version = "HTTP/1.1"
    disable_nagle_algorithm = True

    def do_GET(self):
        query = urllib.parse.parse_qs(urllib.parse.urlsplit(self.path).query)
        with self.server.lock:
            found = list(self.server.by_reference[query["reference"][0]])
        self.reply(200, {"charges": found})

    def do_POST(self):
        asked = json.loads(self.rfile.read(int(self.headers["Content-Length"])))
        with self.server.lock:
            charge = self.server.charge(self.headers["Idempotency-Key"], asked)
        if charge["card"].startswith("lossy"):
            self.close_connection = True
        else:
            self.reply(201 if charge["status"] == "succeeded" else 402, charge)

    def reply(self, status, value):
        body = json.dumps(value).encode()
        self.send_response(status)
        self.send_header("Content-Type", "application/json")
        self.send_header("Content-Length", str(len(body)))
        self.end_headers()
        self.wfile.write(body)

    def log_message(self, *_):
        pass


if __name__ == "__main__":
    server = PaymentServer(int(sys.argv[1]))
    time.sleep(600)
