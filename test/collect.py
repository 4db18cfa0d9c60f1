#!/usr/bin/env python3
# Runs the built program against the demo's server, over a real socket. The server forgets every key
# at once, and the program is killed several times just as a charge is made.
import collections
import csv
import datetime
import os
import pathlib
import subprocess
import sys

sys.dont_write_bytecode = True
sys.path.insert(0, str(pathlib.Path(__file__).resolve().parent.parent / "demo"))
from payment_server import PaymentServer

subscribers = int(os.environ.get("SUBSCRIBERS", 300))
months = ["2024-01", "2024-02", "2024-03"]
kinds = {0: "closed", 1: "empty"}

lines = ["plan basic 9.99", "plan pro 31.07"]
for i in range(subscribers):
    card = "lossy" if i == 2 else kinds.get(i % 50, "card")
    upgraded = datetime.date(2024, 1, 1) + datetime.timedelta(days=i % 90)
    lines += [
        f"2024-01-01 s{i} subscribe basic {card}_{i}",
        f"{upgraded} s{i} upgrade pro",
        f"2024-04-01 s{i} cancel",
    ]
pathlib.Path("book").write_text("\n".join(lines))

server = PaymentServer(int(os.environ["PORT"]), key_seconds=0)
server.handle_error = lambda *_: None  # A program that's killed breaks its connection.
settings = {"PAY_URL": f"http://127.0.0.1:{server.server_port}", "PAY_TOKEN": "placeholder-token"}
server.after_charge = lambda _: len(server.charges) in (1, 2, 40, 333) and process.kill()


def run():
    global process
    command = [os.environ["PROGRAM"], "run", "book", "--data", "data"]
    with server.lock:
        process = subprocess.Popen(command, env={**os.environ, **settings}, stdout=subprocess.DEVNULL)
    return process.wait()


def cents(amount):
    return int(amount.replace(".", ""))


exit_codes = [run() for _ in range(6)]
assert exit_codes == [-9, -9, -9, -9, 0, 0], exit_codes

paid = [charge for charge in server.charges if charge["status"] == "succeeded"]
payers = [i for i in range(subscribers) if i % 50 not in kinds]
assert sorted(c["reference"] for c in paid) == sorted(f"s{i}.{m}" for i in payers for m in months)

closed = [charge["card"] for charge in server.charges if charge.get("reason") == "card_closed"]
assert sorted(closed) == sorted(f"closed_{i}" for i in range(0, subscribers, 50)), closed

for charge in paid:
    name, month = charge["reference"].split(".")
    rows = pathlib.Path(f"data/receipts/{month}/{name}.txt").read_text().splitlines()[3:]
    *items, total = [cents(row.split()[-1]) for row in rows]
    assert sum(items) == total == charge["cents"], charge

overdue = [row.split(",")[:2] for row in pathlib.Path("data/overdue.csv").read_text().splitlines()]
assert overdue[1:] == sorted([f"s{i}", m] for i in range(subscribers) if i % 50 in kinds for m in months)

# Everyone is refunded by hand, which makes a bill of April for those who have nothing unpaid. Then
# every other subscriber is renamed.
lines += [f"2024-04-02 s{i} refund 1.50" for i in range(subscribers)]
names = [f"r{i}@example.com" if i % 2 else f"s{i}" for i in range(subscribers)]
lines += [f"2024-04-03 s{i} rename {names[i]}" for i in range(1, subscribers, 2)]
pathlib.Path("book").write_text("\n".join(lines))
earlier = len(server.charges)
server.after_charge = lambda _: len(server.charges) - earlier in (1, 40) and process.kill()
exit_codes = [run() for _ in range(4)]
assert exit_codes == [-9, -9, 0, 0], exit_codes

collected = sorted((c["reference"], c["cents"]) for c in server.charges[earlier:] if c["status"] == "succeeded")
assert collected == sorted((f"s{i}.2024-04", 150) for i in payers), collected

receipts = sorted(f"{path.parent.name}/{path.stem}" for path in pathlib.Path("data/receipts").glob("*/*.txt"))
assert receipts == sorted([f"{m}/s{i}" for i in payers for m in months] + [f"2024-04/{names[i]}" for i in payers])

statement = subprocess.check_output([os.environ["PROGRAM"], "statement", "book", "--data", "data"], text=True)
owed = {name: cents(amount) for name, amount in (row.split(",") for row in statement.splitlines()[1:])}
overdue = collections.Counter()
for name, _, amount, *_ in csv.reader(pathlib.Path("data/overdue.csv").read_text().splitlines()[1:]):
    overdue[name] += cents(amount)
assert owed == overdue, (owed, overdue)
assert list(owed) == list(overdue) == sorted(names[i] for i in range(subscribers) if i % 50 in kinds)
