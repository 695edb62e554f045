#!/usr/bin/env python3
"""Runs the built server with the largest artwork and the longest queue that it allows."""
import contextlib
import csv
import datetime
import http.client
import io
import json
import os
import re
import subprocess
import time
from concurrent.futures import ThreadPoolExecutor

PORT = int(os.environ["PORT"])
MAX_ARTWORK = 500_000_000
MAX_WAITING = 5_000
DAYS = ["mon", "tue", "wed", "thu", "fri", "sat", "sun"]
STOCKS = [f"stock-{n}" for n in range(40)]
TODAY = datetime.datetime.now(datetime.timezone.utc).date()


@contextlib.contextmanager
def server(data, shop={}, zone="UTC", ends_by_kill=False):
    """Runs the server on a data folder, with `shop` added to its settings, and signs in."""
    rates = {stock: 6_000 for stock in STOCKS}
    usual = {"copies_per_hour": rates, "changeover_minutes": 15, "max_artwork_bytes": MAX_ARTWORK}
    with open("shop.json", "w") as file:
        json.dump(usual | shop, file)

    variables = {
        "DATA": data,
        "STAFF_NAME": "pat",
        "STAFF_PASSWORD": "ink and paper",
        "SMTP": f"127.0.0.1:{PORT + 1}",  # Nothing listens there, so mail stays queued.
        "MAIL_FROM": "shop@example.com",
        "TZ": zone,
        # So that each upload can come from its own address, and stay within the rate limit.
        "STET_BEHIND_PROXY": "http",
        "HOSTS": "127.0.0.1",
    }
    with open("server.log", "a") as log:
        process = subprocess.Popen(
            [os.environ["PROGRAM"]], env=os.environ | variables, stdout=subprocess.PIPE, stderr=log
        )
    try:
        assert process.stdout.readline().startswith(b"ready"), open("server.log").read()
        yield Staff()
        if not ends_by_kill:
            process.terminate()
            assert process.wait(40) == 0
    finally:
        process.kill()
        process.wait()


def call(method, path, status, body=None, headers={}):
    connection = http.client.HTTPConnection("127.0.0.1", PORT, timeout=120)
    connection.request(method, path, body, {"x-forwarded-for": "192.0.2.1"} | headers)
    response = connection.getresponse()
    content = response.read()
    connection.close()
    assert response.status == status, (method, path, response.status, content[-300:])
    return response.headers, content


def upload(number, stock, status=303, artwork=b"art", due="9000-01-01T00:00", quantity=100):
    fields = {
        "email": f"customer{number}@example.com",
        "stock": stock,
        "finishing": "folding",
        "quantity": str(quantity),
        "due": due,
    }
    part = '--edge\r\ncontent-disposition: form-data; name="{}"{}\r\n\r\n'
    head = "".join(part.format(name, "") + value + "\r\n" for name, value in fields.items())
    head += part.format("artwork", f'; filename="{"n" * 200}.pdf"')
    headers = {
        "content-type": "multipart/form-data; boundary=edge",
        "x-forwarded-for": f"198.18.{number // 256}.{number % 256}",
    }
    body = b"".join([head.encode(), artwork, b"\r\n--edge--\r\n"])
    return call("POST", "/jobs", status, body, headers)[0]["location"]


def order_again(receipt, status=303, number=0, form_id=""):
    headers = {
        "content-type": "application/x-www-form-urlencoded",
        "x-forwarded-for": f"198.19.{number // 256}.{number % 256}",
    }
    body = f"quantity={number + 1}&due=9000-01-01T00:00&form_id={form_id}"
    return call("POST", f"{receipt}/again", status, body, headers)[0]["location"]


def fill_queue(stock_for, **order):
    with ThreadPoolExecutor(16) as pool:
        list(pool.map(lambda number: upload(number, stock_for(number), **order), range(MAX_WAITING)))
    upload(0, STOCKS[0], status=409)


class Staff:
    def __init__(self):
        form = {"content-type": "application/x-www-form-urlencoded"}
        headers, _ = call("POST", "/login", 303, "name=pat&password=ink+and+paper", form)
        self.headers = {"cookie": headers["set-cookie"].split(";")[0]}

    def call(self, method, path, status):
        began = time.monotonic()
        content = call(method, path, status, headers=self.headers)[1]
        print(f"{method} {path}: {time.monotonic() - began:.2f} s")
        return content

    def sheet_rows(self, query=""):
        sheet = self.call("GET", f"/schedule.csv{query}", 200).decode("utf-8-sig")
        return list(csv.DictReader(io.StringIO(sheet)))

    def run_next_batch(self):
        """Returns how many jobs and batches were waiting."""
        page = self.call("GET", "/queue", 200).decode()
        batch = re.search(r"/batches/\w+", page)[0]
        self.call("POST", f"{batch}/start", 303)
        self.call("POST", f"{batch}/finish", 303)
        counts = re.search(r"Waiting: ([\d,]+) jobs in ([\d,]+) batch", page).groups()
        return tuple(int(count.replace(",", "")) for count in counts)


def largest_artwork():
    artwork = os.urandom(1_000_000) * (MAX_ARTWORK // 1_000_000)
    with server("artwork", ends_by_kill=True):
        upload(0, STOCKS[0], status=413, artwork=artwork + b"x")
        upload(0, STOCKS[0], status=400, artwork=artwork, due="2000-01-01T00:00")
        receipt = upload(0, STOCKS[0], artwork=artwork)

    with server("artwork") as staff:
        # The job is really on the disk.
        assert staff.call("GET", f"{receipt}/artwork", 200) == artwork

        # It's ordered again, and the repeat keeps the artwork when the original goes.
        repeat = order_again(receipt)
        staff.call("POST", f"{receipt}/remove", 303)
        assert staff.call("GET", f"{repeat}/artwork", 200) == artwork
        staff.call("POST", f"{repeat}/remove", 303)


def largest_batch(data):
    with server(data) as staff:
        fill_queue(lambda _: STOCKS[0])
        assert staff.run_next_batch() == (MAX_WAITING, 1)
        assert len({row["job"] for row in staff.sheet_rows()}) == MAX_WAITING


def slowest_plan(data):
    """Each job passes about half of those before it. Returns how many are left waiting."""
    with server(data) as staff:
        fill_queue(lambda number: STOCKS[number % len(STOCKS)])
        assert staff.run_next_batch() == (MAX_WAITING, len(STOCKS))
    return MAX_WAITING - MAX_WAITING // len(STOCKS)


def most_batches(data, waiting):
    """The margin is the widest too. Returns how many jobs are left waiting."""
    with server(data, {"margin_minutes": 10_080, "max_batch_minutes": 1}) as staff:
        assert staff.run_next_batch() == (waiting, waiting)
        staff.call("GET", "/schedule.csv", 200)

        # No finished job's mail has gone.
        assert 1 <= staff.call("GET", "/queue", 200).count(b"still being tried") <= 100
    return waiting - 1


def most_spans_and_closed_days(data, waiting):
    """The shop's clock changes, and each job takes one open minute."""
    spans = [f"{m // 60:02}:{m % 60:02}-{m // 60:02}:{m % 60 + 1:02}" for m in range(0, 1440, 2)]
    shop = {
        "opening_hours": {day: spans for day in DAYS},
        "closed_days": [str(TODAY + datetime.timedelta(2 * n)) for n in range(1_000)],
    }
    with server(data, shop, zone="GMT0BST,M3.5.0/1,M10.5.0") as staff:
        assert staff.run_next_batch() == (waiting, waiting)
        assert len(staff.sheet_rows(f"?day={TODAY + datetime.timedelta(3)}")) > 100
        assert call("GET", "/", 200)[1].count(b"<li>") in (30, 31)  # It may be tomorrow there.


def longest_jobs():
    """At a minute a week, each takes over 1,900 years."""
    open_day = TODAY + datetime.timedelta(3)
    shop = {
        "copies_per_hour": {STOCKS[0]: 600},
        "opening_hours": {DAYS[open_day.weekday()]: ["09:00-09:01"]},
    }
    with server("longest", shop) as staff:
        fill_queue(lambda _: STOCKS[0], quantity=1_000_000, due="9999-12-31T12:00")
        sections = staff.call("GET", "/queue", 200).split(b"<section ")[1:]
        are_late = [b">late<" in section for section in sections]
        assert are_late == [False] * 4 + [True] * (MAX_WAITING - 4)
        assert [row["job"] for row in staff.sheet_rows(f"?day={open_day}")] == ["1"]


def most_repeats():
    """They have one form_id, so each is compared with all the others."""
    with server("repeats") as staff:
        receipt = upload(0, STOCKS[0], artwork=os.urandom(1_000_000))
        began = time.monotonic()
        with ThreadPoolExecutor(16) as pool:
            numbers = range(MAX_WAITING - 1)
            repeats = list(pool.map(lambda number: order_again(receipt, 303, number, "f"), numbers))
        print(f"{len(repeats)} repeats: {time.monotonic() - began:.2f} s")
        assert len(set(repeats)) == MAX_WAITING - 1
        order_again(receipt, status=409)
        upload(0, STOCKS[0], status=409)
        assert order_again(receipt, form_id="f") == repeats[0]

        # A full queue is refused as such, even if the artwork's folder has gone.
        os.rename("repeats/blobs", "moved-away")
        order_again(receipt, status=409)
        staff.call("POST", f"{repeats[0]}/remove", 303)
        order_again(receipt, status=503)
        os.rename("moved-away", "repeats/blobs")
        order_again(receipt)


def main():
    largest_artwork()

    # These share their data, since a queue is slow to fill.
    largest_batch("queue")
    waiting = slowest_plan("queue")
    waiting = most_batches("queue", waiting)
    most_spans_and_closed_days("queue", waiting)

    longest_jobs()
    most_repeats()


main()
