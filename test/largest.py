#!/usr/bin/env python3
"""Runs the built server with the largest artwork and the longest queue that it allows."""
import csv
import datetime
import http.client
import io
import json
import os
import re
import subprocess
import time
from concurrent.futures import ThreadPoolExecutor

PORT = int(os.environ["PORT"])
MAX_ARTWORK = 500_000_000
MAX_WAITING = 5_000
DAYS = ["mon", "tue", "wed", "thu", "fri", "sat", "sun"]
STOCKS = [f"stock-{n}" for n in range(40)]


def start(**more):
    settings = {
        "STAFF_NAME": "pat",
        "STAFF_PASSWORD": "ink and paper",
        "SMTP": f"127.0.0.1:{PORT + 1}",  # Nothing listens there, so mail stays queued.
        "MAIL_FROM": "shop@example.com",
        "TZ": "UTC",
        # So that each upload can come from its own address, and stay within the rate limit.
        "STET_BEHIND_PROXY": "http",
        "HOSTS": "127.0.0.1",
    }
    with open("server.log", "a") as log:
        server = subprocess.Popen(
            [os.environ["PROGRAM"]],
            env=os.environ | settings | more,
            stdout=subprocess.PIPE,
            stderr=log,
        )
    assert server.stdout.readline().startswith(b"ready"), open("server.log").read()
    return server


def call(method, path, status, body=None, headers={}):
    connection = http.client.HTTPConnection("127.0.0.1", PORT, timeout=120)
    connection.request(method, path, body, {"x-forwarded-for": "192.0.2.1"} | headers)
    response = connection.getresponse()
    content = response.read()
    connection.close()
    assert response.status == status, (method, path, response.status, content[-300:])
    return response.headers, content


def upload(number, stock, status=303, artwork=b"art", due="9000-01-01T00:00", quantity=100):
    fields = {
        "email": f"customer{number}@example.com",
        "stock": stock,
        "finishing": "folding",
        "quantity": str(quantity),
        "due": due,
    }
    part = '--edge\r\ncontent-disposition: form-data; name="{}"{}\r\n\r\n'
    head = "".join(part.format(name, "") + value + "\r\n" for name, value in fields.items())
    head += part.format("artwork", f'; filename="{"n" * 200}.pdf"')
    headers = {
        "content-type": "multipart/form-data; boundary=edge",
        "x-forwarded-for": f"198.18.{number // 256}.{number % 256}",
    }
    body = b"".join([head.encode(), artwork, b"\r\n--edge--\r\n"])
    return call("POST", "/jobs", status, body, headers)[0]["location"]


def order_again(receipt, status=303, number=0, form_id=""):
    headers = {
        "content-type": "application/x-www-form-urlencoded",
        "x-forwarded-for": f"198.19.{number // 256}.{number % 256}",
    }
    body = f"quantity={number + 1}&due=9000-01-01T00:00&form_id={form_id}"
    return call("POST", f"{receipt}/again", status, body, headers)[0]["location"]


def log_in():
    form = {"content-type": "application/x-www-form-urlencoded"}
    headers, _ = call("POST", "/login", 303, "name=pat&password=ink+and+paper", form)
    return {"cookie": headers["set-cookie"].split(";")[0]}


def as_staff(method, path, status):
    began = time.monotonic()
    content = call(method, path, status, headers=staff)[1]
    print(f"{method} {path}: {time.monotonic() - began:.2f} s")
    return content


def sheet_rows(query=""):
    sheet = as_staff("GET", f"/schedule.csv{query}", 200).decode("utf-8-sig")
    return list(csv.DictReader(io.StringIO(sheet)))


def run_next_batch():
    page = as_staff("GET", "/queue", 200).decode()
    batch = re.search(r"/batches/\w+", page)[0]
    as_staff("POST", f"{batch}/start", 303)
    as_staff("POST", f"{batch}/finish", 303)
    return page


def fill_queue(stock_for, **order):
    with ThreadPoolExecutor(16) as pool:
        list(pool.map(lambda number: upload(number, stock_for(number), **order), range(MAX_WAITING)))
    upload(0, STOCKS[0], status=409)


def write_settings(**more):
    rates = {stock: 6_000 for stock in STOCKS}
    shop = {"copies_per_hour": rates, "changeover_minutes": 15, "max_artwork_bytes": MAX_ARTWORK}
    with open("shop.json", "w") as file:
        json.dump(shop | more, file)


write_settings()
server = start()
try:
    artwork = os.urandom(1_000_000) * (MAX_ARTWORK // 1_000_000)
    upload(0, STOCKS[0], status=413, artwork=artwork + b"x")
    upload(0, STOCKS[0], status=400, artwork=artwork, due="2000-01-01T00:00")
    receipt = upload(0, STOCKS[0], artwork=artwork)

    # The job is really on the disk.
    server.kill()
    server.wait()
    server = start()
    staff = log_in()
    assert as_staff("GET", f"{receipt}/artwork", 200) == artwork

    # It's ordered again, and the repeat keeps the artwork when the first job goes.
    repeat = order_again(receipt)
    as_staff("POST", f"{receipt}/remove", 303)
    assert as_staff("GET", f"{repeat}/artwork", 200) == artwork
    as_staff("POST", f"{repeat}/remove", 303)

    # The largest batch.
    fill_queue(lambda _: STOCKS[0])
    assert f"{MAX_WAITING} jobs in 1 batch" in run_next_batch().replace("5,000", "5000")
    assert len({row["job"] for row in sheet_rows()}) == MAX_WAITING

    # The slowest plan, in which each job passes about half of those before it.
    fill_queue(lambda number: STOCKS[number % len(STOCKS)])
    assert f"jobs in {len(STOCKS)} batches" in run_next_batch()

    # The most batches, with the widest margin.
    server.terminate()
    assert server.wait(40) == 0
    write_settings(margin_minutes=10_080, max_batch_minutes=1)
    server = start()
    left = MAX_WAITING - MAX_WAITING // len(STOCKS)
    assert f"{left} jobs in {left} batches" in run_next_batch().replace(f"{left:,}", f"{left}")
    as_staff("GET", "/schedule.csv", 200)

    # None of those jobs' mail has gone.
    assert 1 <= as_staff("GET", "/queue", 200).count(b"still being tried") <= 100

    # The most spans and closed days, on a clock that changes. Each job takes one open minute.
    server.terminate()
    assert server.wait(40) == 0
    today = datetime.datetime.now(datetime.timezone.utc).date()
    spans = [f"{m // 60:02}:{m % 60:02}-{m // 60:02}:{m % 60 + 1:02}" for m in range(0, 1440, 2)]
    write_settings(
        opening_hours={day: spans for day in DAYS},
        closed_days=[str(today + datetime.timedelta(2 * n)) for n in range(1_000)],
    )
    server = start(TZ="GMT0BST,M3.5.0/1,M10.5.0")
    left -= 1
    assert f"{left} jobs in {left} batches" in run_next_batch().replace(f"{left:,}", f"{left}")
    assert len(sheet_rows(f"?day={today + datetime.timedelta(3)}")) > 100
    assert call("GET", "/", 200)[1].count(b"<li>") in (30, 31)  # It may be tomorrow there.

    # Huge jobs, at a minute a week. Each takes over 1,900 years.
    server.terminate()
    assert server.wait(40) == 0
    open_day = today + datetime.timedelta(3)
    write_settings(
        copies_per_hour={STOCKS[0]: 600}, opening_hours={DAYS[open_day.weekday()]: ["09:00-09:01"]}
    )
    server = start(DATA="fresh-data")
    staff = log_in()
    fill_queue(lambda _: STOCKS[0], quantity=1_000_000, due="9999-12-31T12:00")
    sections = as_staff("GET", "/queue", 200).split(b"<section ")[1:]
    assert [b">late<" in section for section in sections] == [False] * 4 + [True] * (MAX_WAITING - 4)
    assert [row["job"] for row in sheet_rows(f"?day={open_day}")] == ["1"]

    # Repeats fill the same queue. They have one form_id, so each is compared with all the others.
    server.terminate()
    assert server.wait(40) == 0
    server = start(DATA="data-for-repeats")
    staff = log_in()
    receipt = upload(0, STOCKS[0], artwork=artwork[:1_000_000])
    began = time.monotonic()
    with ThreadPoolExecutor(16) as pool:
        repeats = list(pool.map(lambda n: order_again(receipt, 303, n, "f"), range(MAX_WAITING - 1)))
    print(f"{len(repeats)} repeats: {time.monotonic() - began:.2f} s")
    assert len(set(repeats)) == MAX_WAITING - 1
    order_again(receipt, status=409)
    upload(0, STOCKS[0], status=409)
    assert order_again(receipt, form_id="f") == repeats[0]

    # A full queue is refused as such, even if the artwork's folder has gone.
    os.rename("data-for-repeats/blobs", "moved-away")
    order_again(receipt, status=409)
    as_staff("POST", f"{repeats[0]}/remove", 303)
    order_again(receipt, status=503)
    os.rename("moved-away", "data-for-repeats/blobs")
    order_again(receipt)

    server.terminate()
    assert server.wait(40) == 0
finally:
    server.kill()
