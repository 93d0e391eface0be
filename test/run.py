#!/usr/bin/env python3
"""Tries the built server on real sockets and files, with the largest weeks that it allows.

It runs in an empty folder, with the program's path in PROGRAM and a free port in PORT.
"""
import http.client
import json
import math
import os
import random
import subprocess
import time
from concurrent.futures import ThreadPoolExecutor
from fractions import Fraction

CITY = "/cities/puebla"
STORES = [f"store-{n}".ljust(64, "x") for n in range(100)]
PRODUCTS = [f"product-{n}".ljust(64, "x") for n in range(100)]
CATEGORIES = [f"category-{n}".rjust(64, "x") for n in range(200)]


def start():
    settings = {"EDITOR_NAME": "elena", "EDITOR_PASSWORD": "a long password"}
    server = subprocess.Popen(
        [os.environ["PROGRAM"]], env=os.environ | settings, stdout=subprocess.PIPE
    )
    assert server.stdout.readline(), "the server didn't start"
    return server


class Client:
    def __init__(self, token=None):
        self.connection = http.client.HTTPConnection("127.0.0.1", int(os.environ["PORT"]))
        self.headers = {"content-type": "application/json"}
        if token:
            self.headers["authorization"] = f"Bearer {token}"

    def call(self, method, path, body=None, status=200):
        self.connection.request(method, path, body and json.dumps(body).encode(), self.headers)
        reply = self.connection.getresponse()
        text = reply.read()
        assert reply.status == status, (method, path, reply.status, text)
        return json.loads(text)


def timed(client, method, path, status=200):
    began = time.monotonic()
    reply = client.call(method, path, status=status)
    print(f"{method} {path}: {time.monotonic() - began:.2f} s")
    return reply


def set_up(editor):
    """Puts every product in one category of a full basket, which makes the longest mean."""
    editor.call("PUT", CITY, {"name": "Puebla", "min_coverage": 0})
    editor.call("PUT", "/basket", {"weights": {category: 1_000_000 for category in CATEGORIES}})
    for store in STORES:
        editor.call("PUT", f"{CITY}/stores/{store}", {"name": "ñ" * 200})
    for product in PRODUCTS:
        body = {"name": "ñ" * 200, "category": CATEGORIES[-1], "measure": "g"}
        editor.call("PUT", f"/products/{product}", body)


def price(date, store, product, centavos, milligrams):
    return {
        "city": "puebla",
        "store": store,
        "product": product,
        "date": date,
        "price": centavos / 100,
        "size": milligrams / 1000,
        "unit": "g",
    }


def post_week(token, date, quotes):
    def visit(store):
        client = Client(token)
        for product in PRODUCTS:
            client.call("POST", "/prices", price(date, store, product, *quotes[store, product]), 201)

    with ThreadPoolExecutor(32) as pool:
        list(pool.map(visit, STORES))


def check_largest_weeks(token):
    # Prices and sizes near their limits make the longest fractions, and every package shrinks.
    draw = random.Random(1).randrange
    shelves = [(store, product) for store in STORES for product in PRODUCTS]
    before = {shelf: (draw(9_000_000, 9_500_000), draw(9 * 10**8, 10**9)) for shelf in shelves}
    after = {shelf: (draw(9_500_000, 10**7), draw(8 * 10**8, 9 * 10**8)) for shelf in shelves}
    ratios = {shelf: Fraction(*after[shelf]) / Fraction(*before[shelf]) for shelf in shelves}
    post_week(token, "2024-01-01", before)
    post_week(token, "2024-01-08", after)

    editor = Client(token)
    editor.call("POST", "/prices", price("2024-01-08", *shelves[0], 100, 1000), 409)
    assert timed(editor, "POST", f"{CITY}/weeks/2024-01-01/publish", 201)["index"] is None
    assert timed(editor, "GET", f"{CITY}/weeks/2024-01-08/suspicious")["items"] == []
    draft = timed(editor, "GET", f"{CITY}/weeks/2024-01-08/draft")
    stamp = draft["stamp"]
    published = timed(editor, "POST", f"{CITY}/weeks/2024-01-08/publish?stamp={stamp}", 201)
    assert published == draft["summary"] and published["matched"] == len(shelves)
    mean = math.exp(math.fsum(map(math.log, ratios.values())) / len(shelves))
    assert published["index"] == round(100 * mean, 3), published["index"]
    return published, ratios


def read_shrinks():
    reader, found, cursor = Client(), {}, ""
    while cursor is not None:
        page = reader.call("GET", f"{CITY}/shrinks?limit=500&from={cursor}")
        for shrink in page["items"]:
            found[shrink["store"], shrink["product"]] = Fraction(shrink["unit_price_ratio"])
        cursor = page["next"]
    return found


server = start()
try:
    login = {"name": "elena", "password": "a long password"}
    token = Client().call("POST", "/login", login)["token"]
    set_up(Client(token))
    published, ratios = check_largest_weeks(token)

    # What was published is really on the disk.
    server.kill()
    server.wait()
    server = start()
    assert Client().call("GET", f"{CITY}/weeks")["items"][0] == published
    assert read_shrinks() == ratios

    server.terminate()
    assert server.wait(10) == 0, "the server didn't stop cleanly"
finally:
    server.kill()
