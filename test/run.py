#!/usr/bin/env python3
"""Tries the built server on real sockets and files, with its largest weeks, sheets and spans.

It runs in an empty folder, with the program's path in PROGRAM and a free port in PORT.
"""
import csv
import datetime
import http.client
import json
import math
import os
import random
import subprocess
import time
from collections import Counter
from concurrent.futures import ThreadPoolExecutor
from fractions import Fraction

CITY = "/cities/puebla"
STORES = [f"store-{n}".ljust(64, "x") for n in range(100)]
PRODUCTS = [f"product-{n}".ljust(64, "x") for n in range(100)]
CATEGORIES = [f"category-{n}".rjust(64, "x") for n in range(200)]


def start():
    settings = {"EDITOR_NAME": "elena", "EDITOR_PASSWORD": "a long password"}
    server = subprocess.Popen(
        [os.environ["PROGRAM"]], env=os.environ | settings, stdout=subprocess.PIPE
    )
    assert server.stdout.readline(), "the server didn't start"
    return server


class Client:
    def __init__(self, token=None):
        self.connection = http.client.HTTPConnection("127.0.0.1", int(os.environ["PORT"]))
        self.headers = {"content-type": "application/json"}
        if token:
            self.headers["authorization"] = f"Bearer {token}"

    def call(self, method, path, body=None, status=200):
        self.connection.request(method, path, body and json.dumps(body).encode(), self.headers)
        reply = self.connection.getresponse()
        text = reply.read()
        assert reply.status == status, (method, path, reply.status, text)
        return json.loads(text)

    def sheet(self, week, file=None, status=200, key=None):
        """Sends a file and returns the answer, or with no file, returns the download's rows."""
        headers = self.headers | {"content-type": "text/csv"}
        if key:
            headers["idempotency-key"] = key
        method, began = "GET" if file is None else "POST", time.monotonic()
        self.connection.request(method, f"{week}/sheet", file and file.encode(), headers)
        reply = self.connection.getresponse()
        text = reply.read().decode("utf-8-sig")
        print(f"{method} {week}/sheet: {reply.status} in {time.monotonic() - began:.2f} s")
        assert reply.status == status, (method, week, reply.status, text[:500])
        return list(csv.reader(text.splitlines()))[1:] if file is None else json.loads(text)


def timed(client, method, path, status=200):
    began = time.monotonic()
    reply = client.call(method, path, status=status)
    print(f"{method} {path}: {time.monotonic() - began:.2f} s")
    return reply


def set_up(editor):
    """Puts every product in one category of a full basket, which makes the longest mean."""
    editor.call("PUT", CITY, {"name": "Puebla", "min_coverage": 0})
    editor.call("PUT", "/basket", {"weights": {category: 1_000_000 for category in CATEGORIES}})
    for store in STORES:
        editor.call("PUT", f"{CITY}/stores/{store}", {"name": "ñ" * 200})
    for product in PRODUCTS:
        body = {"name": "ñ" * 200, "category": CATEGORIES[-1], "measure": "g"}
        editor.call("PUT", f"/products/{product}", body)


def price(date, store, product, centavos, milligrams):
    return {
        "city": "puebla",
        "store": store,
        "product": product,
        "date": date,
        "price": centavos / 100,
        "size": milligrams / 1000,
        "unit": "g",
    }


def post_week(token, date, quotes):
    def visit(store):
        client = Client(token)
        for product in PRODUCTS:
            client.call("POST", "/prices", price(date, store, product, *quotes[store, product]), 201)

    with ThreadPoolExecutor(32) as pool:
        list(pool.map(visit, STORES))


def check_largest_weeks(token):
    # Prices and sizes near their limits make the longest fractions, and every package shrinks.
    draw = random.Random(1).randrange
    shelves = [(store, product) for store in STORES for product in PRODUCTS]
    before = {shelf: (draw(9_000_000, 9_500_000), draw(9 * 10**8, 10**9)) for shelf in shelves}
    after = {shelf: (draw(9_500_000, 10**7), draw(8 * 10**8, 9 * 10**8)) for shelf in shelves}
    ratios = {shelf: Fraction(*after[shelf]) / Fraction(*before[shelf]) for shelf in shelves}
    post_week(token, "2024-01-01", before)
    post_week(token, "2024-01-08", after)

    editor = Client(token)
    editor.call("POST", "/prices", price("2024-01-08", *shelves[0], 100, 1000), 409)
    assert timed(editor, "POST", f"{CITY}/weeks/2024-01-01/publish", 201)["index"] is None
    assert timed(editor, "GET", f"{CITY}/weeks/2024-01-08/suspicious")["items"] == []
    draft = timed(editor, "GET", f"{CITY}/weeks/2024-01-08/draft")
    stamp = draft["stamp"]
    published = timed(editor, "POST", f"{CITY}/weeks/2024-01-08/publish?stamp={stamp}", 201)
    assert published == draft["summary"] and published["matched"] == len(shelves)
    mean = math.exp(math.fsum(map(math.log, ratios.values())) / len(shelves))
    assert published["index"] == round(100 * mean, 3), published["index"]
    return published, ratios


def all_items(client, path):
    items, cursor = [], ""
    while cursor is not None:
        page = client.call("GET", f"{path}?limit=500&from={cursor}")
        items += page["items"]
        cursor = page["next"]
    return items


def read_shrinks():
    shrinks = all_items(Client(), f"{CITY}/shrinks")
    return {(one["store"], one["product"]): Fraction(one["unit_price_ratio"]) for one in shrinks}


HEADER = "store,product,date,price,size,unit\n"
MAX_SHEET = 4 << 20


def counts(receipt):
    return receipt["posted"], receipt["repeated"], receipt["blank"]


def check_full_sheet(token):
    """A sheet fills a week, unless that has one other price already."""
    editor = Client(token)
    editor.call("PUT", "/cities/leon", {"name": "León"})
    for store in range(25):
        editor.call("PUT", f"/cities/leon/stores/{store}", {"name": "Tienda"})
    for product in range(400):
        body = {"name": "Producto", "category": CATEGORIES[0], "measure": "g"}
        editor.call("PUT", f"/products/{product}", body)
    shelves = [(str(store), str(product)) for product in range(400) for store in range(25)]

    def sheet(date):
        return HEADER + "".join(f"{store},{product},{date},30,1,kg\n" for store, product in shelves)

    week = "/cities/leon/weeks/2024-01-01"
    assert counts(editor.sheet(week, sheet("1/1/2024"))) == (10_000, 0, 0)
    assert counts(editor.sheet(week, sheet("1/1/2024"))) == (0, 10_000, 0)
    posted = all_items(editor, f"{week}/prices")
    assert [(one["store"], one["product"]) for one in posted] == shelves
    one_more = price("2024-01-02", "0", "0", 100, 1000) | {"city": "leon"}
    week_is_full = editor.call("POST", "/prices", one_more, 409)

    week = "/cities/leon/weeks/2024-01-08"
    other = editor.call("POST", "/prices", one_more | {"date": "2024-01-09"}, 201)
    assert editor.sheet(week, sheet("8/1/2024"), 409) == week_is_full
    assert all_items(editor, f"{week}/prices") == [other]
    editor.call("PUT", f"/prices/{other['id']}/review", {"verdict": "reject"})
    assert counts(editor.sheet(week, sheet("8/1/2024"))) == (10_000, 0, 0)
    return week_is_full


def check_largest_files(token, week_is_full):
    """Fills the limit with each kind of row, written as briefly as it can be."""
    editor, week = Client(token), "/cities/leon/weeks/2024-02-05"
    room = MAX_SHEET - len(HEADER)

    def fitting(row):
        return room // len(row)

    assert counts(editor.sheet(week, HEADER + ",\n" * fitting(",\n"))) == (0, 0, fitting(",\n"))
    assert counts(editor.sheet(week, HEADER[:-1] + "," * room + "\n")) == (0, 0, 0)
    for bad in [",,,1\n", "x,0,5/2/2024,1,1,g\n"]:
        refused = editor.sheet(week, HEADER + bad * fitting(bad), 400)
        assert [one["row"] for one in refused["rows"]] == list(range(2, 102))

    new = [f"0,0,5/2/2024,1,{size},g\n" for size in range(1, 170_000)]
    assert editor.sheet(week, HEADER + "".join(new), 409) == week_is_full

    # The last row replaces all of the others, which makes the longest answer.
    row = "0,0,5/2/2024,1,1,g\n"
    copies = fitting(row) - 1
    file = HEADER + row * copies + "0,0,5/2/2024,2,1,g\n"
    receipt = editor.sheet(week, file, key="longest")
    assert counts(receipt) == (2, copies - 1, 0)
    assert receipt["not_counted"] == list(range(2, copies + 2))
    assert receipt["suspicious"] == []
    assert editor.sheet(week, file, key="longest") == receipt

    assert status_for_length(token, f"{week}/sheet", MAX_SHEET + 1) == 413
    assert status_for_length(token, "/prices", 65_537) == 413


def status_for_length(token, path, length):
    client = Client(token)
    client.connection.request("POST", path, None, client.headers | {"content-length": str(length)})
    return client.connection.getresponse().status


def check_largest_download(token):
    """Eight full weeks, each in other stores, with the longest ids and names."""
    editor, expected = Client(token), []
    editor.call("PUT", "/cities/merida", {"name": "Mérida"})
    mondays = [datetime.date(2024, 1, 1) + datetime.timedelta(weeks=n) for n in range(9)]
    for n, monday in enumerate(mondays[:8]):
        stores = [f"{store[:-1]}{n}" for store in STORES]
        for store in stores:
            editor.call("PUT", f"/cities/merida/stores/{store}", {"name": "Tienda"})
        shelves = [(store, product) for store in stores for product in PRODUCTS]
        file = HEADER + "".join(f"{one},{other},{monday},{n + 1},1,kg\n" for one, other in shelves)
        assert editor.sheet(f"/cities/merida/weeks/{monday}", file)["posted"] == 10_000
        rest = ["ñ" * 200, f"{n + 1}.00", "1000", "", "", "", "g"]
        expected += [[*shelf, *rest] for shelf in shelves]
    assert editor.sheet(f"/cities/merida/weeks/{mondays[8]}") == sorted(expected)


def thousandths(number):
    return round(1000 * number)


def check_long_span(token, weeks):
    """Compares the earliest possible figure with the last of many, each with a full basket."""
    editor, city = Client(token), "/cities/oaxaca"
    editor.call("PUT", city, {"name": "Oaxaca", "min_matches": 1, "min_coverage": 0})
    editor.call("PUT", f"{city}/stores/centro", {"name": "Centro"})
    draw = random.Random(2).randrange

    def publish(monday):
        posted = price(str(monday), "centro", PRODUCTS[0], draw(2000, 2900), 10**6)
        editor.call("POST", "/prices", posted | {"city": "oaxaca"}, 201)
        return editor.call("POST", f"{city}/weeks/{monday}/publish", status=201)

    publish("1900-01-01")
    first, totals = publish("1900-01-08"), Counter()
    for ago in reversed(range(weeks)):
        last = publish(datetime.date(2024, 1, 1) - datetime.timedelta(weeks=ago))
        totals.update({one["category"]: thousandths(one["points"]) for one in last["contributions"]})

    answer = timed(Client(), "GET", f"{city}/weeks/2024-01-01?since=1900-01-08")
    assert {one["category"]: thousandths(one["points"]) for one in answer["contributions"]} == totals
    change = thousandths(last["index"]) - thousandths(first["index"])
    assert thousandths(answer["change"]) == change == sum(totals.values())
    return answer


def check_largest_wait(token):
    """New weights meet a full week in which every package shrinks, and one shelf is back."""
    editor, city = Client(token), "/cities/toluca"
    editor.call("PUT", city, {"name": "Toluca", "min_coverage": 0})
    for store in STORES:
        editor.call("PUT", f"{city}/stores/{store}", {"name": "ñ" * 200})
    shelves = [(store, product) for store in STORES for product in PRODUCTS]

    def post(monday, checked, grams):
        rows = (f"{store},{product},{monday},30,{grams},g\n" for store, product in checked)
        editor.sheet(f"{city}/weeks/{monday}", HEADER + "".join(rows))
        return f"{city}/weeks/{monday}"

    editor.call("POST", post("2024-01-01", shelves, 1000) + "/publish", status=201)
    editor.call("POST", post("2024-01-08", shelves[1:], 1000) + "/publish", status=201)
    week = post("2024-01-15", shelves, 900)
    unchanged = editor.call("GET", f"{week}/draft")
    editor.call("PUT", "/basket", {"weights": {CATEGORIES[-1]: 1}})
    assert timed(editor, "GET", f"{week}/draft") == unchanged

    # The old weights now give no figure, so the week is worked out under both.
    editor.call("PUT", city, {"name": "Toluca", "min_coverage": 100})
    stamp = timed(editor, "GET", f"{week}/draft")["stamp"]
    published = timed(editor, "POST", f"{week}/publish?stamp={stamp}", 201)
    assert published["index"] == 111.111 and len(published["contributions"]) == 1


server = start()
try:
    login = {"name": "elena", "password": "a long password"}
    token = Client().call("POST", "/login", login)["token"]
    set_up(Client(token))
    published, ratios = check_largest_weeks(token)
    week_is_full = check_full_sheet(token)
    check_largest_files(token, week_is_full)
    check_largest_download(token)
    span = check_long_span(token, weeks=2_600)
    check_largest_wait(token)

    # What was published is really on the disk.
    server.kill()
    server.wait()
    server = start()
    assert Client().call("GET", f"{CITY}/weeks")["items"][0] == published
    assert read_shrinks() == ratios
    assert Client().call("GET", "/cities/oaxaca/weeks/2024-01-01?since=1900-01-08") == span

    server.terminate()
    assert server.wait(10) == 0, "the server didn't stop cleanly"
finally:
    server.kill()
