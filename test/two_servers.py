#!/usr/bin/env python3
"""Runs two copies of the built server on one database. Races them, and tries their limits."""
import json
import os
import secrets
import subprocess
import time
import urllib.error
import urllib.request
from collections import Counter
from concurrent.futures import ThreadPoolExecutor
from contextlib import contextmanager
from datetime import datetime
from itertools import permutations

MAX_EDITIONS = 1000
MAX_SHEETS = 10_000
MAX_CENTS = 100_000_000
LONGEST_NAME = "\N{BIRD}" * 200
TOKEN = secrets.token_hex(16)
PORTS = [int(os.environ["PORT"]) + copy for copy in range(2)]


def call(method, path, body=None, copy=0, token=TOKEN, key=None):
    headers = {"authorization": f"Bearer {token}", "content-type": "application/json"}
    if key is not None:
        headers["idempotency-key"] = key
    request = urllib.request.Request(
        f"http://127.0.0.1:{PORTS[copy % 2]}{path}",
        method=method,
        data=None if body is None else json.dumps(body).encode(),
        headers=headers,
    )
    try:
        with urllib.request.urlopen(request, timeout=60) as reply:
            return reply.status, json.load(reply)
    except urllib.error.HTTPError as refusal:
        return refusal.code, json.load(refusal)


def ok(method, path, body=None, token=TOKEN):
    status, reply = call(method, path, body, token=token)
    assert status in (200, 201), (method, path, status, reply)
    return reply


def run_sql(statements):
    subprocess.run(["psql", "-Xq", os.environ["DATABASE_URL"], "-c", statements], check=True)


def wait_until_up(port):
    for _ in range(600):
        try:
            urllib.request.urlopen(f"http://127.0.0.1:{port}/healthz", timeout=5).close()
            return
        except OSError:
            time.sleep(0.1)
    raise TimeoutError(f"no server started on port {port}")


def statuses_at_once(count, send):
    with ThreadPoolExecutor(32) as pool:
        return Counter(status for status, _ in pool.map(send, range(count)))


def add_account(name, role, by=TOKEN):
    return ok("POST", "/accounts", {"name": name, "role": role}, by)["id"]


def new_token(account):
    return ok("POST", f"/accounts/{account}/token")["token"]


def add_plate(title):
    return ok("POST", "/plates", {"title": title})["id"]


def open_edition(plate, limit):
    body = {"name": LONGEST_NAME, "reworking": 0, "limit": limit}
    return ok("POST", f"/plates/{plate}/editions", body)["id"]


def add_sheet(edition, number, copy=0):
    return call("POST", f"/editions/{edition}/sheets", {"number": number, "reworking": 0}, copy)


def all_items(path):
    page = ok("GET", path)
    items = page["items"]
    while page.get("next"):
        page = ok("GET", f"{path}?after={page['next']}")
        items += page["items"]
    return items


def check_history(sheet):
    entries = all_items(f"/sheets/{sheet}/history")
    assert entries[0]["before"] is None, entries[0]
    for earlier, later in zip(entries, entries[1:]):
        assert earlier["after"] == later["before"] != later["after"], (earlier, later)

    shown = ok("GET", f"/sheets/{sheet}")
    shown["edition_id"] = shown["edition"]["id"]
    assert entries[-1]["after"].items() <= shown.items(), (entries[-1], shown)


def race(buyer):
    edition = open_edition(add_plate("Heron"), 20)

    # Each of the numbers 1 to 25 is entered four times.
    assert statuses_at_once(100, lambda i: add_sheet(edition, i // 4 + 1, i)) == {201: 20, 409: 80}
    sheets = ok("GET", f"/sheets?edition_id={edition}")["items"]
    assert sorted(sheet["number"] for sheet in sheets) == list(range(1, 21))

    def four_times_each(action, body):
        return statuses_at_once(
            80, lambda i: call("POST", f"/sheets/{sheets[i // 4]['id']}/{action}", body, i)
        )

    assert four_times_each("sell", {"buyer_id": buyer}) == {200: 20, 409: 60}
    assert four_times_each("replace", {"reworking": 0}) == {409: 80}
    assert four_times_each("destroy", None) == {200: 20, 409: 60}
    assert four_times_each("restore", None) == {200: 20, 409: 60}
    assert four_times_each("destroy", None) == {200: 20, 409: 60}
    assert four_times_each("replace", {"reworking": 0}) == {201: 20, 409: 60}
    live = ok("GET", f"/sheets?edition_id={edition}&status=live")["items"]
    assert sorted(sheet["number"] for sheet in live) == list(range(1, 21))


def race_swaps(buyer):
    edition = open_edition(add_plate("Weir"), 5)
    ids = [add_sheet(edition, number)[1]["id"] for number in range(1, 6)]
    pairs = list(permutations(ids, 2))
    sold = {}

    def numbers(copy=0):
        _, listed = call("GET", f"/sheets?edition_id={edition}", copy=copy)
        return {sheet["id"]: sheet["number"] for sheet in listed["items"]}

    def swap_and_look(i):
        sheet, other = pairs[i % len(pairs)]
        reply = call("POST", f"/sheets/{sheet}/swap", {"sheet_id": other}, i)
        assert reply[0] == 200 or reply[1]["code"] == "number_is_sold", reply
        assert sorted(numbers(i + 1).values()) == [1, 2, 3, 4, 5]
        return reply

    def sell_among_swaps(i):
        if i % 40 == 20:
            sheet = ids[i // 40]
            sold[sheet] = ok("POST", f"/sheets/{sheet}/sell", {"buyer_id": buyer})["number"]
        return swap_and_look(i)

    assert statuses_at_once(200, swap_and_look) == {200: 200}
    statuses_at_once(200, sell_among_swaps)
    assert numbers() == sold
    for sheet in ids:
        check_history(sheet)


def race_on_a_statement():
    gallery = add_account("East", "gallery")
    token = new_token(gallery)
    buyer = add_account("Cy", "buyer", by=token)
    editions = [open_edition(add_plate("Ash"), 40) for _ in range(3)]
    sheets = [add_sheet(editions[i % 3], i // 3 + 1)[1]["id"] for i in range(120)]

    # The gallery and the etcher take turns to sell, and every third sale is canceled.
    def trade(i):
        path, sale = f"/sheets/{sheets[i]}", {"buyer_id": buyer, "price": 1000 + i}
        ok("POST", f"{path}/consign", {"gallery_id": gallery})
        ok("PATCH", f"/accounts/{gallery}", {"commission": i % 101})
        assert call("POST", f"{path}/sell", sale, i // 2, token if i % 2 else TOKEN)[0] == 200
        if i % 3 == 0:
            ok("POST", f"{path}/cancel-sale")
        return call("POST", f"/accounts/{gallery}/payments", {"amount": 7}, i)

    assert statuses_at_once(120, trade) == {201: 120}
    lines = all_items(f"/accounts/{gallery}/statement")
    assert Counter(line["kind"] for line in lines) == dict(sale=120, cancellation=40, payment=120)
    times = [datetime.fromisoformat(line["at"].replace("Z", "+00:00")) for line in lines]
    assert times == sorted(times)

    kept = [line for line in lines if line["kind"] == "sale" and (line["price"] - 1000) % 3]
    share = sum(line["price"] - line["price"] * line["commission"] // 100 for line in kept)
    assert ok("GET", f"/accounts/{gallery}/statement")["balance"] == share - 120 * 7


def cancel_after_a_plateful_of_replacements():
    gallery = add_account("West", "gallery")
    buyer = add_account("Di", "buyer")
    edition = open_edition(add_plate("Elm"), 1)
    first = add_sheet(edition, 1)[1]["id"]
    ok("POST", f"/sheets/{first}/consign", {"gallery_id": gallery})
    ok("POST", f"/sheets/{first}/sell", {"buyer_id": buyer, "price": MAX_CENTS})
    ok("POST", f"/sheets/{first}/destroy")

    # The trigger that's left out expects each replacement to be live at the commit.
    last = first + MAX_SHEETS
    run_sql(f"""
        alter table sheet disable trigger replacement_fits;
        select setval('sheet_id_seq', {last});
        update sheet set replaced_by = id + 1 where id = {first};
        insert into sheet (
            id, plate_id, reworking, edition_id, number, status, buyer_id, was_sold, replaced_by)
          select n, plate_id, 0, edition_id, 1, 'destroyed', buyer_id, true, nullif(n, {last}) + 1
          from sheet, generate_series({first + 1}, {last}) n where id = {first};
        set constraints all immediate;
        alter table sheet enable trigger replacement_fits
    """)
    newest = ok("POST", f"/sheets/{last}/replace", {"reworking": 0})["id"]
    token = new_token(buyer)
    assert len(ok("GET", "/prints", token=token)["items"]) == 100
    ok("GET", f"/prints/{first}", token=token)

    ok("POST", f"/sheets/{newest}/cancel-sale")
    assert ok("GET", "/prints", token=token)["items"] == []
    assert call("GET", f"/prints/{first}", token=token)[0] == 404
    lines = all_items(f"/accounts/{gallery}/statement")
    charged = [(line["sheet_id"], line["due"]) for line in lines]
    assert charged == [(first, MAX_CENTS), (first, -MAX_CENTS)], lines


def fill_a_plate(buyer):
    plate = add_plate(LONGEST_NAME)
    ok("POST", f"/plates/{plate}/reworkings", {"note": LONGEST_NAME * 10})
    edition, other_edition = open_edition(plate, MAX_SHEETS), open_edition(plate, MAX_SHEETS)

    # Entering these one request at a time would take minutes.
    fill = f"""
        insert into edition (plate_id, reworking, name, size_limit)
          select plate_id, 0, name, 1 from edition, generate_series(1, {MAX_EDITIONS - 2})
          where id = {edition};
        insert into sheet (plate_id, reworking, edition_id, number, status, buyer_id, was_sold)
          select {plate}, 0, {edition}, n, 'live', {buyer}, true
          from generate_series(1, {MAX_SHEETS - 3}) n
    """
    run_sql(fill)

    gallery = add_account(LONGEST_NAME, "gallery")
    sheet = add_sheet(edition, MAX_SHEETS - 1)[1]["id"]
    duplicate = add_sheet(edition, MAX_SHEETS - 2)[1]["id"]
    ok("POST", f"/sheets/{sheet}/renumber", {"number": MAX_SHEETS})
    ok("POST", f"/sheets/{duplicate}/move", {"edition_id": other_edition, "number": 1})
    ok("POST", f"/sheets/{duplicate}/merge", {"into": sheet})
    ok("POST", f"/sheets/{sheet}/consign", {"gallery_id": gallery})
    sale = {"buyer_id": buyer}
    sales = statuses_at_once(32, lambda i: call("POST", f"/sheets/{sheet}/sell", sale, i))
    assert sales == {200: 1, 409: 31}, sales
    ok("POST", f"/sheets/{sheet}/destroy")
    last = ok("POST", f"/sheets/{sheet}/replace", {"reworking": 0})["id"]
    ok("PATCH", f"/editions/{edition}", {"name": "Black"})
    assert add_sheet(other_edition, 2)[1]["code"] == "plate_is_full"
    ok("POST", f"/sheets/{last}/destroy")
    assert ok("POST", f"/sheets/{last}/restore")["status"] == "live"
    ok("POST", f"/sheets/{last}/destroy")
    assert ok("POST", f"/sheets/{last}/replace", {"reworking": 0})["buyer_id"] == buyer

    token = new_token(buyer)
    assert ok("GET", "/prints", token=token)["items"][-1]["others"] == MAX_SHEETS - 3
    assert len(ok("GET", f"/sheets?edition_id={edition}")["items"]) == 100


def fill_an_edition():
    """Returns a new plate, its largest possible edition, and that edition's first and last sheets."""
    plate = add_plate("Mill")
    edition = open_edition(plate, MAX_SHEETS)
    first, last = (add_sheet(edition, number)[1]["id"] for number in (1, MAX_SHEETS))
    run_sql(f"""
        insert into sheet (plate_id, reworking, edition_id, number, status)
          select {plate}, 0, {edition}, n, 'live' from generate_series(2, {MAX_SHEETS - 1}) n
    """)
    return plate, edition, first, last


def swap_in_a_full_edition():
    _, _, first, last = fill_an_edition()
    assert ok("POST", f"/sheets/{first}/swap", {"sheet_id": last})["number"] == MAX_SHEETS
    assert ok("GET", f"/sheets/{last}")["number"] == 1


def count_a_plateful_of_withdrawn_sheets():
    plate, edition, first, _ = fill_an_edition()
    buyer = add_account("Bo", "buyer")
    token = new_token(buyer)
    ok("POST", f"/sheets/{first}/sell", {"buyer_id": buyer})
    run_sql(f"update sheet set status = 'withdrawn' where edition_id = {edition} and not was_sold")
    shown = ok("GET", f"/prints/{first}", token=token)
    assert (shown["others"], shown["withdrawn"]) == (0, MAX_SHEETS - 1), shown

    other = open_edition(plate, MAX_SHEETS)
    run_sql(f"update sheet set edition_id = {other} where edition_id = {edition} and not was_sold")
    shown = ok("GET", f"/prints/{first}", token=token)
    assert (shown["withdrawn"], shown["in_other_editions"]) == (0, MAX_SHEETS - 1), shown


def send_the_most_stray_input():
    sheet = add_sheet(open_edition(add_plate("Fen"), 1), 1)[1]["id"]
    path = f"/sheets/{sheet}/destroy"
    assert call("POST", f"{path}?{'x&' * 16_000}")[0] == 400
    assert call("POST", path, {f"{n}": 0 for n in range(6000)})[0] == 400
    assert ok("POST", path, {})["status"] == "destroyed"


@contextmanager
def running_servers():
    settings = {**os.environ, "ETCHER_TOKEN": TOKEN}
    servers = [
        subprocess.Popen([os.environ["PROGRAM"]], env={**settings, "PORT": str(port)})
        for port in PORTS
    ]
    try:
        for port in PORTS:
            wait_until_up(port)
        yield
    finally:
        for server in servers:
            server.terminate()
        for server in servers:
            server.wait()


def main():
    with running_servers():
        buyer = add_account("Ann", "buyer")
        race(buyer)
        race_swaps(buyer)
        race_on_a_statement()
        cancel_after_a_plateful_of_replacements()
        fill_a_plate(buyer)
        swap_in_a_full_edition()
        count_a_plateful_of_withdrawn_sheets()
        send_the_most_stray_input()


if __name__ == "__main__":
    main()
