#!/usr/bin/env python3
"""Runs the built server on a guide that's several times a real one's size, compares its piles and
its sales with a plain model, and prints how long each screen's query takes."""
import json
import os
import random
import subprocess
import time
import urllib.request
import uuid
from decimal import ROUND_HALF_UP, Decimal

ITEMS, BUYERS, CHOSEN, BALES = 500, 20, 6, 1000
URL = os.environ["URL"]
browser = urllib.request.build_opener(
    urllib.request.ProxyHandler({}), urllib.request.HTTPCookieProcessor()
)


def call(path, **arguments):
    headers = {"content-type": "application/json", "idempotency-key": str(uuid.uuid4())}
    request = urllib.request.Request(f"{URL}/_calls/{path}", json.dumps(arguments, default=float).encode(), headers)
    with browser.open(request, timeout=60) as reply:
        return json.load(reply, parse_float=Decimal)


def timed(path, **arguments):
    start = time.monotonic()
    result = call(path, **arguments)
    print(f"{path}: {(time.monotonic() - start) * 1000:.0f} ms")
    return result


def wait_until_up():
    for _ in range(300):
        try:
            return browser.open(f"{URL}/healthz").close()
        except OSError:
            time.sleep(0.1)
    raise SystemExit("the server didn't start")


def add_items():
    for number in range(ITEMS):
        description = {"name": f"Item {number}", "hint": "ã" * 500}
        call("items/add", description=description)


def add_buyer(number, draw):
    """Returns the buyer's id, and their answer for each item that they've been asked about."""
    buyer_id = call("buyers/add", details={"name": f"Buyer {number}"})
    lines = call("gradings/sheet", buyer_id=buyer_id)["lines"]
    groups = {}
    for line in lines:
        answer = draw.choices(["A", "B", "not_bought", None], weights=[80, 10, 9, 1])[0]
        groups.setdefault(answer, []).append(line)
    groups.pop(None, None)
    for answer, group in groups.items():
        pick = answer if answer == "not_bought" else {"new_grade": answer}
        call("gradings/record", buyer_id=buyer_id, seen=group, pick=pick)
    return buyer_id, {line["item"]["id"]: it for it, group in groups.items() for line in group}


def expected_piles(sheets):
    piles = {}
    for item_id in set.intersection(*(set(sheet) for sheet in sheets)):
        piles.setdefault(tuple(sheet[item_id] for sheet in sheets), set()).add(item_id)
    return {frozenset(pile) for pile in piles.values()}


def check_join(heap, total):
    """Tops up the lightest bale to 2,000 kg, with all the rest of the stock to pick from."""
    number = call("bales/record", seen=heap, unticked=[], weight="99,9")
    choices = [it["bale"] for it in timed("bales/candidates", number=number)]
    assert [it["number"] for it in choices] == list(range(1, BALES + 1))
    timed("bales/join", seen={"kept": {"number": number, "weight": 99.9}, "other": choices[-1]})
    stock = call("stock/list")
    assert stock["weight"] == total + Decimal("99.9") and len(stock["entries"]) == BALES
    assert stock["entries"][-1]["weight"] == 2000


def check_sales(pile, buyer_id, sheets, spare_item_id):
    """Fills the stock with bales of one pile, and sells them all at once at the highest price."""
    for grade in call("gradings/sheet", buyer_id=buyer_id)["grades"]:
        call("prices/set", buyer_id=buyer_id, seen=grade, price="999,99")
    heap = timed("bales/heap", pile=pile["number"])
    weights = [Decimal(20000 - number) / 10 for number in range(BALES)]
    for weight in weights[:-1]:
        call("bales/record", seen=heap, unticked=[], weight=str(weight))
    assert timed("bales/record", seen=heap, unticked=[], weight=str(weights[-1])) == BALES
    assert timed("stock/list")["weight"] == sum(weights)

    answers = {it: {sheet.get(item["id"]) for item in pile["items"]} for it, sheet in sheets.items()}
    takers = {it for it, given in answers.items() if given in ({"A"}, {"B"})}
    bale = timed("stock/one", number=BALES)
    assert {offer["buyer"]["id"] for offer in bale["offers"]} == takers
    assert len(bale["refusals"]) == BUYERS - len(takers)
    assert timed("month/preview", ticked=list(sheets.keys() - takers))["stranded"] == BALES

    lots = [line["lot"] for line in timed("sales/offered", buyer_id=buyer_id)]
    number = timed("sales/make", buyer_id=buyer_id, seen=lots)
    money = sum((it * Decimal("999.99")).quantize(Decimal("0.01"), ROUND_HALF_UP) for it in weights)
    assert timed("ledger/months")[0]["money"] == money
    assert len(timed("ledger/one", number=number)["lines"]) == BALES
    timed("sales/cancel", number=number)
    assert len(call("stock/list")["entries"]) == BALES

    check_join(heap, sum(weights))

    found = call("lookup/item", id=spare_item_id)
    verdicts = {it["buyer"]["id"]: it["verdict"] for it in found["opinions"] if it["verdict"] != "missing"}
    timed("items/remove", seen={"item": found["item"], "verdicts": verdicts})


def check():
    call("account/sign_in", username="admin", password="a-long-password")
    add_items()
    draw = random.Random(1)
    sheets = dict(add_buyer(number, draw) for number in range(BUYERS))
    chosen = list(sheets)[:CHOSEN]
    timed("month/choose", seen=[], buyer_ids=chosen)

    guide = timed("piles/guide")
    piles = {frozenset(item["id"] for item in pile["items"]) for pile in guide["piles"]}
    assert piles == expected_piles([sheets[buyer_id] for buyer_id in chosen])
    assert len(guide["unplaced"]) == ITEMS - sum(map(len, piles)) == timed("questions/item_count")

    found = timed("lookup/item", id=guide["piles"][0]["items"][0]["id"])
    assert len(found["separations"]) == len(piles) - 1
    assert all(separation["reasons"] for separation in found["separations"])

    preview = timed("month/preview", ticked=list(sheets))
    assert preview["outcome"]["piles"] == len(expected_piles(list(sheets.values())))
    assert len(timed("overviews/of_items")["rows"]) == ITEMS

    largest = max(guide["piles"], key=lambda pile: len(pile["items"]))
    check_sales(largest, chosen[0], sheets, guide["unplaced"][0]["id"])

    # Removing a buyer sends back every grade that they've given.
    sheet = call("gradings/sheet", buyer_id=list(sheets)[-1])
    verdicts = {line["item"]["id"]: line["verdict"] for line in sheet["lines"] if line["verdict"] != "missing"}
    timed("buyers/remove", seen={"buyer": sheet["buyer"], "grades": sheet["grades"], "verdicts": verdicts})
    assert len(call("buyers/list")) == BUYERS - 1

    # Every item leaves its pile at once, and none has been there for ten minutes.
    timed("month/choose", seen=call("month/current")["buyers"], buyer_ids=[])
    assert timed("bales/heap", pile=largest["number"])["brief"] == [it["id"] for it in largest["items"]]


settings = {"ADMIN_EMAIL": "admin", "ADMIN_PASSWORD": "a-long-password"}
server = subprocess.Popen([os.environ["PROGRAM"]], env=os.environ | settings, stderr=subprocess.DEVNULL)
try:
    wait_until_up()
    check()
finally:
    server.terminate()
    server.wait()
