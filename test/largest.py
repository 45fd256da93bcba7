#!/usr/bin/env python3
# Takes the largest job through the built server, on the real clock, and checks the totals against
# Python's decimals. A copy of it then gets the winner's prices as its last awarded ones.
import http.cookiejar, json, os, re, subprocess, time, urllib.request, uuid
from datetime import datetime, timedelta, timezone
from decimal import ROUND_HALF_UP, Decimal
from pathlib import Path

URL, LOG, PASSWORD = os.environ["URL"], Path("server.log"), "a-password"


def wait_for(find):
    for _ in range(600):
        if found := find():
            return found
        time.sleep(0.1)
    raise TimeoutError(LOG.read_text())


def new_client():
    opener = urllib.request.build_opener(urllib.request.HTTPCookieProcessor(http.cookiejar.CookieJar()))

    def call(export, **arguments):
        headers = {"content-type": "application/json", "origin": URL, "idempotency-key": str(uuid.uuid4())}
        request = urllib.request.Request(f"{URL}/_calls/{export}", json.dumps(arguments).encode(), headers)
        return json.load(opener.open(request, timeout=30), parse_float=Decimal)

    return call


def join(name):
    builder, details = new_client(), dict(name=name, email=f"{name}@example.com", password=PASSWORD)
    builder("account/join", **details, code=None)
    mail = wait_for(lambda: re.search(rf'to "{name}@example.com".*\n.*mail: +(\S+)', LOG.read_text()))
    builder("account/join", **details, code=mail[1])
    return builder


def total(lines, prices):
    amounts = (Decimal(str(line["quantity"])) * Decimal(str(price)) for line, price in zip(lines, prices))
    return sum(amount.quantize(Decimal("0.01"), ROUND_HALF_UP) for amount in amounts)


def run_tender():
    officer = new_client()
    officer("account/sign_in", email="admin@example.com", password=PASSWORD)
    builders = {name: join(name) for name in ["ann", "bo"]}
    for person in officer("people/list"):
        if person["is_waiting"]:
            officer("people/approve", id=person["id"])
    lines = [dict(id=n, work="🚧" * 197 + f"{n:03}", quantity=round(9_999_999.99 - n * 0.07, 2), unit="m³") for n in range(300)]
    job = dict(title="Dam", scope="🚧" * 5000, lines=lines)
    bids = {"ann": [9_999_999.99] * 300, "bo": [round(9_999_999.5 - n * 0.13, 2) for n in range(300)]}

    tender = officer("drafting/start", job=job)
    deadline = datetime.now(timezone.utc) + timedelta(seconds=15)
    officer("running/publish", id=tender, seen=job, deadline=deadline.isoformat(timespec="seconds"))
    for name, builder in builders.items():
        blank = builder("bidding/mine", id=tender)["entries"]
        priced = [dict(line_id=n, price=price) for n, price in enumerate(bids[name])]
        builder("bidding/seal", id=tender, seen=job, change=dict(was=blank, now=priced))

    bare = dict(job, lines=[dict(line, lowest=None, highest=None) for line in lines])
    widest = dict(job, lines=[dict(line, lowest=0.01, highest=20_000_000) for line in lines])
    officer("drafting/save", id=tender, change=dict(was=bare, now=widest))
    officer("drafting/save_ranges", id=tender, change=dict(was=widest, now=bare))
    officer("drafting/save_ranges", id=tender, change=dict(was=bare, now=widest))
    officer("drafting/save", id=tender, change=dict(was=widest, now=widest))

    standings = wait_for(lambda: officer("opening/standings", id=tender))
    assert datetime.now(timezone.utc) >= deadline.replace(microsecond=0), "the bids opened early"
    found = [(standing["builder"]["name"], Decimal(standing["total"])) for standing in standings]
    assert found == [(name, total(lines, bids[name])) for name in ["bo", "ann"]], found

    copy = officer("drafting/start_from", id=tender)
    spans = [line["span"] for line in officer("tenders/likely_ranges", id=tender)]
    for ranges in [spans] + [officer(f"drafting/{name}", id=copy)["lines"] for name in ["job_to_edit", "ranges_to_edit"]]:
        assert [Decimal(line["highest"]) for line in ranges] == [20_000_000] * 300
    assert builders["ann"]("tenders/likely_ranges", id=tender) is None

    officer("running/award", id=tender, builder_id=standings[0]["builder"]["id"], reason=None)
    officer("running/publish", id=copy, seen=job, deadline=(deadline + timedelta(days=1)).isoformat(timespec="seconds"))
    last = [(Decimal(line["price"]), line["title"]) for line in officer("awards/last_prices", id=copy)]
    assert last == [(Decimal(str(price)), "Dam") for price in bids["bo"]], last


settings = dict(os.environ, SMTP="log", ADMIN_EMAIL="admin@example.com", ADMIN_PASSWORD=PASSWORD)
with LOG.open("w") as log:
    server = subprocess.Popen([os.environ["PROGRAM"]], env=settings, stdout=log, stderr=log)
try:
    wait_for(lambda: "listening on" in LOG.read_text())
    run_tender()
finally:
    server.terminate()
    server.wait()
