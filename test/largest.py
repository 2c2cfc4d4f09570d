#!/usr/bin/env python3
"""Runs the built server on a bestseller with years of history, and on the longest report."""
import datetime
import json
import os
import subprocess
import time
import urllib.error
import urllib.request

SHOPS, WEEKS, TITLES = 2000, 156, 10_000
TOKEN = "a token for the largest inputs"

today = datetime.datetime.now(datetime.timezone.utc).date()
monday = today - datetime.timedelta(today.weekday())
last_report = f"/shops/1/reports/{monday - datetime.timedelta(7)}"


def isbn(number):
    start = f"978{number:09}"
    total = sum(int(digit) * (3 if at % 2 else 1) for at, digit in enumerate(start))
    return f"{start}{-total % 10}"


def call(method, path, body=None):
    request = urllib.request.Request(
        os.environ["URL"] + path,
        None if body is None else json.dumps(body).encode(),
        {"Authorization": f"Bearer {TOKEN}", "Content-Type": "application/json"},
        method=method,
    )
    began = time.monotonic()
    with urllib.request.urlopen(request, timeout=60) as reply:
        text = reply.read()
    print(f"{method} {path}: {time.monotonic() - began:.3f} s")
    return json.loads(text) if text else None


def sql(statements):
    command = ["psql", "-qAt", "-v", "ON_ERROR_STOP=1", os.environ["DATABASE_URL"]]
    return subprocess.run(command, input=statements, text=True, stdout=subprocess.PIPE, check=True).stdout.strip()


def wait_for(what, is_done):
    deadline = time.monotonic() + 60
    while not is_done():
        assert time.monotonic() < deadline, f"gave up waiting for {what}"
        time.sleep(0.2)


def is_up():
    try:
        return urllib.request.urlopen(os.environ["URL"] + "/healthz", timeout=5).status == 200
    except urllib.error.URLError:
        return False


def fill():
    """Title 1 is printed for every shop each month, and one shop in four reports it each week. Shop 1
    also has five copies of every other title. Sending all this as requests would take minutes."""
    titles = ",".join(f"(1, '{isbn(n)}', 'Book {n}', 'crime', 52)" for n in range(1, TITLES + 1))
    start = f"date '{monday}' - 7 * {WEEKS}"
    sql(f"""
        begin;
        insert into publisher (name) values ('Alder');
        insert into shop (name) select 'Shop ' || n from generate_series(1, {SHOPS}) n;
        insert into title (publisher_id, isbn, name, category, lead_weeks) values {titles};
        insert into movement (title_id, reference, kind, day, shop_id, copies, damaged)
          select 1, shop.id || ' ' || week, 'shipment', {start} + 7 * week, shop.id, 10, 0
          from shop, generate_series(0, {WEEKS - 1}, 4) week
          union all select id, 'stock', 'shipment', {start}, 1, 5, 0 from title where id > 1;
        insert into balance
          select title_id, shop_id, sum(copies), 0, case when shop_id % 4 = 0 then 2 * {WEEKS} else 0 end
          from movement group by 1, 2;
        insert into movement (title_id, reference, kind, day, copies, damaged)
          select title_id, 'print ' || day, 'delivery', day, sum(copies), 0 from movement group by title_id, day;
        insert into report
          select id, {start} + 7 * week from shop, generate_series(0, {WEEKS - 1}) week where id % 4 = 0;
        insert into sale select 1, shop_id, week, 2 from report;
        update title set study_at = now() where id <= 4;
        analyze shop, title, movement, balance, report, sale;
        commit;
    """)


def wait_for_studies():
    wait_for("the studies", lambda: sql("select count(*) from lesson") == "4")


def study_again(first, last):
    began = time.monotonic()
    sql(f"""
        delete from lesson where title_id between {first} and {last};
        update title set study_at = now() where id between {first} and {last};
    """)
    wait_for_studies()
    print(f"studying titles {first} to {last}: {time.monotonic() - began:.3f} s")


def check_holdings():
    shops = call("GET", "/titles/1/holdings")["shops"]
    assert len(shops) == SHOPS
    assert all(0 <= shop["estimated_holding"] <= shop["shipped"] - shop["known_sales"] for shop in shops)


def check_projection(projection):
    assert projection["advice"] == "reprint" and projection["learned_from"] == "category"
    assert len(projection["weeks"]) == 52 + 4 + 13
    assert len(call("GET", "/projections")["items"]) == 10


def check_fades(projection):
    """Its sales are steady, so only a fade that's set or tried makes the reprint smaller."""
    assert (projection["fade_percent"], projection["fade_from"]) == (0, "sales")
    call("PUT", "/titles/1/fade", {"percent": 1})
    faded = call("GET", "/titles/1/projection")
    assert faded["fade_from"] == "setting" and faded["reprint_copies"] < projection["reprint_copies"]
    assert call("GET", "/titles/1/projection?fade_percent=0")["weeks"] == projection["weeks"]
    call("DELETE", "/titles/1/fade")


def check_cartons(projection):
    call("PATCH", "/titles/1", {"carton_copies": 1000})
    packed = call("GET", "/titles/1/projection")
    assert packed["reprint_copies"] % 1000 == 0
    assert 0 <= packed["reprint_copies"] - projection["reprint_copies"] < 1000
    assert packed["weeks"] == projection["weeks"]
    assert call("GET", "/projections")["items"][0] == packed
    call("PATCH", "/titles/1", {"carton_copies": 1})


def check_longest_report():
    """This leaves shop 1 with a report of three copies of every title."""
    for copies in [5, 3]:
        sales = [{"isbn": isbn(n), "copies": copies} for n in range(1, TITLES + 1)]
        call("PUT", last_report, {"sales": sales})
        assert call("GET", last_report)["sales"] == sales


def check_study_that_borrows_sales():
    """With that report, its comparable titles have a sales rate, so its study goes through its history twice."""
    study_again(2, 4)
    assert sql("select min(reported_sales) from lesson where title_id > 1") == "3000"
    study_again(1, 1)


def check_withdrawing_longest_report():
    call("DELETE", last_report)
    assert sql("select sum(sold) from balance where shop_id = 1") == "0"


def check_return_and_void():
    entry = {"reference": "back", "kind": "return", "shop_id": 4, "copies": 5, "damaged": 2, "day": str(today)}
    returned = call("POST", "/titles/1/movements", entry)["id"]
    assert call("GET", "/titles/1")["warehouse"] == 3
    call("DELETE", f"/titles/1/movements/{returned}")
    assert call("GET", "/titles/1")["warehouse"] == 0


def check_stray_copies(projection):
    """With a few copies in the warehouse, every shop's pace is worked out for every week. They stay there."""
    first_day = monday - datetime.timedelta(7 * WEEKS)
    call("POST", "/titles/1/movements", {"reference": "stray", "kind": "delivery", "copies": 5, "day": str(first_day)})
    assert call("GET", "/titles/1/projection")["reprint_copies"] == projection["reprint_copies"] - 5


def check_wrong_sales_total():
    """The database doesn't check this total, so the server has to."""
    sql("update balance set sold = 1 where title_id = 5")
    for view in ["holdings", "projection"]:
        try:
            call("GET", f"/titles/5/{view}")
            assert False, f"{view} used sales that no report has"
        except urllib.error.HTTPError as refusal:
            assert refusal.code == 500
        call("GET", f"/titles/6/{view}")


def check():
    """The checks share one database, and some compare with the bestseller's first projection."""
    check_holdings()
    projection = call("GET", "/titles/1/projection")
    check_projection(projection)
    check_fades(projection)
    check_cartons(projection)
    check_longest_report()
    check_study_that_borrows_sales()
    check_withdrawing_longest_report()
    check_return_and_void()
    check_stray_copies(projection)
    check_wrong_sales_total()


server = subprocess.Popen([os.environ["PROGRAM"]], env={**os.environ, "ADMIN_TOKEN": TOKEN})
try:
    wait_for("the server", is_up)
    fill()
    wait_for_studies()
    check()
finally:
    server.terminate()
    server.wait(30)
