#!/usr/bin/env python3
"""Runs README.md's example exactly as it's written, in copies of the project, beside records of my own."""
import contextlib
import datetime
import json
import os
import pathlib
import re
import shutil
import subprocess
import sys
import tempfile
import urllib.request

PROJECT = pathlib.Path(__file__).resolve().parent.parent
TRY_IT = (PROJECT / "README.md").read_text().split("\n## Try it\n")[1].split("\n## ")[0]
[EXAMPLE] = re.findall(r"```bash\n(.*?)```", TRY_IT, re.S)
[SHOWN] = re.findall(r"```json\n(.*?)```", TRY_IT, re.S)

ANSWER = {
    "advice": "ask_shops",
    "ask": [{"shop_id": 2, "name": "Station Books", "copies": 60}],
    "horizon_weeks": 6,
    "demand_in_horizon": 60,
    "usable_returns_in_horizon": 0,
    "estimated_in_shops": 200,
}

TOKEN = "a token for my own records"
ISBN = "9780140449136"

# What a reader's terminal has. With the rest of a script's settings, `stet run` picks its database differently.
PLAIN = {name: os.environ[name] for name in ("PATH", "HOME", "TMPDIR", "PG_BIN") if name in os.environ}
MY_DATABASE = {"DATABASE_URL": os.environ["DATABASE_URL"]}

today = datetime.datetime.now(datetime.timezone.utc).date()
WEEKS = [today - datetime.timedelta(today.weekday() + 7 * ago) for ago in range(8, 0, -1)]


@contextlib.contextmanager
def fresh_copy():
    """The example never runs in the project itself, where whoever runs this test may have records."""
    with tempfile.TemporaryDirectory() as folder:
        folder = pathlib.Path(folder)
        shutil.copy(PROJECT / "package.stet", folder)
        for part in ("kit", "saved", "src"):
            shutil.copytree(PROJECT / part, folder / part)
        log = folder / "mine.log"
        log.touch()
        try:
            yield folder
        finally:
            # `stet run` may keep the copy's database elsewhere, and never removes it.
            for database in re.findall(r"with a new, empty database in (/.*)\.$", log.read_text(), re.M):
                shutil.rmtree(database)


@contextlib.contextmanager
def stet_run(folder, settings={}):
    """Runs my own service, and gives a function that calls it."""
    env = {**PLAIN, "ADMIN_TOKEN": TOKEN, "PORT": "0", **settings}
    with open(folder / "mine.log", "a") as log:
        server = subprocess.Popen(["stet", "run"], cwd=folder, env=env, stdout=subprocess.PIPE, stderr=log, text=True)
    try:
        ready = server.stdout.readline().split()
        assert ready[:1] == ["ready"], (folder / "mine.log").read_text()

        def call(method, path, body=None):
            request = urllib.request.Request(
                f"http://127.0.0.1:{ready[1]}{path}",
                None if body is None else json.dumps(body).encode(),
                {"Authorization": f"Bearer {TOKEN}", "Content-Type": "application/json"},
                method=method,
            )
            with urllib.request.urlopen(request, timeout=60) as reply:
                return json.loads(reply.read() or "null")

        yield call
    finally:
        server.terminate()
        server.wait(30)


def run_example(folder, settings={}):
    """Checks that it ends with the shown answer, and that no reply is an error."""
    ran = subprocess.run(
        ["bash", "-c", EXAMPLE], cwd=folder, env={**PLAIN, **settings}, capture_output=True, text=True, timeout=300
    )
    errors = [line for line in ran.stdout.splitlines() if '"error"' in line]
    assert not errors, f"{len(errors)} replies are errors, and the first is {errors[0]}"
    assert ran.returncode == 0 and not ran.stderr, f"it exited with {ran.returncode}: {ran.stderr}"
    last = json.loads(ran.stdout.splitlines()[-1])
    assert {field: last.get(field) for field in ANSWER} == ANSWER, last


def check_no_records(call):
    for path in ("/publishers", "/shops", "/titles"):
        assert call("GET", path)["items"] == [], f"{path} isn't empty"


def enter_my_records(call):
    check_no_records(call)
    call("POST", "/publishers", {"name": "My Press"})
    call("POST", "/shops", {"name": "North"})
    call("POST", "/shops", {"name": "South"})
    call("POST", "/titles", {"publisher_id": 1, "isbn": ISBN, "name": "My Book", "category": "classics", "lead_weeks": 2})
    copies = {"copies": 100, "day": str(WEEKS[0])}
    call("POST", "/titles/1/movements", {"reference": "printed", "kind": "delivery", **copies})
    call("POST", "/titles/1/movements", {"reference": "shipped", "kind": "shipment", "shop_id": 2, **copies})
    for week in WEEKS:
        call("PUT", f"/shops/2/reports/{week}", {"sales": [{"isbn": ISBN, "copies": 10}]})
    check_my_records(call)


def check_my_records(call):
    for path, count in (("/publishers", 1), ("/shops", 2), ("/titles", 1), ("/titles/1/movements", 2)):
        assert len(call("GET", path)["items"]) == count, f"{path} doesn't list {count}"
    for week in WEEKS:
        assert call("GET", f"/shops/2/reports/{week}")["sales"] == [{"isbn": ISBN, "copies": 10}]
    advice = call("GET", "/titles/1/projection")
    assert (advice["advice"], advice["reprint_copies"], advice["estimated_in_shops"]) == ("reprint", 170, 20), advice


def gives_the_shown_answer_twice(folder):
    assert json.loads("{" + SHOWN + "}") == ANSWER
    run_example(folder)
    run_example(folder)


def leaves_the_records_of_stet_run(folder):
    with stet_run(folder) as call:
        enter_my_records(call)
    run_example(folder)
    with stet_run(folder) as call:
        check_my_records(call)


def leaves_the_records_in_database_url(folder):
    with stet_run(folder, MY_DATABASE) as call:
        enter_my_records(call)
    run_example(folder, MY_DATABASE)
    with stet_run(folder, MY_DATABASE) as call:
        check_my_records(call)


def leaves_no_records_for_stet_run(folder):
    run_example(folder)
    with stet_run(folder) as call:
        check_no_records(call)


CASES = [
    gives_the_shown_answer_twice,
    leaves_the_records_of_stet_run,
    leaves_the_records_in_database_url,
    leaves_no_records_for_stet_run,
]

failed = False
for case in CASES:
    try:
        with fresh_copy() as copy:
            case(copy)
        print(f"ok: {case.__name__}")
    except AssertionError as failure:
        print(f"FAILED: {case.__name__}: {failure}")
        failed = True
sys.exit(failed)
