#!/usr/bin/env python3
"""Runs README.md's example exactly as it's written, in copies of the project, beside records of my own."""
import contextlib
import datetime
import json
import os
import pathlib
import re
import shutil
import socket
import subprocess
import sys
import tempfile
import urllib.error
import urllib.request
import uuid

PROJECT = pathlib.Path(__file__).resolve().parent.parent
TRY_IT = (PROJECT / "README.md").read_text().split("\n## Try it\n")[1].split("\n## ")[0]
[EXAMPLE] = re.findall(r"```bash\n(.*?)```", TRY_IT, re.S)
[SHOWN] = re.findall(r"```json\n(.*?)```", TRY_IT, re.S)

ANSWER = {
    "advice": "ask_shops",
    "ask": [{"shop_id": 2, "name": "Station Books", "copies": 60}],
    "horizon_weeks": 6,
    "demand_in_horizon": 60,
    "usable_returns_in_horizon": 0,
    "estimated_in_shops": 200,
}

# The worst case is that my own service accepts the example's token.
[TOKEN] = set(re.findall(r"(?i)token=([\w-]{16,})", EXAMPLE))
ISBN = "9780140449136"

# What a reader's terminal has. With the rest of a script's settings, `stet run` picks its database differently.
PLAIN = {name: os.environ[name] for name in ("PATH", "HOME", "TMPDIR", "PG_BIN") if name in os.environ}

today = datetime.datetime.now(datetime.timezone.utc).date()
WEEKS = [today - datetime.timedelta(today.weekday() + 7 * ago) for ago in range(8, 0, -1)]


@contextlib.contextmanager
def fresh_copy():
    """The example never runs in the project itself, where whoever runs this test may have records."""
    with tempfile.TemporaryDirectory() as folder:
        folder = pathlib.Path(folder)
        shutil.copy(PROJECT / "package.stet", folder)
        for part in ("kit", "saved", "src"):
            shutil.copytree(PROJECT / part, folder / part)
        log = folder / "mine.log"
        log.touch()
        try:
            yield folder
        finally:
            # `stet run` may keep the copy's database elsewhere, and never removes it.
            for database in re.findall(r"with a new, empty database in (/.*)\.$", log.read_text(), re.M):
                shutil.rmtree(database)


def new_database_url():
    """A script gets one database, so each case takes a schema in it."""
    url, schema = os.environ["DATABASE_URL"], f"mine_{uuid.uuid4().hex}"
    subprocess.run(["psql", "-q", url, "-c", f"create schema {schema}"], check=True)
    return f"{url}&schema={schema}"


def usual_port():
    """That's 8080, unless something else on this machine has it."""
    with socket.socket() as probe:
        return "8080" if probe.connect_ex(("127.0.0.1", 8080)) else os.environ["PORT"]


@contextlib.contextmanager
def stet_run(folder, settings={}):
    """Runs my own service, and gives a function that calls it."""
    env = {**PLAIN, "ADMIN_TOKEN": TOKEN, "PORT": "0", **settings}
    with open(folder / "mine.log", "a") as log:
        server = subprocess.Popen(["stet", "run"], cwd=folder, env=env, stdout=subprocess.PIPE, stderr=log, text=True)
    try:
        ready = server.stdout.readline().split()
        assert ready[:1] == ["ready"], (folder / "mine.log").read_text()

        def call(method, path, body=None):
            request = urllib.request.Request(
                f"http://127.0.0.1:{ready[1]}{path}",
                None if body is None else json.dumps(body).encode(),
                {"Authorization": f"Bearer {TOKEN}", "Content-Type": "application/json"},
                method=method,
            )
            with urllib.request.urlopen(request, timeout=60) as reply:
                return json.loads(reply.read() or "null")

        yield call
    finally:
        server.terminate()
        server.wait(30)


def bash(script, folder, settings):
    return subprocess.run(
        ["bash", "-c", script], cwd=folder, env={**PLAIN, **settings}, capture_output=True, text=True, timeout=300
    )


def run_example(folder, settings={}):
    """Checks that it ends with the shown answer, and that no reply is an error."""
    ran = bash(EXAMPLE, folder, settings)
    errors = [line for line in ran.stdout.splitlines() if '"error"' in line]
    assert not errors, f"{len(errors)} replies are errors, and the first is {errors[0]}"
    assert ran.returncode == 0 and not ran.stderr, f"it exited with {ran.returncode}: {ran.stderr}"
    last = json.loads(ran.stdout.splitlines()[-1])
    assert {field: last.get(field) for field in ANSWER} == ANSWER, last


def check_no_records(call):
    for path in ("/publishers", "/shops", "/titles"):
        assert call("GET", path)["items"] == [], f"{path} isn't empty"


def enter_my_records(call):
    check_no_records(call)
    call("POST", "/publishers", {"name": "My Press"})
    call("POST", "/shops", {"name": "North"})
    call("POST", "/shops", {"name": "South"})
    call("POST", "/titles", {"publisher_id": 1, "isbn": ISBN, "name": "My Book", "category": "classics", "lead_weeks": 2})
    copies = {"copies": 100, "day": str(WEEKS[0])}
    call("POST", "/titles/1/movements", {"reference": "printed", "kind": "delivery", **copies})
    call("POST", "/titles/1/movements", {"reference": "shipped", "kind": "shipment", "shop_id": 2, **copies})
    for week in WEEKS:
        call("PUT", f"/shops/2/reports/{week}", {"sales": [{"isbn": ISBN, "copies": 10}]})
    check_my_records(call)


def check_my_records(call):
    for path, count in (("/publishers", 1), ("/shops", 2), ("/titles", 1), ("/titles/1/movements", 2)):
        assert len(call("GET", path)["items"]) == count, f"{path} doesn't list {count}"
    for week in WEEKS:
        assert call("GET", f"/shops/2/reports/{week}")["sales"] == [{"isbn": ISBN, "copies": 10}]
    advice = call("GET", "/titles/1/projection")
    assert (advice["advice"], advice["reprint_copies"], advice["estimated_in_shops"]) == ("reprint", 170, 20), advice


def all_my_records(call):
    paths = ["/accounts", "/publishers", "/shops", "/titles", "/projections", "/titles/1/movements", "/titles/1/holdings"]
    records = {path: call("GET", path) for path in paths}
    for path in (f"/shops/{shop}/reports/{week}" for shop in (1, 2) for week in WEEKS):
        try:
            records[path] = call("GET", path)
        except urllib.error.HTTPError as refusal:
            records[path] = refusal.code
    return records


def gives_the_shown_answer_twice(folder):
    assert json.loads("{" + SHOWN + "}") == ANSWER
    run_example(folder)
    run_example(folder)


def leaves_the_records_of_stet_run(folder):
    with stet_run(folder) as call:
        enter_my_records(call)
    run_example(folder)
    with stet_run(folder) as call:
        check_my_records(call)


def leaves_the_records_in_database_url(folder):
    settings = {"DATABASE_URL": new_database_url()}
    with stet_run(folder, settings) as call:
        enter_my_records(call)
    run_example(folder, settings)
    with stet_run(folder, settings) as call:
        check_my_records(call)


def leaves_no_records_for_stet_run(folder):
    run_example(folder)
    with stet_run(folder) as call:
        check_no_records(call)


def leaves_my_running_service_alone(folder, settings_in):
    """Wherever its settings are, the example answers and my records stay."""
    mine = {"ADMIN_TOKEN": TOKEN, "HOST": "127.0.0.1", "PORT": usual_port()}
    if settings_in != "nowhere":
        mine["DATABASE_URL"] = new_database_url()
    if settings_in == ".env":
        (folder / ".env").write_text("".join(f"{name}={value}\n" for name, value in mine.items()))
    exported = mine if settings_in == "my shell" else {}

    with stet_run(folder, mine) as call:
        enter_my_records(call)
        before = all_my_records(call)
        run_example(folder, exported)
        assert all_my_records(call) == before, "it changed my records"


def ignores_my_other_settings(folder):
    run_example(folder, {
        "ADMIN_TOKEN": "short",
        "DATA": str(folder / "data"),
        "HOST": "127.0.0.2",
        "HOSTS": "books.example",
        "SQL_POOL": "none",
        "SQL_PORT": os.environ["PGPORT"],  # which is in use
        "http_proxy": "http://127.0.0.1:1",
    })


def sends_nothing_if_it_cannot_start(folder):
    with stet_run(folder, {"PORT": usual_port()}) as call:
        enter_my_records(call)
        before = all_my_records(call)
        no_scratch_folder = bash(EXAMPLE, folder, {"TMPDIR": str(folder / "missing")})
        (folder / "package.stet").write_text("not a package")
        no_build = bash(EXAMPLE, folder, {})
        assert all_my_records(call) == before, "it changed my records"
    for ran in (no_scratch_folder, no_build):
        assert ran.returncode != 0 and ran.stderr and not ran.stdout, f"it didn't stop and say why: {ran}"


def leaves_my_shell_and_my_files_alone(folder):
    """A setting that it left in my shell would reach my own service, and tmp/main is my own build."""
    (folder / "tmp").mkdir()
    (folder / "tmp/main").write_text("mine")

    def files():
        return {path: path.read_bytes() for path in folder.rglob("*") if path.is_file() and path.name != "example.log"}

    before = files()
    script = f"export -p; echo ---; {{\n{EXAMPLE}}} > /dev/null; export -p"
    was, now = bash(script, folder, {"ADMIN_TOKEN": "mine", "DATABASE_URL": new_database_url()}).stdout.split("---\n")
    assert now == was, f"it changed my shell's settings: {set(now.splitlines()) ^ set(was.splitlines())}"
    assert files() == before, "it changed my files"


CASES = [
    (gives_the_shown_answer_twice,),
    (leaves_the_records_of_stet_run,),
    (leaves_the_records_in_database_url,),
    (leaves_no_records_for_stet_run,),
    (leaves_my_running_service_alone, "nowhere"),
    (leaves_my_running_service_alone, "my shell"),
    (leaves_my_running_service_alone, ".env"),
    (ignores_my_other_settings,),
    (sends_nothing_if_it_cannot_start,),
    (leaves_my_shell_and_my_files_alone,),
]

failed = False
for case, *arguments in CASES:
    try:
        with fresh_copy() as copy:
            case(copy, *arguments)
        print("ok:", case.__name__, *arguments)
    except (AssertionError, subprocess.TimeoutExpired) as failure:
        print("FAILED:", case.__name__, *arguments, "-", failure)
        failed = True
sys.exit(failed)
