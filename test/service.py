"""Helpers for the scripts that run the built server."""
import json, os, subprocess, time, urllib.error, urllib.request

RECORDS = 50_000
OPERATOR = "an operator's token for this script"


def call(token, method, path, body=None, status=200):
    request = urllib.request.Request(
        os.environ["URL"] + path,
        data=None if body is None else json.dumps(body).encode(),
        headers={"authorization": f"Bearer {token}", "content-type": "application/json"},
        method=method,
    )
    started = time.monotonic()
    try:
        reply = urllib.request.urlopen(request, timeout=330)
    except urllib.error.HTTPError as refusal:
        reply = refusal
    text = reply.read()
    took = time.monotonic() - started
    if took > 0.2:
        print(f"{took:5.1f} s  {method} {path} {str(body)[:60]}", flush=True)
    assert reply.status == status, (method, path, reply.status, text[:300])
    return json.loads(text) if text else None


def sql(statement):
    command = ["psql", os.environ["DATABASE_URL"], "-XAtq", "-v", "ON_ERROR_STOP=1", "-c", statement]
    return subprocess.check_output(command, text=True).strip()


def wait_until_up():
    for _ in range(300):
        try:
            return urllib.request.urlopen(os.environ["URL"] + "/healthz", timeout=5)
        except OSError:
            time.sleep(0.1)
    raise SystemExit("the server didn't start")


def fill(field, text):
    """Gives each record a text, which is an SQL expression of its number, n."""
    sql(f"""
        insert into field_value (org_id, record_id, field_id, kind, is_unique, value, folded)
        select 1, id, {field}, 'text', false, {text}, lower({text})
        from (select id, name::int as n from record where type_id = 1) numbered""")


def add_records():
    """Fills type 1 to its quota. Each record is named by its number."""
    sql(f"""insert into record (org_id, id, type_id, name)
            select 1, gen_random_uuid(), 1, n from generate_series(1, {RECORDS}) n;
            analyze record""")


def new_org(name):
    """Returns its administrator's token."""
    org = call(OPERATOR, "POST", "/orgs", {"name": name}, 201)["id"]
    return call(OPERATOR, "POST", f"/orgs/{org}/admins", {"name": name}, 201)["token"]


def with_server(run):
    server = subprocess.Popen([os.environ["PROGRAM"]], env={**os.environ, "OPERATOR_TOKEN": OPERATOR})
    try:
        wait_until_up()
        run()
    finally:
        server.terminate()
        server.wait()
