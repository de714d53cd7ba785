#!/usr/bin/env python3
"""Runs two copies of the built server on one database. They race for a code, for a member's last
days, for an address and for renewals. Then they fill the longest first term, and one that has been
renewed as often as it can be, with as many frozen days as each can hold. That one is corrected."""
import csv, json, os, re, subprocess, time, urllib.error, urllib.request
from concurrent.futures import ThreadPoolExecutor
from datetime import date, timedelta

STAFF = "the-staff-token-for-this-script"
PORTS = [int(os.environ["PORT"]), int(os.environ["PORT"]) + 1]
FREEZE_DAYS = int(os.environ.get("FREEZE_DAYS", 10))
START = date(date.today().year + 2, 1, 1)


def call(method, path, token="", body=None, port=PORTS[0]):
    headers = {"content-type": "application/json"}
    if token:
        headers["authorization"] = f"Bearer {token}"
    data = None if body is None else json.dumps(body, default=str).encode()
    request = urllib.request.Request(f"http://127.0.0.1:{port}{path}", data, headers, method=method)
    try:
        reply = urllib.request.urlopen(request, timeout=60)
    except urllib.error.HTTPError as refusal:
        reply = refusal
    text = reply.read().decode("utf-8-sig")
    return reply.status, json.loads(text) if text.startswith("{") else text


def wait_for(find):
    for _ in range(600):
        try:
            if found := find():
                return found
        except OSError:
            pass
        time.sleep(0.1)
    raise TimeoutError(open("log").read())


def mailed_codes():
    return re.findall(r"Your code is ([\w-]+)", open("log").read())


def join(email, ends_on, starts_on=START):
    member = {"name": "é" * 200, "email": email, "starts_on": starts_on, "ends_on": ends_on}
    assert call("POST", "/members", STAFF, member)[0] == 201
    earlier = len(mailed_codes())
    assert call("POST", "/codes", body={"email": email})[0] == 202
    code = wait_for(lambda: mailed_codes()[earlier:])[0]

    # Both servers are sent the code at once, and it works just once.
    sent = {"email": email, "code": code}
    with ThreadPoolExecutor(8) as pool:
        replies = list(pool.map(lambda port: call("POST", "/sessions", "", sent, port), PORTS * 4))
    assert sorted(status for status, _ in replies) == [201] + [403] * 7, replies
    return next(reply["token"] for status, reply in replies if status == 201)


def freeze(token, offset, days, port=PORTS[0]):
    first = START + timedelta(offset)
    wanted = {"starts_on": first, "ends_on": first + timedelta(days - 1)}
    return call("POST", "/me/freezes", token, wanted, port)


def race():
    token = join("ann@example.com", START + timedelta(364))
    with ThreadPoolExecutor(8) as pool:
        replies = list(pool.map(lambda i: freeze(token, 40 * i, 30, PORTS[i % 2]), range(8)))
    assert sorted(status for status, _ in replies) == [201] * 3 + [409] * 5, replies
    assert call("GET", "/me", token)[1]["ends_on"] == str(START + timedelta(364 + 90))


def race_for_addresses():
    def enroll(email, port=PORTS[0]):
        member = {"name": "Di", "email": email, "starts_on": START, "ends_on": START}
        return call("POST", "/members", STAFF, member, port)

    def take(i, email):
        if i >= len(ids):
            return enroll(email, PORTS[i % 2])
        return call("PATCH", f"/members/{ids[i]}", STAFF, {"email": email}, PORTS[i % 2])

    # Six corrections and two enrollments want each address.
    ids = [enroll(f"di{i}@example.com")[1]["id"] for i in range(6)]
    for email in [f"wanted{n}@example.com" for n in range(20)]:
        with ThreadPoolExecutor(8) as pool:
            replies = list(pool.map(take, range(8), [email, email.upper()] * 4))
        assert [reply.get("code") for _, reply in replies].count("email_taken") == 7, replies
        holders = call("GET", f"/members?email={email}", STAFF)[1]["items"]
        winners = [reply["id"] for status, reply in replies if status < 300]
        assert [holder["id"] for holder in holders] == winners, replies


def fill_longest_term():
    original_end = date(START.year + 10, 1, 1) - timedelta(1)
    token = join("bo@example.com", original_end)

    # Short freezes that touch are the slowest to move a billing date past.
    offsets = [365 * year + day for year in range(14) for day in range(90)]
    for offset in offsets[::FREEZE_DAYS]:
        status, booked = freeze(token, offset, FREEZE_DAYS)
        assert status == 201, booked
    assert freeze(token, 200, 1)[1]["code"] == "over_limit"
    assert call("DELETE", f"/freezes/{booked['id']}", STAFF)[0] == 204

    me = call("GET", "/me", token)[1]
    frozen = {str(START + timedelta(offset)) for offset in offsets[:-FREEZE_DAYS]}
    bills = me["billing_dates"]
    assert me["ends_on"] == str(original_end + timedelta(len(frozen)))
    assert len(bills) == 120 and bills == sorted(set(bills)) and frozen.isdisjoint(bills)

    sheet = call("GET", f"/freezes.csv?month={START.year + 5}-01", STAFF)[1]
    assert sum(int(row["days_in_month"]) for row in csv.DictReader(sheet.splitlines())) == 31


def plus_months(day, months):
    year, month = divmod(day.year * 12 + day.month - 1 + months, 12)
    return day.replace(year=year, month=month + 1)


def fill_renewed_term():
    # The first ten years have all been billed, and have some weeks left to run.
    recent = date.today() - timedelta(2)
    first = plus_months(recent.replace(day=min(recent.day, 28)), -119)
    token = join("cy@example.com", plus_months(first, 120) - timedelta(1), first)
    path = f"/members/{call('GET', '/me', token)[1]['id']}/renewals"

    def renew(i):
        return call("POST", path, STAFF, {"months": 1}, PORTS[i % 2])

    with ThreadPoolExecutor(4) as pool:
        replies = list(pool.map(renew, range(124)))
    assert sorted(status for status, _ in replies) == [201] * 120 + [409] * 4, replies

    soon = (date.today() - START).days + 3
    offsets = [soon + 365 * year + day for year in range(14) for day in range(90)]
    for offset in offsets[::FREEZE_DAYS]:
        status, booked = freeze(token, offset, FREEZE_DAYS)
        assert status == 201, booked

    me = call("GET", "/me", token)[1]
    frozen = {str(START + timedelta(offset)) for offset in offsets}
    bills = me["billing_dates"]
    assert me["ends_on"] == str(plus_months(first, 240) + timedelta(len(frozen) - 1))
    assert len(bills) == 240 and bills == sorted(set(bills)) and frozen.isdisjoint(bills)

    assert call("DELETE", f"/renewals/{me['renewals'][-1]['id']}", STAFF)[0] == 204
    assert call("GET", "/me", token)[1]["billing_dates"] == bills[:-1]
    status, renewed = renew(0)
    assert status == 201 and renewed["billing_dates"] == bills, renewed

    # The longest name, and an address of 254 bytes.
    longest = {"name": "😀" * 200, "email": f"{'c' * 64}@{'y' * 63}.{'y' * 63}.{'y' * 53}.example"}
    corrected = call("PATCH", f"/members/{me['id']}", STAFF, longest)
    assert corrected == (200, {**renewed, **longest}), corrected
    assert call("GET", "/me", token, port=PORTS[1])[0] == 401


env = {**os.environ, "STAFF_TOKEN": STAFF, "SMTP": "log", "MAIL_FROM": "desk@gym.example"}
log = open("log", "a")
servers = [
    subprocess.Popen([os.environ["PROGRAM"]], env={**env, "PORT": str(port)}, stdout=log, stderr=log)
    for port in PORTS
]
try:
    for port in PORTS:
        wait_for(lambda: call("GET", "/healthz", port=port)[0] == 200)
    race()
    race_for_addresses()
    fill_longest_term()
    fill_renewed_term()
finally:
    for server in servers:
        server.terminate()
        server.wait()
