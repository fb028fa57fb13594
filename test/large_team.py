#!/usr/bin/env python3
"""Fills the built server with years of work, and checks the figures that its screens would show."""
import http.client
import itertools
import json
import os
import random
import re
import subprocess
import time
import uuid

RELEASES, LAGGING, BUGS, INVITATIONS = 12, 20, 2000, 1000
PORT = int(os.environ["PORT"])
EMAIL, PASSWORD = "lead@example.com", "a long test password"


class Client:
    def __init__(self):
        self.connection = http.client.HTTPConnection("127.0.0.1", PORT, timeout=60)
        self.headers = {"content-type": "application/json", "origin": f"http://127.0.0.1:{PORT}"}

    def wait_for_server(self):
        for _ in range(300):
            try:
                return self.connection.connect()
            except ConnectionRefusedError:
                time.sleep(0.1)
        raise SystemExit("The server didn't start.")

    def call(self, name, arguments, status=200):
        headers = {**self.headers, "idempotency-key": str(uuid.uuid4())}
        self.connection.request("POST", f"/_calls/{name}", json.dumps(arguments), headers)
        reply = self.connection.getresponse()
        body = reply.read()
        assert reply.status == status, (name, reply.status, body[:200])
        if cookies := reply.headers.get_all("set-cookie"):
            self.headers["cookie"] = "; ".join(cookie.split(";")[0] for cookie in cookies)
        return json.loads(body)

    def timed(self, name, arguments):
        start = time.monotonic()
        result = self.call(name, arguments)
        print(f"{name}: {time.monotonic() - start:.3f} s")
        return result


def fill(lead):
    """Makes a chain of releases, and fixes every bug in just the oldest of them."""
    ids = [lead.call("releases/add", {"details": {"name": f"OS {n}"}}) for n in range(RELEASES)]
    for older, newer in zip(ids, ids[1:]):
        lead.call("upgrades/allow", {"from": older, "to": newer})
    for _ in range(BUGS):
        details = {"title": "t" * 120, "description": "d" * 4000}
        bug = lead.call("bugs/add", {"unaffected": [], "details": details})
        job = {"bug": bug, "release_id": ids[0]}
        lead.call("jobs/pick_up", {"seen": {**job, "revision": 0}})
        lead.call("jobs/mark_done", {"seen": {**job, "revision": 1}, "commit": "c" * 200})
    return ids


def check(lead, ids):
    warned = BUGS * (RELEASES - 1)
    overview = lead.timed("grid/overview", {"query": {}})
    assert overview["totals"]["warned"] == warned and len(overview["bugs"]["rows"]) == 25
    assert lead.timed("queue/page", {"query": {}})["total"] == warned
    assert len(lead.timed("hazards/report", {})["hazards"]) == RELEASES - 1

    lead.timed("releases/add", {"details": {"name": "Branch"}, "branched_from": ids[0]})
    assert lead.call("grid/overview", {"query": {}})["totals"]["fixed"] == 2 * BUGS
    question = lead.timed("removals/question", {"id": ids[0]})
    assert (question["fixes"], question["claimed"], question["unwarned"]) == (BUGS, 0, warned)
    lead.timed("removals/confirm", {"seen": question})
    assert lead.timed("grid/overview", {"query": {}})["totals"]["warned"] == 0


def check_long_queries(lead):
    """A search or a filter of any length is soon answered, or refused if it's over 8,000 bytes."""
    long_texts = [("filter", "a:{},"), ("filter", "release:{},"), ("filter", "severity:{},")]
    long_texts += [("filter", "holder:{},"), ("filter", "progress:{},"), ("search", "t{} ")]
    for name, (field, item) in itertools.product(["grid/overview", "queue/page"], long_texts):
        text = "".join(item.format(n) for n in range(300_000))
        for size in 8_000, 8_001, 1_500_000:
            start = time.monotonic()
            lead.call(name, {"query": {field: text[:size]}}, 200 if size <= 8_000 else 400)
            assert time.monotonic() - start < 3, (name, item, size)


def add_releases(lead, broken):
    """Returns the ids of LAGGING releases that have every fix, and of as many that have none."""
    fixed = [it["id"] for it in lead.call("releases/list", {}) if it["id"] not in broken]
    for group, parent in (fixed, fixed[0]), (broken, broken[0]):
        while len(group) < LAGGING:
            details = {"name": f"Branch {len(fixed) + len(broken)}"}
            group.append(lead.call("releases/add", {"details": details, "branched_from": parent}))
    return fixed, broken


def shapes(fixed, broken):
    """Ways to join the releases: with the longest paths, the most, loops, and at random."""
    ids, draw = fixed + broken, random.Random(1)
    pairs = list(itertools.permutations(ids, 2))
    yield "a chain", list(zip(ids, ids[1:]))
    yield "a chain to the fixed ones", list(zip(ids[1:], ids))
    yield "a ring", list(zip(ids, ids[1:] + ids[:1]))
    yield "every upgrade", pairs
    for count in len(ids), 2 * len(ids):
        yield f"{count} at random", draw.sample(pairs, count)


def set_upgrades(lead, wanted):
    saved = {(it["id"], to) for it in lead.call("releases/list", {}) for to in it["upgrades_to"]}
    for name, upgrades in ("withdraw", saved - set(wanted)), ("allow", set(wanted) - saved):
        for older, newer in upgrades:
            lead.call(f"upgrades/{name}", {"from": older, "to": newer})


def reached_from(start, upgrades):
    found = {start}
    while more := {newer for older, newer in upgrades if older in found} - found:
        found |= more
    return found


def check_any_upgrades(lead, fixed, broken):
    """However the releases are joined, every screen is sent within the server's limits."""
    for name, upgrades in shapes(fixed, broken):
        print(name)
        set_upgrades(lead, upgrades)
        risky = [(at, to) for at in fixed for to in reached_from(at, upgrades) if to in broken]
        warned = BUGS * len({to for _, to in risky})
        assert lead.timed("grid/overview", {"query": {}})["totals"]["warned"] == warned
        assert lead.timed("queue/page", {"query": {}})["total"] == BUGS * len(broken)
        hazards = lead.timed("hazards/report", {})["hazards"]
        assert [len(hazard["lost"]) for hazard in hazards] == [BUGS] * len(risky)
        rest = [upgrade for upgrade in upgrades if fixed[-1] not in upgrade]
        still = {to for at in fixed[:-1] for to in reached_from(at, rest) if to in broken}
        question = lead.timed("removals/question", {"id": fixed[-1]})
        assert question["unwarned"] == warned - BUGS * len(still)
        jobs = lead.call("board/bug", {"number": BUGS})["jobs"]
        assert sum(len(job["warnings"]) for job in jobs) == len(risky)


def check_support(lead, fixed, broken):
    """Ends every broken release. Just the last keeps its warnings, so the others' jobs are shelved."""
    print("support")
    set_upgrades(lead, list(zip(fixed, fixed[1:] + broken[-1:])))
    for release in broken:
        question = lead.call("support/question", {"id": release, "to": "ended"})
        shelved, staying = (0, BUGS) if release == broken[-1] else (BUGS, 0)
        assert question["figures"] == {"shelved": shelved, "back": 0, "staying": staying}
        lead.call("support/confirm", {"seen": question, "reason": "r" * 200})

    shelved = BUGS * (len(broken) - 1)
    overview = lead.timed("grid/overview", {"query": {}})
    assert (overview["totals"]["shelved"], overview["totals"]["unclaimed"]) == (shelved, BUGS)
    assert {it["id"] for it in overview["columns"] if it["is_dormant"]} == set(broken[:-1])
    assert lead.timed("queue/page", {"query": {}})["total"] == BUGS
    assert lead.timed("queue/page", {"query": {"filter": "holder:shelved"}})["total"] == shelved
    assert sum(it["shelved"] for it in lead.timed("hazards/report", {})["backlogs"]) == shelved

    job = {"bug": BUGS, "revision": 0}
    lead.call("jobs/pick_up", {"seen": {**job, "release_id": broken[0]}}, 403)
    lead.timed("jobs/pick_up", {"seen": {**job, "release_id": broken[-1]}})
    question = lead.timed("support/question", {"id": broken[0], "to": "full"})
    assert question["figures"] == {"shelved": 0, "back": BUGS, "staying": 0}
    lead.timed("support/confirm", {"seen": question, "reason": "Its phones are still sold"})
    lead.timed("bugs/remove", {"seen": lead.timed("bugs/deletion", {"bug": BUGS})})


def claim_all(lead, bug, copies=1):
    """Presses Claim all, checks its answer against the bug's screen, and returns the two counts."""
    before = lead.call("board/bug", {"number": bug})["jobs"]
    shown = [job["version"] for job in before if job["stage"] == "open"]
    haul = lead.timed("jobs/pick_up_all", {"bug": bug, "shown": shown * copies})
    after = lead.call("board/bug", {"number": bug})["jobs"]
    assert haul["claimed"] == [job["release"] for job in after if job["stage"] == "claimed"]
    assert haul["not_yours"] == [job["release"] for job in after if job["stage"] == "open"]
    return len(haul["claimed"]), len(haul["not_yours"])


def check_claim_all(lead, fixed, broken):
    """Only two of the broken releases aren't shelved, until a ring gives them all a warning."""
    print("claim all")
    assert claim_all(lead, 1) == (2, len(broken) - 2)
    set_upgrades(lead, dict(shapes(fixed, broken))["a ring"])
    assert claim_all(lead, 2) == (len(broken), 0)
    assert claim_all(lead, 3, copies=1000) == (len(broken), 0)
    assert lead.call("grid/overview", {"query": {}})["totals"]["mine"] == 2 + 2 * len(broken)


def mailed_code():
    """With SMTP=log, the server prints each mail. This finds the first."""
    for _ in range(300):
        with open("server.log") as log:
            if found := re.search(r"/reset#(\w+)", log.read()):
                return found[1]
        time.sleep(0.1)
    raise SystemExit("No invitation was mailed.")


def check_invitations(lead):
    """However many invitations a lead has sent, they all go when that lead is disabled."""
    print("invitations")
    invitation = {"shown": [], "name": "n" * 100, "role": "lead"}
    lead.call("people/invite", {**invitation, "email": "xan@example.com"})
    xan = Client()
    xan.call("reset/set_password", {"code": mailed_code(), "password": PASSWORD})
    xan.call("account/sign_in", {"email": "xan@example.com", "password": PASSWORD})
    addresses = {f"guest-{n}@example.com" for n in range(INVITATIONS)}
    for address in addresses:
        xan.call("people/invite", {**invitation, "email": address})
    ids = {it["email"]: it["id"] for it in lead.timed("people/list", {})}
    gone = lead.timed("people/set_disabled", {"id": ids["xan@example.com"], "is_disabled": True})
    assert {it["email"] for it in gone} == addresses and len(lead.call("people/list", {})) == 2


settings = {**os.environ, "ADMIN_EMAIL": EMAIL, "ADMIN_PASSWORD": PASSWORD, "SMTP": "log"}
with open("server.log", "w") as log:
    server = subprocess.Popen([os.environ["PROGRAM"]], env=settings, stdout=log, stderr=log)
try:
    lead = Client()
    lead.wait_for_server()
    lead.call("account/sign_in", {"email": EMAIL, "password": PASSWORD})
    ids = fill(lead)
    check(lead, ids)
    check_long_queries(lead)
    fixed, broken = add_releases(lead, ids[1:])
    check_any_upgrades(lead, fixed, broken)
    check_support(lead, fixed, broken)
    check_claim_all(lead, fixed, broken)
    check_invitations(lead)
finally:
    server.terminate()
    server.wait()
