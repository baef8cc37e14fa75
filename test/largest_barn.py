#!/usr/bin/env python3
"""Cuts the whole of the largest king post barn through the built server, and restarts it. Then it
loads the largest timber list, sends the files that are hardest to refuse, and marks the timber that
has the most joints."""
import base64
import http.client
import json
import os
import re
import subprocess
import time

PASSWORD = "a-long-password"
SETTINGS = {"ADMIN_EMAIL": "lead@example.com", "ADMIN_PASSWORD": PASSWORD, "SMTP": "log"}


class Person:
    cookie = ""

    def call(self, export, **arguments):
        connection = http.client.HTTPConnection("127.0.0.1", int(os.environ["PORT"]), timeout=30)
        headers = {"content-type": "application/json", "cookie": self.cookie}
        connection.request("POST", f"/_calls/{export}", json.dumps(arguments), headers)
        reply = connection.getresponse()
        body = reply.read()
        assert reply.status == 200, f"{export} got {reply.status}: {body}"
        self.cookie = reply.getheader("set-cookie", self.cookie).split(";")[0]
        return json.loads(body)


def eventually(attempt):
    for _ in range(300):
        try:
            return attempt()
        except (ConnectionError, IndexError):
            time.sleep(0.1)
    return attempt()


def with_server(work):
    with open("server.log", "a") as log:
        server = subprocess.Popen(os.environ["PROGRAM"], env=os.environ | SETTINGS, stdout=log, stderr=log)
    try:
        lead = Person()
        eventually(lambda: lead.call("account/sign_in", email="lead@example.com", password=PASSWORD))
        return work(lead)
    finally:
        server.kill()
        server.wait()


def invite_carpenter(lead):
    lead.call("people/invite", name="Ann", email="ann@example.com", role="carpenter")
    code = eventually(lambda: re.findall(r"/reset#([\w.-]+)", open("server.log").read())[0])
    ann = Person()
    ann.call("reset/set_password", code=code, password=PASSWORD)
    ann.call("account/sign_in", email="ann@example.com", password=PASSWORD)
    return ann


def cut_everything(lead):
    ann = invite_carpenter(lead)
    lead.call("barns/set_out", name="Long barn", bent_count=8, has_doors=True)
    board = lead.call("barns/board")
    turns = [(ann, "laid_out"), (lead, "checked"), (ann, "cut")]
    steps = [(who, {step: side}) for who, step in turns for side in ("mortise", "tenon")]
    seen = {"barn_id": board["barn_id"], "revision": 0}
    for joint in board["frame"]["joints"]:
        for who, step in steps + [(ann, "fitted")]:
            who.call("work/record", seen=seen, joint=joint["id"], step=step)
            seen["revision"] += 1
    return lead.call("barns/board")


finished = with_server(cut_everything)
assert sum("fitted" in joint for joint in finished["frame"]["joints"]) == 286
assert finished["frame"]["revision"] == 286 * 7
assert with_server(lambda lead: lead.call("barns/board")) == finished

HEADINGS = "lift,mark,name,width,depth,x1,y1,z1,into1,x2,y2,z2,into2\n"


def encoded(text):
    return base64.b64encode(text.encode()).decode()


def largest_list():
    """30 lifts and 400 timbers with two tenons each, whose marks and names take the most bytes."""
    def mark(number):
        return f"{'𐐀' * 5}{number % 400:03}"

    rows = [
        f"{'𐐀' * 38}{n * 30 // 400:02},{mark(n)},{'𐐀' * 40},36,36,"
        f"{n % 25 - 2400},-2400,-2400,{mark(n + 1)},{n % 25 - 2400},2400,2400,{mark(n + 27)}\n"
        for n in range(400)
    ]
    text = HEADINGS + "".join(rows)
    return text + "," * (500_000 - len(text.encode()))


def load_largest(lead):
    for filler in ["a\n", "\n", ",", '"', "\0", "9", "e\u0301\u0323", "\u0301\u0323", "a,a,a,1,1,0,0,0,a,1,1,1,a\n"]:
        room = (500_000 - len(HEADINGS)) // len(filler.encode())
        faults = lead.call("barns/preview_list", file=encoded(HEADINGS + filler * room))["faults"]
        assert 1 <= len(faults) <= 21 and max(map(len, faults)) < 200, faults

    lead.call("barns/load_list", name="Great barn", file=encoded(largest_list()))
    frame = lead.call("barns/board")["frame"]
    assert [len(frame[part]) for part in ("lifts", "timbers", "joints")] == [30, 400, 800]
    lead.call("barns/load_list", name="Its twin", file=encoded(lead.call("barns/download_list")["list"]))
    return frame


loaded = with_server(load_largest)
assert with_server(lambda lead: lead.call("barns/board"))["frame"] == loaded


def mark_the_ridge(lead):
    ann = Person()
    ann.call("account/sign_in", email="ann@example.com", password=PASSWORD)
    rafters = [f"Roof,R{n},Rafter,3,5,{n % 2 * 288},{n * 6},0,,144,{n * 6},108,RIDGE\n" for n in range(399)]
    ridge = "Roof,RIDGE,Ridge,8,12,144,0,108,,144,2400,108,\n"
    lead.call("barns/load_list", name="Long roof", file=encoded(HEADINGS + ridge + "".join(rafters)))
    seen = {"barn_id": lead.call("barns/board")["barn_id"], "revision": 0}
    for who, kind in [(ann, "laid_out"), (lead, "checked"), (ann, "cut")]:
        if kind == "cut":
            # This leaves the screen behind, so the server has to work out what its button counted.
            ann.call("work/hand", seen=seen, timber=0)
        began = time.monotonic()
        assert len(who.call("work/record_all", seen=seen, timber=0, kind=kind)["entries"]) == 399
        took = time.monotonic() - began
        print(f"Marking 399 {kind} took {took:.3f} s.")
        assert took < 1
        seen["revision"] += 399
    return lead.call("history/of_timber", timber=0)


marked = with_server(mark_the_ridge)
assert marked["frame"]["revision"] == 3 * 399 + 1 and len(marked["latest"]) == 399
assert all("cut" in it["mortise"] and list(it["tenon"]) == ["timber"] for it in marked["frame"]["joints"])
assert with_server(lambda lead: lead.call("history/of_timber", timber=0)) == marked
