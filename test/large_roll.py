#!/usr/bin/env python3
"""Takes the largest roll through the built server, while 2,000 of its people hold tickets.

This script stands in for the server's proxy and its mail relay.
"""
import email, email.policy, http.client, json, os, socketserver, subprocess, threading, time, uuid
from collections import defaultdict
from concurrent.futures import ThreadPoolExecutor
from datetime import datetime, timedelta, timezone

PEOPLE, VOLUNTEERS = 30_000, 2_000
GROUPS = ["student", "teacher", "staff"]
BUILDINGS = [f"Building {n} ".ljust(60, "x") for n in range(5)]
inboxes = defaultdict(list)


class Relay(socketserver.StreamRequestHandler):
    def handle(self):
        self.wfile.write(b"220 relay\r\n")
        for line in self.rfile:
            if line.startswith(b"RCPT"):
                address = line.split(b"<")[1].split(b">")[0].decode()
            elif line.startswith(b"DATA"):
                self.wfile.write(b"354 go on\r\n")
                message = b""
                while (part := self.rfile.readline()) not in (b".\r\n", b""):
                    message += part
                inboxes[address].append(message)
            elif line.startswith(b"QUIT"):
                return self.wfile.write(b"221 bye\r\n")
            self.wfile.write(b"250 ok\r\n")


class Client:
    def __init__(self, number):
        self.headers = {"x-forwarded-for": f"10.0.{number // 256}.{number % 256}"}

    def call(self, route, csv=None, **arguments):
        kind, body = "application/json", json.dumps(arguments)
        if csv is not None:
            part = "--cut\r\ncontent-disposition: form-data; name="
            kind = "multipart/form-data; boundary=cut"
            body = f'{part}"arguments"\r\n\r\n{json.dumps({"file": 1, **arguments})}\r\n'
            body += f'{part}"file"; filename="roll.csv"\r\n\r\n{csv}\r\n--cut--\r\n'

        connection = http.client.HTTPConnection("127.0.0.1", int(os.environ["PORT"]), timeout=60)
        headers = {**self.headers, "content-type": kind, "idempotency-key": str(uuid.uuid4())}
        connection.request("POST", f"/_calls/{route}", body.encode(), headers)
        reply = connection.getresponse()
        text = reply.read()
        assert reply.status == 200, (route, reply.status, text)
        if cookie := reply.getheader("set-cookie"):
            self.headers["cookie"] = cookie.split(";")[0]
        return json.loads(text)

    def timed(self, route, **arguments):
        began = time.monotonic()
        result = self.call(route, **arguments)
        print(f"{route}: {time.monotonic() - began:.3f} s")
        return result


def wait_until(is_done):
    deadline = time.monotonic() + 300
    while not is_done():
        assert time.monotonic() < deadline, "timed out"
        time.sleep(0.02)


def start_server(program, relay):
    settings = {
        "ADMIN_EMAIL": "admin@example.com",
        "ADMIN_PASSWORD": "a-password",
        "SMTP": f"127.0.0.1:{relay.server_address[1]}",
        "MAIL_FROM": "app@example.com",
        "SITE_URL": "https://app.example",
        "HOSTS": "app.example",
        "STET_BEHIND_PROXY": "https",
    }
    log = open("server.log", "w")
    server = subprocess.Popen([program], env={**os.environ, **settings}, stdout=log, stderr=log)
    wait_until(lambda: server.poll() is not None or "\nready " in open("server.log").read())
    return server


def roll_of(size):
    used = "; ".join(BUILDINGS)
    lines = [f'"Lee, {n}",{GROUPS[n % 3]},p{n}@example.com,{used}\r\n' for n in range(size)]
    return "\ufeffName,Group,Email,Buildings\r\n" + "".join(lines)


def post(admin, title):
    def in_days(days):
        return (datetime.now(timezone.utc) + timedelta(days)).strftime("%Y-%m-%dT%H:%M:%S.000Z")

    terms = {
        "building_id": admin.call("buildings/list")[0]["id"],
        "title": title,
        "background": "",
        "options": [{"title": "Close", "detail": ""}, {"title": "Work nights", "detail": ""}],
        "seats": {"students": 2, "teachers": 1, "staff": 0},
        "draw_at": in_days(1),
        "reply_hours": 12,
        "decide_by": in_days(4),
    }
    return admin.timed("manage/post", terms=terms), terms


def joined(number):
    client, address = Client(number), f"p{number}@example.com"
    details = {"name": "Lee", "email": address, "password": "a-password"}
    client.call("account/join", **details, code=None)
    wait_until(lambda: inboxes[address])
    message = email.message_from_bytes(inboxes.pop(address)[0], policy=email.policy.default)
    client.call("account/join", **details, code=message.get_content().split()[0])
    return client


def set_up():
    """Returns the admin, and a manager's question for which everyone volunteered as a student."""
    admin, manager = Client(0), joined(PEOPLE)
    admin.call("account/sign_in", email="admin@example.com", password="a-password")
    admin.call("people/set_role", id=admin.call("people/list")[1]["id"], role="manager")
    for name in BUILDINGS:
        admin.call("buildings/add", name=name)
    question, terms = post(manager, "Roof?")

    def volunteer(number):
        client = joined(number)
        client.call("profile/choose_group", group="student")
        client.call("profile/set_building", building_id=terms["building_id"], is_used=True)
        client.call("volunteering/enter", id=question, seen=terms)

    with ThreadPoolExecutor(12) as pool:
        list(pool.map(volunteer, range(VOLUNTEERS)))
    return admin, question


def check(admin, question):
    [problem] = admin.timed("roll/preview", csv=roll_of(PEOPLE + 1))["refused"]["problems"]
    assert "at most 30,000 people" in problem["text"]

    changes = admin.timed("roll/preview", csv=roll_of(PEOPLE))["ready"]
    assert changes == {"added": PEOPLE, "dropped": 0, "changed": 0}
    admin.timed("roll/load", csv=roll_of(PEOPLE), seen=changes)

    # A third of the volunteers are teachers, and a third are staff, who have no seats.
    report = admin.timed("questions/get", id=question)
    assert (report["tickets_moved"], report["tickets_removed"]) == (667, 666)
    assert report["on_roll"] == {"students": 10_000, "teachers": 10_000, "staff": 10_000}
    assert sum(person["is_on_roll"] for person in admin.timed("people/list")) == VOLUNTEERS

    saved = admin.timed("roll/download")
    changes = admin.timed("roll/preview", csv=saved)["ready"]
    assert changes == {"added": 0, "dropped": 0, "changed": 0}
    admin.timed("roll/load", csv=saved, seen=changes)

    # Everyone gets a call, and those whose tickets changed get one more mail.
    post(admin, "Lifts?")
    expected = {f"p{n}@example.com": 1 + (n < VOLUNTEERS and n % 3 > 0) for n in range(PEOPLE)}
    wait_until(lambda: sum(map(len, list(inboxes.values()))) >= sum(expected.values()))
    assert {address: len(mails) for address, mails in inboxes.items()} == expected


def main():
    relay = socketserver.ThreadingTCPServer(("127.0.0.1", 0), Relay)
    relay.daemon_threads = True
    relay.socket.listen(64)
    threading.Thread(target=relay.serve_forever, daemon=True).start()
    server = start_server(os.environ["PROGRAM"], relay)
    try:
        check(*set_up())
    finally:
        server.terminate()
        server.wait()


main()
