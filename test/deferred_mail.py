#!/usr/bin/env python3
"""Runs the built server with a relay that's slow to put off or refuse one person's mail.

With 400 of their emails waiting, a colleague's still go at once, and in order.
"""
import contextlib
import email
import email.policy
import http.client
import json
import os
import socketserver
import subprocess
import threading
import time

PASSWORD, BACKLOG = "a-long-password", 200
PORT = int(os.environ["PORT"])
inboxes, refusals = {}, {}  # By name. A refusal is the relay's answer to that recipient.


class Relay(socketserver.StreamRequestHandler):
    def say(self, reply):
        self.wfile.write(f"{reply}\r\n".encode())

    def handle(self):
        with contextlib.suppress(ConnectionError):  # The server hangs up on a refusal.
            self.converse()

    def converse(self):
        self.say("220 relay")
        for line in self.rfile:
            verb = line[:4].upper()
            if verb == b"RCPT":
                name = line.decode().split("<")[1].split("@")[0]
                if name in refusals:
                    time.sleep(2)
                self.say(refusals.get(name, "250 ok"))
            elif verb == b"DATA":
                self.say("354 go on")
                self.take_mail(name)
            else:
                self.say("221 bye" if verb == b"QUIT" else "250 ok")

    def take_mail(self, name):
        lines = []
        for line in self.rfile:
            if line == b".\r\n":
                message = email.message_from_bytes(b"".join(lines), policy=email.policy.default)
                inboxes.setdefault(name, []).append(message.get_content().splitlines()[0])
                return self.say("250 taken")
            lines.append(line)


def call(cookie, export, **arguments):
    """Returns the result, and any new cookie."""
    connection = http.client.HTTPConnection("127.0.0.1", PORT, timeout=60)
    headers = {"content-type": "application/json", "origin": os.environ["URL"], "cookie": cookie}
    connection.request("POST", f"/_calls/{export}", json.dumps(arguments), headers)
    reply = connection.getresponse()
    text = reply.read()
    connection.close()
    assert reply.status == 200, (export, reply.status, text)
    return json.loads(text), reply.getheader("set-cookie", "").split(";")[0]


def signed_in(name):
    """Returns a function that makes their calls."""
    for _ in range(300):
        try:
            _, cookie = call("", "account/sign_in", email=f"{name}@example.com", password=PASSWORD)
            return lambda export, **arguments: call(cookie, export, **arguments)[0]
        except ConnectionError:
            time.sleep(0.1)
    raise TimeoutError("the server didn't start")


def take_mails(name, count):
    """Waits for far less than the five minutes after which a mail that's put off is tried again."""
    deadline = time.monotonic() + 30
    while len(inboxes.get(name, [])) < count and time.monotonic() < deadline:
        time.sleep(0.01)
    return inboxes.pop(name, [])


def invited(admin, name, library_id):
    address = f"{name}@example.com"
    admin("people/invite", name=name, email=address, role="librarian", library_id=library_id)
    code = take_mails(name, 1)[0].split("#")[1]
    call("", "reset/set_password", code=code, password=PASSWORD)
    return signed_in(name)


def run():
    admin = signed_in("admin")
    ash, birch = (admin("libraries/add", details={"name": name, "address": ""}) for name in ["Ash", "Birch"])
    ann, _, bo = invited(admin, "ann", ash), invited(admin, "amy", ash), invited(admin, "bo", birch)
    bo("pasting/save", library_id=birch, seen=bo("pasting/preview", pasted="Moss\t1-"))
    moss = bo("journals/list")[0]["id"]

    def step(number, name, due):
        seen = bo("requests/one", number=number)["summary"]["version"]
        bo("progress/take_step", seen=seen, step=name, due=due)

    def lend_and_renew(volume):
        number = ann("borrowing/place", wanted={"borrower_id": ash, "journal_id": moss, "volume": volume})
        step(number, "accept", "2999-03-29")
        step(number, "renew", "2999-03-20")
        return [f"Moss, vol. {volume}: Birch {news}." for news in ["accepted", "changed the due date"]]

    # Ann's mail goes at once, however much of Amy's is waiting.
    refusals["amy"] = "450 4.2.1 try again later"
    news = [lend_and_renew(volume) for volume in range(1, BACKLOG + 1)]
    mails = take_mails("ann", 2 * BACKLOG)
    assert len(mails) == 2 * BACKLOG, len(mails)
    for pair in news:
        assert [mail for mail in mails if mail in pair] == pair, pair

    refusals["amy"] = "550 5.1.1 no such user"
    pair = lend_and_renew(BACKLOG + 1)
    assert take_mails("ann", 2) == pair
    assert "amy" not in inboxes


socketserver.ThreadingTCPServer.daemon_threads = True
socketserver.ThreadingTCPServer.request_queue_size = 64
relay = socketserver.ThreadingTCPServer(("127.0.0.1", 0), Relay)
threading.Thread(target=relay.serve_forever, daemon=True).start()
settings = {
    **os.environ,
    "ADMIN_EMAIL": "admin@example.com",
    "ADMIN_PASSWORD": PASSWORD,
    "SMTP": f"127.0.0.1:{relay.server_address[1]}",
    "MAIL_FROM": "app@example.com",
    "SITE_URL": os.environ["URL"],
}
with open("server.log", "w") as log:
    server = subprocess.Popen([os.environ["PROGRAM"]], env=settings, stdout=log, stderr=log)
try:
    run()
finally:
    server.terminate()
    server.wait()
