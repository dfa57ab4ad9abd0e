#!/usr/bin/env python3
"""Runs the built server with a relay that's slow to put off or refuse one person's mail.

With 400 of their emails waiting, a colleague's still go at once, and in order.
"""
import contextlib
import email
import email.policy
import os
import socketserver
import threading
import time

from built_server import PASSWORD, Person, running_server, signed_in

BACKLOG = 200
inboxes, refusals = {}, {}  # By name. A refusal is the relay's answer to that recipient.


class Relay(socketserver.StreamRequestHandler):
    def say(self, reply):
        self.wfile.write(f"{reply}\r\n".encode())

    def handle(self):
        with contextlib.suppress(ConnectionError):  # The server hangs up on a refusal.
            self.converse()

    def converse(self):
        self.say("220 relay")
        for line in self.rfile:
            verb = line[:4].upper()
            if verb == b"RCPT":
                name = line.decode().split("<")[1].split("@")[0]
                if name in refusals:
                    time.sleep(2)
                self.say(refusals.get(name, "250 ok"))
            elif verb == b"DATA":
                self.say("354 go on")
                self.take_mail(name)
            else:
                self.say("221 bye" if verb == b"QUIT" else "250 ok")

    def take_mail(self, name):
        lines = []
        for line in self.rfile:
            if line == b".\r\n":
                message = email.message_from_bytes(b"".join(lines), policy=email.policy.default)
                inboxes.setdefault(name, []).append(message.get_content().splitlines()[0])
                return self.say("250 taken")
            lines.append(line)


def take_mails(name, count):
    """Waits for far less than the five minutes after which a mail that's put off is tried again."""
    deadline = time.monotonic() + 30
    while len(inboxes.get(name, [])) < count and time.monotonic() < deadline:
        time.sleep(0.01)
    return inboxes.pop(name, [])


def invited(admin, name, library_id):
    address = f"{name}@example.com"
    admin.call("people/invite", name=name, email=address, role="librarian", library_id=library_id)
    code = take_mails(name, 1)[0].split("#")[1]
    Person().call("reset/set_password", code=code, password=PASSWORD)
    return signed_in(name)


def run(admin):
    ash, birch = (admin.call("libraries/add", details={"name": name, "address": ""}) for name in ["Ash", "Birch"])
    ann, _, bo = invited(admin, "ann", ash), invited(admin, "amy", ash), invited(admin, "bo", birch)
    bo.call("pasting/save", library_id=birch, seen=bo.call("pasting/preview", pasted="Moss\t1-"))
    moss = bo.call("journals/list")[0]["id"]

    def lend_and_renew(volume):
        number = ann.call("borrowing/place", wanted={"borrower_id": ash, "journal_id": moss, "volume": volume})
        bo.take_step(number, "accept", due="2999-03-29")
        bo.take_step(number, "renew", due="2999-03-20")
        return [f"Moss, vol. {volume}: Birch {news}." for news in ["accepted", "changed the due date"]]

    # Ann's mail goes at once, however much of Amy's is waiting.
    refusals["amy"] = "450 4.2.1 try again later"
    news = [lend_and_renew(volume) for volume in range(1, BACKLOG + 1)]
    mails = take_mails("ann", 2 * BACKLOG)
    assert len(mails) == 2 * BACKLOG, len(mails)
    for pair in news:
        assert [mail for mail in mails if mail in pair] == pair, pair

    refusals["amy"] = "550 5.1.1 no such user"
    pair = lend_and_renew(BACKLOG + 1)
    assert take_mails("ann", 2) == pair
    assert "amy" not in inboxes


socketserver.ThreadingTCPServer.daemon_threads = True
socketserver.ThreadingTCPServer.request_queue_size = 64
relay = socketserver.ThreadingTCPServer(("127.0.0.1", 0), Relay)
threading.Thread(target=relay.serve_forever, daemon=True).start()
with running_server(
    SMTP=f"127.0.0.1:{relay.server_address[1]}",
    MAIL_FROM="app@example.com",
    SITE_URL=os.environ["URL"],
) as admin:
    run(admin)
