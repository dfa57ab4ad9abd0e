"""What the scripts here share: starting the built server, signing in and calling it."""
import contextlib
import http.client
import json
import os
import subprocess
import time

PASSWORD = "a-long-password"

# Everyone's calls share this, so a script makes them from one thread.
connection = http.client.HTTPConnection("127.0.0.1", int(os.environ["PORT"]), timeout=60)


class Person:
    """A visitor, until they sign in."""

    def __init__(self):
        self.headers = {"content-type": "application/json", "origin": os.environ["URL"]}

    def call(self, export, **arguments):
        body = json.dumps(arguments, ensure_ascii=False).encode()
        connection.request("POST", f"/_calls/{export}", body, self.headers)
        reply = connection.getresponse()
        text = reply.read()
        assert reply.status == 200, (export, reply.status, text)
        if cookie := reply.getheader("set-cookie"):
            self.headers["cookie"] = cookie.split(";")[0]
        return json.loads(text)

    def take_step(self, number, step, **arguments):
        self.call("progress/take_step", seen=self.version_of(number), step=step, **arguments)

    def version_of(self, number):
        return self.call("requests/one", number=number)["summary"]["version"]


def signed_in(name):
    person = Person()
    person.call("account/sign_in", email=f"{name}@example.com", password=PASSWORD)
    return person


@contextlib.contextmanager
def running_server(**settings):
    """Runs the server with any more settings, and gives its admin, who is signed in."""
    admin = {"ADMIN_EMAIL": "admin@example.com", "ADMIN_PASSWORD": PASSWORD}
    with open("server.log", "w") as log:
        environment = {**os.environ, **admin, **settings}
        server = subprocess.Popen([os.environ["PROGRAM"]], env=environment, stdout=log, stderr=log)
    try:
        yield admin_once_started()
    finally:
        connection.close()
        server.terminate()
        server.wait()


def admin_once_started():
    for _ in range(300):
        try:
            return signed_in("admin")
        except ConnectionError:
            connection.close()
            time.sleep(0.1)
    raise TimeoutError("the server didn't start")
