"""Starts the built server and calls it, for the scripts beside this file."""
import contextlib
import http.cookiejar
import json
import os
import re
import subprocess
import time
import urllib.request
import uuid

URL = os.environ["URL"]
ADMIN = {"email": "admin@example.com", "password": str(uuid.uuid4())}


def new_browser(jar=None):
    return urllib.request.build_opener(
        urllib.request.ProxyHandler({}), urllib.request.HTTPCookieProcessor(jar)
    )


# The admin's.
cookies = http.cookiejar.CookieJar()
browser = new_browser(cookies)


class Refused(Exception):
    pass


def call(export, by=browser, **arguments):
    headers = {
        "content-type": "application/json",
        "origin": URL,
        "idempotency-key": str(uuid.uuid4()),
    }
    body = json.dumps(arguments).encode()
    request = urllib.request.Request(f"{URL}/_calls/{export}", body, headers)
    try:
        with by.open(request, timeout=60) as reply:
            return json.loads(reply.read() or "null")
    except urllib.error.HTTPError as refusal:
        raise Refused(f"{export} was refused: {refusal.read().decode()}")


def create(title):
    """Returns the id of a new tournament, which the admin organizes."""
    return call("tournaments/create", details={"title": title, "description": ""})


def wait_for_server():
    for _ in range(600):
        with contextlib.suppress(OSError):
            return browser.open(f"{URL}/healthz", timeout=5).close()
        time.sleep(0.1)
    raise SystemExit("the server didn't start")


@contextlib.contextmanager
def signed_in_to_server(data, log=None):
    settings = {"DATA": data, "ADMIN_EMAIL": ADMIN["email"], "ADMIN_PASSWORD": ADMIN["password"]}
    settings["SMTP"] = "log"
    server = subprocess.Popen([os.environ["PROGRAM"]], env=os.environ | settings, stderr=log)
    try:
        wait_for_server()
        call("account/sign_in", **ADMIN)
        yield
    finally:
        server.kill()
        server.wait()


def wait_for(find):
    for _ in range(3000):
        if found := find():
            return found
        time.sleep(0.01)
    raise TimeoutError("it took over 30 seconds")


def invited(number, name, log):
    """Returns the browser of a new member, whose invitation is the next one in the log."""
    member, email = new_browser(), f"member{number}@example.com"
    call("people/invite", name=name, email=email, role="member")
    code = wait_for(lambda: re.findall(r"/reset#(\w+)", log.read_text())[number - 1 :])[0]
    call("reset/set_password", by=member, code=code, password=ADMIN["password"])
    call("account/sign_in", by=member, email=email, password=ADMIN["password"])
    return member
