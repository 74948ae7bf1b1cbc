#!/usr/bin/env python3
"""Reads sentences as Chromium draws them, from left to right, when a name in them runs the other
way. A scene can't, since it only knows where whole elements are."""
import contextlib
import json
import os
import pathlib
import re
import shutil
import subprocess
import tempfile

from built_server import URL, call, cookies, create, invited, signed_in_to_server, wait_for

CHROMIUM = shutil.which("chromium") or shutil.which("google-chrome")

# For each match of a selector, the characters that take up room, sorted by where they are.
READ_AS_DRAWN = """selector => [...document.querySelectorAll(selector)].map(element => {
  const texts = document.createTreeWalker(element, NodeFilter.SHOW_TEXT), drawn = []
  while (texts.nextNode()) {
    for (const [index, letter] of texts.currentNode.data.split("").entries()) {
      const range = new Range()
      range.setStart(texts.currentNode, index)
      range.setEnd(texts.currentNode, index + 1)
      const box = range.getBoundingClientRect()
      if (box.width > 0 && !/[\\p{C}\\p{Z}]/u.test(letter)) drawn.push([box.left, letter])
    }
  }
  return drawn.sort((a, b) => a[0] - b[0]).map(pair => pair[1]).join("")
})"""


class Tab:
    """Talks to Chromium in its DevTools protocol, where each message ends in a zero byte."""

    def __init__(self, process):
        self.process, self.session = process, {}
        target = self.send("Target.createTarget", url="about:blank")["targetId"]
        self.session = self.send("Target.attachToTarget", targetId=target, flatten=True)

    def send(self, method, **params):
        request = {"id": 1, "method": method, "params": params} | self.session
        self.process.stdin.write(json.dumps(request).encode() + b"\0")
        self.process.stdin.flush()
        while True:
            message = b""
            while (byte := self.process.stdout.read(1)) != b"\0":
                assert byte, "Chromium stopped"
                message += byte
            if (reply := json.loads(message)).get("id") == 1:
                return reply.get("result", {})

    def run(self, script):
        """Returns None if the script throws, as it may while the page is loading."""
        reply = self.send("Runtime.evaluate", expression=script, returnByValue=True, awaitPromise=True)
        return reply.get("result", {}).get("value")

    def visit(self, path):
        self.send("Page.navigate", url=URL + path)
        wait_for(lambda: self.run(f"location.href == '{URL}{path}' && !!document.querySelector('h1')"))

    def click(self, label, until):
        """Keeps trying, since a button is drawn a moment before it works."""
        button = f"[...document.querySelectorAll('button')].find(it => it.innerText == '{label}')"
        wait_for(lambda: self.run(f"{button}?.click(), !!document.querySelector('{until}')"))

    def read(self, selector):
        """Leaves out the spaces, and puts NAME for each run of Arabic or Hebrew letters."""
        lines = wait_for(lambda: self.run(f"({READ_AS_DRAWN})('{selector}')"))
        return [re.sub("[\u0590-\u06ff]+", "NAME", line) for line in lines]


@contextlib.contextmanager
def admins_tab():
    with tempfile.TemporaryDirectory(ignore_cleanup_errors=True) as profile:
        flags = "--headless --no-sandbox --no-proxy-server --window-size=1400,1000 --remote-debugging-pipe"
        command = f'exec "$0" {flags} --user-data-dir="$1" 3<&0 4>&1 </dev/null >/dev/null 2>&1'
        pipes = {"stdin": subprocess.PIPE, "stdout": subprocess.PIPE}
        with subprocess.Popen(["sh", "-c", command, CHROMIUM, profile], **pipes) as process:
            try:
                tab = Tab(process)
                for cookie in cookies:
                    tab.send("Network.setCookie", url=URL, name=cookie.name, value=cookie.value)
                yield tab
            finally:
                process.terminate()


def check_a_win_over(name, score, tab, ann, hal):
    call("account/rename", by=hal, change={"was": call("account/my_name", by=hal), "now": name})
    cup_id = create("Cup")
    for member in [ann, hal]:
        call("entries/enter", by=member, id=cup_id)
    entrants = call("tournaments/overview", id=cup_id)["entrants"]
    call("choosing/start", id=cup_id, seen=[seat["player"] for seat in entrants])
    final = call("tournaments/overview", id=cup_id)["rounds"][0]["matches"][0]["fixture"]
    call("reporting/report", by=ann, id=cup_id, seen=final, winner="favorite", score=score)

    tab.visit(f"/tournaments/{cup_id}?show=timeline")
    tab.click("Confirm reported results", until=".reported")
    drawn = tab.read(".reported li span")
    tab.click("Confirm 1 result", until=".champion")
    wait_for(lambda: len(tab.read(".deed")) == 6)
    drawn += tab.read(".deed")[:4]
    assert drawn == [
        f"AnnbeatNAME({score})",
        f"AdminconfirmedthatAnnbeatNAME({score}).",
        f"AnnreportedthatAnnbeatNAME({score}).",
        "Adminstartedthetournamentwith2entrants.",
        "NAMEenteredthetournament.",
    ], f"with {name!a}: {drawn}"


if not CHROMIUM:
    pathlib.Path(os.environ["SKIP_FILE"]).write_text("Chromium isn't installed")
    raise SystemExit

with tempfile.TemporaryDirectory() as folder, tempfile.NamedTemporaryFile() as log_file:
    with signed_in_to_server(folder, log_file), admins_tab() as tab:
        log = pathlib.Path(log_file.name)
        players = invited(1, "Ann", log), invited(2, "Hal", log)
        check_a_win_over("علي", "3-1", tab, *players)
        check_a_win_over("דני", "3–1", tab, *players)

        # These try to leave the name's own stretch of text, or to turn what follows around.
        for control in "\u202e", "\u2069\u202e", "\u2067", "\u2029", "\x85", "\x1c", "\n", "\u202b" * 90:
            check_a_win_over(f"דני{control}דני", "3–1", tab, *players)
