#!/usr/bin/env python3
"""Opens the packed page from a disk, as a member would, and marks up 150,000 messages."""
import datetime
import json
import os
import shutil
import subprocess
import sys
import tempfile
import time
from pathlib import Path

EVENINGS = 3000
CONVERSATIONS_AN_EVENING = 16
FIGURES = "150,000|54,000|1 min 30 s|6,000 of 54,000"


class Chromium:
    """Drives one tab, through the pipes that Chromium expects on descriptors 3 and 4."""

    def __init__(self, program, folder):
        self.process = subprocess.Popen(
            ["sh", "-c", 'exec "$@" 3<&0 4>&1 </dev/null >/dev/null 2>&1', "sh", program, "--headless",
             "--no-sandbox", "--remote-debugging-pipe", "--window-size=1400,900",
             f"--user-data-dir={folder}/profile"],
            stdin=subprocess.PIPE, stdout=subprocess.PIPE)
        self.calls, self.session = 0, {}
        target = self.call("Target.createTarget", url="about:blank")
        self.session = self.call("Target.attachToTarget", flatten=True, **target)

    def call(self, method, **params):
        self.calls += 1
        request = {"id": self.calls, "method": method, "params": params, **self.session}
        self.process.stdin.write(json.dumps(request).encode() + b"\0")
        self.process.stdin.flush()
        while True:
            reply = json.loads(b"".join(iter(lambda: self.process.stdout.read(1) or b"\0", b"\0")))
            if reply.get("id") == self.calls:
                return reply["result"]

    def run(self, expression):
        return self.call("Runtime.evaluate", expression=expression)["result"]

    def wait_for(self, expression):
        deadline = time.monotonic() + 60
        while not self.run(f"Boolean({expression})").get("value"):
            assert time.monotonic() < deadline, f"this never came true: {expression}"
            time.sleep(0.1)

    def click(self, selector, showing=""):
        found = (f"[...document.querySelectorAll({json.dumps(selector)})]"
                 f".find(it => it.textContent.includes({json.dumps(showing)}))")
        self.wait_for(found)
        self.run(f"{found}.click()")

    def give_files(self, paths):
        self.wait_for("document.querySelector('input[type=file]')")
        field = self.run("document.querySelector('input[type=file]')")["objectId"]
        self.call("DOM.setFileInputFiles", objectId=field, files=[str(path) for path in paths])

    def paste(self, text):
        """Presses Ctrl+V, so that the browser decides which element gets the paste."""
        self.call("Emulation.setFocusEmulationEnabled", enabled=True)
        self.call("Browser.grantPermissions", permissions=["clipboardReadWrite", "clipboardSanitizedWrite"])
        self.call("Runtime.evaluate", expression=f"navigator.clipboard.writeText({json.dumps(text)})",
                  awaitPromise=True, userGesture=True)
        for kind in ["keyDown", "keyUp"]:
            self.call("Input.dispatchKeyEvent", type=kind, key="v", code="KeyV", modifiers=2,
                      windowsVirtualKeyCode=86)

    def close(self):
        self.process.terminate()
        self.process.wait()


def write_log(path):
    """Each evening has overlapping conversations of three messages, and two unanswered questions."""
    lines = []
    for evening in range(EVENINGS):
        start = datetime.datetime(2012, 1, 1, 19) + datetime.timedelta(days=evening)
        said = [(0, "Eva", "hello, anyone there?"), (14000, "Fe", "hello, is anybody awake?")]
        for n in range(CONVERSATIONS_AN_EVENING):
            at, question = 3600 + 50 * n, f"what fits socket {evening} {n}"
            said += [(at, f"Asker{n}", f"anyone know {question}?"),
                     (at + 90, f"Helper{n}", f"«{question}» try adapter {evening} {n}"),
                     (at + 120, f"Asker{n}", f"> try adapter {evening} {n} <- gracias")]
        lines += [f"[{start + datetime.timedelta(seconds=at)}] <{who}> {words}"
                  for at, who, words in sorted(said)]
    path.write_text("\n".join(lines), encoding="utf-8")


def check(browser, folder):
    write_log(folder / "club.log")
    subprocess.run([sys.executable, "pack.py", os.environ["SITE"], folder / "page.html"], check=True)
    browser.call("Page.navigate", url=(folder / "page.html").as_uri())
    browser.wait_for("document.querySelector('.label')")

    open_files(browser, [folder / "club.log"], "club.log")

    lines = (folder / "club.log").read_text(encoding="utf-8").split("\n")
    check_pastes(browser, lines)

    (folder / "older.log").write_text("\n".join(lines[:100_000]), encoding="utf-8")
    (folder / "newer.log").write_text("\n".join(lines[50_000:]), encoding="utf-8")
    verdict = open_files(browser, [folder / "newer.log", folder / "older.log"], "2 files")
    assert verdict.endswith("2020. Left out: 50,000 repeats of what another file has."), verdict

    check_marks(browser, folder, lines)
    check_long_chain(browser, folder)


def check_pastes(browser, lines):
    """Pastes the log in short and long parts, with no click in between."""
    browser.click("[aria-label='Open a log']")
    browser.wait_for("document.activeElement.matches('textarea')")
    for start, end in [(0, 7), (7, 70_000), (70_000, 149_995), (149_995, 150_000)]:
        browser.paste("\n".join(lines[start:end]))
        browser.wait_for(f"document.querySelector('.verdict').textContent.startsWith('{end:,} messages')")
    untangle(browser, "Pasted log")


def fingerprint(line):
    """Worked out apart from the page, since members' files have these in them."""
    digest = 0x811c9dc5
    for byte in line.encode():
        digest = (digest ^ byte) * 0x01000193 % 2**32
    at = datetime.datetime.fromisoformat(line[1:20]).replace(tzinfo=datetime.timezone.utc)
    return f"{int(at.timestamp())}-{digest}-1"


def check_marks(browser, folder, lines):
    """Adds a choice for each evening from a file, chooses one more by hand, and saves the advice.

    The file chooses answers that were thanked anyway, and each has to be saved just once.
    """
    questions = [line for line in lines if "<Asker0> anyone" in line]
    answers = [line for line in lines if "<Helper0>" in line]
    chosen = {fingerprint(question): fingerprint(answer) for question, answer in zip(questions, answers)}
    (folder / "marks.json").write_text(json.dumps({"replies_to": {}, "answered_by": chosen}))
    browser.click("[aria-label=Corrections]")
    browser.give_files([folder / "marks.json"])
    browser.wait_for("document.body.textContent.includes('Added 0 corrections and 3,000 marks.')")
    browser.click("dialog footer .end")

    # The latest question that nobody took up is Fe's, which is the log's last message. Eva's is next.
    browser.click(".found", showing="anyone there")
    browser.click(".flag")
    browser.click(".candidate", showing=f"{EVENINGS - 1} 1 <- gracias")
    browser.click("button", showing="Show all")
    browser.wait_for("document.querySelector('.figures').textContent.endsWith('5,999 of 54,000')")

    browser.call("Page.setDownloadBehavior", behavior="allow", downloadPath=str(folder))
    browser.click("[role=tab]", showing="Advice")
    browser.click("aside button", showing="Save as text")
    deadline = time.monotonic() + 60
    while not (folder / "advice.txt").exists():
        assert time.monotonic() < deadline, "the advice was never saved"
        time.sleep(0.1)

    pairs = list(zip([line for line in lines if "> anyone know" in line],
                     [line for line in lines if "<Helper" in line]))
    pairs.insert(-CONVERSATIONS_AN_EVENING, ([line for line in lines if "<Eva>" in line][-1],
                                             [line for line in lines if "<Asker1>" in line][-1]))

    # Eva's answer was Asker1's thanks, and choosing it took it away from Asker1's question.
    del pairs[1 - CONVERSATIONS_AN_EVENING]
    days = [datetime.date.fromisoformat(question[1:11]) for question, _ in pairs]
    expected = [f"== {day.day} {day:%b %Y} ==\n{question}\n{answer}\n"
                for day, (question, answer) in zip(days, pairs)]
    assert (folder / "advice.txt").read_text(encoding="utf-8") == "\n".join(expected)


def check_long_chain(browser, folder):
    """One question, with 74,999 thanks in the one chain of replies under it. The last decides."""
    said = ["<Ana> why won't it start?"] + ["<Bo> Ana: try again", "<Ana> Bo: thanks"] * 75_000
    start = datetime.datetime(2012, 1, 1)
    lines = [f"[{start + datetime.timedelta(minutes=10 * n)}] {said[n]}" for n in range(150_000)]
    (folder / "chain.log").write_text("\n".join(lines), encoding="utf-8")
    open_files(browser, [folder / "chain.log"], "chain.log", "150,000|1|1,041 days|0 of 1")


def open_files(browser, paths, name, expected=FIGURES):
    """Checks the figures, and returns what the page said before it opened them."""
    browser.run("document.querySelector('[aria-label=\"Open a log\"]').click()")
    browser.give_files(paths)
    browser.wait_for("document.querySelector('.verdict').textContent")
    verdict = browser.run("document.querySelector('.verdict').textContent")["value"]
    untangle(browser, name, expected)
    return verdict


def untangle(browser, name, expected=FIGURES):
    browser.run("document.querySelector('dialog .primary').click()")
    browser.wait_for(f"document.querySelector('.source').textContent.startsWith('{name}')"
                     " && document.querySelector('.label')")

    figures = browser.run("[...document.querySelectorAll('.figures dd')].map(it => it.textContent).join('|')")
    assert figures["value"] == expected, figures


def main():
    program = os.environ.get("CHROME_PATH") or shutil.which("chromium") or shutil.which("google-chrome")
    if not program:
        return Path(os.environ["SKIP_FILE"]).write_text("Chromium isn't installed.")

    with tempfile.TemporaryDirectory(ignore_cleanup_errors=True) as folder:
        browser = Chromium(program, folder)
        try:
            check(browser, Path(folder))
        finally:
            browser.close()


main()
