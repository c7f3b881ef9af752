#!/usr/bin/env python3
"""Prints the example's extracts on A4, and reads each sheet back.

A page test can apply the print styles, but can't split the page into sheets. So this has Chromium
print the built site to a PDF.
"""
import base64
import fcntl
import functools
import http.server
import json
import os
import re
import shutil
import signal
import subprocess
import tempfile
import threading
import time
import zlib

CHURCH = "St Aldhelm’s Free Church, Marlbrook"
DAY = "17 November 2026"
TITLES = ["Resolution 1: Accept the surveyor’s report", "Resolution 2: Sell the church hall"]
REFERENCES = ["7260-9C40-5D1E", "899B-7207-14D5"]
LINES_TO_SIGN = ["Margaret Okafor, Chair of the meeting", "Miriam Lowe, Secretary"]


class Site(http.server.SimpleHTTPRequestHandler):
    def log_message(self, *_):
        pass


class Browser:
    """Chromium reads its commands from descriptor 3, and answers on descriptor 4."""

    def __init__(self, profile):
        program = os.environ.get("CHROME_PATH") or shutil.which("chromium")
        their_input, self.commands = os.pipe()
        self.answers, their_output = os.pipe()

        def connect():
            ends = [fcntl.fcntl(end, fcntl.F_DUPFD, 10) for end in (their_input, their_output)]
            os.dup2(ends[0], 3)
            os.dup2(ends[1], 4)

        flags = ["--headless", "--no-sandbox", "--remote-debugging-pipe", f"--user-data-dir={profile}"]
        self.process = subprocess.Popen(
            [program, *flags], preexec_fn=connect, close_fds=False, stderr=subprocess.DEVNULL
        )
        os.close(their_input)
        os.close(their_output)
        self.unread, self.sent, self.session = b"", 0, {}
        tab = self.call("Target.createTarget", url="about:blank")
        self.session = self.call("Target.attachToTarget", flatten=True, **tab)

    def call(self, method, **params):
        self.sent += 1
        command = {"id": self.sent, "method": method, "params": params, **self.session}
        os.write(self.commands, json.dumps(command).encode() + b"\0")
        while True:
            while b"\0" not in self.unread:
                more = os.read(self.answers, 1 << 20)
                assert more, "Chromium has gone"
                self.unread += more
            message, self.unread = self.unread.split(b"\0", 1)
            answer = json.loads(message)
            if answer.get("id") == self.sent:
                assert "result" in answer, answer
                return answer["result"]

    def run(self, code):
        answer = self.call("Runtime.evaluate", expression=code, returnByValue=True)
        assert "exceptionDetails" not in answer, answer
        return answer["result"].get("value")

    def find(self, selector, text=""):
        """Waits for an element, and returns the code that finds it."""
        code = f"[...document.querySelectorAll({selector!r})].find(it => it.textContent.includes({text!r}))"
        while not self.run(f"!!{code}"):
            time.sleep(0.02)
        return code

    def click(self, selector, text=""):
        self.run(self.find(selector, text) + ".click()")

    def print_on_a4(self):
        return base64.b64decode(self.call("Page.printToPDF", paperWidth=8.27, paperHeight=11.69)["data"])

    def close(self):
        # Chromium shuts down when its commands end.
        os.close(self.commands)
        self.process.wait()


def sheets_of(pdf):
    """The text of each sheet, with no spaces. This reads only the PDFs that Chromium writes."""
    objects = dict(re.findall(rb"(\d+) 0 obj\n(.*?)\nendobj", pdf, re.S))

    def stream(owner, name):
        body = objects[re.search(name + rb" (\d+) 0 R", owner)[1]]
        return zlib.decompressobj().decompress(body.split(b"stream\n", 1)[1]).decode("latin-1")

    def letters_of(font):
        letters = {}
        for line in stream(font, b"/ToUnicode").split("endcodespacerange")[1].splitlines():
            match re.findall(r"<(\w+)>", line):
                case [code, text]:
                    letters[int(code, 16)] = bytes.fromhex(text).decode("utf-16-be")
                case [first, last, start]:
                    for step in range(int(last, 16) - int(first, 16) + 1):
                        letters[int(first, 16) + step] = chr(int(start, 16) + step)
        return letters

    sheets = []
    for page in (body for body in objects.values() if re.match(rb"<</Type /Page\b", body)):
        fonts = {name.decode(): letters_of(objects[at]) for name, at in re.findall(rb"/(F\d+) (\d+) 0 R", page)}
        text = ""
        for font, codes in re.findall(r"/(F\d+) [\d.]+ Tf|<(\w+)> Tj", stream(page, b"/Contents")):
            if font:
                letters = fonts[font]
            text += "".join(letters[int(code, 16)] for code in re.findall("....", codes))
        sheets.append("".join(text.split()))
    return sheets


def says(sheet, words):
    return "".join(words.split()) in sheet


def check_sheets(browser):
    """Returns the sheets that are signed."""
    sheets = sheets_of(browser.print_on_a4())
    signed = [sheet for sheet in sheets if any(says(sheet, line) for line in LINES_TO_SIGN)]
    assert len(signed) == len(TITLES), sheets
    for sheet, title in zip(signed, TITLES):
        for words in [CHURCH, DAY, title, *LINES_TO_SIGN]:
            assert says(sheet, words), f"a sheet to sign lacks “{words}”: {sheet}"
    return signed


def check(browser):
    browser.click("[role=tab]", "Extracts")
    browser.find(".paper", TITLES[1])
    for sheet, reference in zip(check_sheets(browser), REFERENCES):
        assert says(sheet, reference), sheet

    # Each length moves the end of a sheet to another part of the extract.
    wording = browser.run(browser.find("blockquote", "be sold") + ".textContent")
    for times in range(2, 31):
        longer = " ".join([wording] * times)
        browser.click("[role=tab]", "Motions")
        browser.click("[aria-label='Open motion 2']")
        browser.run(browser.find("#motion-2-wording") + ".select()")
        browser.call("Input.insertText", text=longer)
        browser.click("[role=tab]", "Extracts")
        browser.find("blockquote", longer)
        check_sheets(browser)


def give_up(*_):
    raise TimeoutError("the page never showed what was waited for")


def main():
    signal.signal(signal.SIGALRM, give_up)
    signal.alarm(300)
    site = functools.partial(Site, directory=os.environ["SITE"])
    server = http.server.ThreadingHTTPServer(("127.0.0.1", 0), site)
    with tempfile.TemporaryDirectory(ignore_cleanup_errors=True) as profile:
        browser = Browser(profile)
        try:
            threading.Thread(target=server.serve_forever, daemon=True).start()
            browser.call("Page.navigate", url=f"http://127.0.0.1:{server.server_port}/")
            check(browser)
        finally:
            browser.close()


if __name__ == "__main__":
    main()
