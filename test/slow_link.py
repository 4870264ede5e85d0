#!/usr/bin/env python3
# Opens the built server's page in Chromium, over plain HTTP at 8 Mbit/s. A browser has only six
# connections to such a server, which no scene simulates, so this is where photos meet decisions.
import contextlib, itertools, json, os, random, shutil, socket, struct, subprocess, sys
import tempfile, threading, time, zlib
from built_server import Person, port, server, wait_for

chromium = os.environ.get("CHROME_PATH") or shutil.which("chromium")
if not chromium:
    open(os.environ["SKIP_FILE"], "w").write("Chromium isn't installed")
    sys.exit()


def in_background(work, *arguments):
    def run():
        with contextlib.suppress(OSError):
            work(*arguments)
    threading.Thread(target=run, daemon=True).start()


class Link:
    """One person's connection. `faults` has "slow" or "broken" for some photos' ids."""

    def __init__(self):
        self.bytes_a_second, self.faults, self.wire = 1_000_000, {}, threading.Lock()
        self.listener = socket.create_server(("127.0.0.1", 0))
        self.site = f"http://127.0.0.1:{self.listener.getsockname()[1]}"
        in_background(self.accept)

    def accept(self):
        while True:
            browser, upstream = self.listener.accept()[0], socket.create_connection(("127.0.0.1", port))
            in_background(self.carry_requests, browser, upstream)
            in_background(self.carry_replies, upstream, browser)

    def carry_requests(self, browser, upstream):
        with browser, upstream:
            while data := browser.recv(65536):
                fault = next((it for id, it in self.faults.items() if id.encode() in data), None)
                if fault == "broken":
                    return browser.sendall(b"HTTP/1.1 502 Bad Gateway\r\ncontent-length: 0\r\n\r\n")
                while fault == "slow" and self.faults:
                    time.sleep(0.1)
                upstream.sendall(data)

    def carry_replies(self, upstream, browser):
        while data := upstream.recv(16384):
            with self.wire:
                time.sleep(len(data) / self.bytes_a_second)
            time.sleep(0.0001)  # Another connection gets its turn.
            browser.sendall(data)
        browser.shutdown(socket.SHUT_RDWR)


class Browser:
    """Speaks Chromium's DevTools protocol, on its file descriptors 3 and 4."""

    def __init__(self, profile):
        command = ['exec "$@" 3<&0 4>&1 >&2', "sh", chromium, "--headless", "--no-sandbox",
                   "--remote-debugging-pipe", f"--user-data-dir={profile}", "--no-proxy-server",
                   "--host-resolver-rules=MAP * ~NOTFOUND, EXCLUDE 127.0.0.1"]
        self.process = subprocess.Popen(["sh", "-c", *command], stdin=subprocess.PIPE,
                                        stdout=subprocess.PIPE, stderr=subprocess.DEVNULL, bufsize=0)
        self.ids, self.unread = itertools.count(1), b""

    def ask(self, method, session={}, **params):
        id = next(self.ids)
        message = {"id": id, "method": method, "params": params, **session}
        self.process.stdin.write(json.dumps(message).encode() + b"\0")
        while True:
            while b"\0" not in self.unread:
                self.unread += self.process.stdout.read(65536) or sys.exit("Chromium has ended")
            line, self.unread = self.unread.split(b"\0", 1)
            if (reply := json.loads(line)).get("id") == id:
                return reply.get("result", {})

    def close(self):
        self.ask("Browser.close")
        self.process.wait()


class PersonWithDevice(Person):
    @contextlib.contextmanager
    def device(self):
        """Gives them a new link, and a browser with nothing in its cache."""
        self.link, self.context = Link(), browser.ask("Target.createBrowserContext")
        cookies = [dict(zip(["name", "value"], it.split("=", 1)), url=self.link.site)
                   for it in self.cookie.split("; ")]
        browser.ask("Storage.setCookies", cookies=cookies, **self.context)
        yield
        browser.ask("Target.disposeBrowserContext", **self.context)


class Window:
    def __init__(self, person, address):
        target = browser.ask("Target.createTarget", url=person.link.site + address, newWindow=True,
                             width=1280, height=1000, **person.context)
        self.session = browser.ask("Target.attachToTarget", flatten=True, **target)

    def run(self, script):
        reply = browser.ask("Runtime.evaluate", self.session, expression=script, awaitPromise=True,
                            returnByValue=True, userGesture=True)
        return reply.get("result", {}).get("value")

    def press(self, label):
        wait_for(label, lambda: self.run(f"""{{
            const control = [...document.querySelectorAll("a, button")].findLast(it =>
                !it.disabled && (it.ariaLabel ?? it.innerText.trim()) == {json.dumps(label)})
            control?.click()
            !!control
        }}"""))

    def type(self, text):
        wait_for("a field", lambda: self.run("document.activeElement.matches('textarea')"))
        browser.ask("Input.insertText", self.session, text=text)

    def widths(self, selector=".photos img"):
        """How wide each photo is, or 0 unless all of it has arrived."""
        return self.run(f"""[...document.querySelectorAll("{selector}")]
            .map(it => it.complete ? it.naturalWidth : 0)""")


def png(size):
    """A picture that's 800 pixels wide, and padded to `size` bytes."""
    def chunk(kind, body):
        return struct.pack(">I", len(body)) + kind + body + struct.pack(">I", zlib.crc32(kind + body))
    head = b"\x89PNG\r\n\x1a\n" + chunk(b"IHDR", struct.pack(">IIBBBBB", 800, 600, 8, 0, 0, 0, 0))
    rest = chunk(b"IDAT", zlib.compress((b"\0" + bytes(range(200)) * 4) * 600)) + chunk(b"IEND", b"")
    return head + chunk(b"paDd", os.urandom(size - len(head) - len(rest) - 12)) + rest


def steps_of(job):
    return mia.sheet(job)["steps"]


def start_job(photo, titles):
    """Each step is done, and has 12 photos."""
    job = mia.call("jobs/start", details={"title": "Floor", "van": "Sienna"}, apprentice_id=mia.id_of(abe))
    for step_id, title in enumerate(titles, 1):
        mia.call("steps/add", job_id=job, plan={"title": title})
        for _ in range(12):
            abe.call("photos/add", job_id=job, step_id=step_id, attempt=1, photo=photo)
        abe.call("work/mark_done", seen=steps_of(job)[-1]["target"])
    return job


def decisions_do_not_wait_for_photos(size):
    job = start_job(png(size), ["Bolts"])
    with abe.device(), mia.device():
        bay = Window(abe, f"/jobs/{job}?step=1")
        wait_for("the panel", bay.widths)
        bay.press("Report a problem…")
        bay.type("Rust")
        bay.press("Send report")
        wait_for("the report", lambda: steps_of(job)[0]["is_reported"], 3)

        answer = {"remedy": "go_ahead", "reason": "Only the sleeve"}
        mia.call("reports/answer", seen=steps_of(job)[0]["target"], number=1, given=answer)
        desk = Window(mia, f"/jobs/{job}?step=1")
        assert wait_for("the panel", desk.widths) == [0] * 12
        time.sleep(2)
        desk.press("Approve")
        wait_for("the approval", lambda: steps_of(job)[0]["stage"] == "approved", 3)
    return job


def every_photo_appears(job):
    ids = [it["id"] for it in mia.call("photos/of_step", job_id=job, step_id=1)["photos"]]
    with mia.device():
        mia.link.bytes_a_second, mia.link.faults = 50_000_000, {ids[0]: "slow", ids[1]: "broken"}
        desk = Window(mia, f"/jobs/{job}?step=1")
        wait_for("the other photos", lambda: desk.widths() == [0, 0] + [800] * 10)
        mia.link.faults = {}
        wait_for("the slow photo", lambda: desk.widths() == [800, 0] + [800] * 10)

    # One that's opened doesn't wait for those before it.
    with mia.device():
        mia.link.bytes_a_second, mia.link.faults = 50_000_000, {id: "slow" for id in ids[:4]}
        desk = Window(mia, f"/jobs/{job}?step=1")
        wait_for("the panel", desk.widths)
        desk.press("Open photo 12")
        wait_for("the open photo", lambda: desk.widths(".photo-viewer img") == [800])


def a_call_gets_through_wherever_photos_are_loading():
    photo = png(3_500_000)
    job = start_job(photo, ["Bolts", "Wiring"])
    for step_id in [1, 2] * 4:
        abe.call("reports/add", job_id=job, step_id=step_id, words="Rust", photo=photo)

    # Each of these begins and ends with nothing open over the job's screen.
    trips = [
        ["Job sheet", "Bolts", "Close"],
        ["Job sheet", "Wiring", "Open photo 5", *["Next photo"] * 6, "Done", "Close"],
        ["Job sheet", "Bolts", "Open the photo of report 7", "Done", "Close"],
        ["Record", "Open the photo of report 2", "Done", "Job sheet"],
    ]

    def check(window, doing):
        time.sleep(0.15)
        is_prompt = window.run("fetch('/healthz', {signal: AbortSignal.timeout(3000)}).then(it => it.ok)")
        assert is_prompt is True, f"a call waited 3 seconds after {doing}"

    with mia.device():
        desk, others, rng = Window(mia, f"/jobs/{job}"), [], random.Random(1)
        for address in ["?tab=record", "?step=1", "?step=2", None]:
            for label in itertools.chain(*rng.sample(trips, 3)):
                desk.press(label)
                check(desk, f"pressing {label}, with {len(others)} other windows")
            if address:
                others.append(Window(mia, f"/jobs/{job}{address}"))
                wait_for("its photos", others[-1].widths)
                for window in [desk, *others]:
                    check(window, f"opening {address}")

        # The record is printed only once it has all of its photos.
        record = others[0]
        record.run("print = () => printed = [...document.images].map(it => it.naturalWidth)")
        record.press("Print")
        mia.link.bytes_a_second = 50_000_000
        for window in others:
            wait_for("every window's photos", lambda: set(window.widths()) == {800}, 60)
        assert wait_for("the printing", lambda: record.run("window.printed")) == [800] * 8


with (tempfile.TemporaryDirectory(ignore_cleanup_errors=True) as folder, server(f"{folder}/data"),
      contextlib.closing(Browser(f"{folder}/profile")) as browser):
    mia, abe = PersonWithDevice("mia"), PersonWithDevice("abe")
    mia.sign_in()
    abe.join()

    every_photo_appears(decisions_do_not_wait_for_photos(3_500_000))
    decisions_do_not_wait_for_photos(15_000_000)
    a_call_gets_through_wherever_photos_are_loading()
