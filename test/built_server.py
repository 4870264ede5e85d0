# What the scripts share: the built server, and the people who call it. With no #! line, this isn't
# run as a script itself.
import contextlib, json, os, re, subprocess, sys, tempfile, time, urllib.request, uuid

port = int(os.environ["PORT"])
site = f"http://127.0.0.1:{port}"
password = "a-long-password"
log = tempfile.NamedTemporaryFile("a")

# Mia is the admin, and so a mentor. SMTP=log has the server print its mail.
with_mia = {"ADMIN_EMAIL": "mia@example.com", "ADMIN_PASSWORD": password, "SMTP": "log"}


def wait_for(what, condition, seconds=30):
    deadline = time.monotonic() + seconds
    while not (found := condition()):
        assert time.monotonic() < deadline, f"waited {seconds} seconds for {what}"
        time.sleep(0.05)
    return found


def is_up():
    with contextlib.suppress(OSError), urllib.request.urlopen(f"{site}/healthz"):
        return True


@contextlib.contextmanager
def server(data, settings=with_mia):
    """Runs the server on this folder, and kills it afterward."""
    process = subprocess.Popen([os.environ["PROGRAM"]], env={"PORT": str(port), "DATA": data, **settings},
                               stdout=log, stderr=log)
    try:
        wait_for("the server", is_up)
        yield
    except BaseException:
        print(open(log.name).read()[-4000:], file=sys.stderr)
        raise
    finally:
        process.kill()
        process.wait()


class Person:
    def __init__(self, name):
        self.name, self.email, self.cookie = name, f"{name}@example.com", ""

    def sign_in(self):
        self.call("account/sign_in", email=self.email, password=password)

    def join(self):
        account = {"name": self.name, "email": self.email, "password": password}
        with contextlib.suppress(urllib.error.HTTPError):  # The first call only mails a code.
            self.call("account/join", **account)
        code = wait_for("a code", lambda: re.search(r"Your code to join.*\n.* (\S+)\n", open(log.name).read()))
        self.call("account/join", **account, code=code[1])

    def call(self, name, /, photo=None, **arguments):
        """Calls an export as the page would, with the bytes of any `photo` as an upload."""
        headers = {"content-type": "application/json", "origin": site, "cookie": self.cookie,
                   "idempotency-key": str(uuid.uuid4())}
        body = json.dumps({**arguments, "photo": 1} if photo else arguments).encode()
        if photo:
            headers["content-type"] = "multipart/form-data; boundary=part"
            start = b"--part\r\ncontent-disposition: form-data; name="
            body = (start + b'"arguments"\r\n\r\n' + body + b"\r\n"
                    + start + b'"photo"; filename="a.png"\r\n\r\n' + photo + b"\r\n--part--\r\n")
        request = urllib.request.Request(f"{site}/_calls/{name}", body, headers)
        with urllib.request.urlopen(request, timeout=30) as reply:
            given = reply.headers.get_all("set-cookie") or []
            self.cookie = "; ".join(line.split(";")[0] for line in given) or self.cookie
            return json.load(reply)

    def download(self, path):
        request = urllib.request.Request(site + path, headers={"cookie": self.cookie})
        with urllib.request.urlopen(request, timeout=30) as reply:
            return reply.read()

    def id_of(self, other):
        return next(it["id"] for it in self.call("people/list") if it["email"] == other.email)

    def sheet(self, job):
        return self.call("job_sheet/get", job_id=job)
