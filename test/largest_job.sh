#!/bin/sh
# Runs the built server on the largest job that it allows: 100 steps, each covering all the earlier
# ones, and 20 unanswered reports. It also checks that the server starts with no settings, and reads
# the job back after a kill.
exec python3 - "$PROGRAM" <<'PYTHON'
import contextlib, json, re, socket, subprocess, sys, tempfile, time, urllib.request, uuid

with socket.socket() as probe:
    probe.bind(("127.0.0.1", 0))
    port = probe.getsockname()[1]
site = f"http://127.0.0.1:{port}"
cookie = ""
log = tempfile.NamedTemporaryFile("a")  # SMTP=log has the server print its mail here.


@contextlib.contextmanager
def server(data, **settings):
    process = subprocess.Popen([sys.argv[1]], env={"PORT": str(port), "DATA": data, **settings},
                               stdout=log, stderr=log)
    try:
        for _ in range(300):
            with contextlib.suppress(OSError), urllib.request.urlopen(f"{site}/healthz"):
                break
            time.sleep(0.1)
        else:
            sys.exit("the server didn't start")
        yield
    except BaseException:
        print(open(log.name).read()[-4000:], file=sys.stderr)
        raise
    finally:
        process.kill()
        process.wait()


def call(name, /, photo=None, **arguments):
    global cookie
    headers = {"content-type": "application/json", "origin": site, "cookie": cookie,
               "idempotency-key": str(uuid.uuid4())}
    body = json.dumps({**arguments, "photo": 1} if photo else arguments).encode()
    if photo:
        headers["content-type"] = "multipart/form-data; boundary=part"
        start = b"--part\r\ncontent-disposition: form-data; name="
        body = (start + b'"arguments"\r\n\r\n' + body + b"\r\n"
                + start + b'"photo"; filename="a.png"\r\n\r\n' + photo + b"\r\n--part--\r\n")
    request = urllib.request.Request(f"{site}/_calls/{name}", body, headers)
    with urllib.request.urlopen(request, timeout=30) as reply:
        given = reply.headers.get_all("set-cookie") or []
        cookie = "; ".join(line.split(";")[0] for line in given) or cookie
        return json.load(reply)


def join(name):
    account = {"name": name, "email": f"{name}@example.com", "password": "a-long-password"}
    with contextlib.suppress(urllib.error.HTTPError):
        call("account/join", **account)
    for _ in range(300):
        if code := re.search(r"Your code to join.*\n.* (\S+)\n", open(log.name).read()):
            return call("account/join", **account, code=code[1])
        time.sleep(0.1)
    sys.exit("no code was mailed")


def target(job, position):
    return call("job_sheet/get", job_id=job)["steps"][position]["target"]


with tempfile.TemporaryDirectory() as folder:
    data = f"{folder}/data"
    with server(data):
        pass

    admin = {"ADMIN_EMAIL": "admin@example.com", "ADMIN_PASSWORD": "a-long-password", "SMTP": "log"}
    with server(data, **admin):
        call("account/sign_in", email=admin["ADMIN_EMAIL"], password=admin["ADMIN_PASSWORD"])
        job = call("jobs/start", details={"title": "Everything", "van": "Transit"})
        for number in range(1, 101):
            plan = {"title": "t" * 120, "instructions": "i" * 2000, "covers": list(range(1, number))}
            call("steps/add", job_id=job, plan=plan)

    with server(data, **admin):
        sheet = call("job_sheet/get", job_id=job)
        assert sheet["tally"] == {"approved": 0, "to_inspect": 0, "ready": 1, "held": 99}
        assert [len(step["over"]) for step in sheet["steps"]] == list(range(99, -1, -1))

        # Every other step covers this one, so the store's rules have 100 entries to check at once.
        call("steps/remove", seen=sheet["steps"][0]["target"])
        record = call("record/of_job", job_id=job)
        assert len(record) == 100
        assert all(it["change"]["step"]["no_longer_covers"] == ["t" * 120] for it in record[1:])

        # The longest entry names all 98 steps beneath the last one.
        plan = call("job_sheet/get", job_id=job)["steps"][-1]["plan"]
        call("steps/revise", job_id=job, step_id=100, change={"was": plan, "now": {**plan, "covers": []}})
        assert len(call("record/of_job", job_id=job)[-1]["change"]["step"]["no_longer_covers"]) == 98

        mentor, cookie = cookie, ""
        join("abe")
        apprentice, cookie = cookie, mentor
        abe = next(it["id"] for it in call("people/list") if it["name"] == "abe")
        crew = {"was": sheet["crew"], "now": {**sheet["crew"], "apprentice_id": abe}}
        call("crew/change", job_id=job, crew=crew)

        # The steps left have the ids 2 to 100, and the last now covers nothing.
        cookie, words, photo = apprentice, "\U0001F529" * 2000, b"\x89PNG\r\n\x1a\n".ljust(15_000_000)
        for step_id in range(2, 22):
            call("reports/add", job_id=job, step_id=step_id, words=words, photo=photo)

    with server(data, **admin):
        cookie = mentor
        assert [it["holding_up"] for it in call("today/get")["inspections"]] == list(range(98, 78, -1))
        repair = {"repair_first": {"title": "t" * 120, "instructions": words}}
        call("reports/answer", seen=target(job, 0), number=1, given={"remedy": repair, "reason": words})
        sheet = call("job_sheet/get", job_id=job)
        assert sheet["tally"] == {"approved": 0, "to_inspect": 0, "ready": 2, "held": 98}
        assert len(sheet["unanswered"]) == 19
        request = urllib.request.Request(f"{site}/report_photos/{job}/1", headers={"cookie": cookie})
        assert urllib.request.urlopen(request, timeout=30).read() == photo

        # The repair lies beneath 98 steps, and has the longest note and the most photos.
        cookie = apprentice
        for _ in range(12):
            call("photos/add", job_id=job, step_id=101, attempt=1, photo=photo)
        call("work/mark_done", seen=target(job, 0), note=words)
        cookie, done = mentor, call("job_sheet/get", job_id=job)["steps"][0]["mark"]
        call("work/approve", seen=target(job, 0), photos_seen={"changes_by_others": 12})

    with server(data, **admin):
        assert 0 < call("work/time_to_undo", job_id=job, step_id=101) < 600_000
        call("work/undo_approval", seen=target(job, 0))
        assert call("job_sheet/get", job_id=job)["steps"][0]["mark"] == done
        cookie = apprentice
        album = call("photos/of_step", job_id=job, step_id=101)
        assert [it["may_remove"] for it in album["photos"]] == [False] * 12
PYTHON
