#!/bin/sh
# Runs the built server on the largest job that it allows: 100 steps, each covering all the earlier
# ones. It also checks that the server starts with no settings, and reads the job back after a kill.
exec python3 - "$PROGRAM" <<'PYTHON'
import contextlib, json, socket, subprocess, sys, tempfile, time, urllib.request, uuid

with socket.socket() as probe:
    probe.bind(("127.0.0.1", 0))
    port = probe.getsockname()[1]
site = f"http://127.0.0.1:{port}"
cookie = ""


@contextlib.contextmanager
def server(data, **settings):
    process = subprocess.Popen([sys.argv[1]], env={"PORT": str(port), "DATA": data, **settings})
    try:
        for _ in range(300):
            with contextlib.suppress(OSError), urllib.request.urlopen(f"{site}/healthz"):
                break
            time.sleep(0.1)
        else:
            sys.exit("the server didn't start")
        yield
    finally:
        process.kill()
        process.wait()


def call(name, **arguments):
    global cookie
    headers = {"content-type": "application/json", "origin": site, "cookie": cookie,
               "idempotency-key": str(uuid.uuid4())}
    request = urllib.request.Request(f"{site}/_calls/{name}", json.dumps(arguments).encode(), headers)
    with urllib.request.urlopen(request, timeout=30) as reply:
        given = reply.headers.get_all("set-cookie") or []
        cookie = "; ".join(line.split(";")[0] for line in given) or cookie
        return json.load(reply)


with tempfile.TemporaryDirectory() as folder:
    data = f"{folder}/data"
    with server(data):
        pass

    admin = {"ADMIN_EMAIL": "admin@example.com", "ADMIN_PASSWORD": "a-long-password"}
    with server(data, **admin):
        call("account/sign_in", email=admin["ADMIN_EMAIL"], password=admin["ADMIN_PASSWORD"])
        job = call("jobs/start", details={"title": "Everything", "van": "Transit"})
        for number in range(1, 101):
            plan = {"title": "t" * 120, "instructions": "i" * 2000, "covers": list(range(1, number))}
            call("steps/add", job_id=job, plan=plan)

    with server(data, **admin):
        sheet = call("job_sheet/get", job_id=job)
        assert sheet["tally"] == {"approved": 0, "to_inspect": 0, "ready": 1, "held": 99}
        assert [len(step["over"]) for step in sheet["steps"]] == list(range(99, -1, -1))

        # Every other step covers this one, so the store's rules have 100 entries to check at once.
        call("steps/remove", seen=sheet["steps"][0]["target"])
        record = call("record/of_job", job_id=job)
        assert len(record) == 100
        assert all(it["change"]["step"]["no_longer_covers"] == ["t" * 120] for it in record[1:])

        # The longest entry names all 98 steps beneath the last one.
        plan = call("job_sheet/get", job_id=job)["steps"][-1]["plan"]
        call("steps/revise", job_id=job, step_id=100, change={"was": plan, "now": {**plan, "covers": []}})
        assert len(call("record/of_job", job_id=job)[-1]["change"]["step"]["no_longer_covers"]) == 98
PYTHON
