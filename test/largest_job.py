#!/usr/bin/env python3
# Runs the built server on the largest job that it allows: 100 steps, each covering all the earlier
# ones, and 20 unanswered reports. It also checks that the server starts with no settings, and reads
# the job back after each kill.
import tempfile
from built_server import Person, server

mia, abe = Person("mia"), Person("abe")
title, words = "t" * 120, "\U0001F529" * 2000
photo = b"\x89PNG\r\n\x1a\n".ljust(15_000_000)


def first_step(person, job):
    return person.sheet(job)["steps"][0]


def list_100_steps():
    job = mia.call("jobs/start", details={"title": "Everything", "van": "Transit"})
    for number in range(1, 101):
        plan = {"title": title, "instructions": "i" * 2000, "covers": list(range(1, number))}
        mia.call("steps/add", job_id=job, plan=plan)
    return job


def every_step_waits_for_the_first(job):
    sheet = mia.sheet(job)
    assert sheet["tally"] == {"approved": 0, "to_inspect": 0, "ready": 1, "held": 99}
    assert [len(step["over"]) for step in sheet["steps"]] == list(range(99, -1, -1))


def remove_the_first_step(job):
    """Every other step covers it, so the store's rules have 100 entries to check at once."""
    mia.call("steps/remove", seen=first_step(mia, job)["target"])
    record = mia.call("record/of_job", job_id=job)
    assert len(record) == 100
    assert all(it["change"]["step"]["no_longer_covers"] == [title] for it in record[1:])


def have_the_last_step_cover_nothing(job):
    """This makes the longest entry, which names all 98 steps beneath it."""
    plan = mia.sheet(job)["steps"][-1]["plan"]
    mia.call("steps/revise", job_id=job, step_id=100, change={"was": plan, "now": {**plan, "covers": []}})
    assert len(mia.call("record/of_job", job_id=job)[-1]["change"]["step"]["no_longer_covers"]) == 98


def put_abe_on(job):
    crew = mia.sheet(job)["crew"]
    mia.call("crew/change", job_id=job, crew={"was": crew, "now": {**crew, "apprentice_id": mia.id_of(abe)}})


def report_the_lowest_20_steps(job):
    for step_id in range(2, 22):
        abe.call("reports/add", job_id=job, step_id=step_id, words=words, photo=photo)


def answer_the_first_report_with_a_repair(job):
    """Returns the id of the repair, which lies beneath 98 steps."""
    assert [it["holding_up"] for it in mia.call("today/get")["inspections"]] == list(range(98, 78, -1))
    answer = {"remedy": {"repair_first": {"title": title, "instructions": words}}, "reason": words}
    mia.call("reports/answer", seen=first_step(mia, job)["target"], number=1, given=answer)
    sheet = mia.sheet(job)
    assert sheet["tally"] == {"approved": 0, "to_inspect": 0, "ready": 2, "held": 98}
    assert len(sheet["unanswered"]) == 19
    assert mia.download(f"/report_photos/{job}/1") == photo
    return sheet["steps"][0]["id"]


def do_and_approve(job, repair):
    """It gets the longest note and the most photos. Returns Abe's mark."""
    for _ in range(12):
        abe.call("photos/add", job_id=job, step_id=repair, attempt=1, photo=photo)
    abe.call("work/mark_done", seen=first_step(abe, job)["target"], note=words)
    done = first_step(mia, job)
    mia.call("work/approve", seen=done["target"], photos_seen={"changes_by_others": 12})
    return done["mark"]


def undo_the_approval(job, repair, mark):
    assert 0 < mia.call("work/time_to_undo", job_id=job, step_id=repair) < 600_000
    mia.call("work/undo_approval", seen=first_step(mia, job)["target"])
    assert first_step(mia, job)["mark"] == mark
    album = abe.call("photos/of_step", job_id=job, step_id=repair)
    assert [it["may_remove"] for it in album["photos"]] == [False] * 12


with tempfile.TemporaryDirectory() as folder:
    data = f"{folder}/data"
    with server(data, settings={}):
        pass

    with server(data):
        mia.sign_in()
        job = list_100_steps()

    with server(data):
        every_step_waits_for_the_first(job)
        remove_the_first_step(job)
        have_the_last_step_cover_nothing(job)
        abe.join()
        put_abe_on(job)
        report_the_lowest_20_steps(job)

    with server(data):
        repair = answer_the_first_report_with_a_repair(job)
        mark = do_and_approve(job, repair)

    with server(data):
        undo_the_approval(job, repair, mark)
