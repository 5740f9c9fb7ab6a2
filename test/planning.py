#!/usr/bin/env python3
"""Runs the built server, and previews a conversion that takes long to plan."""
import os, time
from concurrent.futures import ThreadPoolExecutor

from office import Office
from service import RECORDS, add_records, call, fill, new_org, with_server


def longest_wait(token, job):
    """Sends reads until the job ends."""
    longest = 0
    while not job.done():
        started = time.monotonic()
        call(token, "GET", "/types")
        longest = max(longest, time.monotonic() - started)
        time.sleep(0.05)
    return longest


def run():
    office = Office()
    office.post("/types", {"name": "Equipment"})
    office.post("/types/1/fields", {"name": "Notes", "kind": "text"})
    add_records()

    # Outside ASCII, it takes far longer to fold a text's case than to search it.
    fill(1, "repeat('Склад ', 89) || '#' || n || '.'")
    for n in range(1, 151):
        search = [{"op": "contains", "field": "Notes", "value": f"#{n}."}]
        office.post("/types/1/views", {"name": "One note", "filter": search})

    # Another organization is served meanwhile. The bound is a share of the time, to suit any machine.
    rival = new_org("Rival")
    started = time.monotonic()
    with ThreadPoolExecutor() as pool:
        preview = pool.submit(office.post, "/fields/1/conversion-preview", {"kind": "number"}, 200)
        waited = longest_wait(rival, preview)
    took = time.monotonic() - started
    assert preview.result()["set_aside"] == RECORDS and len(preview.result()["rewritten"]) == 150
    assert waited < took / 3, (waited, took)


# With one core, a single preview shows what four do to the usual four.
os.environ["STET_CORES"] = "1"
with_server(run)
