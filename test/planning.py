#!/usr/bin/env python3
"""Runs the built server, and previews the conversions that take longest to plan."""
from service import RECORDS, add_records, call, fill, new_org, with_server


def run():
    token = new_org("Acme")

    def post(path, body, status=201):
        return call(token, "POST", path, body, status)

    post("/types", {"name": "Equipment"})
    post("/types/1/fields", {"name": "Notes", "kind": "text"})
    add_records()

    # Outside ASCII, it takes far longer to fold a text's case than to search it.
    fill(1, "repeat('Склад ', 89) || '#' || n || '.'")
    for n in range(1, 151):
        search = [{"op": "contains", "field": "Notes", "value": f"#{n}."}]
        post("/types/1/views", {"name": "One note", "filter": search})
    report = post("/fields/1/conversion-preview", {"kind": "number"}, 200)
    assert report["set_aside"] == RECORDS and len(report["rewritten"]) == 150


with_server(run)
