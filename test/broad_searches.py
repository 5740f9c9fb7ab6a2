#!/usr/bin/env python3
"""Runs the built server with a full type, and views that would freeze into far too long a list."""
from office import full_office
from service import call, fill, with_server


def run():
    office = full_office()

    def add_view(conditions):
        view = office.post("/types/1/views", {"name": "View", "filter": conditions})
        return {"kind": "view", "id": view["id"]}

    def expect_refusal(field, oversized, **request):
        kinds = call(office.token, "GET", "/types/1/fields")
        refused = office.post(f"/fields/{field}/conversions", request, 409)
        assert refused["code"] == "filter_too_large" and refused["report"]["oversized"] == oversized
        assert call(office.token, "GET", "/types/1/fields") == kinds

    # These texts are too long to be labels, so they're set aside, and no search can be kept.
    fill(3, "rpad('room ' || n || ' ', 1000, md5(n::text))")
    views = [add_view([{"op": "contains", "field": "Notes", "value": "room"}]) for _ in range(300)]
    expect_refusal(3, views, kind="choice")


with_server(run)
