#!/usr/bin/env python3
"""Runs the built server with a full type, and views and rules that would freeze into far too long a list."""
from office import full_office
from service import call, fill, with_server


def run():
    office = full_office()

    def add_view(conditions):
        view = office.post("/types/1/views", {"name": "View", "filter": conditions})
        return {"kind": "view", "id": view["id"]}

    def expect_refusal(field, oversized, **request):
        kinds = call(office.token, "GET", "/types/1/fields")
        refused = office.post(f"/fields/{field}/conversions", request, 409)
        assert refused["code"] == "filter_too_large" and refused["report"]["oversized"] == oversized
        assert call(office.token, "GET", "/types/1/fields") == kinds

    # These texts are too long to be labels, so they're set aside, and no search can be kept.
    fill(3, "rpad('room ' || n || ' ', 1000, md5(n::text))")
    views = [add_view([{"op": "contains", "field": "Notes", "value": "room"}]) for _ in range(300)]
    expect_refusal(3, views, kind="choice")

    # The most rules, whose searches are all different, and each find thousands of those texts.
    rules = []
    for n in range(100):
        when = [{"op": "contains", "field": "Notes", "value": f"{n:02}{at}"} for at in range(10)]
        rule = office.post("/types/1/rules", {"field": "Place", "when": when})
        rules.append({"kind": "rule", "id": rule["id"]})
    expect_refusal(3, rules + views, kind="number")

    # The rest of the views, whose ranges each have most of the numbers.
    fill(1, "n::text")
    office.convert(1, kind="number")
    bounds = [[{"op": "at_least", "field": "Due", "value": n * 10 + at} for at in range(10)] for n in range(200)]
    expect_refusal(1, [add_view(conditions) for conditions in bounds], kind="text")


with_server(run)
