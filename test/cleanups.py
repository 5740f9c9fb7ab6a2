#!/usr/bin/env python3
"""Runs the built server with a type that's at its quota of records, and retries its waiting words."""
from office import count, full_office
from service import RECORDS, call, fill, with_server


def run():
    office = full_office()

    # Every record has a date waiting.
    fill(1, "'3/4/' || 1000 + n % 5000")
    office.convert(1, kind="date")
    assert count("review_item where field_id = 1 and reason = 'ambiguous_date'") == RECORDS
    assert office.clean_up(1, retry=True, date_order="day_first")["converted"] == RECORDS
    right = "field_value join record on id = record_id where value = 1000 + name::int % 5000 || '-04-03'"
    assert count(f"{right} and type_id = 1") == RECORDS
    assert call(office.token, "GET", "/fields/1/review")["items"] == []

    # The longest texts all come back from the review list.
    fill(3, "rpad(n || ' ', 1000, md5(n::text))")
    office.convert(3, kind="number")
    office.convert(3, kind="text")
    assert office.post("/fields/3/cleanup-preview", {"retry": True}, 200)["converted"] == RECORDS
    assert office.clean_up(3, retry=True)["converted"] == RECORDS
    assert count("field_value where field_id = 3 and length(value) = 1000") == RECORDS


with_server(run)
