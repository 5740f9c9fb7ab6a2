#!/usr/bin/env python3
"""Runs the built server with a full type, and renames, sets aside and dismisses all of a pick list."""
from office import count, full_office
from service import RECORDS, fill, sql, with_server


def run():
    office = full_office()
    fill(1, "'3/4/' || 1000 + n % 5000")
    office.convert(1, kind="date", date_order="day_first")
    fill(3, "rpad(n || ' ', 1000, md5(n::text))")

    # The most choices that a field can have are all renamed, and then set aside.
    fill(2, "'Room ' || n % 10000")
    office.convert(2, kind="choice")
    renamed = {f"Room {n}": f"Office {n}" for n in range(10_000)}
    assert office.clean_up(2, read_as=renamed)["converted"] == RECORDS
    offices = list(renamed.values())
    assert office.clean_up(2, set_aside=offices)["set_aside"] == RECORDS

    # The most rules that a type can have, each with a long list and a search that finds one record.
    other_days = [f"{year}-01-01" for year in range(1000, 3000)]
    for n in range(10_000, 10_100):
        when = [
            {"op": "none_of", "field": "Due", "values": other_days},
            {"op": "contains", "field": "Notes", "value": f"{n} "},
        ]
        office.post("/types/1/rules", {"field": "Place", "when": when})
    needed = office.clean_up(2, 409, dismiss=offices)["would_lack"]
    assert len(needed) == 100
    sql(f"delete from field_value where field_id = 3 and record_id in {tuple(needed)}")
    assert office.clean_up(2, dismiss=offices)["dismissed"] == RECORDS
    assert count("review_item where field_id = 2 and status = 'dismissed'") == RECORDS


with_server(run)
