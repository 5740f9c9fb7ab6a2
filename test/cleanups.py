#!/usr/bin/env python3
"""Runs the built server with a type that's at its quota of records, and cleans up its fields."""
from service import RECORDS, add_records, call, fill, new_org, sql, with_server


def count(rows):
    return int(sql(f"select count(*) from {rows}"))


def run():
    token = new_org("Acme")

    def post(path, body, status=201):
        return call(token, "POST", path, body, status)

    def convert(field, **request):
        post(f"/fields/{field}/conversions", request)

    def clean_up(field, status=201, **request):
        return post(f"/fields/{field}/cleanups", request, status)["report"]

    post("/types", {"name": "Equipment"})
    for name in ["Due", "Place", "Notes"]:
        post("/types/1/fields", {"name": name, "kind": "text"})

    # Postgres plans a cleanup's statements while the tables are small, and may keep those plans.
    post("/types", {"name": "Samples"})
    post("/types/2/fields", {"name": "Color", "kind": "text"})
    for n in range(20):
        post("/types/2/records", {"name": "Sample", "values": {"Color": f"Shade {n}"}})
    convert(4, kind="choice", set_aside=["Shade 0"])
    sql("analyze choice, field_value, record, review_item")
    for n in range(10):
        clean_up(4, set_aside=[f"Shade {n + 1}"], dismiss=[f"Shade {n}"])

    # Every record has a date waiting.
    add_records()
    fill(1, "'3/4/' || 1000 + n % 5000")
    convert(1, kind="date")
    assert count("review_item where field_id = 1 and reason = 'ambiguous_date'") == RECORDS
    assert clean_up(1, retry=True, date_order="day_first")["converted"] == RECORDS
    right = "field_value join record on id = record_id where value = 1000 + name::int % 5000 || '-04-03'"
    assert count(f"{right} and type_id = 1") == RECORDS
    assert call(token, "GET", "/fields/1/review")["items"] == []

    # The most choices that a field can have are all renamed, and then set aside.
    fill(2, "'Room ' || n % 10000")
    convert(2, kind="choice")
    renamed = {f"Room {n}": f"Office {n}" for n in range(10_000)}
    assert clean_up(2, read_as=renamed)["converted"] == RECORDS
    offices = list(renamed.values())
    assert clean_up(2, set_aside=offices)["set_aside"] == RECORDS

    # The longest texts all come back from the review list.
    fill(3, "rpad(n || ' ', 1000, md5(n::text))")
    convert(3, kind="number")
    convert(3, kind="text")
    assert post("/fields/3/cleanup-preview", {"retry": True}, 200)["converted"] == RECORDS
    assert clean_up(3, retry=True)["converted"] == RECORDS
    assert count("field_value where field_id = 3 and length(value) = 1000") == RECORDS

    # The most rules that a type can have, each with a long list and a search that finds one record.
    other_days = [f"{year}-01-01" for year in range(1000, 3000)]
    for n in range(10_000, 10_100):
        when = [
            {"op": "none_of", "field": "Due", "values": other_days},
            {"op": "contains", "field": "Notes", "value": f"{n} "},
        ]
        post("/types/1/rules", {"field": "Place", "when": when})
    needed = clean_up(2, 409, dismiss=offices)["would_lack"]
    assert len(needed) == 100
    sql(f"delete from field_value where field_id = 3 and record_id in {tuple(needed)}")
    assert clean_up(2, dismiss=offices)["dismissed"] == RECORDS
    assert count("review_item where field_id = 2 and status = 'dismissed'") == RECORDS


with_server(run)
