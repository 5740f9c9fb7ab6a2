#!/usr/bin/env python3
"""Runs the built server with a type that's at its quota of records, and converts their numbers."""
from office import Office
from service import RECORDS, add_records, call, fill, sql, with_server


def run():
    office = Office()
    for name in ["Equipment", "Rooms"]:
        office.post("/types", {"name": name})
    office.post("/types/1/fields", {"name": "Room", "kind": "text"})
    add_records()

    # Each of these, from "1.001" to "51.000", could be either of two numbers.
    fill(1, "(n / 1000 + 1) || '.' || lpad((n % 1000)::text, 3, '0')")
    doubtful = office.post("/fields/1/conversion-preview", {"kind": "number"}, 200)["wont_convert"]
    assert [each["reason"] for each in doubtful] == ["ambiguous_number"] * RECORDS
    office.convert(1, kind="number", decimal_mark="comma")
    right = "field_value join record on id = record_id where number = name::int + 1000"
    assert sql(f"select count(*) from {right}") == str(RECORDS)

    # The rooms fill their type, which leaves no room for a bound.
    lowest = [{"op": "at_most", "field": "Room", "value": 1003.5}]
    view = office.post("/types/1/views", {"name": "Lowest", "filter": lowest})["id"]
    office.convert(1, kind="link", links_to=2)
    assert sql("select count(*) from record where type_id = 2") == str(RECORDS)
    shown = call(office.token, "GET", f"/views/{view}/records")["items"]
    assert [each["name"] for each in shown] == ["1", "2", "3"]


with_server(run)
