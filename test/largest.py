#!/usr/bin/env python3
"""Runs the built server with a type that's at its quota of records, and converts its fields."""
from office import Office
from service import RECORDS, add_records, call, fill, sql, with_server


def checksum(column, rows):
    return sql(f"select md5(string_agg(record_id || {column}, '' order by record_id)) from {rows}")


def run():
    office = Office()

    def names_in(view):
        return [each["name"] for each in call(office.token, "GET", f"/views/{view}/records")["items"]]

    for name in ["Equipment", "Places", "Tags"]:
        office.post("/types", {"name": name})
    for name in ["Place", "Tag", "Notes"]:
        office.post("/types/1/fields", {"name": name, "kind": "text"})

    # Postgres plans the checks of foreign keys while the tables are small, and keeps those plans.
    office.post("/types", {"name": "Samples"})
    office.post("/types/4/fields", {"name": "Color", "kind": "text"})
    for n in range(20):
        office.post("/types/4/records", {"name": "Sample", "values": {"Color": f"Shade {n}"}})
    sql("analyze choice, field_value, record, review_item")
    office.convert(4, kind="choice")
    sql("analyze choice, field_value, record, review_item")
    office.convert(4, kind="text")
    office.convert(4, kind="choice")

    add_records()
    assert office.post("/types/1/records", {"name": "One more"}, 409)["code"] == "over_quota"

    # The most choices that a field can have, each in two spellings.
    fill(1, "case when n > 25000 then 'room-' else 'Room ' end || n % 10000")
    search = [{"op": "contains", "field": "Place", "value": "9999"}]
    view = office.post("/types/1/views", {"name": "Far", "filter": search})["id"]
    # As links, these rooms come close to a filter's quota, and the database looks up each of them.
    rooms = [{"op": "one_of", "field": "Place", "values": [f"Room {n}" for n in range(2000)]}]
    office.post("/types/1/views", {"name": "Near", "filter": rooms})
    shown = names_in(view)
    assert len(shown) == 5
    assert len(office.convert(1, kind="choice")["groups"]) == 10_000
    assert names_in(view) == shown
    assert office.convert(1, kind="link", links_to=2)["converted"] == RECORDS
    assert names_in(view) == shown

    # The most records that a conversion can create, with the longest names, and back again.
    fill(2, "rpad(n || ' ', 200, md5(n::text))")
    tags = checksum("value", "field_value where field_id = 2")
    call(office.token, "PATCH", "/fields/2", {"is_unique": True}, 204)
    assert office.convert(2, 409, kind="choice")["refusals"] == ["too_many_targets"]
    assert len(office.convert(2, kind="link", links_to=3)["groups"]) == RECORDS
    office.convert(2, kind="text")
    assert checksum("value", "field_value where field_id = 2") == tags

    # The longest texts, all of which are set aside.
    fill(3, "rpad(n || ' ', 1000, md5(n::text))")
    notes = checksum("value", "field_value where field_id = 3")
    assert office.post("/fields/3/conversion-preview", {"kind": "choice"}, 200)["set_aside"] == RECORDS
    assert office.convert(3, kind="number")["set_aside"] == RECORDS
    assert checksum("words", "review_item where field_id = 3") == notes
    assert len(call(office.token, "GET", "/fields/3/review")["items"]) == 1000

    empty = [{"op": "one_of", "field": "Notes", "values": [None]}]
    assert office.post("/types/1/search", {"filter": empty}, 200)["items"] == []
    first = call(office.token, "GET", "/types/1/records")["items"][0]["id"]
    assert len(call(office.token, "GET", f"/records/{first}")["set_aside"]) == 1
    call(office.token, "DELETE", f"/records/{first}", status=204)


with_server(run)
