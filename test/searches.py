#!/usr/bin/env python3
"""Runs the built server with a full type, and searches a field as a text, a pick list and a link."""
import time

from office import count, full_office
from service import RECORDS, call, fill, sql, with_server


def containing(field, words):
    return [{"op": "contains", "field": field, "value": words}]


def run():
    office = full_office()
    tags, rooms = [office.post("/types", {"name": name})["id"] for name in ["Tags", "Rooms"]]

    def add_view(field, words):
        return office.post("/types/1/views", {"name": "View", "filter": containing(field, words)})["id"]

    def names_in(view):
        names, after = [], ""
        while after is not None:
            page = call(office.token, "GET", f"/views/{view}/records?after={after}")
            names += [each["name"] for each in page["items"]]
            after = page.get("next")
        return names

    def convert(field, **request):
        rewritten = office.convert(field, **request)["rewritten"]
        assert rewritten and not any(each["is_frozen"] for each in rewritten)

    def search_time(field):
        """The quickest of several searches that look at every record, and find just one."""
        times = []
        for _ in range(3):
            started = time.monotonic()
            found = office.post("/types/1/search", {"filter": containing(field, "#9999.")}, 200)["items"]
            times.append(time.monotonic() - started)
            assert found
        print(f"{min(times):5.2f} s  to search {field}", flush=True)
        return min(times)

    # A list of this many links would be too large for a filter.
    fill(1, "'Room ' || n")
    sql("delete from field_value where field_id = 1 and substr(value, 6)::int > 3000")
    view = add_view("Due", "room")
    convert(1, kind="link", links_to=rooms)
    assert count(f"record where type_id = {rooms}") == 3000
    assert sorted(map(int, names_in(view))) == list(range(1, 3001))

    # The most choices and the most linked records, with the longest names. The bounds are multiples
    # of a text's time, to suit any machine. Rows that a conversion left dead double it for a while.
    fill(2, "rpad('#' || n % 10000 || '.', 200, 'x')")
    fill(3, "rpad('#' || n || '.', 200, md5(n::text))")
    views = [add_view("Place", "#9999."), add_view("Notes", "#9999.")]
    shown = [names_in(view) for view in views]
    assert [len(names) for names in shown] == [5, 1]
    as_text = search_time("Notes")
    convert(2, kind="choice")
    assert search_time("Place") < 6 * as_text
    convert(3, kind="link", links_to=tags)
    assert search_time("Notes") < 6 * as_text
    assert [names_in(view) for view in views] == shown

    # Dismissing every record's item reads each of their links' names.
    price = office.post("/types/1/fields", {"name": "Price", "kind": "text"})["id"]
    fill(price, "'n/a'")
    office.convert(price, kind="number")
    for n in range(100):
        office.post("/types/1/rules", {"field": "Price", "when": containing("Notes", f"#{n + 1}.")})
    assert len(office.clean_up(price, 409, dismiss=["n/a"])["would_lack"]) == 100


with_server(run)
