"""An organization for the scripts to work in, as its administrator."""
from service import add_records, call, new_org, sql


def count(rows):
    return int(sql(f"select count(*) from {rows}"))


class Office:
    def __init__(self):
        self.token = new_org("Acme")

    def post(self, path, body, status=201):
        return call(self.token, "POST", path, body, status)

    def convert(self, field, status=201, **request):
        return self.post(f"/fields/{field}/conversions", request, status)["report"]

    def clean_up(self, field, status=201, **request):
        return self.post(f"/fields/{field}/cleanups", request, status)["report"]


def full_office():
    """Type 1 is full, and its fields 1 to 3 are the empty texts Due, Place and Notes."""
    office = Office()
    office.post("/types", {"name": "Equipment"})
    for name in ["Due", "Place", "Notes"]:
        office.post("/types/1/fields", {"name": name, "kind": "text"})

    # Postgres plans a cleanup's statements while the tables are small, and may keep those plans.
    office.post("/types", {"name": "Samples"})
    office.post("/types/2/fields", {"name": "Color", "kind": "text"})
    for n in range(20):
        office.post("/types/2/records", {"name": "Sample", "values": {"Color": f"Shade {n}"}})
    office.convert(4, kind="choice", set_aside=["Shade 0"])
    sql("analyze choice, field_value, record, review_item")
    for n in range(10):
        office.clean_up(4, set_aside=[f"Shade {n + 1}"], dismiss=[f"Shade {n}"])

    add_records()
    return office
