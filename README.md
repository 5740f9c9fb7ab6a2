# Custom Field Conversions

This is an HTTP service that keeps records in Postgres for many organizations. Each organization
defines its own record types and fields, and can later change a field's kind without losing values
or breaking saved views. For example, an office might begin with a free-text location for its
equipment, turn that into a pick list, and then into a link to real location records.

A field's kind is `text`, `number`, `date`, `choice` (a pick list) or `link`. Members save filters
as *views*, and administrators add *rules*, which require a field of the records that pass a filter.

A *conversion* changes a field from any kind to any other. It groups equivalent spellings, creates
the choices or linked records, and rewrites the views and rules that test the field. A value that
won't convert is *set aside*, which means that its words are kept in a review list. A *cleanup*
merges, renames and settles a field's values without changing its kind. You can preview either one.

## Running it
You need Stet and Postgres 14 or later, and the example also uses curl 7.82 or later and jq. This
serves http://127.0.0.1:8080, on a development database that it creates:

```sh
OPERATOR_TOKEN=only-for-this-example stet run
```

The operator is whoever runs the service, and their token lets them add organizations. Once the
server is listening, run this in another terminal. It takes a location from free text to a pick list
and then to a link. Its ids are those of a new database, so it only works once.

```sh
api() { curl -s "127.0.0.1:8080$1" -H "Authorization: Bearer $TOKEN" ${2:+--json} ${2:+"$2"}; echo; }

# The operator adds an organization and its first administrator, who does the rest.
TOKEN=only-for-this-example
api /orgs '{"name": "Acme"}'
TOKEN=$(api /orgs/1/admins '{"name": "Ann"}' | jq -r .token)

# She adds three tools with free-text locations, and a view of those that are in a room.
api /types '{"name": "Equipment"}'
api /types/1/fields '{"name": "Location", "kind": "text"}'
api /types/1/records '{"name": "Drill", "values": {"Location": "Room 1"}}'
api /types/1/records '{"name": "Saw", "values": {"Location": "room-1"}}'
VISE=$(api /types/1/records '{"name": "Vise", "values": {"Location": "???"}}' | jq -r .id)
api /types/1/views '{"name": "Rooms", "filter": [{"field": "Location", "op": "contains", "value": "room"}]}'

# The preview shows that "???" would become a choice, so she sets it aside as she converts.
api /fields/1/conversion-preview '{"kind": "choice"}'
api /fields/1/conversions '{"kind": "choice", "set_aside": ["???"]}'

# The pick list becomes a link to a new type.
api /types '{"name": "Locations"}'
api /fields/1/conversions '{"kind": "link", "links_to": 2}'

# The view still has the drill and the saw, which both link to the new record "Room 1".
api /views/1/records

# The vise shows "???" as set aside, until a cleanup links it to that room too.
api /records/$VISE
api /fields/1/cleanups '{"read_as": {"???": "Room 1"}}'
api /records/$VISE
```

For real use, `stet release` builds a program that uses the database in `DATABASE_URL`, and also
reads `HOST`, `PORT` and `HOSTS`. Give it a secret `OPERATOR_TOKEN` of at least 16 bytes.

If the database is from an older build, stop all copies of that build first. The new one prepares
the old names and labels for searching and matching as it starts, which takes a second or two for
each full type or pick list. The older build can't start on that database again.

## The API
Callers send a bearer token, and a member's token decides their organization. A list is
`{"items", "next"}`, and takes `?limit=` and `?after=` with the last `next`. Only the list of a
type's fields isn't paged, so it always has them all. An error is `{"error", "code"?, "field"?}`.

A write takes an optional `idempotency-key` header, so that it's safe to send again. The report of a
conversion or a cleanup isn't stored, so a repeat of one that was saved gets 409 `already_done`
without it.

| Route | Who | Body |
|-|-|-|
| `POST /orgs`, `POST /orgs/:id/admins` | operator | `name`. An administrator's reply has their `token` |
| `POST /members` | admin | `name`, and `role` as `member` or `admin`. The reply has their `token` |
| `POST /members/:id/token`, `DELETE /members/:id` | admin | |
| `POST /types` | admin | `name` |
| `POST /types/:id/fields` | admin | `name`, `kind`, `is_unique`?, and for a link the type it `links_to` |
| `PATCH /fields/:id` | admin | `name`?, `is_unique`? |
| `POST /fields/:id/choices` | admin | `label` |
| `POST /types/:id/rules`, `DELETE /rules/:id` | admin | the required `field`, and a filter in `when`? |
| `POST /fields/:id/conversion-preview`, `POST /fields/:id/conversions` | admin | See below |
| `POST /fields/:id/cleanup-preview`, `POST /fields/:id/cleanups` | admin | See below |
| `POST /types/:id/records`, `PATCH /records/:id`, `DELETE /records/:id` | member | `name`, `values` |
| `POST /types/:id/search` | member | `filter` |
| `POST /types/:id/views` | member | `name`, `filter` |
| `PUT /views/:id`, `DELETE /views/:id` | its author, or admin | `name`, `filter` |
| `POST /review/:id/dismiss` | member | |
| `GET /members`, `/types`, `/types/:id/fields`, `/types/:id/records`, `/types/:id/views`, `/types/:id/rules` | member | |
| `GET /fields/:id/choices`, `/fields/:id/conversions`, `/views/:id`, `/views/:id/records` | member | |
| `GET /records/:id`, with its links resolved, what's `set_aside`, and which required fields are `missing` | member | |
| `GET /fields/:id/review`, with `?status=` as `open` (the default), `replaced` or `dismissed`. Each item has its `record_name` | member | |
| `GET /rules/:id/records`, which are those that break the rule | member | |

**Values** go by their fields' names. A date is `"2027-03-01"`, a choice is its label, a link is
`{"id": …}`, and null clears a field.

**A filter** is a list of conditions, which a record has to pass all of. Each has a `field` and an
`op`. `one_of` and `none_of` take `values`, where null is an empty field and `{"set_aside": words}`
is a value that's waiting for review. `at_least` and `at_most` (for a number or a date) take a
`value`. So does `contains`, which is a search. Its value is a text, which it looks for in a text, a
choice's label or a linked record's current name, ignoring case.

**A conversion** takes the new `kind`, with `links_to` for a link, and optionally:
- `read_as`, such as `{"WH": "Warehouse"}`, to group or correct old values by hand
- `set_aside`, a list of old values to send for review
- `date_order`, as `day_first` or `month_first`, for dates such as 3/4/2027
- `decimal_mark`, as `point` for numbers such as 1,200.50, or `comma` for 1.200,50

`read_as` and `set_aside` name old values by their exact words. Words that match nothing, or that
are in both, get 400.

Without a `decimal_mark`, a text that would be a different number with each mark, such as "1.200" or
"1,200", is set aside as `ambiguous_number`, even if it was once a number. Any other is read as with
`point`, so "12,50" is `not_a_number`. One mark serves for the whole conversion, so a field that
mixes both needs `read_as`, whose words are read with that mark too. Numbers are always sent, shown
and turned into words with a point.

A conversion to a text, a choice or a link keeps a search as it is. It's frozen into a list of the
values that pass it now, and marked `is_frozen`, if the new kind is a number or a date, or if
keeping it would lose a record, or gain one other than by grouping spellings. So a search for "wh"
is frozen if "WH" is set aside, or is read as "Warehouse". A range is always frozen.

Its report has the `groups` of spellings, the values that `wont_convert` and why, the views and
rules that are `rewritten`, and any `refusals`. A preview replies with just the report. A conversion
replies 201 or 409 with it in `report`. The first refusal is `bad_correction`, if anything that
`read_as` names is in `wont_convert`, even if no record holds it. It's also refused for `duplicates`
in a unique field, for `too_many_targets`, or with `filter_too_large` if the views and rules in
`oversized` would go past their quota. Those have to be changed or deleted first.

**A cleanup** names old values, and *waiting words*, which are those of the field's open review
items. Each part is optional, and words that match nothing, or are in two parts, get 400:
- `read_as` gives new words for old values and waiting words alike, and for the words of any
  `{"set_aside": words}` entry that a view or a rule has for the field
- `set_aside` sends old values for review
- `dismiss` lists waiting words whose items are dismissed
- `"retry": true` names all other waiting words, except those that have an open `requested` item
- `date_order` and `decimal_mark` say how named words are read

Named words are read once, as a conversion to the field's own kind would read them, so two values
can be swapped. A correction that can't be read refuses the cleanup, as `bad_correction`. Waiting
words become their records' values and their items `replaced`, and retried ones that still can't be
read stay open with the new reason. A named choice is removed, and words go to an equivalent choice
that remains, or create one. Linked records stay. A `one_of` or a `none_of` follows the named
values, and a search or a range stays as it is.

Its replies are a conversion's, and it's listed among the field's conversions. Its report covers
just the named values, and the views and rules whose lists change, and also counts the items
`dismissed`. Its refusals count everything that there would be afterwards. The last of them is
`required`, if dismissing would leave the records in `would_lack` without a required field that they
didn't lack before.

**Writing a value by hand** settles its review item, but changes no view or rule. So one that lists
`{"set_aside": "1,200"}` stops finding a record once a member has written 1200 in it. To mend them
all, send a cleanup with `{"read_as": {"1,200": "1200"}}`, whether or not an item is still open. The
entry gives way to what its words become, and adds no records to the report's counts. Settled items
stay as they are, and any value or open item that has the same words is corrected too.

## What's proved, and what's only tested
A conversion or a cleanup loads the field's data, works out a *plan* of all that will change, and
then saves it. The proofs are about that plan, for every input. They don't cover loading or saving
it, or a call that panics or runs out of time, which saves nothing. So the database checks the most
important rules again whichever route writes, and tests cover the rest. `stet prove` checks the
proofs, and `stet test --scripts` runs the tests.

Each heading below is one of the rules in NOTES.md, which gives it in full.

### 1. No value is lost
It's proved that a conversion's plan either converts each record's value or keeps it word for word,
and gives no value to a record that had none. A cleanup's plan converts or keeps each value that you
name in the same way.

The database commits neither of them unless each record has what the plan made of its old value, or
has its old words in the review list, and no other record has gained either. It compares a count and
a sum of hashes, which it works out from the old rows. It also refuses to change a field's kind
without a conversion, or to change a review item's words, record or field.

### 2. Values become what I asked for
It's proved that each new value is of the right kind, and is what its words are read as, given your
`read_as`, `set_aside`, `date_order` and `decimal_mark`. Words get a new choice or record only if
none that remains is equivalent to them. They never become a number if a decimal mark that you left
open would make them another.

Of a conversion, it's also proved that a value is set aside only for the reason that's given, and
that two which aren't set aside share a choice or a record just when their spellings are equivalent,
after any `read_as`. Of a cleanup, it's proved that a remaining choice's label becomes that very
choice, and that no record is left with a choice that's gone.

Those proofs rest on two things that are checked on every call, which otherwise fails and changes
nothing: a new name is still equivalent once its spaces are tidied, and a new id isn't taken.

Which spellings are equivalent, which of them names a group, and how numbers and dates are read and
written are only tested. So is finding the choice that a write or a filter names.

### 3. Corrections are applied
It's proved that a plan is refused for `bad_correction`, before anything else, just when words that
`read_as` names would be set aside or left waiting. A plan that's refused is never saved.

### 4. Views and rules keep their records
It's proved that a conversion's plan rewrites each view and rule that was loaded, or else is
refused, and drops none of their conditions. A record that passed a search, a range or a `one_of`
still passes what that becomes, and a `none_of` still keeps out each record that it did. Any other
record gets a new answer from a list only if its value was grouped with one on the list, or both are
set aside with the same words. A search is kept just when the new kind can be searched, it would
lose no record, and each that it would gain is grouped with a spelling that it already found.
Nothing is created for a range's bound, or for anything else that isn't an old value.

It's proved that each list on a cleaned-up field has just what became of its entries, unless that's
past its quota, and that other conditions stay as they are. So a record that passed a `one_of` still
does, unless its item was dismissed.

Loading and saving the views and rules are only tested. So are whether a value passes a condition,
and the sizes that decide whether a filter fits its quota.

### 5. A cleanup changes only what I named
It's proved that its plan leaves alone each value and item that you don't name, removes just the
named choices, and dismisses just the items whose words are in `dismiss`. The database's comparison
covers the values that it doesn't name, and lets it close only the items that it settles. Loading
the waiting words, and saving the choices and the items' statuses and reasons, are only tested.

### 6. Views and rules can be mended
It's proved that `read_as` may name the words of any `{"set_aside": words}` entry for the field.
Unless the plan is refused, each list that had the entry then has what the words become instead.

### 7. The report is true
It's proved that the plan which is reported is the one that's handed over to be saved, and that it's
handed over just when it isn't refused. The report's groups, unconverted words, totals, refusals and
duplicates are the plan's. A conversion's report also lists each old value once, with how many
records hold it, and marks a view or a rule as frozen just when a search or a range became a list.

It's proved that a plan is refused for `too_many_targets` just when it would go past that quota, and
that a conversion is never refused except for that, `bad_correction`, `duplicates` or
`filter_too_large`. It gets the last only if a rewritten filter doesn't fit its quota, or if some of
the entries that a frozen list needs are already past it.

Saving `is_frozen` and sending the report are only tested, for every pair of kinds. So are a
cleanup's count of each spelling's records, and its list of the views and rules that change.

### 8. A unique field has no duplicates
The database refuses them. It's also proved that a plan is refused for `duplicates` just when two
records would have the same value in a unique field, even if a cleanup names only one of them.

### 9. Links lead to the right records
The database checks that a record's link points at an existing record of the same organization, and
of the type that its field links to. It checks that a view or a rule tests only its own type's
fields, in ways that suit their kinds, and names only choices and records that they could hold. Its
checks of types and filters rely on an organization's writes taking turns, which the routes do, and
don't look at rows that were saved before the checks were added, until those rows change.

It's proved that each link in a plan's new values points at a record that was loaded, or that the
plan creates. Loading the right records is only tested.

### 10. Searches are up to date, and filters agree
This is only tested. A filter's SQL is compared with the conditions that the proofs are about, on a
list of awkward values and on generated filters. Other tests rename places, add choices, and start
on an older build's rows.

### 11. Nothing is half done
A conversion or a cleanup is one transaction. That this holds up is only tested, with simulated
races, crashes and retries.

### 12. My data is private
This is only tested. The tests try the routes as another organization and as a plain member, check
that one organization's replies don't depend on another's words, and revoke a token while its write
is waiting.

### 13. Organizations share the server
This is only tested, by holding up one organization's requests while another sends its own.

### Required fields
Of the rules and values that were loaded, it's proved that a record lacks a required field just when
the field is empty and the record passes the conditions of a rule that requires it. It's also proved
that a record stops a cleanup from dismissing its item just when it would then lack a field that it
didn't before. Loading those rules and values, making the `would_lack` list, and refusing a write
that leaves a required field empty are only tested.

## Size
A type holds up to 50,000 records, and converting one of its fields then takes 4 to 8 seconds
(test/largest.py), or about 14 if 500 views each name 2,000 values. The organization's other writes
wait meanwhile, but its reads and other organizations go on.

A cleanup that names every record takes about as long (test/cleanups.py). Dismissing also reads the
fields that the rules test, so 50,000 items take about 12 seconds with 100 rules that search the
longest texts (test/dismissals.py), and about 35 if those rules test all 100 fields.

A search that looks at all 50,000 records takes 0.15 to 0.3 seconds, whether in a text, a pick list
or a link (test/searches.py). A link's first reads the linked type's names, so even a page that
fills at once takes about 0.05 seconds if that type is full too.

Planning a conversion holds one of the server's cores, usually for a second or two, so run it on
more than one. A preview is planned on another thread (test/planning.py). A frozen list is given up
once it's too long for a filter, so 500 views that find all of 50,000 long texts by their first word
get `filter_too_large` in about 4 seconds (test/broad_searches.py).

**The limit that remains** is that each `contains` makes a pass or two over the field's words, and
reads a text to its end if it finds nothing sooner. On 50,000 of the longest texts, 500 such
searches add 7 to 15 seconds. If planning takes over 30 seconds or 1 GB, as it can with about 1,000
of them, or with views that name millions of different values, the conversion gets 500. It has
changed nothing, though its message says that it may have been done.

Each copy of the server has 14 database connections for transactions, and an organization uses up to
six. So three that are all busy can still make the others wait, unless `SQL_POOL` is raised.
NOTES.md has the other quotas.
