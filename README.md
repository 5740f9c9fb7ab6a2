# Custom Field Conversions

An HTTP service on Postgres, where each organization defines its own record types and fields, and
can change a field's kind without losing values or breaking saved views. A field is a `text`, a
`number`, a `date`, a `choice` (a pick list) or a `link`, and any kind converts to any other.

A conversion groups equivalent spellings, creates the choices or linked records, rewrites the views
and required-field rules that test the field, and keeps what won't convert in a review list. It's
one transaction, and it can be previewed first. A cleanup works in the same way, and merges, renames
and settles a field's values without changing its kind.

## Running it
Postgres 14 or later has to be installed.

    export OPERATOR_TOKEN=$(openssl rand -hex 16)
    stet run

That serves http://127.0.0.1:8080 on a development database. `stet release` builds a program that
uses the database in `DATABASE_URL`, and also reads `HOST`, `PORT` and `HOSTS`.

If the database is from an older build, stop all copies of that build first. The new one prepares
the old names and labels for searching and matching as it starts, which takes a second or two for
each full type or pick list. The older build can't start on that database again.

On a new database, with the same `OPERATOR_TOKEN`, this takes a location from free text to a link:

```sh
api() { curl -s "127.0.0.1:8080$1" -H "Authorization: Bearer $TOKEN" ${2:+--json} ${2:+"$2"}; echo; }
TOKEN=$OPERATOR_TOKEN
api /orgs '{"name": "Acme"}'
TOKEN=$(api /orgs/1/admins '{"name": "Ann"}' | jq -r .token)

api /types '{"name": "Equipment"}'
api /types/1/fields '{"name": "Location", "kind": "text"}'
api /types/1/records '{"name": "Drill", "values": {"Location": "Room 1"}}'
api /types/1/records '{"name": "Saw", "values": {"Location": "room-1"}}'
VISE=$(api /types/1/records '{"name": "Vise", "values": {"Location": "???"}}' | jq -r .id)
api /types/1/views '{"name": "Rooms", "filter": [{"field": "Location", "op": "contains", "value": "room"}]}'

api /fields/1/conversion-preview '{"kind": "choice"}'
api /fields/1/conversions '{"kind": "choice", "set_aside": ["???"]}'
api /types '{"name": "Locations"}'
api /fields/1/conversions '{"kind": "link", "links_to": 2}'

api /views/1/records   # the drill and the saw, each linked to the new record "Room 1"
api /records/$VISE     # shows "???" as set aside

api /fields/1/cleanups '{"read_as": {"???": "Room 1"}}'   # links the vise to that room too
```

## The API
Callers send a bearer token, and a member's token decides their organization. A list is
`{"items", "next"}`, and takes `?limit=` and `?after=` with the last `next`. Only the list of a
type's fields isn't paged, so it always has them all. An error is `{"error", "code"?, "field"?}`.

A write takes an optional `idempotency-key` header, so that it's safe to send again. The report of a
conversion or a cleanup isn't stored, so a repeat of one that was saved gets 409 `already_done`
without it.

| Route | Who | Body |
|-|-|-|
| `POST /orgs`, `POST /orgs/:id/admins` | operator | `name`. An administrator's reply has their `token` |
| `POST /members` | admin | `name`, and `role` as `member` or `admin`. The reply has their `token` |
| `POST /members/:id/token`, `DELETE /members/:id` | admin | |
| `POST /types` | admin | `name` |
| `POST /types/:id/fields` | admin | `name`, `kind`, `is_unique`?, and for a link the type it `links_to` |
| `PATCH /fields/:id` | admin | `name`?, `is_unique`? |
| `POST /fields/:id/choices` | admin | `label` |
| `POST /types/:id/rules`, `DELETE /rules/:id` | admin | the required `field`, and a filter in `when`? |
| `POST /fields/:id/conversion-preview`, `POST /fields/:id/conversions` | admin | See below |
| `POST /fields/:id/cleanup-preview`, `POST /fields/:id/cleanups` | admin | See below |
| `POST /types/:id/records`, `PATCH /records/:id`, `DELETE /records/:id` | member | `name`, `values` |
| `POST /types/:id/search` | member | `filter` |
| `POST /types/:id/views` | member | `name`, `filter` |
| `PUT /views/:id`, `DELETE /views/:id` | its author, or admin | `name`, `filter` |
| `POST /review/:id/dismiss` | member | |
| `GET /members`, `/types`, `/types/:id/fields`, `/types/:id/records`, `/types/:id/views`, `/types/:id/rules` | member | |
| `GET /fields/:id/choices`, `/fields/:id/conversions`, `/views/:id`, `/views/:id/records` | member | |
| `GET /records/:id`, with its links resolved, what's `set_aside`, and which required fields are `missing` | member | |
| `GET /fields/:id/review`, with `?status=` as `open` (the default), `replaced` or `dismissed`. Each item has its `record_name` | member | |
| `GET /rules/:id/records`, which are those that break the rule | member | |

**Values** go by their fields' names. A date is `"2027-03-01"`, a choice is its label, a link is
`{"id": …}`, and null clears a field.

**A filter** is a list of conditions, which a record has to pass all of. Each has a `field` and an
`op`. `one_of` and `none_of` take `values`, where null is an empty field and `{"set_aside": words}`
is a value that's waiting for review. `at_least` and `at_most` (for a number or a date) take a
`value`. So does `contains`, which is a search. Its value is a text, which it looks for in a text, a
choice's label or a linked record's current name, ignoring case.

**A conversion** takes the new `kind`, with `links_to` for a link, and optionally:
- `read_as`, such as `{"WH": "Warehouse"}`, to group or correct old values by hand
- `set_aside`, a list of old values to send for review
- `date_order`, as `day_first` or `month_first`, for dates such as 3/4/2027
- `decimal_mark`, as `point` for numbers such as 1,200.50, or `comma` for 1.200,50

`read_as` and `set_aside` name old values by their exact words. Words that match nothing, or that
are in both, get 400.

Without a `decimal_mark`, a text that would be a different number with each mark, such as "1.200" or
"1,200", is set aside as `ambiguous_number`, even if it was once a number. Any other is read as with
`point`, so "12,50" is `not_a_number`. One mark serves for the whole conversion, so a field that
mixes both needs `read_as`, whose words are read with that mark too. Numbers are always sent, shown
and turned into words with a point.

A conversion to a text, a choice or a link keeps a search as it is. It's frozen into a list of the
values that pass it now, and marked `is_frozen`, if the new kind is a number or a date, or if
keeping it would lose a record, or gain one other than by grouping spellings. So a search for "wh"
is frozen if "WH" is set aside, or is read as "Warehouse". A range is always frozen.

Its report has the `groups` of spellings, the values that `wont_convert` and why, the views and
rules that are `rewritten`, and any `refusals`. A preview replies with just the report. A conversion
replies 201 or 409 with it in `report`. The first refusal is `bad_correction`, if anything that
`read_as` names is in `wont_convert`, even if no record holds it. It's also refused for `duplicates`
in a unique field, for `too_many_targets`, or with `filter_too_large` if the views and rules in
`oversized` would go past their quota. Those have to be changed or deleted first.

**A cleanup** names old values, and *waiting words*, which are those of the field's open review
items. Each part is optional, and words that match nothing, or are in two parts, get 400:
- `read_as` gives new words for old values and waiting words alike, and for the words of any
  `{"set_aside": words}` entry that a view or a rule has for the field
- `set_aside` sends old values for review
- `dismiss` lists waiting words whose items are dismissed
- `"retry": true` names all other waiting words, except those that have an open `requested` item
- `date_order` and `decimal_mark` say how named words are read

Named words are read once, as a conversion to the field's own kind would read them, so two values
can be swapped. A correction that can't be read refuses the cleanup, as `bad_correction`. Waiting
words become their records' values and their items `replaced`, and retried ones that still can't be
read stay open with the new reason. A named choice is removed, and words go to an equivalent choice
that remains, or create one. Linked records stay. A `one_of` or a `none_of` follows the named
values, and a search or a range stays as it is.

Its replies are a conversion's, and it's listed among the field's conversions. Its report covers
just the named values, and the views and rules whose lists change, and also counts the items
`dismissed`. Its refusals count everything that there would be afterwards. The last of them is
`required`, if dismissing would leave the records in `would_lack` without a required field that they
didn't lack before.

**Writing a value by hand** settles its review item, but changes no view or rule. So one that lists
`{"set_aside": "1,200"}` stops finding a record once a member has written 1200 in it. To mend them
all, send a cleanup with `{"read_as": {"1,200": "1200"}}`, whether or not an item is still open. The
entry gives way to what its words become, and adds no records to the report's counts. Settled items
stay as they are, and any value or open item that has the same words is corrected too.

## What's proved, and what isn't
A conversion or a cleanup loads the field's data, works out a *plan* of all that will change, and
then saves it. The proofs are about that plan, and not about loading or saving.

**Proved,** of a conversion's plan:
- The old values are just those that records hold, the field's choices, and those that a `one_of` or
  a `none_of` on the field names. Being a range's bound doesn't make a value one of them.
- Each record's value is either converted or kept word for word, and no record gains a value.
- A converted value is of the kind that was asked for. After any `read_as`, a text keeps its words,
  and a number or a date is what its words were read as. A choice is one that the plan creates, and
  a link points at a record that was loaded or that the plan creates.
- Two values share a choice or a record just when their spellings are equivalent, after any
  `read_as`, and neither is set aside. Its name is equivalent to them too. A record is created only
  if none has such a name, and nothing is created that no old value becomes.
- Words never become a number if they read as a different one with a decimal mark that the request
  leaves open.
- A value is set aside only for the reason that's given: it was asked for, it wasn't read as just
  one number or date, a spelling in its group is too long for a name, or two records have its name.
- The plan is refused for `bad_correction`, before anything else, just when a value that `read_as`
  names would be set aside. So a plan that's saved applies every correction.
- The plan is refused for duplicates just when two records would get the same value in a unique
  field, and for a quota only if it would go past it. That nothing else refuses it is only tested.
- A plan is handed over to be saved just when it isn't refused.
- Unless the plan is refused, each view and rule that was loaded is rewritten to match the values.
  The plan marks one as frozen just when a search or a range in it became a list.
- A record whose value passed a search, a range or a `one_of` on the field still passes what that
  condition becomes, whether it's kept or frozen. So none of them loses a record.
- A search is kept just when the new kind is a text, a choice or a link, it would lose no record,
  and each record that it would gain is grouped with a spelling that it already found, even one that
  no record holds.
- Every other condition on the field becomes a list, and none is dropped. The list has only what
  became of the values that it listed before, or of the old values that passed its search or range.
- A search or a range is never frozen into a list whose words alone are past a filter's quota. It's
  given up only if some of the entries that it needs already are.
- A `none_of` still keeps out each record that it excluded. Under any list, a record that it didn't
  pick out changes its answer only if its value was grouped with one on the list, or both are set
  aside with the same words, even by different conversions.
- The report lists each old value once, with how many records hold it and what the plan does with
  it. Its totals, refusals, duplicates and rewritten filters are the plan's, and that same plan is
  the one that's handed over to be saved.

**Proved,** of a cleanup's plan:
- A value or an item that isn't named is left alone. Just the named choices are removed, and just
  the items whose words are in `dismiss` are dismissed.
- Each named value or item is either converted or kept word for word, as your `read_as`,
  `set_aside`, `date_order` and `decimal_mark` say.
- The plan is refused for `bad_correction`, before anything else, just when words that `read_as`
  names would be set aside or left waiting. So a plan that's saved applies every correction.
- A new value is of the field's kind, and no record is left with a choice that's gone.
- Words that are the label of a choice that remains become that choice, even if an older build left
  an equivalent one beside it.
- Unless it would go past its quota, each `one_of` or `none_of` on the field has just what became of
  its entries. Other conditions stay as they are, and nothing is frozen. Unless the plan is refused,
  a record that passed a `one_of` on the field still does, if its item wasn't dismissed.
- `read_as` may name the words of any `{"set_aside": words}` entry for the field. Unless the plan is
  refused, each list that had the entry then has what the words become instead.
- The plan is refused for duplicates just when two records, named or not, would have the same value
  in a unique field, and for `too_many_targets` just when there would be too many in all.
- The report's groups, unconverted words, totals, refusals and duplicates are the plan's. That plan
  is handed over to be saved just when it isn't refused.
- Of the rules and values that were loaded, a record stops its item from being dismissed just when
  it would then lack a required field that it didn't lack before.

It's also proved that, of the rules and values that were loaded, a record lacks a required field
just when the field is empty and the record passes the conditions of a rule that requires it.

The proofs stop there. They don't cover SQL or JSON, or a call that panics or runs out of time,
which saves nothing. They take the code's word for which spellings are equivalent, how a number or a
date is read and written, whether a value passes a condition, how few bytes a list's entry can take,
and whether a filter fits its quota.

**Checked on every conversion and cleanup,** which fails and changes nothing otherwise: a new name
is still equivalent once its spaces are tidied, and a new choice or record's id isn't taken. The
proofs about choices and links rest on these two checks.

**Checked by the database,** whichever route makes the write:
- A link points at an existing record of the same organization, and of the type that its field
  links to.
- A view or a rule tests only its own type's fields, in ways that suit their kinds, and names only
  choices and records that they could hold. That's checked when it's saved, when one of those fields
  is converted, when a cleanup removes a choice, and when a record is deleted.
- A unique field has no duplicates.
- A conversion commits only if each record that had a value has what the plan made of that value, or
  its old words in the review list, and no other record has gained either. That's compared by a
  count and a sum of hashes, which the database works out from the old rows.
- A cleanup is compared in the same way, including the values that it doesn't name. Of the items
  that were open, just those that it settles may be closed.
- A field's kind changes only with a conversion. The type that a link field points at can change
  without one, but only if no link is left pointing at the old type.
- A review item's words, record and field can't be changed.

The checks of a link's type and of filters rely on an organization's writes taking turns, which its
routes do. They don't look at rows that were saved before they were added, until those change.

**Only tested:**
- Which spellings are equivalent, which of them names a group, and how numbers and dates are read
  and written.
- Finding the choice that a write or a filter names, including in an older build's pick lists.
- Loading a plan's choices, views, rules and link targets, saving its rewritten filters and
  `is_frozen`, and sending its report. A preview's report is compared with the conversion's, and
  with what the records then hold, for every pair of kinds.
- For a cleanup, loading its waiting words, saving its choices, its filters and its items' statuses
  and reasons, counting each spelling's records, and listing just the filters that change. So is
  finding the rules and values behind `would_lack`, and making that list.
- That a filter's SQL agrees with the conditions that the proofs are about. Each test of each kind
  is tried on a list of awkward values, and filters of several conditions on generated ones.
- That a search finds just the records whose text, label or linked name has its words now, and that
  a view, a rule and a one-off search agree. That covers loading the names of links, storing names
  and labels as a search compares them, and doing so for an older build's rows.
- Refusing a write that leaves a required field empty.
- Races, crashes and retries.
- Keeping organizations and roles apart, including that one's replies don't depend on another's
  words, and that a token which is revoked can't finish a write.
- That one organization's waiting requests and previews don't hold up another's.

## Size
A type holds up to 50,000 records, and converting one of its fields then takes 4 to 8 seconds
(test/largest.py), or about 14 if 500 views each name 2,000 values. The organization's other writes
wait meanwhile, but its reads and other organizations go on.

A cleanup that names every record takes about as long (test/cleanups.py). Dismissing also reads the
fields that the rules test, so 50,000 items take about 12 seconds with 100 rules that search the
longest texts (test/dismissals.py), and about 35 if those rules test all 100 fields.

A search that looks at all 50,000 records takes 0.15 to 0.3 seconds, whether in a text, a pick list
or a link (test/searches.py). A link's first reads the linked type's names, so even a page that
fills at once takes about 0.05 seconds if that type is full too.

Planning a conversion holds one of the server's cores, usually for a second or two, so run it on
more than one. A preview is planned on another thread (test/planning.py). A frozen list is given up
once it's too long for a filter, so 500 views that find all of 50,000 long texts by their first word
get `filter_too_large` in about 4 seconds (test/broad_searches.py).

**The limit that remains** is that each `contains` makes a pass or two over the field's words, and
reads a text to its end if it finds nothing sooner. On 50,000 of the longest texts, 500 such
searches add 7 to 15 seconds. If planning takes over 30 seconds or 1 GB, as it can with about 1,000
of them, or with views that name millions of different values, the conversion gets 500. It has
changed nothing, though its message says that it may have been done.

Each copy of the server has 14 database connections for transactions, and an organization uses up to
six. So three that are all busy can still make the others wait, unless `SQL_POOL` is raised.
NOTES.md has the other quotas.
