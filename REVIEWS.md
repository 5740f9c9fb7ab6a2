# Reviews

## 2027-01-07, of 00fc784
A second review of the same code, looking where the first (below) didn't. Two small bugs. I found no
record's value lost, no leak between organizations and no panic.

### Bugs
1. **A few hundred broad searches make a conversion fail with 500, where it should be refused.**
   - Input: 50,000 records each have a different 1,000-byte text that begins with "room". 300 views
     have `contains` "room" on that field. It's converted with `{"kind": "choice"}`.
   - Right answer: 409 for `filter_too_large` with the views in `oversized`, within seconds.
     README.md says that 150 searches of the longest texts add about 2 seconds, and that planning
     can fail with thousands of them. A type may have 500 views.
   - What it did: in a release build, 500 after 30 seconds, saying that "it may have been done". The
     preview did list the refusal, after 33 seconds. With 150 views, the preview took 19 seconds,
     against under 2 with none. Under `stet run`, 150 were enough for the 500, and the field stayed
     a text.
2. **The list of a type's fields ignores `?limit=`.**
   - Input: a type has three fields, and a member asks for `GET /types/:id/fields?limit=1`.
   - Right answer: one item and a `next`, as README.md says of every list.
   - What it did: 200, with all three and no `next`. A type has up to 100, so little harm is done.

### For the owner to decide
I saw each of these happen, and it could hurt a user. The notes allow it, or can be read that way.

1. **Settling an item by hand leaves its views and rules behind, unmarked.** A view and a rule have
   `one_of` "1,200", which a conversion to a number sets aside. A member then writes 1200 in that
   record. The view is now empty, with `is_frozen` false, and a new record with 1200 is accepted
   without its required Serial. A cleanup would have moved both along, but now gets 400, since no
   item has those words.
2. **A correction that can't be read is forgotten, and a retry brings back the wrong value.** A
   cleanup with `read_as` of `{"1125": "1.125"}` gets 201, and sets aside "1125" as
   `ambiguous_number`. The natural next step, `retry` with a `decimal_mark`, restores 1125. A
   conversion's `read_as` does the same. Such a correction also replaces an item's `requested`, so
   a "999" that was set aside on purpose becomes 999 at the next retry.
3. **A cleanup can't merge two places whose names are equivalent, and unlinks the records instead.**
   With places "Room 1" and "room-1", `read_as` of `{"room-1": "Room 1"}` gets 201 and sets the link
   aside as `ambiguous_name`. Should an exact name win?
4. **A choice that no record holds can vanish.** A pick list has "101" and an unused "Spare". After
   a conversion to a number and back, "Spare" is neither a choice nor in the review list. Only the
   first report's `wont_convert` names it. README.md counts a field's choices among its old values,
   and says that each is converted or kept, but that's true only of those that a record holds.
5. **A narrow range is refused as too large.** Among the numbers 1 to 10,000, a view from 5,000 to
   5,002 shows three records, yet a conversion to a text gets `filter_too_large`.
6. **Some spellings that differ "only in case" or "spacing" aren't grouped.** In a unique field,
   each of these pairs converts to two choices: "İZMİR" and "İzmir", "KAPI" and "Kapı", and "Room1"
   and "Room 1".
7. **A link to a field's own type adds records to that type's views.** Converting the Boss "Zed"
   creates a record with no Boss, which joins the view of people who have none. Rule 4 says that a
   view shows the same records.
8. **A conversion accepts the same words in `read_as` and `set_aside`,** and its preview shows them
   set aside with the correction dropped. A cleanup gives 400.

### What I tried
- 93 random histories, with about 1,500 conversions and 1,800 cleanups that were saved, on two types
  that link to themselves and each other, among renamings of fields and changes of `is_unique`.
  Reports, previews, records, views, one-off searches, rules and `missing` all agreed.
- The CPU limit of ordinary routes, with pages of 100 records that have 100 of the longest texts,
  1 MB filters, and 12 callers at once on a type with 100 of the largest rules. None got a 500.
- Plans that Postgres keeps from when its tables were small. Nothing timed out, but a view that
  lists 2,400 values on a full type sometimes took 2.4 seconds once reopened, and otherwise 0.2.
- 300 writes queued behind a lock for 29 and for 33 seconds. Each 201 was saved, and no 503 was.
- Cutting the database's connections at three points in a conversion, a client that hangs up during
  one, and carrying on after `pg_dump` and `pg_restore`.
- Repeats under one key by two members, with another body, and after the record was deleted.
- About 130 odd numbers, dates and spellings, and the example in README.md as it's written.
- Full types of long Korean, Greek, Vietnamese and Thai texts, which took 10 to 14 seconds to
  convert under `stet run`. With the Korean ones, another organization waited 0.2 seconds at most.

## 2027-01-07, of 0f7fd62
One small bug. I found no lost value, no leak between organizations and no panic.

### Bugs
1. **A final full stop or a hyphen isn't ignored after the Turkish capital "İ".**
   - Input: a unique text field holds "ACME LTD. ŞTİ." and "ACME LTD. ŞTİ", and is converted with
     `{"kind": "choice"}`.
   - Right answer: 409 for `duplicates`. NOTES.md says that spellings are equivalent if they differ
     only in a final full stop after a letter. "Acme Ltd. Şti." and "Acme Ltd. Şti" do get 409.
   - What it did: 201, with two choices.
   - Likewise, converting "ACME LTD. ŞTİ" to a link creates a second record beside an existing
     "ACME LTD. ŞTİ.", and a pick list that has one spelling answers 400 to the other. "ATÖLYESİ-1"
     and "ATÖLYESİ 1" stay apart too. So do Hindi and Thai words that end in a vowel sign or a tone
     mark, such as "कमरा-1" and "कमरा 1", or "ห้องที่-1" and "ห้องที่ 1".

### For the owner to decide
README.md or NOTES.md allows each of these. I saw each happen, and it could hurt a user.

1. **A kept search can stop finding all of its records, and nothing is marked.** Records have
   "Room 1", "room-1" and "room-1", and a view and a rule have `contains` "room 1". Converting to a
   pick list makes the choice "room-1", and lists both with `is_frozen` false. The view is now empty,
   and the first record's required Serial can be cleared.

   It can even depend on an unrelated view. Three records all have "Room 1", and are converted to
   link to an existing place "Room-1". The search is frozen, and still covers all three. But if any
   view has `one_of` "Room-1", which no record holds, the search is kept and covers none. Should the
   report say when a kept search loses records, and should a spelling that nobody holds count?
2. **One value that's set aside brings back both of the ticket's complaints** (the open question in
   NOTES.md). With "Room ?" set aside, a rule for "room" is frozen, and a record in the new
   "Room 202" is accepted without a Serial. With "Room 1" to "Room 3000" and a view for "room", a
   conversion to a link gets `filter_too_large` if two places are already named "Room 7", though the
   request sets nothing aside.
3. **A cleanup takes records out of a search without saying so.** Setting aside "Room ?" there
   removes its record from a view for "room", and `rewritten` is empty.
4. **Any member can take a place out of an administrator's rule.** Once they've renamed "Room 1" to
   "R1", a rule for "room" lets them add equipment there without a Serial.
5. **Renaming a frozen view clears its mark.** A `PUT` with a new name and the same list gives
   `is_frozen` false, though the list still won't find values that are added later.
6. **A conversion's report can be lost.** A repeat under the same `idempotency-key` gets 409
   `already_done` with no report. That was the only list of the spellings that were grouped.
7. **Grouping can join different things.** "Level-1" and "Level 1" become one choice, and the texts
   "1.10" and "1.1" one number. Links to two places named "Lab" become one text, and a view of one
   then shows both. Only the report's `groups` shows these.
8. **`contains` "izmir" doesn't find "İzmir",** though a search ignores case.
9. **Three busy organizations hold up the others.** With four searches and two conversions each,
   another's `GET /types` waited 3.6 seconds.

These also happen just as README.md and NOTES.md say. Earlier tickets seem to have settled them:
- The number 1.125, converted to a text and back with `comma`, becomes 1125.
- One member's range over 6,000 different numbers has a conversion to a text refused.
- A typo in a view becomes a place, which lacks its required fields.
- A view gains a record that an earlier conversion set aside with the same words.
- With 5,000 searches of 50,000 long texts, a conversion gets 500 after 30 seconds, and isn't saved.

### What I tried
- 213 random histories, with about 1,600 conversions and 1,200 cleanups among edits, renamings,
  deletions and dismissals, on awkward texts. After each step, every view, rule, one-off search and
  `missing` agreed with a separate model. Each report agreed with its preview and with the records.
- Two servers on one database, with 1,000 conversions racing reads, writes and deletions. None of
  13,000 reads of a view was wrong. A server killed during a conversion left nothing changed.
- Another organization, a plain member, the operator and a bad token on 21 routes, and links across
  organizations. Repeats under one key, including of a conversion that was refused at first.
- An upgrade from the build before searches of pick lists and links, and then searches of its rows.
- The limits of numbers and dates, NULs, and paging through the longest and oddest names.
- Full types, with the longest texts, 100 of the largest rules, about 500 large views, and stale
  statistics in Postgres. Each conversion or cleanup took under 8 seconds. Ten searches of links in
  one filter took about 4 seconds, where texts took 1.3.

### What's called proved
Two sentences in README.md said more than their claims. In a scratch copy, `stet prove` still passed
with both of these slips, so I've reworded them:
- A cleanup reads its named words without its `read_as` and `decimal_mark`.
- Every conversion to a date is refused as `required`.
