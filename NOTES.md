# Notes

## Rules that must always hold
README.md says how each of these is checked, under the same number.

1. **No value is lost.** When I convert a field, or name a value in a cleanup, each record's value
   is either converted or kept word for word in the review list.
2. **Values become what I asked for.** A converted value is of the kind that I asked for, and shares
   a choice or a record only with spellings that are equivalent, or that I joined with `read_as`. A
   text that could be either of two numbers becomes neither, unless I've said which mark is meant.
3. **Corrections are applied.** Each one that I give in `read_as` is applied, or nothing changes.
4. **Views and rules keep their records.** After a conversion, my views show the same records and my
   rules apply to the same records, apart from those whose spellings were grouped together, or were
   set aside with the same words. Even then, no record drops out because a search was kept, and no
   choice or record is created just because a range begins or ends there. A conversion to a link to
   the field's own type does create records of that type, which may join its views and rules. After
   a cleanup, a record that passed a `one_of` still passes it, unless its item was dismissed.
5. **A cleanup changes only what I named.** Every other value, choice and review item stays exactly
   as it was.
6. **Views and rules can be mended.** A cleanup can mend any view or rule that lists words that were
   set aside, however long they are. The new words that `read_as` gives are limited to 200 bytes, as
   in a conversion, so for a longer text I have to save the view again, or add the rule again.
7. **The report is true.** A conversion or a cleanup does what its report says, and a conversion
   marks each view or rule whose search or range it turned into a list.
8. **A unique field has no duplicates.** A conversion or a cleanup that would make some is refused.
9. **Links lead to the right records.** A link, whether in a record, a view or a rule, never points
   at another organization's record, at one of the wrong type, or at one that's gone.
10. **Searches are up to date, and filters agree.** A search finds just the records whose text,
    label or linked name has my words now, including choices and places that I add later. A view, a
    rule and a one-off search with the same conditions agree on every record.
11. **Nothing is half done.** A conversion or a cleanup happens completely or not at all, even if
    others are editing or the server dies.
12. **My data is private.** Nobody outside my organization sees or changes it, and only
    administrators change its fields and rules. Once I've removed a member or replaced their token,
    no write with the old token is saved, even one that had already been sent.
13. **Organizations share the server.** However many of one organization's requests are waiting or
    slow, they leave database connections for the others.

## Other rules that a user would notice
Spellings
- Spellings are equivalent if they differ only in case, the amount of space around or between words,
  how an accent was typed, a final full stop after a letter, or a hyphen or underscore that follows
  a letter inside a name. A letter with its dots, accents, vowel signs or tone marks counts as a
  letter. An administrator groups any others by hand.
- Case doesn't follow Turkish rules, and a missing space counts. So "İZMİR" and "İzmir", "KAPI" and
  "Kapı", and "Room1" and "Room 1" aren't equivalent, and `contains` "izmir" misses "İzmir".
- A choice can be sent in any equivalent spelling. Texts are unique, and match `one_of`, only if
  they're exactly equal. `contains` doesn't group spellings either, so "room-1" misses "Room 1".
- A pick list that was saved before marks counted as part of a letter may have equivalent choices.
  They stay until a cleanup names them, or the field is converted. In a write, a filter or a
  cleanup, each keeps the spellings that it had, and any other goes to the first in byte order.

Conversions
- The old values are those that records hold, the field's choices, and those that a `one_of` or a
  `none_of` on the field names. So a typo in a view can become a choice or a record, unless the
  administrator sets it aside. Being a range's bound doesn't make a value one of them.
- An old value that no record holds, and that won't convert, is in the report but not in the review
  list. So an unused choice can be gone after a conversion and back.
- A new choice or record takes its group's commonest spelling, with its spaces tidied, unless
  `read_as` gives one. Only the report has the other spellings.
- A link goes to the existing record whose name is equivalent. If there are two, the value is set
  aside. Otherwise a record is created with only a name, even if its type has required fields.
- A link converts by its record's name, so links to two records of the same name become one value.
  The old records stay.
- Nothing is rounded or guessed. "007", "$5", a year of two digits and a date that could be either
  of two days are set aside.
- A report lists each view or rule that tests the field in `rewritten`, even if its search is kept.
- Each search is kept or frozen alone, whatever the filter's other conditions are. A value that no
  record holds can't stop one from being kept.
- Each bound of a range is frozen alone, so even a narrow range can get `filter_too_large`.
- A frozen list is empty if no old value passes, and it never turns back into a search. Any `PUT` of
  a frozen view clears its mark, even one that sends the same list.
- Grouping can extend a rule to records that don't meet it. That doesn't refuse the conversion.
- A conversion is planned afresh, so it covers edits that were made since its preview.

Cleanups
- A report lists the same words once and adds up their records, even if they're both an old value
  and waiting words, or name two linked records.
- `retry` passes over words that are in `set_aside`, so items that already have them are left alone.
- A list that would have the same entries, as when it names both sides of a swap, isn't rewritten.
- A `{"set_aside": words}` entry follows its words if they're retried. Mending one can create a
  choice or a record that nothing else uses.
- In `rewritten`, `is_frozen` says whether this request froze the view or rule, so it's false.
- A choice that's removed and then made again, as in a swap, is reported as new.
- Among the field's conversions, a cleanup's `old_values` is its report's `converted` plus
  `set_aside`. An item that stays open keeps its `conversion_id`.

The review list
- A value that's set aside stays so through later conversions, until a member writes a new value or
  dismisses it, or a cleanup settles it. Writing null doesn't. It doesn't count toward duplicates,
  and `contains` never looks in it.
- A required value that's set aside counts as filled in until someone settles it.
- Values that were set aside with the same words, even by different conversions, are the same value
  to views and rules. A view of either shows both, and the report doesn't say so.
- A settled item keeps its words. Deleting its record deletes it.

Records, views and rules
- A write is refused if it leaves a required field empty, unless the record already lacked it.
- Any member can rename a linked record, such as a place, out of a rule's search or into it. That
  may extend the rule to records that don't meet it, which doesn't refuse the renaming. But a record
  that links to itself has to meet the rule, as after any other write.
- A record can't be deleted while another links to it, or a view or a rule names it.
- Everyone in an organization sees its views. A member's views are deleted when they're removed.
- A member belongs to one organization, and administrators can't remove themselves.
- Types and fields can't be deleted, and types can't be renamed. Short of a conversion, only a
  cleanup removes or renames a choice.
- Apart from records' ids, ids are numbered across all organizations, so a gap may show how busy the
  others are. It doesn't show who added anything, or what it says.

Quotas
- An organization has up to 10,000 members and 200 types. A type has up to 100 fields, 50,000
  records, 500 views and 100 rules, and a field up to 10,000 choices. The operator can add an
  administrator even to an organization that's full.
- A name or a label is up to 200 bytes and a text up to 1,000, and none may be blank or have a NUL.
  A number has six decimal places, and is within about 9 trillion of zero.
- A filter has up to 10 conditions and 128 KB, which is about 4,000 short values or 2,000 links. A
  request's body is up to 1 MB.
- Each copy of the server runs up to four reads and two writes at once for an organization. The
  others wait for up to 30 seconds, and then get 503 and change nothing.
