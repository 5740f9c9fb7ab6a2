# Notes

## Open questions about the spec
1. Should `read_as` give a text of over 200 bytes? Rule 19 says that a cleanup can mend any view,
   and it can name an entry of any length. But its new words still have that limit, so if a member
   wrote a longer text by hand, the view has to be saved again, or the rule added again, with it.

## Rules that must always hold
1. When I convert a field, each old value is either converted or kept word for word in the review
   list.
2. A field that I've marked unique never has duplicates, and a conversion or a cleanup that would
   make some is refused.
3. A link, whether in a record, a view or a rule, never points at another organization's record, at
   one of the wrong type, or at one that's gone.
4. After a conversion, my views show the same records and my rules apply to the same records, apart
   from those whose spellings were grouped together, or were set aside with the same words.
5. A conversion or a cleanup happens completely or not at all, even if others are editing or the
   server dies.
6. Nobody outside my organization sees or changes its data, and only administrators change its
   fields and rules.
7. A converted value is of the kind that I asked for, and shares a choice or a record only with
   spellings that are equivalent, or that I joined with `read_as`.
8. A conversion does what its report says, and marks each view or rule whose search or range it
   turned into a list.
9. Once I've removed a member or replaced their token, no write with the old token is saved, even
   one that had already been sent.
10. However many of one organization's requests are waiting or slow, they leave database
    connections for the others.
11. A text that could be either of two numbers never becomes one unless I've said which mark is
    meant. It's kept word for word in the review list.
12. A conversion never creates a choice or a record just because a range begins or ends there, and
    that range's view or rule still picks out the same records, as rule 4 says.
13. A cleanup changes only the values that I named. Every other value, choice and review item stays
    exactly as it was.
14. Each value that I name in a cleanup becomes what the report says, or is kept word for word in
    the review list. A record that passed a `one_of` still passes it, unless its item was dismissed.
15. A search finds just the records whose text, label or linked name has my words now, including
    choices and places that I add later.
16. A view, a rule and a one-off search with the same conditions agree on every record.
17. No record drops out of a view or a rule because a conversion kept its search.
18. Each correction that I give in `read_as` is applied, or else nothing changes.
19. A cleanup can mend any view or rule that lists words that were set aside.

## Other rules that a user would notice
Conversions
- Spellings are equivalent if they differ only in case, spacing, how an accent was typed, a final
  full stop after a letter, or a hyphen or underscore that follows a letter inside a name. A letter
  with its dots, accents, vowel signs or tone marks counts as a letter. An administrator groups any
  others by hand.
- A value that only a `one_of` or a `none_of` names gets a target. So a typo in a view can become a
  choice or a record, unless the administrator sets it aside.
- A range's bound isn't an old value, unless a record holds it or a `one_of` or `none_of` on that
  field names it. So it gets no target, counts toward no quota, and isn't in the report or any list.
- A new choice or record takes its group's commonest spelling, with its spaces tidied, unless
  `read_as` gives one. The other spellings are in the report, but aren't stored.
- A link goes to the existing record whose name is equivalent. If there are two, the value is set
  aside. Otherwise a record is created with only a name, even if its type has required fields.
- A link converts by its record's name, so links to two records of the same name become one value.
  The old records stay.
- Nothing is rounded or guessed. "007", "$5", a year of two digits and a date that could be either
  of two days are set aside.
- `read_as` and `set_aside` match old values exactly, and get 400 if one matches nothing, or if the
  same words are in both.
- A conversion to a text, a choice or a link keeps a `contains`, and lists its view or rule in
  `rewritten`.
- It isn't kept if it would lose a record, or gain one whose spelling isn't grouped with one that it
  already found. That's judged for each search alone, whatever the filter's other conditions are. A
  value that no record holds can't stop a search from being kept.
- Any other `contains`, or a range, on the converted field becomes a `one_of` of the old values that
  pass it, which is empty if none do. The view or rule is marked `is_frozen`, since values that are
  added later won't be on that list. A list never turns back into a search.
- A conversion is refused if a rewritten filter would go past its quota, which is about 4,000 short
  values or 2,000 links. The view or rule has to be changed or deleted first.
- Grouping can extend a rule to records that don't meet it. That doesn't refuse the conversion.
- A conversion is planned afresh, so it covers edits that were made since its preview.

Cleanups
- `read_as` gives words of up to 200 bytes, even for a text, as in a conversion.
- A report lists the same words once and adds up their records, even if they're both an old value
  and waiting words, or name two linked records.
- `retry` passes over words that are in `set_aside`, so items that already have them are left alone.
- A list that would have the same entries, as when it names both sides of a swap, isn't rewritten.
- A `{"set_aside": words}` entry follows its words if `read_as` names them, or if they're retried.
  Mending one can create a choice or a record that nothing else uses.
- In `rewritten`, `is_frozen` says whether this request froze the view or rule, so it's false.
- A choice that's removed and then made again, as in a swap, is reported as new.
- Among the field's conversions, a cleanup's `old_values` is its report's `converted` plus
  `set_aside`. An item that stays open keeps its `conversion_id`.

The review list
- A value that's set aside stays so through later conversions, until a member writes a new value or
  dismisses it, or a cleanup settles it. Writing null doesn't. It doesn't count toward duplicates.
- A required value that's set aside counts as filled in until someone settles it.
- Values that were set aside with the same words, even by different conversions, are the same value
  to views and rules. A view of either shows both, and the report doesn't say so.
- A settled item keeps its words. Deleting its record deletes it.

Records, views and rules
- Texts are unique, and match `one_of`, only if they're exactly equal. `contains` ignores case. A
  choice can be sent in any equivalent spelling.
- A pick list that was saved before marks counted as part of a letter may have equivalent choices.
  They stay until a cleanup names them, or the field is converted. In a write, a filter or a
  cleanup, each keeps the spellings that it had, and any other goes to the first in byte order.
- `contains` looks in a text, a choice's label or a linked record's current name, and never in
  waiting words. It doesn't treat equivalent spellings as the same, so "room-1" misses "Room 1".
- A write is refused if it leaves a required field empty, unless the record already lacked it.
- Renaming a record may extend a rule to others that link to it and don't meet it, which doesn't
  refuse the renaming. If it links to itself, it has to meet the rule, as after any other write.
- A record can't be deleted while another links to it, or a view or a rule names it.
- Everyone in an organization sees its views. A member's views are deleted when they're removed.
- A member belongs to one organization, and administrators can't remove themselves.
- Types and fields can't be deleted, and types can't be renamed. Short of a conversion, only a
  cleanup removes or renames a choice.
- Apart from records' ids, ids are numbered across all organizations, so a gap may show how busy the
  others are. It doesn't show who added anything, or what it says.

Quotas
- An organization has up to 10,000 members and 200 types. A type has up to 100 fields, 50,000
  records, 500 views and 100 rules, and a field up to 10,000 choices. The operator can add an
  administrator even to an organization that's full.
- A name or a label is up to 200 bytes and a text up to 1,000, and none may be blank or have a NUL.
  A number has six decimal places, and is within about 9 trillion of zero.
- A filter has up to 10 conditions and 128 KB, and a request's body up to 1 MB.
- Each copy of the server runs up to four reads and two writes at once for an organization. The
  others wait for up to 30 seconds, and then get 503 and change nothing.
