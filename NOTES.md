# Notes

## Open questions about the spec
- **Which spellings are equivalent?** Grouping two different places can't be undone, so the service
  only ignores case, spacing, how an accent was typed, a final full stop after a letter, and a
  hyphen or underscore that follows a letter inside a name. An administrator groups any others by
  hand.
- **What if a required value won't convert?** The conversion goes on, and the value that's set aside
  counts as filled in until someone settles it.
- **Should a value that only a view or a rule names get a target?** It does, since the view or rule
  would otherwise never match again. So a typo in a view can become a choice or a record, unless the
  administrator sets it aside after the preview.

## Rules that must always hold
1. When I convert a field, each old value is either converted or kept word for word in the review
   list.
2. A field that I've marked unique never has duplicates, and a conversion that would make some is
   refused.
3. A link never points at another organization's record, or at one that's gone.
4. After a conversion, my views show the same records and my rules apply to the same records, apart
   from those whose spellings were grouped together.
5. A conversion happens completely or not at all, even if others are editing or the server dies.
6. Nobody outside my organization sees or changes its data, and only administrators change its
   fields and rules.
