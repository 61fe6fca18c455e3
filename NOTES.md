# Notes

## Open questions about the spec
None.

## Rules that must always hold
1. Renaming or reordering my options or their values never changes a variant's identifier.
2. Two variants that I have in stock are never collapsed into one until I say how.
3. An identifier is never shared or given out again, and no combination has two variants.
4. No edit makes up stock, or loses any without telling me.
5. My listing has a variant for every combination that I haven't excluded, and for no other.
6. Every choice that I'm offered as a shopper leads to a variant in stock, and none that does is hidden.
7. The nearest variant is in stock, and no other in stock keeps more of my choices.
8. No change writes off more of a variant's stock than I agreed to in that change.
9. Once I've resolved its collisions and agreed to its write-offs, `Apply` accepts any change that `Preview` does.
10. Every listing that loaded before still loads, unchanged.
11. An old identifier leads to the variant that it was merged into, through any later merges, and never to another.
12. Each identifier in a feed is counted once or reported as skipped, and its units never go to another variant unless I said to transfer them, at the merge or later.
13. Storing and loading a listing changes no answer of `Trace`, `ImportFeed` or `ReadLink`.
14. The shoppers' calls accept whatever selection is read from a link, and its names are spelled as in my listing.
15. No edit adds an option, or a value of an option, that differs from another only in accents.

## Other rules
- Identifiers count up from 1 within each product, and new ones are given in display order.
- A combination that comes back is a new variant, with a new identifier.
- Names that differ only in case, outer spaces or how an accent is encoded are the same name. Accents count, except that a link's name is tried again without them, and that a new name is a duplicate if only they set it apart.
- An accent is a mark on a character. One that stands by itself, such as ´ or ~, is a character like any other.
- A name can't be blank, or have U+FFFD, which is what Go makes of text that isn't UTF-8.
- Renaming to a name that's in use is refused. It's never taken for a merge.
- An option always has a value, and a product always has a variant. A product with no options has exactly one.
- A change's edits are made in order, and collisions are judged after the last. An excluded variant retires at once, so a later edit in the same change doesn't bring it back.
- A collision with at most one stocked variant needs no resolution. That one survives, or else the oldest. A resolution can choose another.
- A resolution that fits no collision and isn't a late transfer, or that contradicts another, is refused.
- A late transfer says nothing about the change's own collisions, so it doesn't choose their survivor. It's accepted even if the change withdraws the variant that it goes into, and then both are withdrawn.
- A variant in an unresolved collision doesn't survive yet, so it may have an agreement. One that has a `Transfer` may not, even with no stock.
- An invalid resolution or agreement is reported before an unresolved collision, so `Apply` gives the same code as `Preview`.
- An exclusion may leave options out, and then also covers values and options that are added later. It goes when one of its values is removed.
- After a merge, or the removal of an option, a combination is excluded only if all that it came from were.
- A nil combination is an empty one, which covers every variant.
- `Allow` lifts an exclusion only as the listing has it, and another exclusion may still cover the same variants.
- New variants have no stock. If one `SetStock` gives a variant twice, the later level wins.
- An option that the shopper has already chosen is offered the values that they could switch to.
- `Available` and `Nearest` refuse a selection that names an unknown option or value, as after a rename. `ReadLink` refuses none.
- A tie for nearest goes to the variant that keeps the choices listed first, then to the closest values in display order, and then to the oldest.
- A variant that's merged and then removed or excluded in the same change is withdrawn, since it never collapsed.
- A negative level refuses a feed even if a later level replaces it, or its identifier would be skipped. Skipped levels are in no sum, so they can't overflow.
- A name that an edit gives and a later edit of the same change takes away is a former name too.
- A stored record names the current variant, option or value that it leads to. One that names a retired variant or a former name is refused as inconsistent.
- A link is read by its names alone, so a choice is kept even if it's excluded or sold out.
- A former name whose option or value was removed leads nowhere, so it gets a link's second try, and doesn't count among the former names that fit.
- A stored listing may have *twins*, which are names that differ only in accents, such as Limão and Limao. A link that's spelled like neither, as Limâo is, drops its choice, and former names aren't tried.
- A twin can't be renamed to a third spelling, as Limao to Limâo. The seller can merge the twins, rename one to something else, or change its case.
- A link's name of only combining accents isn't blank, so it gets its second try, and may find a stored name of other accents.
