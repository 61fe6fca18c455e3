# Notes

## Open questions about the spec
None.

## Rules that must always hold
1. Renaming or reordering my options or their values never changes a variant's identifier.
2. Two variants that I have in stock are never collapsed into one until I say how.
3. An identifier is never shared or given out again.
4. No change makes up stock, or writes off more of a variant's than I agreed to in that change, and its report tells me of every unit that's lost.
5. My listing has one variant for every combination that I haven't excluded, and no other variant.
6. Every choice that I'm offered as a shopper leads to a variant in stock, and none that does is hidden.
7. The nearest variant is in stock, and no other in stock keeps more of my choices.
8. Once I've resolved its collisions and agreed to its write-offs, `Apply` accepts any change that `Preview` does, unless it runs out of memory and fails with `TooLarge`.
9. A listing that this build or an older one stored loads unchanged, and gives the same answers to `Trace`, `ImportFeed` and `ReadLink` as before it was stored.
10. An old identifier leads to the variant that it was merged into, through any later merges, and never to another.
11. Each identifier in a feed is counted once or reported as skipped, and its units never go to another variant unless I said to transfer them, at the merge or later.
12. The shoppers' calls accept whatever selection is read from a link, and its names are spelled as in my listing.
13. No edit makes *twins*, which are two options, or two values of an option, that differ only in accents. So if my stored listing already has Limão and Limao, I can change the case of one, but can't rename it to Limâo.

## Other rules
These are the ones that neither SPEC.md nor README.md gives.

**Variants and edits**
- Identifiers count up from 1 within each product, and new ones are given in display order.
- A combination that comes back is a new variant, with a new identifier. An excluded variant retires at once, so that holds even if a later edit of the same change allows it again.
- An option always has a value, and a product always has a variant. A product with no options has exactly one.
- A change's edits are made in order, and collisions are judged after the last.
- New variants have no stock.
- If one `SetStock` gives a variant twice, the later level wins.

**Collisions**
- A collision with at most one stocked variant needs no resolution. That one survives, or else the oldest. A resolution can choose another.
- A variant that's merged and then removed or excluded in the same change is withdrawn, since it never collapsed.
- A resolution that fits no collision and isn't a late transfer, or that contradicts another, is refused.
- A late transfer says nothing about the change's own collisions, so it doesn't choose their survivor. It's accepted even if the change withdraws the variant that it goes into, and then both are withdrawn.
- A variant in an unresolved collision doesn't survive yet, so it may have an agreement. One that has a `Transfer` may not, even with no stock.
- An invalid resolution or agreement is reported before an unresolved collision, so `Apply` gives the same code as `Preview`.

**Exclusions**
- An exclusion may leave options out, and then also covers values and options that are added later. An empty or nil one covers every variant.
- An exclusion goes when one of its values is removed. After a merge, or the removal of an option, a combination is excluded only if all that it came from were.
- `Allow` lifts an exclusion only as the listing has it, and another exclusion may still cover the same variants.

**Names**
- Names that differ only in case, outer spaces or how an accent is encoded are the same name.
- A name can't be blank, or have U+FFFD, which is what Go makes of text that isn't UTF-8.
- Renaming to a name that's in use is refused. It's never taken for a merge.
- A mark that stands by itself, such as ´ or ~, is a character like any other. So is a combining mark that isn't one of the six accents, such as U+030A, and either may be a whole name.
- A name that an edit gives and a later edit of the same change takes away is a former name too.

**Shoppers and links**
- A tie for nearest goes to the variant that keeps the choices listed first, then to the closest values in display order, and then to the oldest.
- An option that the shopper has already chosen is offered the values that they could switch to.
- A link is read by its names alone, so a choice is kept even if it's excluded or sold out.
- A former name whose option or value was removed leads nowhere, so it gets a link's second try, and doesn't count among the former names that fit.
- A link's name of only combining accents isn't blank, so it gets its second try, and may find a stored name of other accents.

**Feeds and storage**
- A negative level refuses a feed even if a later level replaces it, or its identifier would be skipped. Skipped levels are in no sum, so they can't overflow.
- A stored record names the current variant, option or value that it leads to. One that names a retired variant or a former name is refused as inconsistent.
