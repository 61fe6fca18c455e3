# Notes

## Open questions about the spec
- **May an edit retire a variant that has stock?** The spec only refuses a collapse. So removing a value or excluding a combination goes ahead, and the report says how many units it writes off.
- **Does a combination that comes back get its old identifier?** Here it doesn't. It's a new variant, so an old order or feed entry can't point at different goods.
- **What is "nearest"?** Here it's the variant that changes the fewest of the shopper's choices. That may be the voltage, so the answer says which choices differ, for the page to show.

## Rules that must always hold
1. Renaming or reordering my options or their values never changes a variant's identifier.
2. Two variants that I have in stock are never collapsed into one until I say how.
3. An identifier is never shared or given out again, and no combination has two variants.
4. No edit makes up stock, or loses any without telling me.
5. My listing has a variant for every combination that I haven't excluded, and for no other.
6. Every choice that I'm offered as a shopper leads to a variant in stock, and none that does is hidden.
7. The nearest variant is in stock, and no other in stock keeps more of my choices.
