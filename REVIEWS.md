# Reviews

## 2027-01-07, after "Limao is Limão"
No wrong answer, lost data or panic was found. There are three bugs, all about time.

**What was tried,** through Go against a release build on 4 cores:
- 1,500 random sessions, with 62,724 accepted changes, against a model of names and links that was written for this review. A second product was stored and loaded after every change, and had to give the same reports, feeds, links and listing.
- Odd names in edits and links: Latin-1 bytes, stacked and lone accents, other marks, invisible characters, and a stored listing with both Limão and Limao.
- Sizes: 100,000 variants, 100,000 values of one option, 16 options with long names, 4.7 million records, and 100,000 products open at once.
- Shoppers, previews and stock updates at the same time.

### Bugs, worst first
**1. Every shopper waits for a seller's preview if a stock update arrives during it.**
- *Input:* a product with five options of 10 values. One goroutine previews `RemoveOption` of the last. After 20 ms a second calls `SetStock` with one level, and 60 ms later a third calls `Available`.
- *Right answer:* `Available` returns in about 2 ms, as it does without the `SetStock`. README.md says that shoppers' calls don't wait for `Apply`, `SetStock` or `ImportFeed`.
- *What it did:* `Available` took 1.5 to 1.7 s, and returned only when the preview had. It took 3.4 s during a preview of the 20,000 renames below. With previews and stock updates in a loop, a shopper got 96 answers in 5 s, against about 4,000 with either alone.

**2. Renaming the values of a wide option takes minutes.**
- *Input:* one option, Modelo, with the values "Peça 0" to "Peça 99999". One change has a `RenameValue` for each, which adds " novo".
- *Right answer:* about a second, as an empty change takes 0.5 s. README.md says that a change with many small edits is about as quick as one with none, and doesn't name renames among the slow edits.
- *What it did:* `Apply` took 2 min 6 s, and a preview of just the first 5,000 renames took 7 s. Previewing a rename of every value took 34 s with 50,000 values, and 4 to 5 s with 20,000, where an empty change takes 0.1 s.

**3. Removing an option that decides the others takes minutes, with only 500 variants.**
- *Input:* Modelo, with 500 values, comes first, as README.md advises. Five more options have 30, 25, 15, 10 and 8 values. Each model has one random value of each, and is excluded with each of the others, which makes 41,500 pairs and 500 variants. Then apply `RemoveOption("Modelo")`.
- *Right answer:* a few seconds at most. Making the listing took 0.13 s, and README.md says only that such an edit goes through every variant.
- *What it did:* `Apply` took 2 min 3 s, and left 500 variants. With 300 models and options of 30, 25, 15, 6 and 4 values, it took about 20 s.

### Gaps for the owner to decide
README.md or NOTES.md allows each of these. Each was tried, and could hurt a user.
1. **A seller's display order can make a small listing very slow.** Moving Modelo last in the 500-model listing of bug 3 took 2 min 22 s. In the 300-model one, each later rename or `Load` then took 31 s, where a rename had taken 20 ms. `AddOption` puts a new option last.
2. **A merge can put an excluded combination on sale.** Exclude Café at 220V. Then one change adds Marrom and merges Café into it. The exclusion is gone, and Marrom at 220V appears as a new variant. The report lists that variant, but doesn't say that an exclusion went.
3. **An old link can lead to other goods, with nothing dropped.** Remove the flavor Maçã and add Maca, and the link Maçã gives Maca. Rename 220V to Bivolt and add a new 220V, and the old link gives the new one.
4. **Inner spaces count, so the ticket's harm has another route.** The link Tensão "220 V", Cor Limão drops the voltage, and the nearest variant is then the 127V fan. Only `Dropped` says so.
5. **Names that look the same are still accepted.** "Azul Claro" can be added again with two spaces or a no-break space, and "Branco" again with U+FE0F after it. A name of only U+3164 or U+2800, which shows as blank, is accepted too.
6. **An accepted change may be impossible to store.** With a limit of 16 MiB and 500 models, add colors one at a time, each excluded for all models but one. The 67th `Apply` is accepted, and then `Listing` fails with `TooLarge`.
7. **`Apply` can fail with `TooLarge` where `Preview` answers,** though rule 9 in NOTES.md has no exception. That was seen as records grew, at limits of 4 to 16 MiB. At the default limit, `Apply` first failed after about 4.7 million records. Tangled exclusions also gave `TooLarge`, with 9,000 random pairs among 30 options of 10 values.
8. **The library can't tell that a stored listing is out of date or has lost its records.** Two copies of one listing gave the identifiers 7 and 8 to both Azul and Rosa. A listing whose records were dropped loads, and a feed then skips its merged identifiers as unrecorded.
9. **The two open questions in NOTES.md** behave as it says. With both Limão and Limao stored, the link Limâo is dropped, and renaming Limao to Limâo is refused.

## 2027-01-07, a second review of the same code
No wrong answer, lost data or panic was found. There's one more bug about time. The first review's findings still stand, and aren't repeated.

**What was tried,** through Go against a release build on 4 cores, looking where the first review didn't:
- 3,000 random sessions, with 83,534 accepted changes, against a model of exclusions, collisions, resolutions, agreements, feeds, traces and ties for nearest that was written for this review. It also checked what each exclusion would do to values added later. Each change went through JSON, and a third were followed by storing and loading.
- Nine of the calls under about 1,500 memory limits each, from 1 byte up. Each gave the right answer, or `TooLarge` with the product unchanged. Memory didn't grow over 100,000 rounds of accepted and refused calls.
- About 79,000 characters, each in a name that was added, renamed, stored and then found by a link. Also links with 400,000 combining marks or 200,000 choices, and saved changes that were misshapen or nested 9,990 deep.
- 20,000 shoppers at once, merges in listings with many exclusions, and a stored listing of a million variants.

### Bugs
**1. One `MergeValues` takes minutes if the values are excluded for many models.**
- *Input:* Modelo, with 100,000 values, comes first, as README.md advises. Voltagem has 110V, 127V and 220V. Each model is sold in one voltage, taking them in turn, and is excluded with the other two, which makes 200,000 pairs and 100,000 variants. Then apply `MergeValues("Voltagem", "110V", "127V")`.
- *Right answer:* about a second, which is what README.md gives for a change at the limit. Making the listing took 0.8 s, and `RemoveValue` of 110V took 0.7 s. No variant collides or retires.
- *What it did:* `Apply` took 4 min 24 s, with nothing else running. It took 33 s with 50,000 models, 8 s with 30,000 and 1 s with 10,000.
- *`RemoveOption` does it too.* With 20,000 models, each of one Marca among 20, removing Marca took 79 s, where an empty change takes 0.3 s. Unlike bug 3 above, these listings have only two options, and Modelo stays.

### Gaps for the owner to decide
README.md, NOTES.md or a ticket allows each of these. Each was tried, and could hurt a user.
1. **A merge can cut a product off from its stock feed for good.** Preto (2) is sold out, and Grafite (3) has 3 units. Merging Grafite into Preto asks for no resolution, and retires 2, which is Preto's own identifier. When the warehouse restocks, the feed 2: 50, 3: 0 skips the 50 as not transferred, and shoppers are offered no Preto. A `Transfer` can't be given afterwards, so it lasts until the warehouse changes its identifiers.
2. **A feed that lists only some identifiers drops transferred stock, with nothing skipped.** Grafite (3, with 3 units) is transferred into Preto (2, with 4), which makes 7. The feed 2: 4 then leaves 4, and reports nothing. If 3: 3 follows in a second batch, it's skipped as survivor missing, and the stock stays at 4.
3. **Different words that differ only in accents can't both be sold.** A mug's option Estampa with Vovô and Vovó, for a grandfather and a grandmother, is refused with "the name "Vovó" is already in use". The ticket asks for that, and the seller has no way to say that they differ, except by changing the words.
4. **A stored listing of a million variants loads, but no edit that was tried can be applied.** That's six options of 10 values, which the library once accepted. At the default limit, `Apply` fails with `TooLarge` for a rename that `Preview` accepts, and for `RemoveValue`, `Exclude` and `RemoveOption`, which would shrink it. With 4 GiB, `RemoveOption` works. README.md says under Size that such a listing can be edited as long as it doesn't grow, and only its rule on memory allows the refusal.
5. **Tidying a wide option in one change is slow.** With 40,000 values, a preview of merging them in pairs took 54 s, and of removing half of them 8 s. README.md does say that each such edit goes through every variant.
6. **A saved change with a wrong outer key reads back as an empty one.** `{"edit": [...]}`, or a bare edit with no `edits` around it, gives no error on reading, and `Preview` accepts it as changing nothing. A wrong key inside an edit is `Malformed`.
