# Product variant matrix
A library for a Go service that keeps marketplace listings. It knows a product's options and their valid combinations, and keeps each variant's identifier as the seller adds, merges and removes sizes, colors and voltages. It also tells shoppers what they can still buy, and finds the variant for an old order, stock feed or link. The service keeps the storage and the feeds.

## Build it and try it
You need Stet, Go 1.24 or later, and a C compiler.

    stet release variants.stet --lib c -o go/native
    cd go
    go run ./cmd/fanshop    # a seller edits a fan's listing, and old orders, feeds and links catch up
    go test ./...

To use it from another Go module, run `go mod edit -require variants@v0.0.0 -replace variants=PATH/go` there.

```go
package main

import (
	"fmt"
	"log"

	"variants"
)

func must[T any](value T, err error) T {
	if err != nil {
		log.Fatal(err)
	}
	return value
}

func main() {
	fan := must(variants.New())
	defer fan.Close()

	must(fan.Apply(variants.Change{Edits: []variants.Edit{
		variants.AddOption("Cor", []string{"Branco", "Preto", "Azul"}, "Branco"),
	}}))
	if err := fan.SetStock(variants.StockLevel{Variant: 2, Stock: 4}); err != nil {
		log.Fatal(err)
	}

	// The three fans that are already on sale are the 127V ones.
	change := variants.Change{Edits: []variants.Edit{
		variants.AddOption("Voltagem", []string{"127V", "220V"}, "127V"),
		variants.Exclude([]variants.Choice{{Option: "Cor", Value: "Azul"}, {Option: "Voltagem", Value: "220V"}}),
	}}
	preview := must(fan.Preview(change))
	fmt.Println(len(preview.Survive), len(preview.Appear)) // 3 2
	must(fan.Apply(change))

	fmt.Println(must(fan.Available())) // [{Cor [Preto]} {Voltagem [127V]}]
	nearest := must(fan.Nearest(variants.Choice{Option: "Cor", Value: "Azul"}))
	fmt.Println(nearest.Variant.ID, nearest.Differs) // 2 [{Cor Preto}]
}
```

## The calls
| Call | What it does |
|-|-|
| `New`, `Load`, `Listing`, `Close` | Make a product, or turn it from and into a `Listing`, which can be stored as JSON |
| `Preview` | Reports which variants a change would let survive, appear, retire or collide |
| `Apply` | Makes all of a change or none of it, and returns the same report |
| `SetStock` | Sets stock levels, by variant |
| `Available` | Takes a partial selection, and returns each option's values that lead to stock |
| `Nearest` | Returns the variant in stock that changes the fewest choices, and says which it changes |
| `Trace` | Says whether an identifier is `Current`, `Merged`, `Withdrawn` or `Unrecorded`, with the variant that it leads to and the choices that it had |
| `ImportFeed` | Sets stock levels by identifier, old or current, and returns those that it skipped |
| `ReadLink` | Puts a selection into today's names, even if it has lost its accents, and says which choices it dropped |

- **Edits** are `AddOption`, `RemoveOption`, `RenameOption`, `ReorderOptions`, `AddValue`, `RemoveValue`, `RenameValue`, `ReorderValues`, `MergeValues`, `Exclude` and `Allow`.
- **Names.** An edit that adds or renames an option or value fails with `BadName` if the new name, once its outer spaces are trimmed, has a control or format character (Unicode's Cc and Cf), such as a byte-order mark, or if it has only combining accents and spaces. A stored listing with such names still loads, and can be shopped and edited by them, so that the seller can rename or merge them.
- **Accents** are the acute, grave, circumflex, tilde, diaeresis and cedilla, however they're encoded. Other marks, such as the ring of å, always count. A new name that differs only in accents from another option's, or from that of another value of the same option, fails with `DuplicateName`, in a preview too. An option or value can still be renamed to correct its own accents, and a former name is free to use again. The shoppers' calls, and edits that refer to an existing option or value, need its accents. A stored listing that has both Limão and Limao still loads, and can be shopped and edited by those names, so that the seller can merge them or rename one to something else.
- **Collisions.** If two stocked variants would become one, `Apply` fails with `UnresolvedCollision`. Show the seller the preview's `Collide`, and apply again with a `Resolution` for each stocked variant that goes. It names the survivor, and says whether the stock is transferred or written off.
- **Write-offs.** `RemoveValue`, `Exclude` and a `WriteOff` resolution lose a variant's stock. That takes an `Agreement` in the same change, which names the variant and the most units that the seller agrees to lose. If one is missing, or the stock has grown past it, the preview marks the retirement with `NeedsAgreement`, and `Apply` fails with `UnagreedWriteOff`. Both calls refuse an agreement that's negative, or whose variant survives or has its stock transferred (`BadAgreement`), doesn't exist (`UnknownVariant`) or already has one (`RepeatedVariant`).
- **Saving a change.** A `Change` can be saved as JSON while the seller decides, and reads back the same. An edit of an unknown kind or shape fails with `Malformed` when it's used.
- **Old identifiers.** A merged identifier leads, through any later merges, to its survivor. If it or one that it collapsed into is removed or excluded, it's withdrawn for good. One that retired before the listing kept records is unrecorded. `Trace` fails with `UnknownVariant` for one that was never given out.
- **Feeds.** Each current variant in a feed gets its own level, plus those of the identifiers that were merged into it with a `Transfer` at every step. The rest are skipped as unknown, unrecorded, withdrawn, not transferred or survivor missing, whichever fits first. If an identifier is given twice, its later level counts. A negative level (`NegativeStock`) or a sum that overflows (`TooMuchStock`) refuses the whole feed.
- **Late transfers.** If feeds skip an identifier as not transferred, give any change, with or without edits, a `Transfer` from it into the variant that it leads to before that change. Feeds then count it as if every collapse on its way so far had been a `Transfer`. That doesn't hold for others that were merged into it, or for later collapses, even in the same change. It moves no stock, and adds nothing to the report. Any other resolution for a retired identifier fails with `UnknownVariant`, and the same one twice in a change with `RepeatedVariant`.
- **Links.** A current name means what it means today, and a former name means what had it last, followed through later renames and merges. A value's former names stay with its option. A name that leads nowhere as it's spelled is tried again without regard to accents, the option's and the value's each by itself. That second try looks at current names, and then at former ones if no current one fits. A choice is dropped if a name is blank or still leads nowhere, the names that fit lead to different things, or an earlier choice that was kept has the same option. The other calls still refuse old identifiers and names, and a former name is free to use again.
- **Storage.** Store the whole `Listing`, including its `Records`. One that was stored without them loads with none, and records that can't be true fail with `BadListing`. An older build of this library drops them, so update every process that saves listings. Goroutines may share a `Product`. But if several processes load the same listing, save under a lock or a version check, or two of them could give out the same identifier.
- **Waiting.** No call waits for a preview, and `Available`, `Nearest`, `ReadLink` and `Trace` wait for no other call. Each of those five answers for the product as it was when the call began, and keeps that state in memory until it ends.
- **Size.** `Preview` and `Apply` fail with `TooManyVariants` if a change would leave more than 100,000 variants, and also more than there were. Excluded combinations don't count, and only the end of the change is judged. A stored listing that's larger still loads, and can be edited as long as it doesn't grow.
- **Memory.** Every valid combination is held in memory. A call that needs over 1 GiB fails with `TooLarge` and changes nothing, and `SetMemoryLimit` sets another limit. `Load` may use more, in proportion to its listing, so that whatever was stored can be loaded. `Listing` can still fail with `TooLarge` after an edit, so store the listing before you send the edit's report to a feed.
- **Tangled exclusions.** If one option, such as the model, decides the others, it may be shown anywhere. With 500 models and five other options, a rename takes about 0.02 s with the model first, and 0.04 s with it last. Other exclusions can be so tangled that `Preview`, `Apply` or `Load` fails with `TooLarge`, however few variants they leave. Combinations are worked out an option at a time, and the partial ones that aren't excluded yet have to fit in memory, which at the default limit holds a few million. A change that may add variants counts them first, and that can run out sooner, as with 4,000 random pairs among 20 options of 10 values.
- **What records cost.** They never expire, and don't count toward the limit on variants. Each retired variant takes about 50 bytes of JSON with five options, and 3 more for each further option. Each spelling of a choice is stored once for all of them. Each former name takes about 50 bytes, plus its own length and that of the names that it leads to. So removing an option of 10 values from 100,000 variants adds 4.6 MB. Those 90,000 records add about 8 ms to each `Apply`, `SetStock` or `ImportFeed`, 0.2 s to `Listing` and 0.1 s to `Load`. Shoppers' calls neither read them nor wait for those calls. They do count toward a call's memory: a change that retires most variants needs 4 to 30% more for them, and with five options, `Apply` reaches the default limit at about 4.5 million records. Past that, raise it with `SetMemoryLimit`.
- **What accents cost.** Each accented name, current or former, is also kept in an index, which isn't stored. With 100,000 of them, a change needs about 16 MiB more, `SetStock` takes about 7 ms more, and `Load` about 0.1 s more. A link's second try doesn't go through the former names that don't fit.
- **Speed.** With 20,000 combinations, a change takes about 0.2 s and a shopper's call about 2 ms. At the limit, a change takes about 1 s with five options, and longer with more. A change may have thousands of edits, but each one that adds or removes an option, or removes or merges a value, goes through every variant. Merging values or removing an option also rewrites the exclusions, which takes about as long as storing those that it finds and leaves. It may leave many: removing Modelo from 500 models with random values of five other options leaves about 17,000.

`go doc -all`, in go/, has the details, and NOTES.md has the finer rules. The logic is in core/, and variants.stet exports it.

## What's proved
These rules are proved of the library, from the JSON that Go sends to the JSON that it gets. The Go code around it is only tested. So is the time that a call takes, and a change that renames each of 100,000 values takes minutes ([REVIEWS.md](REVIEWS.md)).

No rule covers a call that fails with `TooLarge`, `Malformed` or `Internal`, even a rule that says the call is accepted. Nor do they cover a stored listing that the service has changed, or that's out of date.

A variant's *choices* are its options and values by name, such as Cor Azul and Voltagem 220V. [core/goods.stet](core/goods.stet) says what each edit does to them. A variant is *withdrawn* if `RemoveValue` or `Exclude` covers it. Two variants *collide* if a change would give them the same choices.

**Identifiers**
- A variant keeps its identifier through any change, unless it's withdrawn or collides. An identifier that survives has its old choices, altered only as the edits say.
- A change that only renames and reorders keeps every variant with its stock, and adds none.
- No two variants of a product share an identifier or a combination, and a change never gives out an identifier that the product has used before. No identifier is 0, which Go uses for none.
- If a listing that was stored loads, it has the same identifiers, each with its choices and its stock, and the same `NextID`.

**Collisions and stock**
- A variant can only be merged into one that it collides with. If it has stock, that takes a resolution that names them both.
- `Apply` accepts any change that `Preview` does, once resolutions other than late transfers name every stocked variant that collides, and agreements cover the stock of each one that's withdrawn or resolved as a `WriteOff`.
- Apart from late transfers, `Apply` accepts a resolution only for two variants that collide. Its `Into` survives, and the other retires.
- After a change, each variant has the stock that it had, plus what those resolutions transfer to it. The rest of the stock equals the total that the report writes off.
- A change never writes off a variant's stock without an agreement for all of it. `Apply` refuses a negative agreement, or two for one variant.
- `SetStock` is accepted exactly when every level is for a variant that exists, and isn't negative. It changes only those variants' stock, each to its last level.

**Combinations**
- A product has a variant for every combination that none of its exclusions covers, and for no other. That's checked on every call of `Load`, and proved of the other calls.
- A change that only renames, reorders and adds options or values leaves the exclusions alone. If a change's last edit is `Exclude`, the listing has those exclusions. Which exclusions any other change leaves is only tested.
- No change leaves more than 100,000 variants and also more than there were. That's checked on every call.

**Names**
- No change leaves two options, or two values of an option, that differ only in accents, unless both were there before under those names. Telling whether two names differ only in accents is only tested.

**Reports**
- `Apply`'s `Survive` and `Appear` together list just the variants that the product now has, once each, with their choices and stock. The old identifiers are in `Survive`, and the new ones in `Appear`.
- `Apply`'s `Retire` lists each old variant that has gone, as it was, and no other variant.
- A preview's retirement has `NeedsAgreement` exactly when its `WrittenOff` is more than the change agrees to.
- If `Apply` accepts a change, `Preview` of the same product gives the same report.

**Shoppers**
- A selection is accepted exactly when it names existing values of different options.
- Every value that's offered leads to a variant in stock along with the shopper's other choices, and every value that does is offered.
- The nearest variant is in stock, and none in stock keeps more of the shopper's choices. There's one whenever anything is in stock.
- `Differs` has the variant's value for each choice that it changes, and nothing else.

**Old identifiers, feeds and links**
- A change records each variant that it retires, and no identifier loses its record.
- An old identifier follows its variant through every change and merge, and leads nowhere once that variant is withdrawn. One that was given out and leads nowhere never leads anywhere again.
- `Trace` is accepted exactly for the identifiers from 1 to below `NextID`. It gives the right status, and the variant that the identifier leads to, with its choices and stock.
- No identifier is both current and retired, or has a record without having been given out, and a merged one always leads to a current variant. That's checked on every call of `Load`, and proved of the other calls.
- In a feed, a current identifier counts for its own variant. A merged one counts for the variant that it leads to if every merge on the way, since its own last late transfer if it has had one, was a `Transfer`, and otherwise for none.
- Any merged identifier's late transfer can be added to a change that `Apply` accepts, and that has no resolution for it yet. It's still accepted, with the same report, variants and stock.
- `ImportFeed` is accepted exactly when no level is negative and no variant's sum overflows. Each current variant in the feed gets the sum of the last levels of the identifiers that count for it, and nothing else changes. Every other identifier is reported once, lowest first, with its last level.
- If a listing that was stored loads, it has the same record of each retired identifier.
- `ReadLink` accepts any selection, and the shoppers' calls accept the one that it returns, whose names are spelled just as in the listing.
- A link that the shoppers' calls already accept keeps its meaning, and loses no choice. For any other link, such as one with a former name or a lost accent, it's only tested that `ReadLink` keeps the right choices.

The proofs take Stet's JSON and Unicode libraries as given. They treat Azul and AZUL as one name, so which spelling an answer shows is only tested, except for `ReadLink`.

## What's only tested
Long random sessions are compared with a plain model, which keeps every edit and collapse, and goes back through them for each trace, feed and link. They spell names in many ways, sometimes start from a stored listing whose names differ only in accents, and include wrong edits, resolutions, agreements, stock levels and selections. There are also examples in Stet and Go. The tests cover:
- that `Preview` accepts valid edits, resolutions and agreements, that other invalid ones are refused, the code of each refusal, and which variant `UnagreedWriteOff` names
- that `TooManyVariants` is given only for a change that's over the limit, and in place of `TooLarge` for one that's far over
- that edits refuse names with control or format characters, or of only accents, and that a stored listing loads with such names, or with too many variants
- that a name's own accents can be corrected, that a former name can be used again with any accents, and that a stored listing loads with names that differ only in accents
- that every listing that's stored can be loaded, with the same options and exclusions, and under the same memory limit
- which names count as the same, how they're spelled in answers, and the order of options, values and choices
- that `AddOption` and `AddValue` add just the values that they name
- which exclusions are left by `Allow`, `RemoveValue`, `RemoveOption`, `MergeValues` and an `Exclude` that isn't the last edit, and that `Exclude` adds no others
- that a collision with one stocked variant needs no resolution, which variant survives a collision that has none, and how ties for nearest are broken
- the rest of the report: `Collide`, each retirement's `Into` and its share of what's written off, and the preview of a change that would be refused
- the choices that `Trace` says a variant had, and the reason that's given for skipping an identifier
- what a former name or one with other accents leads to, which choices of an old or blank link are dropped, and that storing and loading changes neither
- that false records of choices, transfers or former names are refused, and that a listing with no records is stored as before
- that records don't slow the shoppers' calls, and that former names that don't fit don't slow a link
- that a change with many small edits is about as quick as one with none
- that a merge, or the removal of an option, is quick among many exclusions
- that no call waits for a preview
- that a listing in which one option decides the others is accepted, and about as quick, in any display order, and that new identifiers are given in that order
- all of the Go code, including saving a `Change` as JSON, and use by several goroutines at once

Indexes and arithmetic that aren't proved are checked at run time. A bug there would return an `Internal` error, and leave the product as it was.
