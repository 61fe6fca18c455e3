# Product variant matrix
This is a library for a Go service that keeps marketplace listings. A product has *options*, such as color and voltage, and each option has *values*. Each combination of values that the seller hasn't excluded is a *variant*, with its own identifier and stock.

Sellers keep changing their options. The library previews what a change would do, keeps each variant's identifier through it, and refuses to lose stock without the seller's word. It also tells shoppers what they can still buy, and finds today's variant for an old order, stock feed or link. Your service keeps the storage and the feeds.

## Build it
You need Stet, Go 1.24 or later, and a C compiler.

    stet release variants.stet --lib c -o go/native
    cd go
    go run ./cmd/fanshop    # a tour of the calls
    go test ./...

To use it from another Go module, run `go mod edit -require variants@v0.0.0 -replace variants=PATH/go` there, where PATH is this folder.

## An example
A fan that's sold in three colors gets a choice of voltage, and then two of its colors are merged.

```go
package main

import (
	"errors"
	"fmt"
	"log"

	"variants"
)

func must[T any](value T, err error) T {
	if err != nil {
		log.Fatal(err)
	}
	return value
}

func main() {
	fan := must(variants.New())
	defer fan.Close()

	// The three colors get the identifiers 1, 2 and 3.
	must(fan.Apply(variants.Change{Edits: []variants.Edit{
		variants.AddOption("Cor", []string{"Branco", "Preto", "Azul"}, "Branco"),
	}}))
	levels := []variants.StockLevel{{Variant: 2, Stock: 4}, {Variant: 3, Stock: 3}}
	if err := fan.SetStock(levels...); err != nil {
		log.Fatal(err)
	}

	// The fans that are already on sale become the 127V ones.
	report := must(fan.Apply(variants.Change{Edits: []variants.Edit{
		variants.AddOption("Voltagem", []string{"127V", "220V"}, "127V"),
		variants.Exclude([]variants.Choice{{Option: "Cor", Value: "Azul"}, {Option: "Voltagem", Value: "220V"}}),
	}}))
	fmt.Println(len(report.Survive), "survive and", len(report.Appear), "appear")

	// Preto and Azul both have stock, so merging them is refused.
	merge := variants.Change{Edits: []variants.Edit{variants.MergeValues("Cor", "Azul", "Preto")}}
	_, err := fan.Apply(merge)
	fmt.Println("refused:", errors.Is(err, variants.UnresolvedCollision))
	for _, variant := range must(fan.Preview(merge)).Collide[0].Variants {
		fmt.Println("collides:", variant.ID, variant.Choices, "with", variant.Stock, "in stock")
	}

	// The seller keeps variant 2, and moves the stock of 3 to it.
	merge.Resolutions = []variants.Resolution{{Variant: 3, Into: 2, Stock: variants.Transfer}}
	must(fan.Apply(merge))
	kept := must(fan.Trace(3)).Variant
	fmt.Println("3 leads to", kept.ID, "with", kept.Stock, "in stock")

	// A shopper is offered only what's in stock, and Branco is sold out.
	fmt.Println("available:", must(fan.Available()))
	nearest := must(fan.Nearest(variants.Choice{Option: "Cor", Value: "Branco"}))
	fmt.Println("nearest to Branco:", nearest.Variant.ID, nearest.Differs)
}
```

It prints:

```text
3 survive and 2 appear
refused: true
collides: 2 [{Cor Preto} {Voltagem 127V}] with 4 in stock
collides: 3 [{Cor Azul} {Voltagem 127V}] with 3 in stock
3 leads to 2 with 7 in stock
available: [{Cor [Preto]} {Voltagem [127V]}]
nearest to Branco: 2 [{Cor Preto}]
```

## Changing a listing
1. Get the product from `Load`, or from `New` if it has never been stored. `Close` it when you're done.
2. Put the seller's edits in a `Change`. They can add, remove, rename and reorder options and values, merge two values, and exclude combinations or allow them again.
3. Call `Preview`. It changes nothing, and reports which variants would survive, appear, retire or collide.
4. Variants *collide* if the change would give them the same choices. If two of them have stock, add a `Resolution` for each stocked one that goes. It names the survivor, and says whether the stock is transferred or written off. Until then, `Apply` fails with `UnresolvedCollision`.
5. Stock is lost if its value is removed, its combination is excluded or a resolution writes it off. Add an `Agreement` for each retirement that the preview marks with `NeedsAgreement`, giving the most units that the seller agrees to lose. If one is missing, or the stock has grown past it, `Apply` fails with `UnagreedWriteOff`.
6. Call `Apply`, which makes all of the change or none of it.
7. Store the whole `Listing`, including its `Records`, as JSON. Then update your feeds from the report that `Apply` returned.

## The other calls
- `SetStock` sets the stock of current variants.
- `Available` takes a shopper's partial selection, and returns each option's values that still lead to stock.
- `Nearest` returns the variant in stock that changes the fewest of their choices, and says which it changes.
- `Trace` says what has become of an identifier, such as one on an old order, and which variant it leads to.
- `ImportFeed` sets stock from a feed that may use old identifiers, and returns those that it skipped.
- `ReadLink` puts an old link's selection into today's names, and says which choices it dropped.

Apart from those last three, and [late transfers](#finer-points), calls refuse old names and identifiers as unknown. Goroutines may share a `Product`. `go doc -all`, in go/, describes every call, edit and error.

## What's proved
Stet's prover checks the rules below for every input, from the JSON that Go sends to the JSON that it gets. They don't cover a call that fails with `TooLarge`, `Malformed` or `Internal`, even where they say that it's accepted, or a stored listing that's been altered or is out of date. They take Stet's JSON and Unicode libraries as given.

**Identifiers.** A variant keeps its identifier through any change, unless it collides or is *withdrawn* by `RemoveValue` or `Exclude`. Its choices alter only as [the edits say](core/goods.stet). Renaming and reordering keep every variant with its stock, and add none. No identifier is shared, given out again or 0. If a stored listing loads, it has the same identifiers, choices, stock, `NextID` and records of retired identifiers.

**Collisions.** A variant is only merged into one that it collides with, and if it has stock, only by a resolution that names them both. Apart from late transfers, every resolution that's accepted is for a collision, and is carried out. `Apply` accepts any change that `Preview` does, once such resolutions name every stocked variant that collides, and agreements cover every write-off.

**Stock.** After a change, each variant has the stock that it had, plus what was transferred to it. The rest equals the total that the report writes off, and none is written off without an agreement for all of it. `SetStock` is accepted exactly when every level is for a current variant and isn't negative, and it changes just those levels.

**Combinations.** A product has one variant for each combination that none of its exclusions covers, and no other. Renaming, reordering and adding leave the exclusions alone, and if a change ends with `Exclude`, the listing has those exclusions.

**Names.** No change makes two options, or two values of an option, that differ only in accents. Telling whether two names differ that way is only tested.

**Reports.** `Apply` reports exactly which variants survive, appear and retire, with their choices and stock, and a preview of the same product gives the same report. A preview marks a retirement with `NeedsAgreement` exactly when it writes off more than was agreed.

**Shoppers.** A selection is accepted exactly when it names existing values of different options. A value is offered exactly when it leads to a variant in stock along with the shopper's other choices. If anything is in stock, `Nearest` returns a variant in stock, no other in stock keeps more of the choices, and `Differs` has just those that it changes.

**Old identifiers.** Each variant that retires is recorded for good. Its identifier follows it through every later merge, always to a current variant, until that's withdrawn. Then it never leads anywhere again. `Trace` accepts exactly the identifiers that were given out, and gives the right status and variant.

**Feeds.** A current identifier counts for its own variant. A merged one counts for its survivor if every merge on the way, since any late transfer of its own, was a `Transfer`, and otherwise for none. Each current variant in a feed gets the sum of the last levels of the identifiers that count for it, and nothing else changes. Every other identifier is reported once, lowest first. A feed is refused exactly when a level is negative or a sum overflows.

**Links.** `ReadLink` accepts any selection, and returns one that the shoppers' calls accept, spelled as in the listing. A link that they already accept keeps its meaning, and loses no choice.

`Load` checks on every call that a listing's variants and records fit these rules. The limit of 100,000 variants is also checked on every call.

## What's only tested
Everything else is tested, by examples in Stet and Go, and by long random sessions that are compared with a plain model. In particular, these aren't proved:
- All of the Go code, including saving a `Change` and use by several goroutines at once, and the time and memory that a call takes.
- That `Preview` accepts valid changes and refuses invalid ones, and which error a refusal gives.
- That every stored listing loads again, with the same options, exclusions and former names, and that false records of choices, transfers or names are refused.
- Which names are valid or the same, how answers other than a link spell them, and the order of options, values and new identifiers.
- That `AddOption`, `AddValue` and `Exclude` add only what they name, and which exclusions are left by changes other than those above.
- Which variant survives a collision that has no resolution, and how ties for nearest are broken.
- A report's `Collide`, each retirement's share of what's written off, and the preview of a change that `Apply` would refuse.
- The choices that `Trace` says a variant had, and the reason that a feed gives for skipping an identifier.
- What a link means if it has a former name or other accents, and which of its choices are dropped.

Indexes and arithmetic that aren't proved are checked at run time. A bug there would return an `Internal` error, and leave the product as it was.

## Limits
**Feeds and storage**
- A feed has to give a survivor and its transferred identifiers together. If it's split into batches, it loses the transferred units.
- The library can't tell that a listing is out of date. If several processes load the same one, save it under a lock or a version check, or two could give out the same identifier.
- A build of this library from before `Records` drops them, so update every process that saves listings.
- Reading a saved `Change` in Go ignores a misspelled outer key, so `{"edit": [...]}` reads as a change that does nothing.

**Edits and names**
- Merging into a value with no exclusions, such as a new one, lifts the old value's exclusions. Renaming the value keeps them.
- Inner spaces count in names and links, so "220 V" isn't "220V". A few characters that show as blank, such as U+3164 and U+2800, are accepted as names.
- Different words that differ only in accents, such as Vovô and Vovó, can't be values of one option.

**Size and memory**
- A change fails with `TooManyVariants` if it would leave more than 100,000 variants, and also more than there were. Excluded combinations don't count, and only the end of the change is judged.
- A larger stored listing still loads, and can be edited as long as it doesn't grow. One of a million variants needs a higher memory limit to be edited.
- A call that needs over 1 GiB fails with `TooLarge` and changes nothing, and `SetMemoryLimit` sets another limit. `Apply` can fail that way after a preview succeeded, and `Listing` can after an edit. `Load` may use more, in proportion to its listing, so that whatever was stored can be loaded.
- Tangled exclusions can make `Preview`, `Apply` or `Load` fail with `TooLarge`, however few variants they leave. The default limit holds a few million partial combinations, and a change that may add variants can run out sooner, as with 4,000 random pairs among 20 options of 10 values. One option that decides the others, such as the model, is fine wherever it's shown.
- Records never expire. They count toward memory, but not toward the limit on variants. With five options, `Apply` reaches the default limit at about 4.5 million, and a change that retires most variants needs 4 to 30% more memory for them.
- A retired variant takes about 50 bytes of JSON with five options, and 3 more for each further option. A former name takes about 50, plus its own length and that of the names that it leads to.

**Speed**
- With 20,000 variants, a change takes about 0.2 s and a shopper's call about 2 ms. With 100,000, a change takes about 1 s with five options, and longer with more. With 500 models that decide five other options, a rename takes about 0.02 s with the model first, and 0.04 s with it last.
- Thousands of small edits in one change usually add little. But each one that adds or removes an option, or removes or merges a value, goes through every variant.
- Renaming every value of a wide option is slow, since each rename goes through the option's values. It takes about 0.2 s for 20,000 values, and 3 s for 100,000.
- Merging values or removing an option also rewrites the exclusions, which takes about as long as storing those that it finds and leaves. It may leave many: removing the model from those 500, with random values, leaves about 17,000.
- 90,000 records add about 8 ms to each `Apply`, `SetStock` or `ImportFeed`, 0.2 s to `Listing` and 0.1 s to `Load`. They don't slow shoppers, and former names that don't fit a link don't slow it.
- 100,000 accented names, current or former, add about 7 ms to `SetStock`, 0.1 s to `Load` and 16 MiB to a change.

## Finer points
[NOTES.md](NOTES.md) has the rules that aren't here, and [AGENTS.md](AGENTS.md) is a guide to the code.

**Names.** A new name fails with `BadName` if, once it's trimmed, it has a control or format character (Unicode's Cc and Cf), or only combining accents and spaces. It fails with `DuplicateName` if only accents set it apart from another option's, or from another value's of the same option. A name's own accents can be corrected, and a former name is free to use again. A stored listing with such names still loads, and can be shopped and edited by them, so that the seller can mend them.

**Accents.** These are the acute, grave, circumflex, tilde, diaeresis and cedilla, however they're encoded. Other marks, such as the ring of å, always count. Every call but `ReadLink` needs the accents of an existing name.

**Links.** A current name means what it means today, and a former name means what had it last, followed through later renames and merges. A value's former names stay with its option. An option's or a value's name that leads nowhere gets a second try without regard to accents, among current names, and then among former ones if no current one fits. A choice is dropped if a name is blank or still leads nowhere, if the names that fit lead to different things, or if an earlier choice that was kept has the same option.

**Agreements.** An agreement fails with `BadAgreement` if it's negative, or if its variant survives or has its stock transferred. It fails with `UnknownVariant` if there's no such variant, and with `RepeatedVariant` if that already has one.

**Waiting.** No call waits for a preview, and `Available`, `Nearest`, `ReadLink` and `Trace` wait for no other call. Each of those five answers for the product as it was when the call began, and keeps that state in memory until it ends.

**Saved changes.** A `Change` can be saved as JSON while the seller decides, and reads back the same. An edit of an unknown kind or shape fails with `Malformed` when it's used.

**Records.** A listing that was stored without records loads with none, and its retired identifiers are then `Unrecorded`. Records that can't be true fail with `BadListing`.

**Skipped identifiers.** A feed skips an identifier as unknown, unrecorded, withdrawn, not transferred or survivor missing, whichever fits first.

**Late transfers.** If feeds skip an identifier as not transferred, give any change, even one with no edits, a `Transfer` from it into the variant that it leads to before that change. Feeds then count it as if every merge on its way so far had been a `Transfer`. That doesn't cover others that were merged into it, or later merges, even in the same change. It's proved that a late transfer can be added to any accepted change that has no resolution for that identifier, and that it alters no stock or report. Any other resolution for a retired identifier fails with `UnknownVariant`, and the same one twice with `RepeatedVariant`.
