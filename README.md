# Product variant matrix
A library for a Go service that keeps marketplace listings. It knows a product's options and their valid combinations, and keeps each variant's identifier as the seller adds, merges and removes sizes, colors and voltages. It also tells shoppers what they can still buy. The service keeps the storage and the feeds.

## Build it and try it
You need Stet, Go 1.24 or later, and a C compiler.

    stet release variants.stet --lib c -o go/native
    cd go
    go run ./cmd/fanshop    # a seller edits a fan's listing, and a shopper browses it
    go test ./...

To use it from another Go module, run `go mod edit -require variants@v0.0.0 -replace variants=PATH/go` there.

```go
package main

import (
	"fmt"
	"log"

	"variants"
)

func must[T any](value T, err error) T {
	if err != nil {
		log.Fatal(err)
	}
	return value
}

func main() {
	fan := must(variants.New())
	defer fan.Close()

	must(fan.Apply(variants.Change{Edits: []variants.Edit{
		variants.AddOption("Cor", []string{"Branco", "Preto", "Azul"}, "Branco"),
	}}))
	if err := fan.SetStock(variants.StockLevel{Variant: 2, Stock: 4}); err != nil {
		log.Fatal(err)
	}

	// The three fans that are already on sale are the 127V ones.
	change := variants.Change{Edits: []variants.Edit{
		variants.AddOption("Voltagem", []string{"127V", "220V"}, "127V"),
		variants.Exclude([]variants.Choice{{Option: "Cor", Value: "Azul"}, {Option: "Voltagem", Value: "220V"}}),
	}}
	preview := must(fan.Preview(change))
	fmt.Println(len(preview.Survive), len(preview.Appear)) // 3 2
	must(fan.Apply(change))

	fmt.Println(must(fan.Available())) // [{Cor [Preto]} {Voltagem [127V]}]
	nearest := must(fan.Nearest(variants.Choice{Option: "Cor", Value: "Azul"}))
	fmt.Println(nearest.Variant.ID, nearest.Differs) // 2 [{Cor Preto}]
}
```

## The calls
| Call | What it does |
|-|-|
| `New`, `Load`, `Listing`, `Close` | Make a product, or turn it from and into a `Listing`, which can be stored as JSON |
| `Preview` | Reports which variants a change would let survive, appear, retire or collide |
| `Apply` | Makes all of a change or none of it, and returns the same report |
| `SetStock` | Sets stock levels, by variant |
| `Available` | Takes a partial selection, and returns each option's values that lead to stock |
| `Nearest` | Returns the variant in stock that changes the fewest choices, and says which it changes |

- **Edits** are `AddOption`, `RemoveOption`, `RenameOption`, `ReorderOptions`, `AddValue`, `RemoveValue`, `RenameValue`, `ReorderValues`, `MergeValues`, `Exclude` and `Allow`.
- **Collisions.** If two stocked variants would become one, `Apply` fails with `UnresolvedCollision`. Show the seller the preview's `Collide`, and apply again with a `Resolution` for each stocked variant that goes. It names the survivor, and says whether the stock is transferred or written off.
- **Storage.** Store the whole `Listing`. Goroutines may share a `Product`. But if several processes load the same listing, save under a lock or a version check, or two of them could give out the same identifier.
- **Size.** Every valid combination is held in memory. A call that needs over 1 GiB fails with `TooLarge` and changes nothing, and `SetMemoryLimit` sets another limit. With 20,000 combinations, an edit takes about 0.2 s and a shopper's call about 2 ms.

`go doc -all`, in go/, has the details, and NOTES.md has the finer rules. The logic is in core/, and variants.stet exports it.

## What's proved
These hold for every call that returns an answer:
- A change that only renames and reorders leaves every identifier on the same values.
- Two stocked variants that the edits bring to one combination are collapsed only if a resolution names one of them as the one to go. A change with no resolution, `RemoveValue` or `Exclude` leaves every stocked variant with its identifier and its stock.
- No two variants of a product share an identifier or a combination, and a change never gives out an identifier that the product has used before.
- The stock before a change equals the stock after it, plus what its report writes off.
- Every value that's offered leads to a variant in stock along with the shopper's other choices, and every value that does is offered.
- The variant that's picked as nearest is in stock, and none in stock keeps more of the shopper's choices. One is picked whenever anything is in stock.

## What's only tested
Long random sessions are compared with a plain model, and there are examples in Stet and Go. They cover:
- that valid calls are accepted, and that names are matched to the right values on the way in and out
- which combination each other kind of edit takes a variant to, which variant survives a collision, and where transferred stock goes
- that the variants are exactly the combinations that aren't excluded, which `Load` also checks on every call
- the rest of the report, that a preview matches it, and how ties for nearest are broken
- `SetStock`, storing and loading, and all of the Go code, including use by several goroutines at once

Indexes and arithmetic that aren't proved are checked at run time. A bug there would return an `Internal` error, and leave the product as it was.
