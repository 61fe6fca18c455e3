// Fanshop plays an integration service, as a seller edits a fan's listing and a shopper browses it.
// An order, a stock feed and a link from before the edits still find their variant.
package main

import (
	"encoding/json"
	"errors"
	"fmt"
	"log"
	"strings"

	"variants"
)

func main() {
	if err := run(); err != nil {
		log.Fatal(err)
	}
}

func run() error {
	stored, err := sell()
	if err != nil {
		return err
	}

	var listing variants.Listing
	if err := json.Unmarshal(stored, &listing); err != nil {
		return err
	}
	fan, err := variants.Load(listing)
	if err != nil {
		return err
	}
	defer fan.Close()

	if err := catchUp(fan); err != nil {
		return err
	}
	return shop(fan)
}

// sell makes the seller's edits, and returns what the service would put in its database.
func sell() ([]byte, error) {
	fan, err := variants.New()
	if err != nil {
		return nil, err
	}
	defer fan.Close()

	colors := variants.AddOption("Cor", []string{"Branco", "Preto", "Grafite"}, "Branco")
	if err := edit(fan, "List a fan in three colors", colors); err != nil {
		return nil, err
	}

	err = fan.SetStock(
		variants.StockLevel{Variant: 1, Stock: 5},
		variants.StockLevel{Variant: 2, Stock: 3},
		variants.StockLevel{Variant: 3, Stock: 2},
	)
	if err != nil {
		return nil, err
	}

	err = edit(fan, "Add a voltage, with no Grafite at 220V",
		variants.AddOption("Voltagem", []string{"127V", "220V"}, "127V"),
		variants.Exclude([]variants.Choice{
			{Option: "Cor", Value: "Grafite"}, {Option: "Voltagem", Value: "220V"},
		}))
	if err != nil {
		return nil, err
	}

	err = edit(fan, "Merge Grafite into Preto", variants.MergeValues("Cor", "Grafite", "Preto"))
	if err != nil {
		return nil, err
	}

	if err := edit(fan, "Stop selling Branco", variants.RemoveValue("Cor", "Branco")); err != nil {
		return nil, err
	}

	listing, err := fan.Listing()
	if err != nil {
		return nil, err
	}
	return json.Marshal(listing)
}

func edit(product *variants.Product, title string, edits ...variants.Edit) error {
	fmt.Println(title)
	change := variants.Change{Edits: edits}
	report, err := product.Apply(change)
	if errors.Is(err, variants.UnresolvedCollision) {
		fmt.Println("  refused:", err)
		if report, err = product.Preview(change); err != nil {
			return err
		}
		change.Resolutions = askSeller(report.Collide)
		report, err = product.Apply(change)
	}
	if errors.Is(err, variants.UnagreedWriteOff) {
		fmt.Println("  refused:", err)
		if report, err = product.Preview(change); err != nil {
			return err
		}
		change.Agreements = askToWriteOff(report.Retire)
		report, err = product.Apply(change)
	}
	if err != nil {
		return err
	}

	for _, variant := range report.Survive {
		fmt.Println("  survives", describe(variant))
	}
	for _, variant := range report.Appear {
		fmt.Println("  appears ", describe(variant))
	}
	for _, retired := range report.Retire {
		fmt.Printf("  retires  %s, %d written off\n", describe(retired.Variant), retired.WrittenOff)
	}
	return nil
}

// askSeller stands for a screen on which the seller decides. This one pools the stock in the oldest.
func askSeller(collisions []variants.Collision) (resolutions []variants.Resolution) {
	for _, collision := range collisions {
		if collision.Kept != 0 {
			continue
		}
		oldest := collision.Variants[0]
		for _, other := range collision.Variants[1:] {
			fmt.Printf("  the seller moves the stock of #%d to #%d\n", other.ID, oldest.ID)
			resolutions = append(resolutions,
				variants.Resolution{Variant: other.ID, Into: oldest.ID, Stock: variants.Transfer})
		}
	}
	return resolutions
}

// askToWriteOff stands for another screen. This seller agrees to lose the stock that it shows.
func askToWriteOff(retirements []variants.Retirement) (agreements []variants.Agreement) {
	for _, retired := range retirements {
		if retired.NeedsAgreement {
			id, units := retired.Variant.ID, retired.WrittenOff
			fmt.Printf("  the seller agrees to write off up to %d of #%d\n", units, id)
			agreements = append(agreements, variants.Agreement{Variant: id, Units: units})
		}
	}
	return agreements
}

// catchUp hears from an order desk and a warehouse that still use the old identifiers.
func catchUp(fan *variants.Product) error {
	fmt.Println("Old orders name #1 and #3")
	for _, id := range []variants.ID{1, 3} {
		trace, err := fan.Trace(id)
		if err != nil {
			return err
		}
		fmt.Printf("  #%d %s is %s\n", id, spell(trace.Had), trace.Status)
		if trace.Variant != nil {
			fmt.Println("  so send", describe(*trace.Variant))
		}
	}

	fmt.Println("A warehouse counts 1 of #1, 4 of #2 and 2 of #3")
	skipped, err := fan.ImportFeed(
		variants.StockLevel{Variant: 1, Stock: 1},
		variants.StockLevel{Variant: 2, Stock: 4},
		variants.StockLevel{Variant: 3, Stock: 2},
	)
	for _, line := range skipped {
		fmt.Printf("  skipped %d of #%d: %s\n", line.Stock, line.Variant, line.Reason)
	}
	return err
}

func shop(fan *variants.Product) error {
	fmt.Println("A shopper picks Preto")
	black := variants.Choice{Option: "Cor", Value: "Preto"}
	offers, err := fan.Available(black)
	if err != nil {
		return err
	}
	for _, offer := range offers {
		fmt.Printf("  %s: %s\n", offer.Option, strings.Join(offer.Values, ", "))
	}

	fmt.Println("An old link asks for Grafite at 220V, in size G")
	link, err := fan.ReadLink(
		variants.Choice{Option: "Voltagem", Value: "220V"},
		variants.Choice{Option: "Cor", Value: "Grafite"},
		variants.Choice{Option: "Tamanho", Value: "G"},
	)
	if err != nil {
		return err
	}
	fmt.Printf("  today that's %s, without %s\n", spell(link.Selection), spell(link.Dropped))

	nearest, err := fan.Nearest(link.Selection...)
	if err != nil {
		return err
	}
	if nearest == nil {
		fmt.Println("  sold out")
		return nil
	}
	fmt.Println("  nearest", describe(nearest.Variant))
	for _, choice := range nearest.Differs {
		fmt.Printf("  but its %s is %s\n", choice.Option, choice.Value)
	}
	return nil
}

func describe(variant variants.Variant) string {
	return fmt.Sprintf("#%d %s (%d in stock)", variant.ID, spell(variant.Choices), variant.Stock)
}

func spell(choices []variants.Choice) string {
	var values []string
	for _, choice := range choices {
		values = append(values, choice.Value)
	}
	return strings.Join(values, " ")
}
