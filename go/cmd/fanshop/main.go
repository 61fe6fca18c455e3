// Fanshop plays an integration service, as a seller edits a fan's listing and a shopper browses it.
package main

import (
	"encoding/json"
	"errors"
	"fmt"
	"log"
	"strings"

	"variants"
)

func main() {
	if err := run(); err != nil {
		log.Fatal(err)
	}
}

func run() error {
	stored, err := sell()
	if err != nil {
		return err
	}
	return shop(stored)
}

// sell makes the seller's edits, and returns what the service would put in its database.
func sell() ([]byte, error) {
	fan, err := variants.New()
	if err != nil {
		return nil, err
	}
	defer fan.Close()

	colors := variants.AddOption("Cor", []string{"Branco", "Preto", "Grafite"}, "Branco")
	if err := edit(fan, "List a fan in three colors", colors); err != nil {
		return nil, err
	}

	err = fan.SetStock(
		variants.StockLevel{Variant: 1, Stock: 5},
		variants.StockLevel{Variant: 2, Stock: 3},
		variants.StockLevel{Variant: 3, Stock: 2},
	)
	if err != nil {
		return nil, err
	}

	err = edit(fan, "Add a voltage, with no Grafite at 220V",
		variants.AddOption("Voltagem", []string{"127V", "220V"}, "127V"),
		variants.Exclude([]variants.Choice{
			{Option: "Cor", Value: "Grafite"}, {Option: "Voltagem", Value: "220V"},
		}))
	if err != nil {
		return nil, err
	}

	err = edit(fan, "Merge Grafite into Preto", variants.MergeValues("Cor", "Grafite", "Preto"))
	if err != nil {
		return nil, err
	}

	if err := edit(fan, "Stop selling Branco", variants.RemoveValue("Cor", "Branco")); err != nil {
		return nil, err
	}

	listing, err := fan.Listing()
	if err != nil {
		return nil, err
	}
	return json.Marshal(listing)
}

func edit(product *variants.Product, title string, edits ...variants.Edit) error {
	fmt.Println(title)
	change := variants.Change{Edits: edits}
	report, err := product.Apply(change)
	if errors.Is(err, variants.UnresolvedCollision) {
		fmt.Println("  refused:", err)
		if report, err = product.Preview(change); err != nil {
			return err
		}
		change.Resolutions = askSeller(report.Collide)
		report, err = product.Apply(change)
	}
	if errors.Is(err, variants.UnagreedWriteOff) {
		fmt.Println("  refused:", err)
		if report, err = product.Preview(change); err != nil {
			return err
		}
		change.Agreements = askToWriteOff(report.Retire)
		report, err = product.Apply(change)
	}
	if err != nil {
		return err
	}

	for _, variant := range report.Survive {
		fmt.Println("  survives", describe(variant))
	}
	for _, variant := range report.Appear {
		fmt.Println("  appears ", describe(variant))
	}
	for _, retired := range report.Retire {
		fmt.Printf("  retires  %s, %d written off\n", describe(retired.Variant), retired.WrittenOff)
	}
	return nil
}

// askSeller stands for a screen on which the seller decides. This one pools the stock in the oldest.
func askSeller(collisions []variants.Collision) (resolutions []variants.Resolution) {
	for _, collision := range collisions {
		if collision.Kept != 0 {
			continue
		}
		oldest := collision.Variants[0]
		for _, other := range collision.Variants[1:] {
			fmt.Printf("  the seller moves the stock of #%d to #%d\n", other.ID, oldest.ID)
			resolutions = append(resolutions,
				variants.Resolution{Variant: other.ID, Into: oldest.ID, Stock: variants.Transfer})
		}
	}
	return resolutions
}

// askToWriteOff stands for another screen. This seller agrees to lose the stock that it shows.
func askToWriteOff(retirements []variants.Retirement) (agreements []variants.Agreement) {
	for _, retired := range retirements {
		if retired.NeedsAgreement {
			id, units := retired.Variant.ID, retired.WrittenOff
			fmt.Printf("  the seller agrees to write off up to %d of #%d\n", units, id)
			agreements = append(agreements, variants.Agreement{Variant: id, Units: units})
		}
	}
	return agreements
}

func shop(stored []byte) error {
	var listing variants.Listing
	if err := json.Unmarshal(stored, &listing); err != nil {
		return err
	}
	fan, err := variants.Load(listing)
	if err != nil {
		return err
	}
	defer fan.Close()

	fmt.Println("A shopper picks Preto")
	black := variants.Choice{Option: "Cor", Value: "Preto"}
	offers, err := fan.Available(black)
	if err != nil {
		return err
	}
	for _, offer := range offers {
		fmt.Printf("  %s: %s\n", offer.Option, strings.Join(offer.Values, ", "))
	}

	fmt.Println("An old link asks for Preto at 220V")
	nearest, err := fan.Nearest(variants.Choice{Option: "Voltagem", Value: "220V"}, black)
	if err != nil {
		return err
	}
	if nearest == nil {
		fmt.Println("  sold out")
		return nil
	}
	fmt.Println("  nearest", describe(nearest.Variant))
	for _, choice := range nearest.Differs {
		fmt.Printf("  but its %s is %s\n", choice.Option, choice.Value)
	}
	return nil
}

func describe(variant variants.Variant) string {
	var values []string
	for _, choice := range variant.Choices {
		values = append(values, choice.Value)
	}
	return fmt.Sprintf("#%d %s (%d in stock)", variant.ID, strings.Join(values, " "), variant.Stock)
}
