package main

func Example() {
	main()
	// Output:
	// List a fan in three colors
	//   survives #1 Branco (0 in stock)
	//   appears  #2 Preto (0 in stock)
	//   appears  #3 Grafite (0 in stock)
	// Add a voltage, with no Grafite at 220V
	//   survives #1 Branco 127V (5 in stock)
	//   survives #2 Preto 127V (3 in stock)
	//   survives #3 Grafite 127V (2 in stock)
	//   appears  #4 Branco 220V (0 in stock)
	//   appears  #5 Preto 220V (0 in stock)
	// Merge Grafite into Preto
	//   refused: the stocked variants [3] would collapse into others, and need resolutions
	//   the seller moves the stock of #3 to #2
	//   survives #1 Branco 127V (5 in stock)
	//   survives #2 Preto 127V (5 in stock)
	//   survives #4 Branco 220V (0 in stock)
	//   survives #5 Preto 220V (0 in stock)
	//   retires  #3 Grafite 127V (2 in stock), 0 written off
	// Stop selling Branco
	//   refused: variant 1 has a stock of 5, which is more than the seller agreed to write off
	//   the seller agrees to write off up to 5 of #1
	//   survives #2 Preto 127V (5 in stock)
	//   survives #5 Preto 220V (0 in stock)
	//   retires  #1 Branco 127V (5 in stock), 5 written off
	//   retires  #4 Branco 220V (0 in stock), 0 written off
	// Old orders name #1 and #3
	//   #1 Branco 127V is withdrawn
	//   #3 Grafite 127V is merged
	//   so send #2 Preto 127V (5 in stock)
	// A warehouse counts 1 of #1, 4 of #2 and 2 of #3
	//   skipped 1 of #1: withdrawn
	// A shopper picks Preto
	//   Cor: Preto
	//   Voltagem: 127V
	// An old link asks for Grafite at 220V, in size G
	//   today that's 220V Preto, without G
	//   nearest #2 Preto 127V (6 in stock)
	//   but its Voltagem is 127V
}
