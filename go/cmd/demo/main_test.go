package main

func Example() {
	main()
	// Output:
	// Maya: 09:00-09:45 on the window bed, $90.00
	//   09:00-09:15  Ana  lash lift: apply lotion
	//   09:15-09:25  Ana  brow tint: apply tint
	//   09:25-09:30  Ana  lash lift: apply fixer
	//   09:30-09:35  Ana  brow tint: remove tint
	//   09:40-09:45  Ana  lash lift: clean
	// Noor: 09:45-10:30 on the window bed, $65.00
	//   09:45-10:00  Ana  lash lift: apply lotion
	//   10:10-10:15  Ana  lash lift: apply fixer
	//   10:25-10:30  Ana  lash lift: clean
	// Olga: 10:00-10:10 on the back bed, $15.00
	//   10:00-10:10  Ana  brow wax: wax
	// Pia needs a skin test first
}
