# Sample numbers, to show the layout. Use the ones from your glass's maker.
scale C
reference 6mm

start 21

# Each stage gives the temperature where it ends, its rate in degrees an hour, and any hold there.
heat to 150 at 167
heat to 538 at 222
heat to 677 at 333 hold 30m
heat to 804 at 333 hold 10m
