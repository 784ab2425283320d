# Sample numbers, to show the layout. Use the ones from your glass's maker.
scale C
reference 6mm

anneal 482
hold 1h

# Each stage gives the temperature where it ends, and its safe rate in degrees an hour.
cool to 427 at 83
cool to 371 at 150
cool to 21 at 500
