0..10 and 6..20 have 4 in common
2 goes there and back to 2
the first source is 0
13 goes back through the map twice to 3
parts start with their range: true
a chain of two is `then`: true
a list is its own map: true
a second bridging closes 0 gaps
cleared and bridged: [0..10 -> 5..15]
