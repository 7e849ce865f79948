# Notes

## Open questions about the spec
- **How much of the sun has to be "above its horizon"?** We take the strictest reading: all of its disk, over a level horizon, with no refraction. The same test decides partial and annular eclipses, so a town whose sun is bitten only while the horizon cuts it is said to see nothing.
- **Is the list in date order or in rank order?** The spec asks for both. The list is in date order, and each entry carries its rank.
- **Do eclipses of the moon count?** We take it that they don't, since the spec only speaks of the bitten sun.

## Rules that must always hold
1. A town is credited with totality only when the moon's disk wholly covers the sun above its horizon.
2. The sky panels and the map show the same instant.
3. Each eclipse is listed once, in date order.
4. Contact times are in sequence, and each is the very second at which it happens.
5. No eclipse in my span of years is missed, however slight, and no town's view of one.
6. An eclipse that grants more of my wishes, by weight, never ranks below one that grants less.
7. My world file is never overwritten.
