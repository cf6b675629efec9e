# Notes

## Open questions
- The spec gives no size for the garden and no rules of growth. Are the ones that README.md gives the game that you want? Changing them later regrows every saved garden, apart from its baskets, and two phones disagree until both are updated.
- The spec moves "conflicting plantings". That's taken to mean a planting on the other person's. On your own plant or a wild one, the older plant moves instead, since no action clears a bed. Is that right?
- Late news can undo a runner or a seedling that someone has tended for weeks. Their picks stay, but the plant and its water are gone, even if one like it came up from another mother. Should a wild plant be kept once it has been cared for, as a planting is?
- A pick that late news left without a flower is in the basket, but its diary entry goes. Does "preserving everything either person has already picked" cover that entry too? It's taken to mean the basket.
- An action may be dated before ones already made, as after a flight west. So one flower can be picked again for each day that the clock is turned back, and all are kept. Should that be refused? A pick made on a clock that was far ahead would then block that plant.

## Rules that must always hold
1. When we have received the same actions, our gardens are exactly alike, whatever order they came in.
2. A message that arrives twice changes nothing.
3. A flower that I have picked is never taken back by late news.
4. Everything that either of us plants is kept, even if we both chose the same spot.
5. No two plants are ever in the same bed or pot.
6. My diary thanks the other person only for what they really did.
7. My watering or picking never goes to another plant than the one that I chose.

## Other rules
- Within a day, an action comes after those that its gardener had already seen. On a tie, the child's comes first.
- An action that's dated after today waits for its day, but a pick is in its basket at once.
- Neighbors share a side. Of two free beds that are equally near, the upper one is used, and then the left.
- Any color can be planted. The app chooses which seeds to offer.
- Runners and seedlings come up dry. A vine with no free bed beside it skips that runner.
- A picked vine flowers again when its next runner is due, which may be the next morning.
- A kind is a species and a color together.
- A flower crosses once each time it opens, with its oldest open neighbor of another color, or else the oldest of its own color.
- Watering and picking follow a plant that late news moves, or brings up on another day. A wild plant is known by its lineage, as in "the second orange seedling of that tulip". If it hasn't come up by then, they do nothing to the garden.
- The diary lists openings, runners, crosses and the reader's own picks. One is listed if the other person planted a plant that's involved, helped it come up wild, or was its only source of water on a night that it grew toward that.
- A message with a bed outside the garden is rejected whole.
