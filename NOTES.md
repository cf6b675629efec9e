# Notes

## Rules that must always hold
1. When we have received the same actions, our gardens are exactly alike, whatever order they came in.
2. A message that arrives twice changes nothing.
3. A flower that I have picked is never taken back by late news.
4. Everything that either of us plants is kept, even if we both chose the same spot.
5. No two plants are ever in the same bed or pot.
6. My diary thanks the other person only for what they really did, and so only for moves that they really made.
7. My watering, picking or moving of a planting never goes to another plant. While my chosen wild plant's mother has a plant of its color and birthday, my care goes to that one and no other. It never goes to a plant that came up later than the one that I chose.
8. Nothing that I do ever moves a plant while it's the other person's, however late our mail is.
9. A move never loses, doubles or sets back a plant.
10. When I water a row, every plant in it is damp at once.
11. Watering a row is one action, however many plants it has, and a refused one changes nothing.

## Other rules
- Within a day, an action comes after those that its gardener had already seen. On a tie, the child's comes first.
- An action that's dated after today waits for its day, but a pick is in its basket at once.
- An action may be dated before ones already made. It then counts as late news does.
- Neighbors share a side. Of two free beds that are equally near, the upper one is used, and then the left.
- Whatever is potted takes the lowest-numbered empty pot, except in a swap. Other pots keep their numbers.
- Any color can be planted. The app chooses which seeds to offer.
- Runners and seedlings come up dry. A vine with no free bed beside it skips that runner.
- A kind is a species and a color together.
- A flower crosses once each time it opens, with its oldest open neighbor of another color, or else the oldest of its own color. Moving makes no cross by itself.
- A plant is *placed* by someone from when their move of it puts it in a different bed, until it next changes place in any other way. In a swap, only the named plant is placed.
- A planting is its sower's. A wild plant belongs to whoever placed it, and otherwise to nobody.
- A move to a bed whose plant is the mover's or nobody's swaps the two, even if one is in a pot. A move to the plant's own bed, or from a pot to a pot, is recorded and changes nothing.
- A move is refused for the first of these that holds: today's garden doesn't show the plant; it's the other person's; the bed holds a plant of theirs; the day's last turn is used.
- If late news makes the plant the other person's by then, its move does nothing. If it puts a plant of theirs in the bed, the moved plant goes to the free bed nearest that one, counting its own as free. With none, it stays in its pot.
- A planting treats a wild plant that the other person placed as it treats their plantings.
- Only a move brings a plant back from a pot, or sends one there while a bed is free.
- Watering a row chooses the plants that the gardener's own garden shows in it at that moment, whoever's they are, and gives each an ordinary watering. A potted plant is in no row. The water stays with those plants, and reaches no other, whatever moves or late news follow.
- Watering a row is refused for the first of these that holds: today's garden shows no plant in it; the day's last turn is used. A row outside the garden is rejected, as a bed is.
- Late news may undo a wild plant, even a tended or moved one. A pick that it leaves without a flower stays in the basket, but not in the diary.
- The diary lists openings, runners, crosses and the reader's own picks. One is listed if the other person planted a plant that's involved, helped it come up wild, or was its only source of water on a night that it grew toward that.
- A runner or a cross is also listed for each plant in it that's placed by the other person that night, which counts as helping the newborn come up. "Moved it into place" comes after a plant's start and before its watering. Openings and picks give no thanks for moves.
- A message with a bed outside the garden is rejected whole.
