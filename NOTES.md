# Notes

## Rules that must always hold
1. When we have received the same actions, our gardens are exactly alike, whatever order they came in. A message that arrives twice changes nothing.
2. A flower that I have picked is never taken back by late news.
3. Everything that either of us plants is kept, even if we both chose the same spot.
4. No two plants are ever in the same bed or pot.
5. My diary thanks the other person only for what they really did.
6. My watering, picking or moving of a planting never goes to another plant. While my chosen wild plant's mother has a plant of its color and birthday, my care goes to that one and no other. It never goes to a plant that came up later than the one that I chose.
7. Nothing that I do ever moves a plant while it's the other person's, however late our mail is.
8. A move never loses, doubles or sets back a plant.
9. When I water a row, every plant in it is damp at once. That's one action, however many plants it has, and a refused one changes nothing.

## Other rules
- Any color can be planted. The app chooses which seeds to offer.
- Neighbors share a side. Of two free beds that are equally near, the upper one is used, and then the left.
- Whatever is potted takes the lowest-numbered empty pot, except in a swap. Other pots keep their numbers.
- Runners and seedlings come up dry. A vine with no free bed beside it skips that runner.
- A flower crosses once each time it opens, with its oldest open neighbor of another color, or else the oldest of its own color. Moving makes no cross by itself.
- A move to the plant's own bed, or from a pot to a pot, is recorded and changes nothing.
- If late news makes the plant the other person's by then, its move does nothing. If it puts a plant of theirs in the bed, the moved plant goes to the free bed nearest that one, counting its own as free. With none, it stays in its pot.
- Tending or moving a wild plant doesn't keep late news from undoing it. A pick that late news leaves without a flower isn't in the diary.
- The diary lists openings, runners, crosses and the reader's own picks. One is listed if the other person planted a plant that's involved, helped it come up wild, or was its only source of water on a night that it grew toward that.
- A runner or a cross is also listed for each plant in it that's *placed* by the other person that night, which counts as helping the newborn come up. A plant is placed by someone from when their move of it puts it in a different bed, until it next changes place in any other way. In a swap, only the named plant is placed.
- "Moved it into place" comes after a plant's start and before its watering. Openings and picks give no thanks for moves.
