# Notes

## Open questions
- The spec gives no size for the garden and no rules of growth. Are the ones that README.md gives the game that you want?

## Rules that must always hold
1. When we have received the same actions, our gardens are exactly alike, whatever order they came in.
2. A message that arrives twice changes nothing.
3. A flower that I have picked is never taken back by late news.
4. Everything that either of us plants is kept, even if we both chose the same spot.
5. No two plants are ever in the same bed or pot.
6. My diary thanks the other person only for what they really did.
