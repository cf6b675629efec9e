# Reviews
Each review describes the library as it was then. The bug below has since been fixed, and the owner has settled questions 1 to 11. README.md has the answers.

## 2027-01-08, of 0b7c961
I found one bug. Beds are (column, row).

**What I tried,** from a Rust caller:
- 600 random games of 91 days, with moves, 89,000 row calls, late, shuffled and repeated mail, wrong clocks and days up to `u32::MAX`. The phones always agreed after the mail, no basket lost a flower, each row, pick and move changed just what it should that day, and rows gave the same plants and diaries as single waterings.
- Rows and beds outside the garden, a row action with no plants or 100,000, made-up lineages, a day's last turn, and a turn reused after a backup. Nothing panicked, and a rejected message changed nothing.
- Three years of play in five styles, for speed.
- I couldn't compile the `--serde` crate, since serde wasn't available.

### Bug: after late news, a pick, a watering or a move goes to the chosen wild plant's sibling
This breaks rule 7 of NOTES.md, and README.md's "Care, like a move, stays with the plant that it was for". It needs only right clocks and late mail. In 12 of the 300 random games with right clocks, care went to a sibling while the garden still had a plant with the chosen one's mother, kind, birthday and first bed.

**Case 1: the child's pick cuts the parent's flower.** Both know that on day 0 the child planted a blue vine in (0, 0) and a red tulip in (0, 1), that the parent planted a yellow daisy in (1, 0), and that the child watered the vine on day 3. Then, with no mail:
- The parent moves the daisy to (5, 3) on day 1, and sees a runner come up in (1, 0) on day 6. The parent moves it to (5, 0) on day 7, and waters it on days 7 and 10.
- The child waters the vine on days 6 and 9, pots the tulip on day 7, and sees a runner come up in (0, 1) on day 12. The child waters row 1 on days 12 and 15, and picks that runner on day 18.

After the mail, the garden has both runners, of day 6 and day 12.
- *Right answer:* the child's water and pick go to the runner of day 12, which is the one that the child chose. The parent's runner keeps its flower.
- *What it did:* on day 18 the parent's runner in (5, 0), which the child never saw, has lost its flower. The runner of day 12 is still a dry seed. The child's diary says "You picked the blue vine. Your parent kept it watered for 5 nights.", though the parent never watered the runner of day 12, which is the one that the basket names.

**Case 2: the wrong runner is potted, and the right one loses its water.** With no mail:
- The parent plants a blue vine in (0, 0) on day 0, and waters it on days 3, 6 and 9. Runners come up in (1, 0) on day 6 and in (0, 1) on day 12. On day 12 the parent pots the first runner, and then waters row 1 on days 12 and 15.
- The child plants a red tulip in (1, 0) and a yellow daisy in (0, 1) on day 1, and moves the daisy to (5, 3) on day 7.

After the mail, the runner of day 6 is undone. The other still comes up from the same vine, in (0, 1), on day 12.
- *Right answer:* potting the undone runner does nothing. The other stays in (0, 1), is damp on day 12 and opens on day 18, as it did before the mail.
- *What it did:* the runner of day 12 is in pot 0, and is a dry seed on days 12 and 18. Without the potting, it's still dry on day 12.

**Case 3: seedlings, with no moves.** With no mail:
- The child plants a red tulip in (2, 1) on day 0, and waters it on day 3. On day 6 the child plants a yellow daisy in (1, 1) and picks the tulip, and then waters row 1 on days 6 and 9. Their orange tulip comes up in (2, 0) on day 11, and the child waters row 0 that day.
- The parent plants a yellow daisy in (3, 1) on day 0, and waters row 1 on day 3.

After the mail, the same cross still happens on day 11, and its seedling is shifted to (2, 2).
- *Right answer:* that seedling is damp on day 11.
- *What it did:* it's dry. The water went to an orange tulip of day 5, from a cross with the parent's daisy.

### For the owner to decide
README.md or NOTES.md allows each of these, but they could hurt a user.
1. **Should a row's water reach a plant that the gardener hadn't heard of?** The parent plants in (0, 0) on day 0, and waters row 0 daily for three weeks with no mail. The child's daisy, planted in (3, 0) on day 1, gets none of it, and hasn't opened by day 21. This is the open question in NOTES.md.
2. **May turning the clock back take the bed of a planting that's already known?** The child has received the parent's tulip, planted in (2, 1) on day 5, and plants a daisy there dated day 4. The tulip is then in (2, 0). The settled point on turning the clock back speaks only of wild plants.
3. **Should there be a way back from a clock that ran far ahead?** A planting dated day 3650 isn't shown until that day, and no call withdraws or redates it.
4. **Is it enough that the app checks the sender?** `receive` took a pick of a plant that never was, and the basket gained a flower. One received action with a day's last turn made that day refuse a planting.
5. **Is a garden with many pots fast enough?** Potting wild plants to keep three beds free gave 1,400 plants from 6,700 actions in three years, and one `plants` call took about 0.1 s. Potting every runner of 12 vines gave 2,200 plants, and 0.15 to 0.4 s. README.md's 40 ms for three years doesn't cover such play.

## 2027-01-08, of cd7f47d
I found no new bug. The one above is still open, since the code hasn't changed.

**What I tried,** from a Rust caller of the released crate:
- 1,000 random games of 120 days on three devices, two of them the child's, with the parent's date often a day ahead, partial mail, and 8,900 restores from stale backups. The devices always agreed in the end. After each of 36,000 letters, the plants, baskets and diaries equaled those of a plain Rust version of the rules. I wrote that after reading the code, and it knows wild plants by lineage too, so it can't see the bug above.
- The libraries from before moves (8eddb3e) and before rows (d101736), against today's, on 300 games each. They gave the same actions, plants, baskets and diaries, word for word.
- Eight threads with 64 KiB stacks sharing one garden, and 10,000 rounds of loading, printing, refusals and rejected messages. No planting was lost, and memory stayed flat.
- README.md's example, the small caller, its way of playing kept up for years, and loading a save in pieces.
- The `--serde` crate is generated, but I didn't compile it either.

### For the owner to decide
README.md and NOTES.md don't rule these out, but they could hurt a user. The numbers go on from the list above.

6. **When both pick one flower, may the later pick take the plant's next flower?** Both know that the child planted a red tulip on day 0 and watered it on day 3, so it opens on day 5. With no more mail, the parent picks it on day 6, waters it on days 6 and 9, and sees a second flower on day 11. The child, who still sees the first, picks that on day 12. After the mail, the second flower is gone, and the child's diary says "You picked the red tulip. Your parent kept it watered for 5 nights.", though the flower that the child saw had none of that water. I didn't count it as a bug, since a pick names a plant, and two flowers grew for the two picks. But the test "the second pick of one flower doesn't set back the next" suggests another intent, and fails if its pick is moved from day 10 to day 11.
7. **Does the Rust app have to run on Android or iOS?** README.md and the ticket speak of phones. README.md's command gave a crate for x86-64 Linux alone, and stet refuses `--lib rust` with `--target aarch64-linux-android` or `aarch64-apple-ios`. It offers Linux, Windows, Mac and wasm32. Its libraries for iOS and Android are for Swift and Kotlin.
8. **Should there be a quick way to water many pots?** Once the beds are full, each planting adds a pot, which no row reaches, and each `water` call replays everything. The small caller's `visit` waters every dry plant that way. I played as it does, with the parent planting a seed a week, and timed the waterings of one visit by the child:

   | The child plants | After a year | After two | After three |
   |-|-|-|-|
   | nothing | 0.07 s | 0.3 s | 0.8 s |
   | a seed a day | 2 s | 17 s | 73 s, for 1,261 plants |
   | three seeds a day | 23 s | 4.5 minutes, for 2,288 plants | not tried |

9. **May a move to a bed that looked empty pot another plant?** With no mail, the parent plants a daisy in (0, 0) on day 0. The child plants a tulip there and a sunflower in (5, 3) on day 1, pots the sunflower on day 2, and moves it to the empty (1, 0) on day 3. The mail shifts the tulip to (1, 0), so the move becomes a swap. The tulip, which nobody chose to move, is left in pot 0 with 22 beds free.
10. **Should README.md say that `id.origin` doesn't tell plantings apart?** It tells the app to follow wild plants by `origin`. But the child's first planting of day 0 and first of day 1 both have `Sown { gardener: Child, turn: 0 }`, so an app that followed all plants that way would mix them up. The whole `id` won't do for all either: once mail has changed the bed that a runner came up in, `water`, `pick` and `move_plant` refuse its old `id` with "that plant isn't in the garden".
11. **Is it enough that a save loads quickly in one call?** Passing 80,000 actions to `receive` one at a time took 18 s newest first, and 4 s with one gardener's after the other's. In one call, newest first, it took 35 ms.
