# A Garden Tended Apart
This is a library for a Rust app, written in Stet. A parent and a child tend one small game garden, each on their own device, though their messages may be weeks apart. The app does the delivery, saving and drawing.

Each planting, watering, pick or move is a dated *action*, which the app sends to the other device. The library *replays* all the actions that it knows of, day by day, and returns the garden, each person's basket of picked flowers, and a diary of what the other's care made possible. An action that arrives after its day is *late news*. It can rewrite the days since, but never takes back a picked flower.

## Run it
Build the crate, and then run the small caller, which plays four weeks on two devices, and its tests:

    stet release garden.stet --lib rust -o dist/rust
    cargo run --manifest-path hosts/rust/Cargo.toml
    cargo test --manifest-path hosts/rust/Cargo.toml

To use it in your own app, add `stet_garden = { path = "dist/rust" }` to its dependencies, with the path from your app to that folder. In this whole program, the child plants a tulip and the parent waters it:

```rust
use stet_garden::Gardener::{Child, Parent};
use stet_garden::{Bed, Color, Garden, Seed, Species};

fn main() -> Result<(), Box<dyn std::error::Error>> {
    let (mut home, mut away) = (Garden::new()?, Garden::new()?);

    let seed = Seed { species: Species::Tulip, color: Color::Red };
    let planting = home.plant(Child, 0, &Bed { column: 2, row: 1 }, &seed)?;
    away.receive(&[planting])?;

    let tulip = away.plants(3)?.remove(0).id;
    let watering = away.water(Parent, 3, &tulip)?;
    home.receive(&[watering])?; // Weeks later.

    for entry in home.diary(Child, 30)? {
        // Day 5: The red tulip opened. Your parent kept it watered for 2 nights.
        println!("Day {}: {entry}", entry.day);
    }
    Ok(())
}
```

The crate runs only on the kind of system that built it, unless you name others with `--target`. It can be built for Linux on x86-64 or arm64, Windows, an Apple silicon Mac and wasm32. Android and iOS aren't among them.

## How the garden grows
A *planting* is a plant that someone sowed. A *wild plant* comes up by itself, as a vine's *runner* or as the *seedling* of two flowers. The vine that sent it or the flower that seeded it is its *mother*, it's one of her *young*, and the day that it came up is its *birthday*.

- **Water.** Planting or watering keeps a plant damp for 3 nights. It grows on damp nights, and otherwise waits. Nothing dies.
- **Flowers.** A daisy opens after 4 damp nights, a tulip 5, a vine 6 and a sunflower 8. It stays open until it's picked, and can then grow another.
- **Vines** send a runner to a free bed beside them every 6 damp nights. A picked vine flowers again with its next runner, which may be the next morning, or when that's due if it has no room for one.
- **Crosses.** A flower that opens beside another open one seeds the nearest free bed. The seedling has its species, and a color from both: red and yellow make orange. With no bed free, it gets a pot only if no plant has both its species and its color. Vines and potted plants don't cross.
- **Whose plant.** A planting is its sower's. A wild plant is nobody's until someone moves it to a different bed, and is then theirs until it changes place in any other way. So potting a wild plant makes it nobody's.
- **Beds.** There are 6 columns and 4 rows of beds, and any number of pots. If you plant where the other person's plant stands, yours goes to the nearest free bed, or else to a pot. If it's your own plant or nobody's, that moves instead, so a full garden can still change.
- **Moves.** You can move your own plant or nobody's to a bed or a pot, and it keeps its growth, water and flower. If the bed's plant is yours or nobody's, the two swap, even if yours was in a pot. You can't move the other person's plant, or take its bed. Only a move brings a plant back from a pot, or sends one there while a bed is free.
- **Rows.** Watering a row gives ordinary water to each plant that you see in it, whoever's it is. A potted plant is in no row. Those plants keep the water if a move or late news takes them out of the row, and a plant that a move or late news puts there gets none.
- **Late news** can shift a planting, turn a move aside or undo it, and change or undo runners, seedlings and diary entries. It can turn a move into a swap, even one that pots a plant. Late news never takes from a basket. If both picked the same flower, both keep it. A pick cuts whichever flower its plant has that day, even a later one than the picker saw.
- **Earlier dates** are allowed, as after a flight west, and count as late news does. So turning the clock back can pick a flower again, and each pick is kept. It can also take a wild plant before the other person placed it, and a planting with an earlier date can take the bed of one that's already known.
- **An action dated far ahead** waits for its day, though a pick is in its basket at once. It can't be withdrawn, so the app has to check clocks and senders.

## The calls
A `Garden` is one device's copy. The calls name a plant by the `id` that `plants` gives it, which a move doesn't change.

| Call | What it does |
|-|-|
| `plant`, `water`, `pick` | Records an action, and returns it for you to send. |
| `water_row(gardener, day, row)` | Waters every plant that `plants(day)` shows in a row, from 0 to 3, with one action. An empty row is refused. |
| `move_plant(gardener, day, id, to)` | Records and returns a move to `Destination::Bed(bed)` or `Destination::Pot`. |
| `receive(actions)` | Takes in actions, in any order and with any repeats. |
| `plants(day)` | Returns each plant on that day, with its bed or pot, its stage, whether it's damp and whose it is. |
| `basket(gardener)` | Returns every flower that they've picked. |
| `diary(reader, day)` | Returns what the other's care has made possible. Entries are data, and print in English. |
| `actions()` | Returns all that you need to save. To load it, pass it to a new garden's `receive`. Load a long save in one call, since many small ones can be slow. |

A day is a `u32`, counted from any start that both devices agree on. Within its day, an action has a *turn*, a `u32` that the library counts up from 0, so that it's replayed after those that its gardener had already seen. On a tie, the child's comes first.

Both devices need the same version of the library, or their gardens may differ, so update both together. A save from an older version still loads, and is replayed by this version's rules, which may give some care to a different wild plant. `receive` trusts its actions, so the app has to check who sent them. For serde's traits on `Action`, build with `--serde`.

### Refusals
A call is refused for the first of its reasons that holds, and then records nothing. After the reasons below, each has a last one: an action already has that day's last turn, `u32::MAX`. That's the only reason for which `plant` is refused.

| Call | It's refused if `plants(day)` shows |
|-|-|
| `water` | no such plant |
| `pick` | no such plant, or no open flower on it |
| `move_plant` | no such plant, that it's the other person's, or a plant of theirs in the bed |
| `water_row` | no plant in the row |

A bed or a row outside the garden is rejected with an error. If one is anywhere in a message, `receive` rejects the whole message.

## Which plant gets your care
Care for a planting goes to that planting, wherever it is. But a rewritten history can't always settle which wild plant is the same one, so waterings, rows, picks and moves share one rule. It looks at the young that have the chosen plant's mother and color, and have come up by the action's day. These are *siblings*, and the order in which they came up is their *birth order*. Care goes to:
1. the one with the birthday that you saw;
2. or else the one in the same place in their birth order, but only if it came up before that birthday;
3. or else none, and a pick stays in the basket.

The rule has limits:
- A mother that's wild herself is known by birth order alone. If late news changes her place in it, or an ancestor's, care for her young goes to those of the plant that now has that place, or to none.
- If late news delays your plant, it gets none of the care that you gave it before the mail.
- If late news leaves no plant with that birthday, an older sibling can get the care, even one that you never saw.

### Following a plant in your app
- **A planting's** whole `id` is its own, and never changes. Its `id.origin` isn't enough, since plantings of different days can share one.
- **A wild plant's** whole `id` is its own too, but lasts only until the garden gets an action that's dated before its birthday, by mail or from a clock turned back. That can change its `day`, `bed` and `origin`, give its `origin` to a sibling, or undo it. So no part is a lasting key. Read `plants` again, and find it by the rule above.

`water`, `pick` and `move_plant` recognize a name from before the mail by that rule. The action that they return has the name that the plant has now. A flower in a basket keeps the name that it was picked under.

## Speed
Each call of `plants`, `diary`, `water_row`, `pick` or `move_plant` replays the whole history, so keep the result between frames. `water` needs no replay for a planting, and one for all of a day's wild plants, unless an action with an earlier date arrives in between. These times are from an x86-64 Linux machine, and some runs took nearly twice as long:

| Garden | Actions | Plants | One replay | Watering each plant once |
|-|-|-|-|-|
| 24 plantings, tended for three years | 8,700 | 31 | 1 ms | 2 ms |
| A seed a day for two years | 89,000 | 737 | 12 ms | 35 ms |
| A seed a day for three years | 200,000 | 1,102 | 30 ms | 60 ms |
| Three seeds a day for two years | 268,000 | 2,192 | 80 ms | 90 ms |
| Every runner of 12 vines potted, for three years | 6,600 | 2,196, nearly all wild | 0.15 s | 0.15 s |
| The same, with each pot watered every 15 days | 85,000 | 2,196, nearly all wild | 0.2 to 0.3 s | 0.2 to 0.3 s |

## What's proved
Stet proves these for every input, of each call that returns. The first three are the promises of SPEC.md.

1. **With the same actions received, both gardens are exactly alike, and duplicates change nothing.** They have the same plants, baskets, diaries and save, whatever order the actions came in.
2. **A picked flower is never taken back by late news.** A basket has exactly the flowers of that gardener's known picks, each once, and no call forgets an action.
3. **When both people plant the same spot, both plants are kept.** Every planting is in the garden from its day on, exactly once, and no two plants share a bed or a pot.

Below, the plant that an action is for is the one that the rule for care finds, going by the color and birth order in each wild plant's `id.origin`.

**The calls**
- A gardener's call that succeeds adds the action that was asked for and no other, with the names that `plants` shows that day, and a turn after all that were known of its day. `actions` lists each action once, by day and turn.
- A call is refused just when one of its reasons holds, and then records nothing. `water`, `pick`, `move_plant` and `water_row` give the first such reason.
- A row's one action names just the plants that were shown in it, and none of them is then shown as dry.

**The plants that are shown**
- Every plant that isn't wild was really planted by then. No two plants share a name, and no two siblings share a birthday.
- Nothing is in a pot while a bed is free, until someone moves a plant to a pot.
- A planting is its sower's. A wild plant is someone's only if they had moved it to a bed by then.
- A plant is damp for three days from its planting, and from each watering after it came up. It's never damp unless it was planted or watered on that day or the two before.

**Each step of the replay, taken by itself**
- Care goes to the plant that the rule finds, so never past a sibling with the chosen birthday, and never to a plant that came up later. Watering a plant or cutting its flower touches no other.
- No action moves a plant while it's the other person's, and no night moves any. Late news can still change which bed their plant got.
- A planting moves no plant but the one in its bed. A planting, a runner or a seedling puts a plant in a pot only when no bed is free.
- A move loses, doubles and sets back no plant, and touches only the chosen plant and the one in the chosen bed. The plant goes where it was sent, unless either is the other person's. A wild plant becomes the mover's only if it was the chosen one, and reached a different bed.
- Any two seeds can be crossed without a panic.

**The diary**
- Each entry thanks the other person, and only for plants that it names and that began on an earlier day.
- If it says that they planted something, they did. If it says that you picked a flower, you picked from that plant on that day.
- If it says that they moved a plant into place, they moved that plant to a bed on an earlier day, and the entry is for a runner or a cross.
- If it says that they helped a wild plant come up, the entry for that plant's start is in the same diary. The `id.origin` of each runner and seedling in it is its mother's, with one birth more.
- If it says that they kept a plant watered for some nights, that's no more than one flower takes, and no more than the nights of the plant's life so far that only their waterings covered.

## What's only tested
- **Growth.** Only tests check when plants open, spread and cross, which color a cross gives, and that a wild plant's color and birth order are recorded truly in its name.
- **The replay.** Beyond what's proved of the plants that are shown, only tests check that it takes the right step for each action. That includes `plants` showing each pick, each move and each moved plant's owner.
- **Places.** Only tests check which bed or pot a new or shifted plant gets, where a move goes when late news turns it aside, and that a swapped plant takes the other's old place.
- **Rows.** Only tests check that watering one changes nothing else about that day's plants, and earns the same thanks as watering each.
- **The diary.** An empty diary would meet the proofs. Only tests check that it leaves nothing out, that its counts and wording are right, that its openings, runners and crosses happened, and that a plant still stood where the thanked move had put it.
- **The calls.** Only tests check which reason a refused `plant` gives, that a basket is oldest first, that one save from an older version gives the answers that it did, and the Rust caller. That a bed or a row is inside the garden is checked at run time, on each call.
- **Speed.** Only tests check that a long history loads quickly in one call, whatever its order, and that watering many pots is quick.

Besides worked examples, the tests have a slow, plain version of the rules, in tests/model.tests. The plants and both diaries have to equal its own on every day of 125 random games. Between them, those have late, shuffled and repeated mail, moves, watered rows, crowded beds, wrong clocks and care for plants that never were.

`stet prove --thorough` checks the proofs, and `stet test --thorough --scripts` runs all of the tests. AGENTS.md says where each part of the code is.
