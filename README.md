# A Garden Tended Apart
A library for a Rust app, written in Stet. A parent and a child tend one garden, though their messages may be weeks apart. The app does the delivery, saving and drawing. The library replays their dated actions, and returns the garden, each person's basket, and a diary of what the other's care made possible.

## Run it
    stet release garden.stet --lib rust -o dist/rust
    cargo run --manifest-path hosts/rust/Cargo.toml    # four weeks on two devices
    cargo test --manifest-path hosts/rust/Cargo.toml

To use it in your own app, add `stet_garden = { path = "dist/rust" }` to its dependencies.

The crate runs only on the kind of system that built it, unless you name others with `--target`. It can be built for Linux on x86-64 or arm64, Windows, an Apple silicon Mac and wasm32. Android and iOS aren't among them.

```rust
use stet_garden::Gardener::{Child, Parent};
use stet_garden::{Bed, Color, Garden, Seed, Species};

fn main() -> Result<(), Box<dyn std::error::Error>> {
    let (mut home, mut away) = (Garden::new()?, Garden::new()?);

    let seed = Seed { species: Species::Tulip, color: Color::Red };
    let planting = home.plant(Child, 0, &Bed { column: 2, row: 1 }, &seed)?;
    away.receive(&[planting])?;

    let tulip = away.plants(3)?.remove(0).id;
    let watering = away.water(Parent, 3, &tulip)?;
    home.receive(&[watering])?; // Weeks later.

    for entry in home.diary(Child, 30)? {
        // Day 5: The red tulip opened. Your parent kept it watered for 2 nights.
        println!("Day {}: {entry}", entry.day);
    }
    Ok(())
}
```

| Call | What it does |
|-|-|
| `plant`, `water`, `pick` | Records an action, and returns it for you to send. |
| `water_row(gardener, day, row)` | Waters every plant that `plants(day)` shows in a row, from 0 to 3, with one action. An empty row is refused. |
| `move_plant(gardener, day, id, to)` | Records and returns a move to `Destination::Bed(bed)` or `Destination::Pot`. |
| `receive(actions)` | Takes in actions, in any order and with any repeats. |
| `plants(day)` | Returns each plant on that day, with its bed or pot, its stage, whether it's damp and whose it is. |
| `basket(gardener)` | Returns every flower that they've picked. |
| `diary(reader, day)` | Returns what the other's care has made possible. Entries are data, and print in English. |
| `actions()` | Returns all that you need to save. To load it, pass it to a new garden's `receive`. Load a long save in one call, since many small ones can be slow. |

A day is a `u32`, counted from any start that both devices agree on. Both need the same version of the library, or their gardens may differ, so update both together. Older saves still load. `receive` trusts its actions, so the app has to check who sent them. For serde's traits on `Action`, build with `--serde`.

Each call of `plants`, `diary`, `water_row`, `pick` or `move_plant` replays the whole history, so keep the result between frames. `water` needs no replay for a planting, and one for all of a day's wild plants, unless an action with an earlier date arrives in between. These times are from an x86-64 Linux machine, and some runs took nearly twice as long:

| Garden | Actions | Plants | One replay | Watering each plant once |
|-|-|-|-|-|
| 24 plantings, tended for three years | 8,700 | 31 | 1 ms | 2 ms |
| A seed a day for two years | 89,000 | 737 | 12 ms | 35 ms |
| A seed a day for three years | 200,000 | 1,102 | 30 ms | 60 ms |
| Three seeds a day for two years | 268,000 | 2,192 | 80 ms | 90 ms |
| Every runner of 12 vines potted, for three years | 6,600 | 2,196, nearly all wild | 0.15 s | 0.15 s |
| The same, with each pot watered every 15 days | 85,000 | 2,196, nearly all wild | 0.2 to 0.3 s | 0.2 to 0.3 s |

## How the garden grows
- **Beds.** There are 6 by 4, and any number of pots. If you plant where the other person's plant stands, yours goes to the nearest free bed, or else to a pot. If it's your own plant or nobody's, that moves instead, so a full garden can still change.
- **Whose plant.** A planting is its sower's. A wild plant is nobody's until someone moves it to a different bed, and is then theirs until it changes place in any other way. So potting a wild plant makes it nobody's.
- **Moves.** You can move your own plant or nobody's to a bed or a pot, and it keeps its name, growth, water and flower. If the bed's plant is yours or nobody's, the two swap. You can't move the other person's plant, or take its bed. A potted plant comes back only by a move.
- **Water.** Planting or watering keeps a plant damp for 3 nights. It grows on damp nights, and otherwise waits. Nothing dies.
- **Rows.** Watering a row gives ordinary water to each plant that you see in it, whoever's it is. A potted plant is in no row. Those plants keep the water if a move or late news takes them out of the row, and a plant that a move or late news puts there gets none.
- **Flowers.** A daisy opens after 4 damp nights, a tulip 5, a vine 6 and a sunflower 8. It stays open until it's picked, and can then grow another.
- **Vines** send a runner to a free bed beside them every 6 damp nights. A picked vine flowers again with its next runner, which may be the next morning, or when that's due if it has no room for one.
- **Crosses.** A flower that opens beside another open one seeds the nearest free bed. The seedling has its species, and a color from both: red and yellow make orange. With no bed free, it gets a pot if it's a kind that the garden doesn't have. Vines and potted plants don't cross.
- **Late news** can shift a planting, turn a move aside or undo it, and change or undo runners, seedlings and diary entries. It can turn a move into a swap, even one that pots a plant. Late news never takes from a basket. If both picked the same flower, both keep it. A pick cuts whichever flower its plant has that day, even a later one than the picker saw.
- **Earlier dates** are allowed, as after a flight west. So turning the clock back can pick a flower again, and each pick is kept. It can also take a wild plant before the other person placed it, and a planting with an earlier date can take the bed of one that's already known.
- **An action dated far ahead** waits for its day, and can't be withdrawn. The app has to check clocks and senders.

## Which plant gets your care
Care for a planting goes to that planting, wherever it is. But a rewritten history can't always settle which wild plant is the same one, so waterings, rows, picks and moves share one rule. Of the young of the chosen plant's mother and color that have come up by the action's day, care goes to:
1. the one with the birthday that you saw;
2. or else the one in the same place in their birth order, but only if it came up before that birthday;
3. or else none, and a pick stays in the basket.

The rule has limits:
- A mother that's wild herself is known by birth order alone. If late news changes her place in it, or an ancestor's, care for her young goes to those of the plant that now has that place, or to none.
- If late news delays your plant, it gets none of the care that you gave it before the mail.
- If late news leaves no plant with that birthday, an older sibling can get the care, even one that you never saw.

Older saves follow this rule too, and change only where it chooses differently than birth order alone did.

## Following a plant in your app
- **A planting's** whole `id` is its own, and never changes. Its `id.origin` isn't enough, since plantings of different days can share one.
- **A wild plant's** whole `id` is its own too, but lasts only until the garden gets an action that's dated before its birthday, by mail or from a clock turned back. That can change its `day`, `bed` and `origin`, give its `origin` to a sibling, or undo it. So no part is a lasting key. Read `plants` again, and find it by the rule above.

`water`, `pick` and `move_plant` recognize a name from before the mail by that rule. The action that they return has the name that the plant has now. A flower in a basket keeps the name that it was picked under.

## What's proved
Here, the plant that an action is for is the one that the rule above finds. The proofs read a wild plant's color and birth order from its `id.origin`. That those are recorded truly is only tested.

**Actions and baskets**
- Two gardens that have received the same actions have exactly the same plants, baskets, diaries and save, and receiving an action again changes nothing. `actions()` lists each once, by day and turn.
- A basket has exactly the flowers of that gardener's known picks, each once, and no call forgets one.
- When `plant`, `water`, `pick`, `water_row` or `move_plant` succeeds, it adds the action that was asked for and no other, with the names that `plants(today)` shows, and a turn after all that were known of its day. When it's refused, nothing is recorded.
- A planting is refused just when the day's last turn has been used, and so never for want of room.
- `water` and `pick` are refused for the first of these that holds, and otherwise never: `plants(today)` doesn't show the plant, shows no open flower on the one to pick, or the day's last turn has been used.
- A move is refused for the first of these that holds, and otherwise never: `plants(today)` doesn't show the plant, shows it as the other person's, or shows one of theirs in the bed, or the day's last turn has been used.
- Watering a row is refused for the first of these that holds, and otherwise never: `plants(today)` shows no plant in it, or the day's last turn has been used. Its one action names just the plants that were shown there, and none of them is then shown as dry.

**Plants**
- Every planting is in the garden from its day on, exactly once, and every plant that isn't wild was really planted by then.
- No two plants share a name, a bed or a pot, and no two with one mother and color share a birthday. Nothing is in a pot while a bed is free, until someone moves a plant to a pot.
- A planting is shown as its sower's. A wild plant is shown as someone's only if they had moved it to a bed by then.
- As the days are replayed, no action moves a plant while it's the other person's, and no night moves any. Late news or an earlier date can still change which bed their plant got.
- A plant is shown as damp for three days from its planting, and from each watering after it came up. It's never damp unless it was planted or watered, alone or in a row, on that day or the two before.
- Any two seeds can be crossed without a panic. Which color comes of it is only tested.

**Single steps of the replay**

Each of these is proved of the step by itself. That the replay takes the right step for each action, and no other, is only tested.
- A planting moves no plant but the one in its bed. A planting, a runner or a seedling puts a plant in a pot only when no bed is free. Which bed or pot a plant gets is only tested.
- A move loses, doubles and sets back no plant. It touches only the chosen plant and the one in the chosen bed.
- A moved plant goes where it was sent, unless it or that bed's plant is the other person's. A wild plant becomes the mover's only if it was the chosen one, and reached a different bed.
- Watering a plant or cutting its flower touches no other plant.
- Care goes to the plant that the rule finds. So it never passes over one with the chosen plant's mother, color and birthday, and never goes to one that came up later.

**The diary**
- Each entry thanks the other person, and only for plants that it names and that began on an earlier day.
- If it says that they planted something, they did.
- If it says that they moved a plant into place, they moved that plant to a bed on an earlier day, and the entry is for a runner or a cross. That it was still placed by them that night is only tested.
- If it says that you picked a flower, you picked from that plant on that day.
- A runner or a seedling in it has its mother's lineage, with one birth more.
- If it says that they helped a wild plant come up, the entry for that plant's start is in the same diary, with its own thanks.
- If it says that they kept a plant watered for some nights, that's no more than one flower takes, and no more than the nights of the plant's whole life so far that only their waterings covered.

## What's only tested
- That the diary's counts are exact, that it leaves nothing out, and that the openings, runners and crosses in it happened. An empty diary would meet the proofs.
- When plants open, spread and cross, and how a mother's offspring are numbered.
- Where a move goes when late news turns it aside, that a swapped plant takes the other's old place, and that `plants` shows each move and each placed plant's owner.
- That watering a row changes nothing else about today's plants, so that the row still holds just the ones that were watered, and that it earns the same thanks as watering each.
- Which reason a refused `plant` gives, and that a basket is oldest first.
- That one save from before moves gives what it gave then.
- That a long history loads quickly when it's passed in one call, whatever its order, and that watering many pots is quick.
- The diary's wording, and the Rust caller.

tests/model.tests is a slow, plain version of the rules. The plants and both diaries have to equal its own on every day of 100 random games. Half have late, shuffled and repeated mail, and half have crowded beds, wrong clocks and care for plants that never were. Each kind is played both with and without moves. Another 25 games have late mail, moves and watered rows. If you change a rule of growth, change it there too.

That a bed or a row from the app is inside the garden is checked at run time, on each call.
