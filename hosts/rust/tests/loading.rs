//! A long history loads about as fast in any order as it does oldest first.

mod common;

use common::{planting, sown_by, watering, Outcome, CORNER, RED_TULIP};
use std::hash::{DefaultHasher, Hash, Hasher};
use std::time::{Duration, Instant};
use stet_garden::{Action, Garden, Gardener};

/// Three years, in which each gardener waters 60 plants a day.
fn history() -> Vec<Action> {
    let mut actions = Vec::new();
    for day in 1..=3 * 365 {
        for turn in 0..60 {
            for gardener in [Gardener::Child, Gardener::Parent] {
                let tulip = sown_by(&Action { turn, ..planting(gardener, 0, CORNER, RED_TULIP) });
                actions.push(watering(gardener, day, turn, &tulip));
            }
        }
    }
    actions
}

fn time_to_load(letters: &[&[Action]]) -> Outcome<Duration> {
    let mut garden = Garden::new()?;
    let start = Instant::now();
    for letter in letters {
        garden.receive(letter)?;
    }
    let time = start.elapsed();
    assert!(garden.actions()? == history());
    Ok(time)
}

/// The limit leaves room for a busy machine, but not for moving the whole log for each action.
fn expect_quick_load(letters: &[&[Action]]) -> Outcome {
    let in_order = time_to_load(&[&history()])?;
    let time = time_to_load(letters)?;
    let limit = 10 * in_order + Duration::from_secs(1);
    assert!(time < limit, "it took {time:?}, and only {in_order:?} oldest first");
    Ok(())
}

#[test]
fn newest_first() -> Outcome {
    let mut actions = history();
    actions.reverse();
    expect_quick_load(&[&actions])
}

#[test]
fn shuffled_and_with_repeats() -> Outcome {
    let mut actions = history();
    actions.sort_by_cached_key(|action| {
        let mut hasher = DefaultHasher::new();
        (action.day, action.turn).hash(&mut hasher);
        hasher.finish()
    });
    actions.extend_from_within(..);
    expect_quick_load(&[&actions])
}

#[test]
fn one_gardener_after_the_other() -> Outcome {
    let (childs, parents): (Vec<_>, Vec<_>) =
        history().into_iter().partition(|action| action.gardener == Gardener::Child);
    expect_quick_load(&[&childs, &parents])
}

#[test]
fn one_action_at_a_time_and_then_all_again() -> Outcome {
    let actions = history();
    expect_quick_load(&actions.chunks(1).chain(actions.chunks(1)).collect::<Vec<_>>())
}
