// The rules that are about more than one call. This file is here only to be proved.

part of garden

// They may have kept different mornings, but every question about them has the same answer. The
// other calls' claims give their results in terms of these.
pub proof fn same_actions_make_the_same_garden(
  ours: Garden,
  theirs: Garden,
  gardener: Gardener,
  day: Day,
) {
  require every action: Action { ours.knows(action) == theirs.knows(action) }

  claim identical(ours.archive.log, theirs.archive.log) and ours.actions() == theirs.actions()
  claim ours.plants(day) == theirs.plants(day)
  claim ours.basket(gardener) == theirs.basket(gardener)
  claim ours.diary(gardener, day) == theirs.diary(gardener, day)

  same_members_sorted(ours.archive.log.actions, theirs.archive.log.actions, comes_before)
}

// Whatever arrives, each flower that was in a basket is still there.
pub fn late_news_takes_no_flower(edit garden: Garden, news: [Action], gardener: Gardener) -> Bool {
  claim result

  before = garden.basket(gardener)
  garden.receive(news)
  after = garden.basket(gardener)
  before.all(flower => after.has(flower))
}

// Each entry's thanks are credits of one event, and each birth that the other helped has an entry.
proof fn entries_match_events(events: [Event], reader: Gardener, entries: [Entry]) {
  require entries == events.filter_map(event => event.entry_for(reader))

  claim every entry in entries {
    entry.helper == reader.other() and every care in entry.care {
      events.any(
        event => event.day == entry.day
          and event.happening == entry.happening
          and event.credits.has(Credit { gardener: entry.helper, care })
      )
    }
  }

  claim every id: PlantId {
    if helped_up(events, reader.other(), id) {
      entries.any(birth => birth.day == id.day and gave_rise_to(birth.happening, id))
    }
  }
}

// A name means at most one of the plants that are shown, and that's the one that the calls look up.
proof fn look_up_finds_plant_meant(garden: Garden, id: PlantId, today: Day) {
  claim if garden.plants(today) returns shown {
    every plant in shown {
      is_meant(id, plant.id, names_of(shown)) == (plant_meant(id, shown) == plant)
    }
  }

  claim if garden.plants(today) returns shown {
    plant_meant(id, shown) == garden.plot_on(today).look_up(id).map(plant => as_shown(plant))
  }
}
