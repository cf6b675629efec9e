// The rules that are about more than one call. This file is here only to be proved.

part of garden

// The two gardens are then the same value, so every question about them has the same answer.
pub proof fn same_actions_make_the_same_garden(ours: Garden, theirs: Garden) {
  require every action: Action { ours.knows(action) == theirs.knows(action) }

  claim identical(ours, theirs)

  same_members_sorted(ours.log.actions, theirs.log.actions, comes_before)
}

// Whatever arrives, each flower that was in a basket is still there.
pub fn late_news_takes_no_flower(edit garden: Garden, news: [Action], gardener: Gardener) -> Bool {
  claim result

  before = garden.basket(gardener)
  garden.receive(news)
  after = garden.basket(gardener)
  before.all(flower => after.has(flower))
}

// Each entry's thanks are credits of one event, and each birth that the other helped has an entry.
proof fn entries_match_events(events: [Event], reader: Gardener, entries: [Entry]) {
  require entries == events.filter_map(event => event.entry_for(reader))

  claim every entry in entries {
    entry.helper == reader.other() and every care in entry.care {
      events.any(
        event => event.day == entry.day
          and event.happening == entry.happening
          and event.credits.has(Credit { gardener: entry.helper, care })
      )
    }
  }

  claim every id: PlantId {
    if helped_up(events, reader.other(), id) {
      entries.any(birth => birth.day == id.day and gave_rise_to(birth.happening, id))
    }
  }
}
