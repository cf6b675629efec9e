// The rules that are about more than one call. This file is here only to be proved.

part of garden

// The two gardens are then the same value, so every question about them has the same answer.
pub proof fn same_actions_make_the_same_garden(ours: Garden, theirs: Garden) {
  require every action: Action { ours.knows(action) == theirs.knows(action) }

  claim identical(ours, theirs)

  same_members_sorted(ours.log.actions, theirs.log.actions, comes_before)
}

// Whatever arrives, each flower that was in a basket is still there.
pub fn late_news_takes_no_flower(edit garden: Garden, news: [Action], gardener: Gardener) -> Bool {
  claim result

  before = garden.basket(gardener)
  garden.receive(news)
  after = garden.basket(gardener)
  before.all(flower => after.has(flower))
}
