// All that a device stores: its log, and one morning's plants. A garden may have thousands of pots
// to water, one call each, and the morning saves a replay for each. Only this file touches it.

import ./action { Action, Day, PlantId, before_day, comes_before }
import ./log { ActionLog }
import ./plot { Plot }
import ./replay { morning_of, replay }

// The plants before any of a day's actions.
type Morning { day: Day, plot: Plot }

pub type Archive { pub readonly log: ActionLog, morning: Morning? = none }
  // The kept morning is never out of date.
  claim if @morning is some(kept) {
    earlier = before_day(@log.actions, kept.day)
    morning_of(earlier, kept.day) returns _
      and identical(kept.plot, morning_of(earlier, kept.day).plot)
  }

pub fn Archive.new() -> Archive { Archive { log: ActionLog.new() } }

pub fn Archive.actions(self) -> [Action] { @log.actions }

// Adds the actions that aren't there already, and forgets the morning if they could change it.
pub fn Archive.add(edit self, news: [Action]) {
  claim every action: Action {
    @log.actions.has(action) == (news.has(action) or (old @log.actions).has(action))
  }

  claim if news.all(action => (old @log.actions).has(action)) { identical(self, old self) }

  if not @log.add(news) { return }
  if @morning is some(kept) and news.any(action => action.day < kept.day) { @morning = none }

  proof if @morning is some(kept) {
    same_members_sorted(
      before_day(old @log.actions, kept.day),
      before_day(@log.actions, kept.day),
      comes_before,
    )
  }
}

// The name of the plant that `Plot.look_up` would find after today's replay, without that replay.
pub fn Archive.look_up_keeping_morning(edit self, id: PlantId, today: Day) -> PlantId? {
  claim identical(@log, old @log)
  claim if replay(@log.actions, today) returns history { result == history.plot.look_up(id)?.id }

  // A planting is never lost or renamed, so the log is enough to find it.
  if id.origin is :sown(gardener, turn) {
    planting = Action { day: id.day, turn, gardener, deed: :plant(id.bed, id.seed) }
    return if id.day <= today and @log.has(planting) { id } else { none }
  }

  // Wild plants come up only at night, and the day's actions neither remove nor rename one. So the
  // morning has all of their names, though their places and flowers may have changed since.
  if @morning is some(kept) and kept.day == today { return kept.plot.look_up(id)?.id }

  plot = morning_of(before_day(@log.actions, today), today).plot
  name = try plot.look_up(id)?.id
  @morning = Morning { day: today, plot }
  name
}
