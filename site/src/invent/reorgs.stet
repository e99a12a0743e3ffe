// Invents a company's reorganizations.
import random { Rng }
import ../rules/calendar
import ../rules/chart { Change }
import ../rules/history { History }

// No change here needs a department that another one closes, so they make sense in any order.
const splits: List<Change> = [
  :split(:software, :data_science, [:analytics, :vision]),
  :split(:sales, :enterprise, [:key_accounts, :partners]),
  :split(:logistics, :sourcing, [:buying, :planning]),
]

const mergers: List<Change> = [
  :merge(:brand, :marketing),
  :merge(:quality, :hardware),
  :merge(:training, :personnel),
  :merge(:legal, :finance),
]

const new_parents: List<Change> = [
  :reparent(:support, :commercial),
  :reparent(:systems, :corporate),
  :reparent(:facilities, :operations),
  :reparent(:logistics, :customers),
]

// The reorganizations come about eight months apart, each on the first of a month.
pub fn invent_history(edit rng: Rng) -> History {
  var changes = rng.sample(splits, 2) + rng.sample(mergers, 2) + rng.sample(new_parents, 3)
  rng.shuffle(edit changes)
  var history = History()
  for index, change in changes {
    month = 5 + 8 * index + rng.below(4)
    if not history.reorganize(calendar.first_day_of(month), change) {
      panic("each reorganization is later than the last")
    }
  }

  history
}
