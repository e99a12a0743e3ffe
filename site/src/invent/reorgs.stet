// Invents a company's reorganizations.
import random { Rng }
import ../rules/calendar
import ../rules/chart { Change }
import ../rules/history { History }

// No change here needs a department that another one closes, so they make sense in any order.
const splits: List<Change> = [
  :split(:software, :data_science, [:analytics, :vision]),
  :split(:sales, :enterprise, [:key_accounts, :partners]),
  :split(:logistics, :sourcing, [:buying, :planning]),
]

const mergers: List<Change> = [
  :merge(:brand, :marketing),
  :merge(:quality, :hardware),
  :merge(:training, :personnel),
  :merge(:legal, :finance),
]

const new_parents: List<Change> = [
  :reparent(:support, :commercial),
  :reparent(:systems, :corporate),
  :reparent(:facilities, :operations),
  :reparent(:logistics, :customers),
]

// The reorganizations come about eight months apart, each on the first of a month.
pub fn invent_history(edit rng: Rng) -> History {
  var changes = rng.sample(splits, 2) + rng.sample(mergers, 2) + rng.sample(new_parents, 3)
  rng.shuffle(edit changes)
  var history = History()
  for index, change in changes {
    month = 5 + 8 * index + rng.below(4)
    if not history.reorganize(calendar.first_day_of(month), change) {
      panic("each reorganization is later than the last, and makes sense after any of the others")
    }
  }

  history
}

test "any change makes sense after all the others, in any order" (seed: u32) {
  var rng = random.new(seed), changes = splits + mergers + new_parents, history = History()
  rng.shuffle(edit changes)
  for day, change in changes { expect history.reorganize(day, change) }
}

// The timeline draws its jumps there.
test "every reorganization is on the first of a month in the records" (seed: u32) {
  var rng = random.new(seed)
  for reorg in invent_history(edit rng).reorgs {
    date = calendar.date_of(reorg.day)
    expect date.day == 1 and 2022 <= date.year <= 2026
  }
}
