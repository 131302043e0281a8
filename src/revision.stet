// A manager's record of what to add to a run of one station's raw values, with hindsight.
import json { Json }
import server/store
import ./chain { Comparison }
import ./reading { Points }

pub type Reason = Text where 1 <= it.size <= 200

// `by` is the member's name and not their id, so that it outlasts their account.
pub data Signature is Json { reason: Reason, by: Text, at: Moment }

// It has all that it rests on, so no later reading, master or policy can change it.
pub data Revision {
  station: Text,
  master: Text,
  first: Int,
  last: Int,
  results: Int,  // how many of the results from `first` to `last` are the station's
  offset: Points,
  correction: Int?,  // none if it's by pairs of readings
  comparisons: List<Comparison>,
  made: Signature,
  withdrawn: Signature? = none,
}

// A revision that stands is filed under each block of result ids that it touches, so that finding a
// result's doesn't mean going through all of its station's.
pub fn block_of(result: Int) -> Int { result.floor_div(128) }

spec fn Revision.touches(self, key: (Text, Int), last_block: Int) -> Bool {
  key.0 == @station and block_of(@first) <= key.1 <= last_block
}

pub data RevisionIndexes { block: store.Index<(Text, Int)> }

pub RevisionIndexes is store.Indexes<Int, Revision> {
  fn add_keys(edit self, _id: Int, revision: Revision) {
    claim every key: (Text, Int) {
      is_touched = revision.touches(key, block_of(revision.last))
      @block.has(key) == ((old self).block.has(key) or revision.withdrawn is none and is_touched)
    }

    if revision.withdrawn is not none { return }
    for block in block_of(revision.first)..block_of(revision.last) + 1 {
      invariant every key: (Text, Int) {
        @block.has(key) == ((old self).block.has(key) or revision.touches(key, block - 1))
      }

      @block.add((revision.station, block))
    }
  }
}
