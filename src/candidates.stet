// Finds the earlier segments that count for each edited one. Scoring every pair would be too slow
// when many read the same, so the earlier segments are grouped by what a score depends on.

part proofs/candidates

import ./likeness
import ./reading
import ./segments { Segment }

// A number for each segment of the two versions. Candidates have their edited segment's number.
pub data Versions { earlier: List<Int>, edited: List<Int> }

// What's known of the candidates that count for an edited segment.
pub data Best { score: Int, earliest: Int, is_agreed: Bool }

// A segment's number, with those of some of its neighbors. Past either end of a list, there's none.
type Pattern = between(Int?, Int, Int?) | follows(Int?, Int) | precedes(Int, Int?) | alone(Int)

// Some earlier segments. They agree if they all have the same wording.
type Group { earliest: Int, is_agreed: Bool }

// These three are like those in likeness.stet, but go by the numbers.
pub spec fn Versions.is_candidate(self, i: Int, j: Int) -> Bool {
  0 <= i < @earlier.size and 0 <= j < @edited.size and @earlier[i] == @edited[j]
}

pub spec fn Versions.score(self, i: Int, j: Int) -> Int {
  Int((i == 0 and j == 0) or @is_candidate(i - 1, j - 1))
    + Int((i == @earlier.size - 1 and j == @edited.size - 1) or @is_candidate(i + 1, j + 1))
}

pub spec fn Versions.counts(self, i: Int, j: Int) -> Bool {
  @is_candidate(i, j) and every other in 0..@earlier.size {
    if @is_candidate(other, j) { @score(other, j) <= @score(i, j) }
  }
}

pub spec fn Versions.stands_for(self, earlier: [Segment], edited: [Segment]) -> Bool {
  @earlier.size == earlier.size and @edited.size == edited.size and every j in 0..edited.size {
    every i in 0..earlier.size {
      @counts(i, j) == likeness.counts(earlier, i, edited, j)
        and (if @counts(i, j) { @score(i, j) == likeness.score(earlier, i, edited, j) })
        and if likeness.is_candidate(earlier, i, edited, j) {
          @is_candidate(i, j) or @is_candidate(j, j)
        }
    }
  }
}

pub spec fn Versions.is_best(self, found: Best?, j: Int, wordings: [Int]) -> Bool {
  best = found else return every i in 0..@earlier.size { not @is_candidate(i, j) }
  wordings.size == @earlier.size
    and @counts(best.earliest, j)
    and best.score == @score(best.earliest, j)
    and (every i in 0..best.earliest { not @counts(i, j) })
    and best.is_agreed == every i in 0..@earlier.size {
      if @counts(i, j) { wordings[i] == wordings[best.earliest] }
    }
}

pub fn Versions.new(earlier: [Segment], edited: [Segment]) -> Versions {
  claim result.stands_for(earlier, edited)

  numbers = reading.numbered(earlier.map(reading.of_segment) + edited.map(reading.of_segment))
  prove every i in 0..earlier.size {
    every j in 0..edited.size {
      (numbers[i] == numbers[earlier.size + j]) == likeness.read_same(earlier[i], edited[j])
    }
  }

  prove (numbers[..earlier.size] == numbers[earlier.size..])
    == likeness.read_same_throughout(earlier, edited)
  if numbers[..earlier.size] == numbers[earlier.size..] {
    // Only the segment at the same position counts, so no two may share a number.
    positions = List.filled_by(earlier.size, id => id)
    return Versions { earlier: positions, edited: positions }
  }

  Versions { earlier: numbers[..earlier.size], edited: numbers[earlier.size..] }
}

// Has an item for each edited segment, which is none if it has no candidate. `wordings` has a
// number for each earlier segment.
pub fn Versions.best(self, wordings: [Int]) -> List<Best?> {
  proved require wordings.size == @earlier.size
  claim result.size == @edited.size
  claim every j, found in result { @is_best(found, j, wordings) }

  var groups = Map<Pattern, Group>()
  for id in 0..@earlier.size {
    invariant every pattern: Pattern {
      sums_up(groups.get(pattern), pattern, @earlier, id, wordings)
    }

    own = Group { earliest: id, is_agreed: true }
    for at, pattern in patterns(@earlier, id) {
      invariant every other: Pattern {
        is_done = patterns(@earlier, id)[..at].has(other)
        sums_up(groups.get(other), other, @earlier, id + Int(is_done), wordings)
      }

      edit group = groups.get_or_insert(pattern, own)
      group = joined(group, own, wordings)
    }
  }

  List.filled_by(@edited.size, id => @best_for(id, groups, wordings))
}

// Says of each earlier segment whether it served, by counting for an edited one that was carried.
// `scores` has the best score of each edited segment that was carried, and none for the others.
pub fn Versions.which_served(self, scores: [Int?]) -> List<Bool> {
  proved require scores.size == @edited.size
  claim result.size == @earlier.size
  claim every i, has_served in result {
    has_served == any j, found in scores {
      found is some(score) and 0 <= score and @is_candidate(i, j) and @score(i, j) >= score
    }
  }

  var wanted = Set<Pattern>()
  for id, score in scores {
    invariant every pattern: Pattern {
      wanted.has(pattern)
        == any j in 0..id { scores[j] == score_of(pattern) and fits(pattern, @edited, j) }
    }

    for pattern in patterns(@edited, id) {
      if score == score_of(pattern) { wanted.add(pattern) }
    }
  }

  List.filled_by(@earlier.size, id => patterns(@earlier, id).any(pattern => wanted.has(pattern)))
}

fn patterns(numbers: [Int], id: Int) -> [Pattern; 4] {
  proved require 0 <= id < numbers.size
  claim every pattern: Pattern { result.has(pattern) == fits(pattern, numbers, id) }

  before = numbers.get(id - 1)
  own = numbers[id]
  after = numbers.get(id + 1)
  [:between(before, own, after), :follows(before, own), :precedes(own, after), :alone(own)]
}

// Two segments that share a pattern score at least this.
table score_of(pattern: Pattern) -> Int {
  :between(_, _, _)                 => 2
  :follows(_, _) or :precedes(_, _) => 1
  :alone(_)                         => 0
}

fn Versions.best_for(self, id: Int, groups: Map<Pattern, Group>, wordings: [Int]) -> Best? {
  proved require 0 <= id < @edited.size, wordings.size == @earlier.size
  proved require every pattern: Pattern {
    sums_up(groups.get(pattern), pattern, @earlier, @earlier.size, wordings)
  }

  claim @is_best(result, id, wordings)

  [between, follows, precedes, alone] = patterns(@edited, id)
  prove every i in 0..@earlier.size {
    fits(alone, @earlier, i) == @is_candidate(i, id)
      and fits(between, @earlier, i) == (@is_candidate(i, id) and @score(i, id) == 2)
      and (fits(follows, @earlier, i) or fits(precedes, @earlier, i))
        == (@is_candidate(i, id) and @score(i, id) >= 1)
  }

  if groups.get(between) is some(group) { return group.scoring(2) }
  match (groups.get(follows), groups.get(precedes)) {
    (some(first), some(second)) => joined(first, second, wordings).scoring(1)
    (some(group), none) | (none, some(group)) => group.scoring(1)
    (none, none) => groups.get(alone).map(group => group.scoring(0))
  }
}

fn joined(first: Group, second: Group, wordings: [Int]) -> Group {
  is_same = wordings[first.earliest] == wordings[second.earliest]
  Group {
    earliest: min(first.earliest, second.earliest),
    is_agreed: first.is_agreed and second.is_agreed and is_same,
  }
}

fn Group.scoring(self, score: Int) -> Best {
  Best { score, earliest: @earliest, is_agreed: @is_agreed }
}
