// Finds the earlier segments that count for each edited one. Scoring every pair would be too slow
// when many read the same, so the earlier segments are grouped by what a score depends on.

import ./reading
import ./segments { Segment }

// A number for each segment of the two versions. Candidates have their edited segment's number.
pub data Versions { earlier: List<Int>, edited: List<Int> }

// What's known of the candidates that count for an edited segment.
pub data Best { score: Int, earliest: Int, is_agreed: Bool }

// A segment's number, with those of some of its neighbors. Past either end of a list, there's none.
type Pattern = between(Int?, Int, Int?) | follows(Int?, Int) | precedes(Int, Int?) | alone(Int)

// Some earlier segments. They agree if they all have the same wording.
type Group { earliest: Int, is_agreed: Bool }

pub fn Versions.new(earlier: [Segment], edited: [Segment]) -> Versions {
  numbers = reading.numbered(earlier.map(reading.of_segment) + edited.map(reading.of_segment))
  if numbers[..earlier.size] == numbers[earlier.size..] {
    // Only the segment at the same position counts, so no two may share a number.
    positions = List.filled_by(earlier.size, id => id)
    return Versions { earlier: positions, edited: positions }
  }

  Versions { earlier: numbers[..earlier.size], edited: numbers[earlier.size..] }
}

// Has an item for each edited segment, which is none if it has no candidate. `wordings` has a
// number for each earlier segment.
pub fn Versions.best(self, wordings: [Int]) -> List<Best?> {
  var groups = Map<Pattern, Group>()
  for id in 0..@earlier.size {
    own = Group { earliest: id, is_agreed: true }
    for pattern in patterns(@earlier, id) {
      edit group = groups.get_or_insert(pattern, own)
      group = joined(group, own, wordings)
    }
  }

  List.filled_by(@edited.size, id => best_in(groups, patterns(@edited, id), wordings))
}

// Says of each earlier segment whether it counts for any of the edited ones that are given a score.
// Each score is the best one of that edited segment.
pub fn Versions.counted(self, scores: [Int?]) -> List<Bool> {
  var wanted = Set<Pattern>()
  for id, score in scores {
    for pattern in patterns(@edited, id) {
      if score == score_of(pattern) { wanted.add(pattern) }
    }
  }

  List.filled_by(@earlier.size, id => patterns(@earlier, id).any(pattern => wanted.has(pattern)))
}

fn patterns(numbers: [Int], id: Int) -> [Pattern; 4] {
  before = numbers.get(id - 1)
  own = numbers[id]
  after = numbers.get(id + 1)
  [:between(before, own, after), :follows(before, own), :precedes(own, after), :alone(own)]
}

// Two segments that share a pattern score at least this.
table score_of(pattern: Pattern) -> Int {
  :between(_, _, _)                 => 2
  :follows(_, _) or :precedes(_, _) => 1
  :alone(_)                         => 0
}

fn best_in(groups: Map<Pattern, Group>, own: [Pattern; 4], wordings: [Int]) -> Best? {
  [between, follows, precedes, alone] = own
  if groups.get(between) is some(group) { return group.scoring(2) }
  match (groups.get(follows), groups.get(precedes)) {
    (some(first), some(second)) => joined(first, second, wordings).scoring(1)
    (some(group), none) | (none, some(group)) => group.scoring(1)
    (none, none) => groups.get(alone).map(group => group.scoring(0))
  }
}

fn joined(first: Group, second: Group, wordings: [Int]) -> Group {
  is_same = wordings[first.earliest] == wordings[second.earliest]
  Group {
    earliest: min(first.earliest, second.earliest),
    is_agreed: first.is_agreed and second.is_agreed and is_same,
  }
}

fn Group.scoring(self, score: Int) -> Best {
  Best { score, earliest: @earliest, is_agreed: @is_agreed }
}
