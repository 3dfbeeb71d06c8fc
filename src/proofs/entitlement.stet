// A lemma for the laws about rebuilding what was carried.

part of entitlement

// Carried rewrites never conflict.
pub proof fn has_one_text(id: Int, segment: Segment, carried: [Rewrite], end: Int) {
  spec texts = rewrites.texts_for(id, segment, carried)

  require are_rising(carried.map(rewrite => rewrite.id), end)

  claim every rewrite in carried {
    if rewrite.id == id and rewrite.source == segment.text {
      texts.has(rewrite.text) and every text in texts { text == rewrite.text }
    }
  }

  claim texts.is_empty() or carried.any(rewrite => rewrite.id == id)
}
