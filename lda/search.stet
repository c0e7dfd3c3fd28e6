// Finds the documents whose blends are closest to a given one.

import ./blend { Blend, Distance }
import ./tally { Tally }

pub data Match { document: Size, distance: Distance }

// Returns none if the document has no tokens.
pub fn blend_of(tally: Tally, document: Size) -> Blend? {
  Blend.of(tally.by_document[document].map(count => F64(count)))
}

fn distance_to(tally: Tally, document: Size, wanted: Blend) -> Distance? {
  wanted.distance(try blend_of(tally, document))
}

// Returns up to `limit` documents, leaving out `skipped` and those that have no blend. Documents
// that tie stay in their order.
pub fn closest(tally: Tally, wanted: Blend, limit: Size, skipped: Size?) -> List<Match> {
  claim result.size <= limit

  // Each match is a document that may be returned, with its own distance.
  claim every found in result {
    found.document < tally.by_document.size
      and found.document != skipped
      and distance_to(tally, found.document, wanted) == found.distance
  }

  // The closest come first, ties stay in their order, and no document comes twice.
  claim every later in 0..result.size {
    every earlier in 0..later { comes_before(result[earlier], result[later]) }
  }

  // A document is only left out if the result is full of ones that come before it.
  claim every document in 0..tally.by_document.size {
    if document != skipped and distance_to(tally, document, wanted) is some(distance) {
      (any found in result { found.document == document })
        or (result.size == limit
          and every found in result { comes_before(found, Match { document, distance }) })
    }
  }

  var matches = List<Match>()
  for document in 0..tally.by_document.size {
    invariant are_in_order(matches) and covers(matches, tally, wanted, skipped, document)

    if document != skipped and distance_to(tally, document, wanted) is some(distance) {
      matches.push(Match { document, distance })
    }
  }

  matches.sort_by(found => found.distance)
  matches.truncate(limit)
  matches
}

// Whether a match is closer than another, or is as close and has an earlier document.
pub spec fn comes_before(first: Match, second: Match) -> Bool {
  first.document != second.document
    and first.distance <= second.distance
    and (first.distance < second.distance or first.document < second.document)
}

spec fn are_in_order(matches: [Match]) -> Bool {
  every later in 0..matches.size {
    every earlier in 0..later { matches[earlier].document < matches[later].document }
  }
}

// Whether there's a match for each document before `end` that may be returned.
spec fn covers(matches: [Match], tally: Tally, wanted: Blend, skipped: Size?, end: Int) -> Bool {
  every document in 0..end {
    if document != skipped and distance_to(tally, document, wanted) is some(distance) {
      any found in matches { found.document == document and found.distance == distance }
    }
  }
}
