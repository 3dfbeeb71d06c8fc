// Segments and rewrites as JSON.

import json
import passages { Rewrite, Segment }
import ./markup { extracted, parse }

test "a segment can be sent as JSON" {
  segment = extracted("Hi.note[em[Yo]]").segments[1]
  sent = json.encode(segment)
  expect sent
    == `{"id":1,"text":"{1}Yo{/1}","placeholders":["optional_pair"],`
      + `"anchor":{"segment_id":0,"placeholder":1},"hints":[""]}`
  expect json.decode<Segment>(sent) == segment
}

test "a segment's JSON needs its placeholders, but no anchor or hints" {
  expect json.try_decode<Segment>(`{"id":0,"text":"Hi{1/}"}`) is none
  expect json.decode<Segment>(`{"id":0,"text":"Hi{1/}","placeholders":["single"]}`)
    == Segment { ..extracted("Hi|br[]").segments[0], hints: [] }
}

test "hints are sent as JSON" {
  segments = extracted("p[Press |img[the Save icon] to keep |a[your work].]").segments
  expect json.encode(segments[0]).contains(`"hints":["the Save icon",""]`)
  expect json.encode(segments[1]).contains(`"hints":[]`)
  expect json.decode<List<Segment>>(json.encode(segments)) == segments
}

test "a segment that was saved without hints still loads, and checks a text" {
  segment = json.decode<Segment>(`{"id":0,"text":"Hi{1/}","placeholders":["single"]}`)
  expect segment.hints == []
  expect segment.problem_with(`Salut{1/}`) is none
  expect segment.problem_with("Salut") == :lost(:single(1))
}

test "a segment that was sent as JSON knows which of its pairs held something" {
  segment =
    json.decode<Segment>(`{"id":0,"text":"{1} {/1}{2}Hi{/2}","placeholders":["pair","pair"]}`)
  expect segment.problem_with(`{1}{/1}{2}Salut{/2}`) is none
  expect segment.problem_with(`{1}Salut{/1}{2}{/2}`) == :emptied(2)
}

test "rewrites can be read from JSON" {
  returned = json.decode<List<Rewrite>>(`[{"id":0,"source":"Hi","text":"Salut"}]`)
  expect extracted("Hi").rebuild(returned).document == parse("Salut")
}

test "a rewrite's JSON needs every field" {
  partial = each(
    `{"id":0,"source":"Hi"}`,
    `{"id":0,"source":"Hi","text":null}`,
    `{"id":0,"text":"Salut"}`,
    `{"source":"Hi","text":"Salut"}`,
  )
  expect json.try_decode<Rewrite>(partial) is none
}
