// A plain model of how a passage is sent out: its text, its placeholders and its hints.
// rebuilding_model.tests finds the passages, and compares them with the package's segments.

import passages { Element, Mark, Node, Placeholder }
import ./random_documents { Tag, is_protected }

// The elements are those of the original document.
pub type Token =
  | words(Text)
  | start(Element<Tag>)
  | end(Element<Tag>)
  | whole(Element<Tag>)
  | damaged

pub fn is_pair(element: Element<Tag>) -> Bool {
  element.tag.role is :inline | :optional_inline and element.children.size > 0
}

pub fn tokens_of(nodes: [Node<Tag>]) -> List<Token> {
  var tokens = List<Token>()
  for node in nodes {
    match node {
      :text(text) => tokens.push(:words(text))
      :element(element) if is_pair(element) => {
        tokens.push(:start(element))
        tokens.append(tokens_of(element.children))
        tokens.push(:end(element))
      }
      :element(element) => tokens.push(:whole(element))
    }
  }

  tokens
}

pub fn placeholders_of(original: [Token]) -> List<Placeholder> {
  original.filter_map(token => match token {
    :start(element) => if element.tag.role == :inline { Placeholder.pair } else { :optional_pair }
    :whole(_) => Placeholder.single
    else => none
  })
}

fn text_inside(element: Element<Tag>) -> Text {
  if is_protected(element.tag) { return "" }
  texts = element.children.map(child => match child {
    :text(text) => copy text
    :element(inner) => if is_pair(inner) { text_inside(inner) } else { " {text_inside(inner)} " }
  })

  texts.join("")
}

fn hint_for(element: Element<Tag>) -> Text {
  text = text_inside(element)
  whole = text.split_in(ascii_set(" \t\r\n")).filter(word => word != "").join(" ")
  if whole.char_count() <= 40 { return whole }
  whole.char_list()[..40].map(c => "{c}").join("") + "…"
}

pub fn hints_of(original: [Token]) -> List<Text> {
  original.filter_map(token => match token {
    :start(_) => Text("")
    :whole(element) => hint_for(element)
    else => none
  })
}

// An element that isn't in `original` gets a number that isn't either.
pub fn number_of(element: Element<Tag>, original: [Token]) -> Int {
  var serials = List<Int>()
  for token in original {
    if token is :start(other) | :whole(other) { serials.push(other.tag.serial) }
  }

  (serials.find(element.tag.serial) else serials.size) + 1
}

pub fn marks_of(tokens: [Token], original: [Token]) -> List<Mark> {
  tokens.filter_map(token => match token {
    :start(element) => Mark.open(number_of(element, original))
    :end(element) => Mark.close(number_of(element, original))
    :whole(element) => Mark.single(number_of(element, original))
    :words(_) | :damaged => none
  })
}

pub fn written(tokens: [Token], original: [Token]) -> Text {
  var text = ""
  for token in tokens {
    match token {
      :words(words) => for c in words.chars {
        text.add("{c}".repeat(if c is '{' | '}' { 2 } else { 1 }))
      }
      :start(element) => text.add("\{{number_of(element, original)}}")
      :end(element) => text.add("\{/{number_of(element, original)}}")
      :whole(element) => text.add("\{{number_of(element, original)}/}")
      :damaged => text.add(`{ 1}`)
    }
  }

  text
}
