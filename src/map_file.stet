// Reads a map, which has one statement on each line, in any order. A # starts a comment.
//
//   source SITE
//   rate AMOUNT
//   receiver SITE...
//   link NAME SITE -> SITE AMOUNT
//   fail LINK...
import unicode
import ./network { Amount, Case, Link, LinkId, Network, SiteId, no_failure }
import ./wording { Line, Word, statements }

// `line` is none if the mistake is that a statement is missing.
pub data Mistake { line: Int?, message: Text }

// A name whose meaning can't be looked up until all the links have been read.
data Mention { line: Int, name: Text }

type Draft {
  sites: Map<Text, SiteId> = Map(),
  link_ids: Map<Text, LinkId> = Map(),
  links: List<Link> = [],
  source: Mention? = none,
  rate: Amount? = none,
  receivers: List<Mention> = [],
  failures: List<List<Mention>> = [],
}
  // Sites are numbered in the order in which they were added, and `link_ids` indexes the links.
  claim every at, entry in @sites.entry_list() { entry.value == at }
  claim every name, id in @link_ids { id < @links.size and @links[id].name == name }
  claim every id, link in @links { @link_ids.get(link.name) == id }

// The first word that had each look. A name that's spelled in two ways would stand for two sites or
// links, and nobody could see that in the map or in the tables.
type Spellings { by_look: Map<Text, Mention> = Map() }

pub fn parse(input: [u8]) -> Network {
  claim if succeeds { wording.says(wording.lines_of(input), result) }

  spec lines = wording.lines_of(input)
  body = input.strip_prefix("\u{feff}") else input
  var draft = Draft {}, spellings = Spellings {}, line = 0
  for bytes in body.split('\n') {
    invariant 0 <= line <= lines.size and _rest.remaining() == body.parts('\n')[line..]
    invariant draft.holds(lines[..line])

    line += 1
    if has_other_line_end(bytes) {
      fail Mistake { line, message: "a line has to end with LF or CR LF" }
    }

    text = bytes.cut('#').0.utf8() else fail Mistake { line, message: "this line isn't UTF-8" }
    words = text.words().list()
    draft.add_statement(line, words)
    for word in words { spellings.add(Mention { line, name: word }) }
  }

  prove lines[..line] == lines
  prove draft.holds(lines)
  draft.finish()
}

// An editor may show what follows one of these as a line of its own, when it's really part of a
// comment or of another statement.
fn has_other_line_end(line: [u8]) -> Bool {
  ["\r", "\u{b}", "\u{c}", "\u{85}", "\u{2028}", "\u{2029}"].any(end => line.trim().contains(end))
}

fn Spellings.add(edit self, word: Mention) {
  first = @by_look.get_or_insert(look_of(word.name), word)
  if first.name != word.name {
    fail word.mistake("looks like a name on line {first.line}, but its characters differ")
  }
}

// Leaves out what can't be seen, and writes each accent in one way.
fn look_of(name: Str) -> Text {
  visible = unicode.split_where(name, c => c.is_space() or unicode.is_default_ignorable(c))
  unicode.nfc(visible.join(""))
}

fn Draft.add_statement(edit self, line: Int, words: [Str]) {
  claim every lines: [Line] {
    if succeeds and (old self).holds(lines) { @holds(lines + [words.map(word => word.bytes)]) }
  }

  match words {
    [] => {}
    ["source", site] => {
      if @source is not none { fail Mistake { line, message: "there's already a source" } }
      @source = mention(line, site)
    }
    ["rate", number] => {
      if @rate is not none { fail Mistake { line, message: "there's already a rate" } }
      @rate = amount(line, number)
    }
    ["receiver", _, ..] => for site in words[1..] { @receivers.push(mention(line, site)) }
    ["fail", _, ..] => @failures.push(words[1..].map(link => mention(line, link)))
    ["link", name, from, "->", to, capacity] => @add_link(line, Link {
      name: mention(line, name).name,
      from: @add_site(mention(line, from)),
      to: @add_site(mention(line, to)),
      capacity: amount(line, capacity),
    })
    [keyword, ..] => fail Mistake { line, message: "expected {form_of(keyword)}" }
  }
}

table form_of(keyword: Str) -> Str {
  "source"   => "source SITE"
  "rate"     => "rate AMOUNT"
  "receiver" => "receiver SITE..."
  "link"     => "link NAME SITE -> SITE AMOUNT"
  "fail"     => "fail LINK..."
  else       => "source, rate, receiver, link or fail"
}

fn Draft.add_site(edit self, site: Mention) -> SiteId {
  next = @sites.size
  @sites.get_or_insert(site.name, next)
}

fn Draft.add_link(edit self, line: Int, take link: Link) {
  if @link_ids.has(link.name) {
    fail Mistake { line, message: "there's already a link named {link.name}" }
  }

  if link.from == link.to {
    fail Mistake { line, message: "{link.name} ends where it starts" }
  }

  @link_ids[link.name] = @links.size
  @links.push(link)
}

fn Draft.finish(self) -> Network {
  claim every lines: [Line] {
    if succeeds and @holds(lines) { wording.says(lines, result) }
  }

  source = @find_site(@source else fail missing("source"))
  rate = @rate else fail missing("rate")
  if @receivers.is_empty() { fail missing("receiver") }

  var receivers = List<SiteId>()
  for done, receiver in @receivers {
    invariant receivers.size == done
    invariant every at in 0..done {
      wording.names_site(@receivers[at].name.bytes, @sites.keys(), receivers[at])
    }

    site = @find_site(receiver)
    if site == source {
      fail receiver.mistake("is the source, so it can't be a receiver")
    }

    if receivers.has(site) { fail receiver.mistake("is already a receiver") }
    receivers.push(site)
  }

  var cases: List<Case> = [no_failure]
  for done, failure in @failures {
    invariant cases.size == done + 1 and cases[0].failed.size == 0
    invariant every at in 0..done { is_case_of(@failures[at], @links, cases[at + 1]) }

    cases.push(@find_case(failure))
  }

  Network { sites: @sites.keys(), links: @links, source, rate, receivers, cases }
}

fn Draft.find_site(self, site: Mention) -> SiteId {
  claim if succeeds { wording.names_site(site.name.bytes, @sites.keys(), result) }

  @sites.get(site.name) else fail site.mistake("isn't at either end of any link")
}

fn Draft.find_case(self, failure: [Mention]) -> Case {
  claim if succeeds { is_case_of(failure, @links, result) }

  var failed = List<LinkId>()
  for link in failure {
    id = @link_ids.get(link.name) else fail link.mistake("isn't the name of a link")
    if failed.has(id) { fail link.mistake("is listed twice") }
    failed.push(id)
  }

  Case { failed }
}

fn Mention.mistake(self, problem: Str) -> Mistake {
  Mistake { line: @line, message: "{@name} {problem}" }
}

fn missing(keyword: Str) -> Mistake { Mistake { line: none, message: "the map has no {keyword}" } }

fn mention(line: Int, name: Str) -> Mention {
  if not name.char_list().all(is_name_char) {
    fail Mistake { line, message: "a name can have only letters, digits, - and _" }
  }

  Mention { line, name }
}

// Other ASCII punctuation is kept for the printed tables, so that they can be read in only one way.
fn is_name_char(c: Char) -> Bool {
  if Int(c) < 128 { return c is 'a'..='z' | 'A'..='Z' | '0'..='9' | '-' | '_' }
  not c.is_unsafe_to_print()
}

fn amount(line: Int, word: Str) -> Amount {
  if word.parse_digits(10) is some(number) and Amount.of(number) is some(checked) { return checked }
  fail Mistake { line, message: "an amount has to be a whole number from 1 to 4294967295" }
}

// The rest of this file is for the proof that a map is read as it was written. None of it runs.

// The draft has all that these lines say, and nothing else.
spec fn Draft.holds(self, lines: [Line]) -> Bool {
  wording.has_only_statements(lines)
    and holds_source(statements(lines, "source"), @source)
    and holds_rate(statements(lines, "rate"), @rate)
    and wording.says_links(statements(lines, "link"), @sites.keys(), @links)
    and are_mentions(statements(lines, "receiver").flat_map(words => words), @receivers)
    and holds_failures(statements(lines, "fail"), @failures)
}

spec fn holds_source(found: [Line], source: Mention?) -> Bool {
  site = source else return found.size == 0
  found.size == 1 and found[0].size == 1 and found[0][0] == site.name.bytes
}

spec fn holds_rate(found: [Line], rate: Amount?) -> Bool {
  if rate is some(amount) { wording.says_rate(found, amount) } else { found.size == 0 }
}

spec fn holds_failures(found: [Line], failures: [List<Mention>]) -> Bool {
  failures.size == found.size
    and every at in 0..found.size { are_mentions(found[at], failures[at]) }
}

spec fn are_mentions(names: [Word], mentions: [Mention]) -> Bool {
  mentions.size == names.size and every at in 0..names.size { mentions[at].name.bytes == names[at] }
}

spec fn is_case_of(failure: [Mention], links: [Link], case: Case) -> Bool {
  case.failed.size == failure.size and every at in 0..failure.size {
    case.failed[at] < links.size and links[case.failed[at]].name == failure[at].name
  }
}
