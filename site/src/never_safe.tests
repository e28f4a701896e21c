// The page never declares the building safe. No list has every way of saying that, so the page may
// only have wording that someone has read. A tour checks what its screens show. The source's
// strings are checked too, for the screens that the tour can't reach and for what only a screen
// reader says.
import test_tabs { BrowserTab, css, open_tab }
import ./strings { strings_in }
import ./views/steps { enter, enter_limit, texts }

const caution = "They can't show that the building is safe."
const none_waiting = "That doesn't show that the building is safe."
const mildest_report = "No damage seen, but finishes can hide it"

// These have a reassuring word only to take it back, and are let off only as a whole.
const disclaimers: List<Text> = [caution, none_waiting, mildest_report]

const phrases_text: Str = embed "approved_phrases.txt"
const strings_text: Str = embed "approved_strings.txt"
const approved_phrases = uncommented_lines(phrases_text).map(words_of)
const approved_strings = uncommented_lines(strings_text).map(line => Text(line))

const source_folder: [(Str, Str)] = embed "../src/"
const page_html: Str = embed "../index.html"
const page_css: Str = embed "../style.css"

const reassurances = [
  "safe", "safer", "safest", "safely", "safety", "secure", "sound", "stable", "intact", "undamaged",
  "unharmed", "habitable", "healthy", "fine", "ok", "okay", "passed", "all clear", "no damage",
  "no danger", "no risk", "no need", "within the limit", "within limits", "安全",
]

// Leaves out numbers, floors such as 12F, and punctuation. A tick mark or an emoji is a word.
fn words_of(text: Str) -> List<Text> {
  var plain: Text = text
  for mark in `. , : ; ! ? ( ) { } < > = " / # % - – ± × ≥`.words() {
    plain = plain.replace(mark, " ")
  }

  var words = List<Text>()
  for word in plain.words() {
    digits = word.strip_prefix("B") else word.strip_suffix("F") else word
    if digits.parse_digits(10) is none { words.push(word) }
  }

  words
}

fn uncommented_lines(text: Str) -> List<Str> {
  text.lines().filter(line => not line.is_blank() and not line.trim().starts_with("//"))
}

fn is_reassuring(text: Str) -> Bool {
  var rest: Text = text
  for disclaimer in disclaimers { rest = rest.replace(disclaimer, "") }
  words = " {words_of(rest.lower_ascii()).join(" ")} "
  reassurances.any(phrase => words.contains(" {phrase} "))
}

test is_reassuring {
  `<p title="All clear!">`                     => true
  "The building is safe."                      => true
  "They can't show that the building is safe." => false
  "No damage seen"                             => true
  "No damage seen, but finishes can hide it"   => false
  "No clear change in its rhythm"              => false
}

// The files that the page is made from.
fn sources() -> List<(Str, Str)> {
  lists = ["approved_phrases.txt", "approved_strings.txt"]
  var files = source_folder.filter(((name, _)) => not (name.ends_with(".tests") or lists.has(name)))

  files.push(("index.html", page_html))
  files.push(("style.css", page_css))
  files
}

// Reads a text as one approved phrase after another, as far as it can. It gives those phrases, and
// the words that are left.
fn read_phrases(text: Str) -> (List<Text>, Text) {
  words = words_of(text)
  var phrases = List<Text>(), at = 0
  while at < words.size {
    fitting =
      approved_phrases.filter(phrase => words[at..min(at + phrase.size, words.size)] == phrase)
    longest = fitting.max_by(phrase => phrase.size) else break
    phrases.push(longest.join(" "))
    at += longest.size
  }

  (phrases, words[at..].join(" "))
}

// A file's strings that aren't made of the tour's phrases, and so have to be approved one by one.
fn strings_beyond_tour(name: Str, source: Str) -> List<Text> {
  strings_in(name, source).filter(string => not read_phrases(string).1.is_empty())
}

fn unapproved(name: Str, source: Str) -> List<Text> {
  strings_beyond_tour(name, source).filter(string => not approved_strings.has(string))
}

test "the source has no reassuring words, outside its comments" {
  expect sources().count(((_, source)) => source.contains(caution)) == 1
  for (_, source) in sources() {
    expect uncommented_lines(source).filter(line => is_reassuring(line)) == []
  }
}

test "every string in the source has been approved, whether or not any screen shows it" {
  expect sources().flat_map(((name, source)) => unapproved(name, source)) == []

  // A line that's no longer needed would let that string come back anywhere, unread.
  needed = sources().flat_map(((name, source)) => strings_beyond_tour(name, source))
  expect approved_strings.filter(string => not needed.has(string)) == []
}

test "an edit to a screen reader's label, or to a note that no drill brings up, is caught" {
  (file, before, after) = each(
    (
      "views/sketch.stet",
      "The swaying tower, and",
      "The swaying tower, which can be reoccupied, and",
    ),
    ("views/rhythm_card.stet", "has no clear sway.", "has no clear sway. Staff may go back in."),
  )

  (_, source) = sources().first_where(((name, _)) => name == file) else panic("{file} has gone")
  expect unapproved(file, source.replace(before, after)) != []
}

// A sentence or a label begins with a capital, which is all that this knows about the source.
test "words that are slipped into any sentence or label in the source are caught" {
  slipped = each("Staff may go back in. ", "20階まで入館可 ")
  var tried = 0
  for (name, source) in sources() {
    for at in 0..source.size - 2 {
      if source[at] != '"' or source[at + 1] is not 'A'..='Z' or source[at + 2] is not 'a'..='z' {
        continue
      }

      edited = "{source[..at + 1]}{slipped}{source[at + 1..]}"
      if unapproved(name, edited) == [] { panic("{name} may say {edited[at..].first_bytes(70)}") }
      tried += 1
    }
  }

  expect tried > 100
}

test "so are words in any other place that could show or speak them" {
  (name, source) = each(
    ("new.stet", `<img alt="go back in"/>`),
    ("new.stet", `<p class="note" title="go back in" aria-description={note}></p>`),
    ("new.stet", `<svg><title>"go back in"</title></svg>`),
    ("new.stet", `toasts.show("{if is_mild { "go back in" } else { "" }}")`),
    ("new.stet", `<a href="https://example.com">"go back in"</a>`),
    ("new.stet", `<p>{'✓'}</p>`),
    ("new.stet", `<p>"\u{2713}"</p>`),
    ("new.stet", "const note = `go back in`"),
    ("new.stet", "const note = \"\"\"\n  \"go back in\"\n  \"\"\""),
    ("new.stet", "test \"a test\" \{\n  expect true\n\}\n\nconst note = \"go back in\""),
    ("new.css", `/* It's a note. */ .note::after { content: 'go back in' }`),
    ("index.html", "<body><noscript>go back in</noscript></body>"),
    ("embedded.txt", "go back in"),
  )

  expect unapproved(name, source) != []
}

expect uncommented_lines(phrases_text).filter(line => is_reassuring(line)) == []

type Tour { tab: BrowserTab, seen: Set<Text> = Set() }

fn Tour.read_page(edit self) {
  expect @tab.has_text(css(".findings"), caution)
  (phrases, rest) = read_phrases("{@tab.title()} {texts(@tab, "body").join(" ")}")
  if not rest.is_empty() { panic("this isn't approved: {rest.first_bytes(80)}") }
  for phrase in phrases { @seen.add(phrase) }
}

fn Tour.click(edit self, target: Str) {
  @tab.click(target)
  @read_page()
}

fn Tour.try_limits(edit self) {
  for limit in ["1", "200", "none", "100000"] {
    enter_limit(@tab, limit)
    @read_page()
  }
}

// The limits are tried before the answer is shown, and again with it.
fn Tour.rehearse(edit self, rounds: List<List<Text>> = [["13F–14F"]]) {
  @try_limits()
  for spans in rounds {
    for span in spans { @click("Send a team to {span}") }
    @click("Send teams")
  }

  enter(@tab, "Drill no.", "9999")
  @read_page()
  @click("Keep this drill")
  @click("Show what really happened")
  @try_limits()
}

test "every screen shows the caution, and only phrases that have been approved" with test_tabs {
  set_time_limit(120s)
  tab = open_tab("/")
  var tour = Tour { tab }
  for target in ["Sensors", "Done", "With drift", "Movement", "Play", "Pause", "Help", "Close"] {
    tour.click(target)
  }

  for quake in ["Under Tokyo", "Nankai Trough", "Off Ibaraki"] {
    tour.click(quake)
    tour.rehearse()
  }

  // This drill's furthest lean is in a sway that's far from the rhythm.
  tour.click("Time one sway")

  // This is the mildest page of all, where every span is measured and none is over.
  for target in ["Next drill", "Sensors", "Every floor", "Done"] { tour.click(target) }
  tour.rehearse()
  enter_limit(tab, "200")
  expect texts(tab, ".ranking td:nth-child(7)") == List<Text>.filled(21, "Measured")
  expect texts(tab, ".ranking .standing") == List<Text>.filled(21, "Not seen over")
  for target in ["Help", "Close", "Under Tokyo", "Sensors"] { tour.click(target) }

  // And this is the blindest, where the sensors saturate.
  tab.type("They saturate at", "±250 gal")
  tour.click("Done")

  // This drill has every kind of report.
  enter(tab, "Drill no.", "685")
  tour.rehearse(rounds: [["12F–13F", "13F–14F"], ["14F–15F"], ["B1–1F"], ["19F–20F"]])
  tab.press_in(css("#scrubber"), "end")
  tour.click("Time one sway")

  // A phrase that's never seen means that the tour misses a screen, or that the list is stale.
  expect approved_phrases
      .map(phrase => phrase.join(" "))
      .filter(phrase => not tour.seen.has(phrase))
    == []
}

// The tour goes by whole words of the visible text, and lets the mildest report off. This also
// reads the controls' labels as they're built, and looks inside words, before any team has
// reported.
test "before the first round, not even part of a word or a label reassures" with test_tabs {
  tab = open_tab("/")
  tab.click(each("Off Ibaraki", "Under Tokyo", "Nankai Trough"))
  for limit in ["1", "200", "100000"] {
    enter_limit(tab, limit)
    expect tab.has_text(css(".findings"), caution)
    rest = tab.screen().replace(caution, "").replace(none_waiting, "").lower_ascii()
    expect not ["safe", "all clear", "undamaged", "no damage"].any(part => rest.contains(part))
  }
}
