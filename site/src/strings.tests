// Finds the strings in a source file, which is where the page's words come from. It errs toward
// finding too much.

// Nobody sees or hears the values of these attributes.
const silent_attributes = [
  "class", "id", "role", "aria-hidden", "aria-live", "d", "transform", "viewBox",
  "preserveAspectRatio",
]

// An interpolation is given as #, and strings that stand side by side are given as one. What isn't
// understood is given a line at a time: a file of another kind, or a raw or multi-line string.
pub fn strings_in(name: Str, source: Str) -> List<Text> {
  if not name.ends_with(".stet") and not name.ends_with(".css") {
    return source.lines().map(line => Text(line.trim()))
  }

  lines = lines_outside_tests(source)
  var scanner = Scanner { code: lines.join("\n") }
  while scanner.at < scanner.code.size { scanner.read_code() }
  for line in lines {
    if line.has('`') or line.contains("\"\"\"") { scanner.found.push(line.trim()) }
  }

  scanner.found
}

// Each item of a file begins with a word at the left margin.
fn lines_outside_tests(source: Str) -> List<Str> {
  var lines = List<Str>(), is_in_test = false
  for line in source.lines() {
    if line.is_blank() or line.trim().starts_with("//") { continue }
    if line[0] is 'a'..='z' | 'A'..='Z' {
      is_in_test = line.starts_with("test ") or line.starts_with("expect ")
    }

    if not is_in_test { lines.push(line) }
  }

  lines
}

type Scanner { code: Text, at: Int = 0, found: List<Text> = [] }

// Reads past the brace that closes an interpolation, or to the end.
fn Scanner.read_code(edit self) {
  var depth = 0
  while @at < @code.size and depth >= 0 {
    match @code.bytes[@at..] {
      ['/', '/', ..] => @skip_past("\n")
      ['/', '*', ..] => @skip_past("*/")
      ['"', ..] | ['\'', ..] => @read_strings()
      else => {
        depth += Int(@code[@at] == '{') - Int(@code[@at] == '}')
        @at += 1
      }
    }
  }
}

fn Scanner.skip_past(edit self, ending: Str) {
  @at = if @code.bytes[@at..].find_bytes(ending) is some(offset) {
    @at + offset + ending.size
  } else {
    @code.size
  }
}

fn Scanner.read_strings(edit self) {
  is_silent = silent_attributes.any(name => @code.bytes[..@at].ends_with(" {name}="))
  quote = @code[@at]
  var text = List<u8>()
  while @code.bytes.get(@at) == quote {
    @at += 1
    while @code[@at] != quote {
      if @code[@at] == '{' {
        @at += 1
        @read_code()
        text.push('#')
      } else {
        size = match @code.bytes[@at..] {
          ['\\', 'u', '{', ..] => 3
          ['\\', ..] => 2
          else => 1
        }

        text.extend(@code.bytes[@at..@at + size])
        @at += size
      }
    }

    @at = @code.bytes.skip(@at + 1, ascii_set(" \n"))
  }

  if not is_silent { @found.push(text.utf8_lossy().trim()) }
}

test "a file's strings are found, apart from those in its comments, tests and silent attributes" {
  source = `
    // It's "a comment".
    view Note() {
      <p class="note {if is_new { "new" }}" aria-label="A \"label\"" data-id="first">  // "Another"
        "{count.with_noun("span")} at https://example.com, "
        "and more"
      </p>
    }

    test "a test" {
      expect f() == "an answer"
    }

    const last = 'z'
    `

  expect strings_in("note.stet", source)
    == ["new", `A \"label\"`, "first", "span", "# at https://example.com, and more", "z"]
}
