// Which line is blamed when a file's markers don't match.

import regen { Conflict, Description, Style, generate, lines, region }
import ./helpers { describe, refusal, split_lines }
import ./service { old_service }

fn service_file() -> Text { generate(old_service()) }

fn pasted_after(line: Int, pasted: Str) -> Text {
  all = split_lines(service_file())
  all[..line].join("") + pasted + all[line..].join("")
}

fn seal() -> Text { "{service_file().lines()[11]}\n" }

fn told(file: Str) -> Text {
  "{refusal(old_service(), file) else panic("it wasn't refused")}"
}

test "a seal that's pasted into a region is reported where it is" {
  expect told(pasted_after(3, seal())) == "line 4: this seal stands inside region tls"
  expect told(pasted_after(9, seal())) == "line 10: this seal stands inside region read"

  whole = generate(describe([region("log", [lines("level: info")])]))
  expect told(pasted_after(3, whole)) == "line 7: this seal stands inside region tls"
}

test "a seal isn't blamed if a region around it has no end" {
  expect told(pasted_after(9, seal()).replace("# regen:end limits\n", ""))
    == "line 6: region limits begins here, but isn't ended"
}

test "with two end markers missing, the conflict names the first region" {
  expect told(service_file().replace("# regen:end tls\n", "").replace("# regen:end limits\n", ""))
    == "line 2: region tls begins here, but isn't ended"
}

test "in a file that's cut short, the conflict names the first region that's open" {
  expect told(split_lines(service_file())[..9].join(""))
    == "line 6: region limits begins here, but isn't ended"
}

test "at an outer region's end, the conflict names the first that's open inside it" {
  file = generate(describe([region("a", [region("b", [region("c")])])]))
  expect told(file.replace("# regen:end c\n# regen:end b\n", ""))
    == "line 2: region b begins here, but isn't ended"
}

test "a region that's ended isn't blamed for one inside it" {
  expect told(service_file().replace("# regen:end read\n", ""))
    == "line 8: region read begins here, but isn't ended"
}

test "a broken marker that's met first is reported, since it may be the missing end" {
  expect told(service_file().replace("# regen:end tls\n", "").replace("end read", "end read now"))
    == "line 9: this marker has something missing or added"
}

// The names are in the order of their begin markers.
const names: List<Text> = ["a", "b", "c", "d", "e"]

fn nested_file() -> List<Text> {
  parts = [region("a", [region("b", [region("c", [lines("x")])]), region("d")]), region("e")]
  split_lines(generate(describe(parts)))
}

// A region, and the positions of its markers among a file's lines.
data Span { name: Text, begin: Int, end: Int }

fn spans_in(file: [Text]) -> List<Span> {
  names.map(name => Span {
    name,
    begin: file.find_where(line => line.starts_with("# regen:begin {name}")) else panic("no begin"),
    end: file.find("# regen:end {name}\n") else panic("no end"),
  })
}

fn Span.holds(self, inner: Span) -> Bool { @begin < inner.begin < @end }

fn Span.unended(self) -> Text {
  "line {@begin + 1}: region {@name} begins here, but isn't ended"
}

fn subsets(spans: [Span]) -> List<List<Span>> {
  last = spans.last() else return [[]]
  others = subsets(spans[..spans.size - 1])
  others + others.map(some_others => some_others + [last])
}

test "a seal in any region is blamed just if each region around it has a sound end below" {
  whole = nested_file()
  spans = spans_in(whole)
  is_damaged = each(false, true)
  for at in 0..whole.size {
    around = spans.filter(span => span.begin < at <= span.end)
    innermost = around.last() else continue
    for lost in subsets(spans.filter(span => at <= span.end)) {
      var file = copy whole
      for span in lost {
        file[span.end] = if is_damaged { "# regen:end {span.name} x\n" } else { "" }
      }

      file.insert(at, whole[whole.size - 1])
      if around.first_where(span => lost.has(span)) is some(first) {
        expect told(file.join("")) == first.unended()
      } else {
        expect told(file.join(""))
          == "line {at + 1}: this seal stands inside region {innermost.name}"
      }
    }
  }
}

test "an end marker below a seal counts in any style that's recognized, and past a second seal" {
  description = Description(Style("REM"), [region("a", [lines("x")])])
  file = generate(description).replace("x\n", seal().repeat(2))
  expect refusal(
    description,
    file.replace("REM regen:end a", each("REM regen:end a", " /*regen:end a*/\r")),
  ) == Conflict { line: 2, problem: :seal_inside("a") }
  expect refusal(description, file.replace("REM regen:end a", "rem regen:end a"))
    == Conflict { line: 1, problem: :never_ended("a") }
}

test "whichever end markers are lost, the first region that's found to lack one is blamed" {
  whole = nested_file()
  spans = spans_in(whole)
  for size in 1..=whole.size {
    for deleted in subsets(spans.filter(span => span.end < size)) {
      var file = copy whole[..size]
      for span in deleted { file[span.end] = "plain\n" }
      var unended = spans.filter(span => deleted.has(span) or span.begin < size <= span.end)

      // A loss shows at the first end marker around it, or else at the seal or the file's end.
      around =
        spans.filter(span => not unended.has(span) and unended.any(inner => span.holds(inner)))
      if around.min_by(span => span.end) is some(outer) {
        unended.retain(span => outer.holds(span))
      }

      if unended.first() is some(first) {
        expect told(file.join("")) == first.unended()
      } else {
        expect refusal(old_service(), file.join("")) is none
      }
    }
  }
}
