import /tests/helpers { split_lines }
import ./carry
import ./description { Description, Part, Region }
import ./style { hash }

fn region(take name: Text, take default: List<Part> = []) -> Part {
  :region(Region { name, default, indent: "", formerly: [] })
}

// Lines 2 to 7 are region a, with b on 4 to 6. Region c is on 9 and 10, and the seal on 12.
fn sample() -> List<Text> {
  description = Description(hash, [
    :lines("head"),
    region("a", [:lines("outer"), region("b", [:lines("inner")])]),
    :lines("middle"),
    region("c"),
    :lines("tail"),
  ])

  split_lines(carry.first_version(description))
}

fn edited_regions(lines: [Text]) -> List<Text> {
  parse(lines.join(""), hash).regions.filter((_, found) => found.is_edited).keys()
}

fn conflicts(lines: [Text]) -> List<Text> {
  previous = parse(lines.join(""), hash) catch e { return ["{e}"] }
  previous.outside_edits.map(outside => "{outside.conflict}")
}

fn without(first: Int, last: Int) -> List<Text> { sample()[..first - 1] + sample()[last..] }

fn inserted(line: Int, take text: Text) -> List<Text> {
  var lines = sample()
  lines.insert(line - 1, text)
  lines
}

test "a file that was just written has no edits" {
  expect edited_regions(sample()) == [] and conflicts(sample()) == []
}

test "an edit belongs to the innermost region around it" {
  expect edited_regions(inserted(3, "mine\n")) == ["a"]
  expect edited_regions(inserted(5, "mine\n")) == ["b"]
  expect edited_regions(without(4, 6)) == ["a"]
  expect conflicts(inserted(each(3, 5, 7, 10), "mine\n")) == []
}

test "each edited stretch of generated text is reported with its lines" {
  expect conflicts(inserted(1, "\n") + ["mine\n", "too"]) == [
    "line 1: generated text was edited, between here and line 3",
    "line 14: generated text was edited, between here and line 15",
  ]

  expect conflicts(without(8, 8)) == ["line 8: generated text was edited, between here and line 8"]
  expect conflicts(without(11, 11))
    == ["line 11: generated text was edited, between here and line 11"]
}

test "deleting a region along with the text above it is an edit" {
  expect conflicts(without(1, 7)) == ["line 1: generated text was edited, between here and line 2"]
  expect conflicts(without(8, 10)) == ["line 8: generated text was edited, between here and line 9"]
}

test "a file with no seal is reported, unless it's empty" {
  message = "no regen:seal follows, so the text from here on may be handwritten"
  expect conflicts(without(12, 12)) == ["line 11: {message}"]
  expect conflicts(without(11, 12)) == ["line 10: {message}"]
  expect conflicts(["all mine"]) == ["line 1: {message}"]
  expect conflicts([]) == []
}

test "a broken marker is reported where it is" {
  expect conflicts(without(4, 4)) == ["line 5: region b ends here, but isn't open"]
  expect conflicts(without(6, 6)) == ["line 4: region b begins here, but isn't ended"]
  expect conflicts(without(10, each(10, 12))) == ["line 9: region c begins here, but isn't ended"]
  expect conflicts(inserted(10, sample()[3])) == ["line 10: region b appears a second time"]
  expect conflicts(inserted(3, "# regen:end a!\t?\n"))
    == ["line 3: this marker has something missing or added"]
}
