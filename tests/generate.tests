import regen { Description, Style, generate, lines, region }
import ./helpers { bare, describe }

test "a new file has each default between markers, and ends with a seal" {
  description = describe([
    lines("class User:"),
    region(
      "methods",
      [lines("  def check(self):"), region("checks", indent: "    ")],
      indent: "  ",
    ),
    lines(""),
    lines("\n"),
  ])

  expect bare(generate(description)) == """
    class User:
      # regen:begin methods
      def check(self):
        # regen:begin checks
        # regen:end checks
      # regen:end methods

    # regen:seal

    """
}

test "markers are comments in the file's style" {
  description = Description(Style.for_file("a.html") else panic("known"), [region("head")])
  expect bare(generate(description))
    == "<!-- regen:begin head -->\n<!-- regen:end head -->\n<!-- regen:seal -->\n"
}

test "a description that couldn't be read back is refused" {
  expect describe([region("a b")]) fails :bad_name("a b")
  expect describe([region("a", [region("a")])]) fails :repeated_name("a")
  expect describe([region("a", indent: "> ")]) fails :bad_indent("a")
  expect describe([lines("x\n // regen:seal\n")]) fails :looks_like_marker("// regen:seal")
  expect describe([region("a", [lines("# regen:end")])]) fails :looks_like_marker("# regen:end")
}
