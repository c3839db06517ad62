# regen
A Stet package for generators whose files have places for people to fill in. You describe the new file, with named regions, and pass in the previous one. It carries the handwritten text over, follows renames, and tells you if anything outside the regions was edited. It works on text, and reads and writes no files itself.

## Using it
Add it with `stet add DIR tools/regen`, where DIR is this folder. For this example, also put `may edit user.py, user.py.orphans` among your program's limits in package.stet.

```stet
import io
import tools/regen { Description, Style, lines, region }

fn main() -> u8 {
  description = Description(Style { open: "#" }, [
    lines("class User:"),
    region("methods", [lines("    pass")], indent: "    ", formerly: ["body"]),
  ])

  previous = io.read_text("user.py") catch io.Error { reason: :missing, .. } { "" }
  match regen.regenerate(description, previous) {
    :clean(text) => io.save("user.py", text)
    :orphaned(text, orphans) => {
      // Orphans are returned only once, so save them before you replace the file.
      io.append_lines("user.py.orphans", orphans.map(orphan => orphan.text).join(""))
      io.save("user.py", text)
    }
    :conflicts(conflicts) => {
      for conflict in conflicts { io.print_error("user.py: {conflict}") }
      return 1
    }
  }

  0
}
```

That writes:

```python
class User:
    # regen:begin methods default=e917c080f51629d8 above=735961a409f7bbca
    pass
    # regen:end methods
# regen:seal above=c229e9b637fae0bf
```

`default` is a fingerprint of the default, which is how an edit is noticed. Each `above` is a fingerprint of the generated text before it. They catch accidents, and anyone can forge one.

| Call | What it does |
|-|-|
| `lines(text)` | Generated lines. The last one is ended if it wasn't. |
| `region(name, default, indent, formerly)` | A place for handwriting. Its name is one word, and unique in the file. Its default is a list of lines and regions. `formerly` lists its old names. |
| `Description(style, parts)` | Checks the parts. It fails with a `Mistake` for a bad or repeated name, a bad indent, or a line that looks like a marker. |
| `Style { open, close }`, `Style.for_file(path)` | The file's comment syntax, given outright or looked up by the file's name. |
| `regenerate(description, previous)` | Returns `:clean`, `:orphaned` or `:conflicts`. Pass `""` if there's no file yet. |
| `regenerate_forced(description, previous)` | Returns conflicting text as orphans and carries on, unless a marker is broken. Use it for a `--force` option, or to take over a handwritten file. |
| `generate(description)` | Returns the text of a new file. |

demo/main.stet is a whole generator. Build it with `stet build demo/main.stet -o tmp/demo`, and then:

    tmp/demo tmp/record.py name age         # Then edit the regions in tmp/record.py.
    tmp/demo tmp/record.py title=name age   # Your check for name follows it to title.
    tmp/demo tmp/record.py age              # It moves to tmp/record.py.orphans.

## What happens to an edit
| In the previous file | Result |
|-|-|
| A region wasn't touched | It gets the new default, or goes if it's no longer described. |
| A region was edited, or emptied | It's kept byte for byte, wherever it moves and under its new name. |
| An edited region is no longer described | It's an orphan. |
| Only an inner or an outer region was edited | The other still follows its default. An edited region isn't given new inner ones. |
| Generated text was edited, or the seal is missing | A conflict for each stretch, with its lines. |
| Two edited regions are renamed to one, or one moves into an edited region that has no markers for it | A conflict. Move the text by hand, or force it. |
| A marker is damaged, unmatched or repeated | A conflict, for the first such marker. |
| Line endings changed, or a byte order mark was added | That isn't an edit, and the new text keeps them. |

## What's proved
These hold whenever a call returns, given the description's table of names and defaults, and the regions and outside edits that were found in the previous file:
- Each run of lines in an edited region appears byte for byte in the new text, or that region is returned as an orphan with all its lines, or there are conflicts and no new text.
- Every edit outside the regions is a conflict. In a forced run, its text is an orphan.
- Without force, the only orphans are regions that aren't described under any name, old or new.
- A file with no edits regenerates cleanly, and a forced run has no conflicts.
- The content that's chosen for a region is its old lines, in order, if it was edited under its name or a former one, and otherwise its new default. If several edited regions become one, it's that of one of them.

## What's only tested
Building that table and finding the regions and the edits are only tested. So is where each region's content lands in the new text, and that regenerating with the same description changes nothing. Random histories of edits, moves, renames and new descriptions check those against a model. Comment styles and line endings have example tests.

That no region is written twice is checked at run time. An edit goes unnoticed if it has the same fingerprint, which is 64 bits of SHA-256. A script regenerates a 42 MB file of 100,000 regions, which took about 0.3 s when we measured it.
