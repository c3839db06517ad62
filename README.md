# regen
A Stet package for generators whose files have places for people to fill in. You describe the new file, with named regions, and pass in the previous one. It carries the handwritten text over, follows renames, and tells you if anything outside the regions was edited. It works on text, and reads and writes no files itself.

## Using it
Add it with `stet add DIR tools/regen`, where DIR is this folder. For this example, also put `may edit user.py, user.py.orphans` among your program's limits in package.stet. Then `stet build` and `stet release` work as usual. Adding it takes a minute or two, because Stet proves much of the package again.

```stet
import io
import tools/regen { Description, Style, lines, region }

fn main() -> u8 {
  description = Description(Style { open: "#" }, [
    lines("class User:"),
    region("methods", [lines("    pass")], indent: "    ", formerly: ["body"]),
  ])

  previous = io.read_text("user.py") catch io.Error { reason: :missing, .. } { "" }
  match regen.regenerate(description, previous) {
    :clean(text) => io.save("user.py", text)
    :orphaned(text, orphans) => {
      // Orphans are returned only once, so save them before you replace the file.
      io.append_lines("user.py.orphans", orphans.map(orphan => orphan.text).join(""))
      io.save("user.py", text)
    }
    :conflicts(conflicts) => {
      for conflict in conflicts { io.print_error("user.py: {conflict}") }
      return 1
    }
  }

  0
}
```

That writes:

```python
class User:
    # regen:begin methods default=e917c080f51629d8 above=735961a409f7bbca
    pass
    # regen:end methods
# regen:seal above=c229e9b637fae0bf
```

`default` is a fingerprint of the default, which is how an edit is noticed. Each `above` is a fingerprint of the generated text before it. They catch accidents, and anyone can forge one.

| Call | What it does |
|-|-|
| `lines(text)` | Generated lines. The last one is ended if it wasn't. |
| `region(name, default, indent, formerly)` | A place for handwriting. Its name is one word, and unique in the file. Its default is a list of lines and regions. `formerly` lists its old names. |
| `Description(style, parts)` | Checks the parts. It fails with a `Mistake` for a bad or repeated name, a bad indent, or a line that looks like a marker. |
| `Style { open, close }`, `Style.for_file(path)` | The file's comment syntax, given outright or looked up by the file's name. |
| `Style(open, close)` | The same style as `Style { open, close }`, but it fails with a `Mistake` where that would panic. |
| `regenerate(description, previous)` | Returns `:clean`, `:orphaned` or `:conflicts`. Pass `""` if there's no file yet. |
| `regenerate_forced(description, previous)` | Returns conflicting text as orphans and carries on, unless a marker is broken. Use it for a `--force` option, or to take over a handwritten file. |
| `generate(description)` | Returns the text of a new file. |

If the comment syntax comes from a user's settings, make the style with parentheses:

    style = Style(settings.open, settings.close) catch mistake {
      io.print_error("{mistake}")  // a comment can't open with "# ": use one or more characters, …
      return 1
    }

Nothing is trimmed. Neither text may have spaces or control characters, and `open` can't be empty, contain `regen:` or start with a byte order mark. The mistake is `:bad_open`, or `:bad_close` if only `close` is at fault.

demo/main.stet is a whole generator. Build it with `stet build demo/main.stet -o tmp/demo`, and then:

    tmp/demo tmp/record.py name age         # Then edit the regions in tmp/record.py.
    tmp/demo tmp/record.py title=name age   # Your check for name follows it to title.
    tmp/demo tmp/record.py age              # It moves to tmp/record.py.orphans.

## What happens to an edit
| In the previous file | Result |
|-|-|
| A described region wasn't touched | It gets the new default. |
| An untouched region isn't described, because it was pasted in or the generator dropped it | It's an orphan if any region around it was edited, at any depth, or if the run is forced and the file has an edit outside the regions or no seal. Otherwise, or if it has no lines of its own, it just goes. |
| A region was edited, or emptied | It's kept byte for byte, wherever it moves and under its new name. |
| An edited region is no longer described | It's an orphan. |
| Only an inner or an outer region was edited | The other still follows its default. An edited region isn't given new inner ones. |
| Generated text was edited, or the seal is missing | A conflict for each stretch, with its lines. |
| Two edited regions are renamed to one | A conflict. Move the text by hand, or force it. |
| A region moves into an edited one that has no markers for it | If it stands in another edited region that's kept, it stays there. Otherwise it's left out, or is a conflict if it was edited. |
| A marker is damaged, unmatched or repeated | A conflict, for the first such marker. |
| Line endings changed between LF and CR LF, or a byte order mark was added | That isn't an edit, and the new text keeps them. |

Pasting a block with its markers is an edit of whatever it's pasted into. But the file can't show who put a region there, which has two effects:
- A default that the generator itself dropped from the middle of your text is returned as an orphan too.
- A pasted, untouched block whose name is described, or is a former name, can't be told from an older default. It follows the new default, and its lines aren't returned. If it replaced a block of the same name, the file may show no edit at all, and then the undescribed regions in it go in silence too.

## What's proved
These hold of the text that `generate`, `regenerate` and `regenerate_forced` return, for every description and every previous file. src/rules.stet states them.
- **Handwriting is never lost.** An edited region's own lines are, in order and byte for byte, its own lines in the new text, under its new name, and it still counts as edited. Or else they're an orphan, or there are conflicts and no new text.
- **An undescribed region that stands among edits isn't lost.** An untouched one is an orphan, with its own lines byte for byte, in just the cases that the table gives, unless there are conflicts and no new text.
- **An edit outside the regions is a conflict.** In a forced run, its text is an orphan. A broken marker before the seal is a conflict in both.
- **An untouched default follows the new one.** Each region in the new text that wasn't edited holds just its new default, and outside the regions there are just the described lines, with the file's line ending. A described region is left out only if it has no place.
- **What's written reads back,** with no broken marker and no edit outside the regions, and with the previous file's line ending and byte order mark.
- **Regenerating the new text with the same description changes nothing.**
- **Nothing is refused without cause.** There are conflicts only for a broken marker or, without force, for an edit outside the regions, two edited regions that become one, or an edited region that has no place. Without force, the only orphans are regions that aren't described under any name, and that were edited or stood in one that was.
- **No file makes a call panic or loop forever,** short of running out of memory or stack.

A region has a place if each edited region that the description puts around it already has markers for the next region on the way in, under its name or a former one.

**No text makes `Style(open, close)` panic.** It gives a style with just those two texts, and fails only for a pair that `Style { open, close }` wouldn't accept. src/style.stet states that.

### Where the proofs stop
- **"Edited" means that the fingerprint differs.** That's 64 bits of SHA-256 over the lines, without their endings, and the names of the regions among them. An edit with the same fingerprint goes unnoticed. So it's only tested that pasting a block counts as an edit.
- **Markers aren't handwriting,** even if you typed them. They're rewritten, or removed with their region.
- **What a file says is defined in src/reading.stet,** one line at a time, and the reader is proved to find the same. That definition uses the package's own test for a marker. It's proved that each marker is recognized as it was written, and that a line with anything else on it is never taken for one.
- **A description is proved to hold the lines, regions and former names that it was given,** apart from text outside the regions that starts with a byte order mark. Nothing is proved about which descriptions are accepted.

## What's only tested
- Which descriptions are accepted, the `Mistake` for the rest, and that a marker is just a comment in C, CSS, OCaml and XML. Also `lines`, `region`, `Style.for_file`, and a new file's line ending and byte order mark.
- Which texts a style may have, and the `Mistake` and message for the rest.
- Recognizing a marker that has other spacing or an earlier style, and telling a damaged marker from a plain line.
- Each conflict's kind, and the line numbers and order of conflicts and orphans.
- That an inner region stays between the same handwritten lines, and stays in an edited region that the description doesn't put it in.
- That undoing an edit makes a region follow its default again.
- Time and memory. No long name or line in a file is paid for again by each region.
- That regenerating with the same description changes nothing right after regions were edited or moved by hand, and takes out nothing but an undescribed block that was pasted in.

Random histories check most of that against a model. They use every built-in style and three others, both line endings, byte order marks and indents, and they paste blocks, and move, delete, double and damage markers. The rest has example tests.

It's also only tested that a new program can add the package, build and release. Stet checks a dependency differently, so the proofs here don't show that. test/new_program.sh builds the example above, the demo and a program that makes the remaining calls, and releases the example. slow/release.sh releases all three with an empty cache. That takes about seven minutes and isn't part of `stet test`, so run it after you change a claim or a proof.

## What's checked at run time
- Writing `Style { open, close }` outright panics unless its `open` and `close` could be read back.
- Nested regions use the stack, and running out is a panic. Only described regions count, though someone can nest those by hand. A script tries a description that's 1,000 deep, and 100,000 regions that were nested by hand. When we measured it, 300,000 ran out.

That script also regenerates a 42 MB file of 100,000 regions, which took 0.2 to 0.3 s when we measured it.
