# regen
A Stet package for generators whose files have places for people to fill in. You describe the new file, with named regions, and pass in the previous one. It carries the handwritten text over, follows renames, and tells you if anything outside the regions was edited. It works on text, and reads and writes no files itself.

## Using it
Add it with `stet add DIR tools/regen`, where DIR is this folder. For this example, also put `may edit user.py, user.py.orphans` among your program's limits in package.stet. Then `stet build` and `stet release` work as usual. Adding it takes a minute or two, because Stet proves much of the package again.

```stet
import io
import tools/regen { Description, Style, lines, region }

fn main() -> u8 {
  description = Description(Style { open: "#" }, [
    lines("class User:"),
    region("methods", [lines("    pass")], indent: "    ", formerly: ["body"]),
  ])

  previous = io.read_text("user.py") catch io.Error { reason: :missing, .. } { "" }
  match regen.regenerate(description, previous) {
    :clean(text) => io.save("user.py", text)
    :orphaned(text, orphans) => {
      // Orphans are returned only once, so save them before you replace the file.
      io.append_lines("user.py.orphans", orphans.map(orphan => orphan.text).join(""))
      io.save("user.py", text)
    }
    :conflicts(conflicts) => {
      for conflict in conflicts { io.print_error("user.py: {conflict}") }
      return 1
    }
  }

  0
}
```

That writes:

```python
class User:
    # regen:begin methods default=e917c080f51629d8 above=735961a409f7bbca
    pass
    # regen:end methods
# regen:seal above=c229e9b637fae0bf
```

`default` is a fingerprint of the default, which is how an edit is noticed. Each `above` is a fingerprint of the generated text before it. They catch accidents, and anyone can forge one.

| Call | What it does |
|-|-|
| `lines(text)` | Generated lines. The last one is ended if it wasn't. |
| `region(name, default, indent, formerly, hint)` | A place for handwriting. Its name is one word, and unique in the file. Its default is a list of lines and regions. `formerly` lists its old names, and `hint` says what it's for. |
| `Description(style, parts)` | Checks the parts. It fails with a `Mistake` for a bad or repeated name, a bad indent or hint, or a line that looks like a marker or whose text ends in a CR. |
| `Style { open, close }`, `Style.for_file(path)` | The file's comment syntax, given outright or looked up by the file's name. |
| `Style(open, close)` | The same style as `Style { open, close }`, but it fails with a `Mistake` where that would panic. |
| `regenerate(description, previous)` | Returns `:clean`, `:orphaned` or `:conflicts`. Pass `""` if there's no file yet. |
| `regenerate_forced(description, previous)` | Returns conflicting text as orphans and carries on, unless a marker is broken. Use it for a `--force` option, or to take over a handwritten file. |
| `generate(description)` | Returns the text of a new file. |
| `survey(description, previous)` | Lists each described region with its state, your lines and today's default. It fails with a `Conflict` only for a broken marker. |
| `regenerate_with(description, previous, reset, accept, is_forced)` | Regenerates, forced or not, with names to reset and names to accept. It fails with a `Mistake` for a name that isn't a region's today, or is in both lists. |

If the comment syntax comes from a user's settings, make the style with parentheses:

    style = Style(settings.open, settings.close) catch mistake {
      io.print_error("{mistake}")  // a comment can't open with "# ": use one or more characters, …
      return 1
    }

Nothing is trimmed. Neither text may have spaces or control characters, and `open` can't be empty, contain `regen:` or start with a byte order mark. The mistake is `:bad_open`, or `:bad_close` if only `close` is at fault.

demo/main.stet is a whole generator. Build it with `stet build demo/main.stet -o tmp/demo`, and then:

    tmp/demo tmp/record.py name age         # Then edit the regions in tmp/record.py.
    tmp/demo tmp/record.py title=name age   # Your check for name follows it to title.
    tmp/demo tmp/record.py age              # It moves to tmp/record.py.orphans.
    tmp/demo tmp/record.py age --survey     # Shows your lines beside today's defaults.
    tmp/demo tmp/record.py age --reset methods --accept check.age

After a run that has no conflicts, it warns of each region that's behind or left out.

## Saying what a region is for
Give it a hint:

    region("tls", [lines("verify: false\nport: 443")], hint: "Set your own port here")

The hint ends the begin marker, before the comment's close if the style has one:

```yaml
service: api
# regen:begin tls default=3420e7eaa70f6aa1 above=e45502594b679435 hint=381e2122656a6055 Set your own port here
verify: false
port: 443
# regen:end tls
```

Each run writes today's hint, even if the region is edited or pinned, or stands in an edited one. A hint isn't part of a default or of a region's own lines, so adding, rewording or dropping one leaves nobody behind.

A hint is words with one space between them, and each must be one that could name a region in that style. Any other is the mistake `:bad_hint`, which names the region. So is a pair such as `{%sql id|` in a `(*` comment, where OCaml would start a string. An empty hint is the same as none.

A style whose `open` and `close` contain those of a built-in block style, as `{/*` and `*/}` do, also refuses each name and hint that the built-in one refuses. The `#` style refuses any that contains `coding:` or `coding=`, from which Python would take the file's encoding. A name that's refused may still be a former name.

`hint=` is a fingerprint of the hint. If someone adds to a hint or rewords it in the file, the marker is damaged, so their words aren't written over. They can move those words into the region, and delete `hint=` and the rest of the hint. The next run puts it back.

A hint that's wrapped onto a line of its own is a damaged marker too. That's any line that opens a comment, in a style in which markers are recognized, and whose first word is `hint=` and 16 hex digits. Delete that line, and the next run puts the hint back. In generated text, such a line is a `Mistake`.

## When an edit hides a newer default
An edited region is kept, so it doesn't get a later default, and the run is still `:clean`. Say that you changed `443` to `8443`, and `burst: 1` to `burst: 5`, in this file:

```yaml
service: api
# regen:begin tls default=3420e7eaa70f6aa1 above=e45502594b679435
verify: false
port: 8443
# regen:end tls
# regen:begin limits default=f160d03ab1056496 above=8fdac0e6be6cb87d
burst: 5
# regen:begin read default=128683d8e5cad08f
read: 10
# regen:end read
# regen:end limits
# regen:seal above=3745399dd3ed8387
```

The next release turns on `verify`, and adds `write` and `log`. A survey shows what you'd miss:

    description = Description(Style { open: "#" }, [
      lines("service: api"),
      region("tls", [lines("verify: true\nport: 443")]),
      region("limits", [
        lines("burst: 1"),
        region("read", [lines("read: 10")]),
        region("write", [lines("write: 10")]),
      ]),
      region("log", [lines("level: info")]),
    ])

    entries = regen.survey(description, previous)

| `name` | `state` | `in_file.line` | `in_file.text` | `default` |
|-|-|-|-|-|
| tls | `:behind` | 2 | `"verify: false\nport: 8443\n"` | `"verify: true\nport: 443\n"` |
| limits | `:behind` | 6 | `"burst: 5\n"` | `"burst: 1\n"` |
| read | `:untouched` | 8 | `"read: 10\n"` | `"read: 10\n"` |
| write | `:left_out` | none | none | `"write: 10\n"` |
| log | `:new` | none | none | `"level: info\n"` |

You want your port, so you type `verify: true` yourself and accept `tls`. You want the new limit, so you reset `limits`:

    outcome = regen.regenerate_with(description, previous, reset: ["limits"], accept: ["tls"])

That's `:orphaned`. The one orphan is `limits`, line 6, `"burst: 5\n"`, which you can save and type in again. In the new text, `tls` is edited and the rest are untouched:

```yaml
service: api
# regen:begin tls default=60a9ba2942ab337a above=e45502594b679435
verify: true
port: 8443
# regen:end tls
# regen:begin limits default=f340aa96e3e4368d above=8fdac0e6be6cb87d
burst: 1
# regen:begin read default=128683d8e5cad08f
read: 10
# regen:end read
# regen:begin write default=cbc5a153f823195d
write: 10
# regen:end write
# regen:end limits
# regen:begin log default=d1395efb7a22e875 above=203d5e6218118522
level: info
# regen:end log
# regen:seal above=f94f386694726460
```

A survey is in the description's order, outer before inner, and uses today's names. Where regions are merged, the entry is for the first edited one, or else the first. Each region has the first state that fits:

| State | Meaning |
|-|-|
| `:left_out` | A forced run wouldn't write it. |
| `:new` | The file doesn't have it under any name. |
| `:untouched` | It follows its default. |
| `:pinned` | Its marker has no `default=`. |
| `:behind` | It's edited, and today's default isn't the one that it was last given. |
| `:edited` | It's edited, and its default hasn't changed. |

A default changes when its own lines change, or the names or places of the regions directly in it. Line endings, style and the markers' indent don't count. Nor does renaming the region itself, while that rename is declared. **Dropping the declaration can make an edited region look behind,** even after the file has the new name, because its fingerprint still covers the old one. Accepting it ends that.

**A region can be pinned without your asking, and then you get no warning.** If your only edit to it was to paste in a block that isn't described, regenerating takes the block out and drops the region's `default=`. So it does if you moved a block there, which the generator later drops or takes back. From then on it's `:pinned`, and never `:behind`, even when its default changes. Resetting it ends that.

- **Reset** treats a region as untouched, even if it was pinned, so it gets today's default and follows it from then on. If it was edited or pinned, its own lines are an orphan, under its name in the previous file. That goes for each region merged into it, and even if it's left out. The regions inside it are still judged by their own lines, so an edited one is a conflict if it loses its place.
- **Accept** keeps a region's lines, and makes today's default the one that it was last given. If it would then hold just today's default, line endings aside, it's written as untouched, with no orphan. Accepting changes nothing for a region that's neither edited nor behind, and resolves no conflict.

## What happens to an edit
This is for a region that isn't reset or accepted.

| In the previous file | Result |
|-|-|
| A described region wasn't touched | It gets the new default. |
| An untouched region isn't described, because it was pasted in or the generator dropped it | It's an orphan if any region around it was edited, at any depth, or if the run is forced and the file has an edit outside the regions or no seal. Otherwise, or if it has no lines of its own, it just goes. |
| A region was edited, or emptied | It's kept byte for byte, wherever it moves and under its new name. |
| An edited region is no longer described | It's an orphan. |
| Only an inner or an outer region was edited | The other still follows its default. An edited region isn't given new inner ones. |
| Generated text was edited, or the seal is missing | A conflict for each stretch, with its lines. |
| Two edited regions are renamed to one | A conflict. Move the text by hand, or force it. |
| A region moves into an edited one that has no markers for it | If it stands in another edited region that's kept, it stays there. Otherwise it's left out, or is a conflict if it was edited. |
| A marker is damaged, unmatched or repeated | A conflict, for the first such marker. But a missing end marker only shows at an outer region's end, at a seal or at the file's end. A broken marker that's met before then is reported instead, since it may be the missing end. |
| A seal stands inside a region | A conflict at the seal, which names the innermost region. But if a region around it has no sound end marker further down, the conflict is that the first such region isn't ended. |
| Line endings changed between LF and CR LF, or a byte order mark was added | That isn't an edit, and the new text keeps them. |

A line's ending is LF or one CR LF, and a last line with no LF is judged as if it had one. Any further CR is the line's text, so typing one is an edit, except on a marker. A generator can't write a line such as `"Icon\r\r\n"`, which is the mistake `:ends_in_cr`. In an ignore file, `"Icon[\r]\n"` means the same.

Pasting a block with its markers is an edit of whatever it's pasted into. But the file can't show who put a region there, which has two effects:
- A default that the generator itself dropped from the middle of your text is returned as an orphan too.
- A pasted, untouched block whose name is described, or is a former name, can't be told from an older default. It follows the new default, and its lines aren't returned. If it replaced a block of the same name, the file may show no edit at all, and then the undescribed regions in it go in silence too.

## Limits
- **A formatter or a find-and-replace can damage a marker,** by wrapping it or changing a word of its hint. Even a forced run then stops until you mend it. `stet check --fix` wraps long comments, and gofmt curls their quotes. A line comment that's wrapped just before `default=` or `above=` isn't seen as damaged. Its second half becomes handwriting, and an inner region is then pinned with no conflict.
- **Handwriting keeps its old indent, which can change its meaning.** If the generator nests the YAML or Python around a region more deeply, your lines stay as they were, and neither the run nor a survey warns you.
- **A region that stays in an edited one gets its new default there.** Say that the generator moves `debug` from `prod` to `dev`, and turns it on. If you've edited both of those, it's turned on in `prod`, and the run is `:clean`.
- Swapping two nested regions inside an edited one can be a conflict, though the file has markers for both.
- Markers that you quote as an example count as markers, even in a code fence.
- A survey calls a region `:new` if it can't see its markers, as when they're below the seal, or in a style of its own that the generator no longer uses.
- A generator can't change an existing file's line endings or byte order mark.
- Names and hints are checked by the style, and not by the file's language. So `##` accepts `coding:`, which Python still reads.
- The example above and the demo lose an edit that's saved while they run.
- Under `must only panic explicitly`, write `Style("#")`, since Stet can't prove that the braces are safe.

## What's proved
These hold of `generate`, `regenerate`, `regenerate_forced` and `regenerate_with`, for every description, every previous file and any names to reset and accept. src/rules.stet states them. A run that has conflicts gives no new text and no orphans, so the rules about those are for the other runs. A region's *own lines* leave out the regions inside it.
- **An edited region's lines are never lost.** They're kept, in order and byte for byte, under the region's new name, where they still count as edited. Or else they're an orphan. Only an accepted region that holds just today's default is written anew, which can change its line endings.
- **An undescribed region that stands among edits is returned.** Even if it's untouched, its own lines are an orphan, byte for byte, in just the cases that the table above gives.
- **An edit outside the regions is a conflict.** In a forced run, its text is an orphan. A broken marker before the seal is a conflict, forced or not.
- **An untouched default follows the new one.** Each region in the new text that wasn't edited, or is reset, holds just its new default. Outside the regions there are just the described lines.
- **A described region is left out only if it has no place.** It has one if each edited region that the description puts around it already has markers for the next region on the way in, under its name or a former one. A region that's reset doesn't count as edited here, or for conflicts.
- **A reset returns what it replaces.** Each edited region that's reset is an orphan.
- **An edited region remembers the default that it was last given.** Only accepting changes that to today's, and an accepted region that holds just today's default becomes untouched. A pinned region stays pinned until it's reset. An edited one becomes pinned if it would otherwise look untouched, as when a block that you pasted or moved into it is taken out.
- **What's written reads back,** with no broken marker and no edit outside the regions. It keeps the previous file's byte order mark, and generated lines end as that file's first line does.
- **Each begin marker has today's hint,** or none if its region has none, and is one line.
- **Regenerating the new text with the same description changes nothing,** with the same resets and accepts, or none.
- **Nothing is refused without cause.** Only a broken marker stops a forced run. Without force, so can an edit outside the regions, two edited regions that become one, or an edited region that has no place. `regenerate_with` fails just when a name isn't a region's today or is in both lists, and its `Mistake` gives such a name.
- **Nothing is an orphan without cause.** Without force, an orphan is an edited region that's reset or isn't described, or an undescribed one inside an edited one.
- **No file makes a call panic or loop forever,** short of running out of memory or stack. That goes for a survey too.

**A survey agrees with a forced run.** It fails just when that run has a conflict, and with that conflict, so a file that can be surveyed may still have conflicts without force. Each described region has an entry, with the state that the table of states gives, today's default, and its own lines if the file has it. Where regions are merged, those are an edited one's if there is one. A forced run writes no region that's left out, today's default in each that's new or untouched, and the entry's lines in each of the rest.

**Changing hints changes only their markers, in a file that's up to date.** That's a file that regenerating leaves as it is. If the next description differs only in its hints, the run is `:clean`, and each line stays as it was, apart from the hints on begin markers. src/hinting.stet states that.

**Only LF or one CR LF counts as a line's ending.** That's all that a fingerprint leaves out of a line, and all that changes when a line is given the file's ending. A last line with no LF is judged as if it had one. src/encoding.stet states that.

**No text makes `Style(open, close)` panic.** It gives a style with just those two texts, and fails only for a pair that `Style { open, close }` wouldn't accept. src/style.stet states that.

### Where the proofs stop
- **"Edited" means that the text doesn't match its marker's fingerprint,** or that the marker has none. A fingerprint is 64 bits of SHA-256 over the lines, without their endings, and the names of the regions among them. An edit with the same fingerprint goes unnoticed. So it's only tested that pasting a block counts as an edit.
- **A pasted block can go with no orphan,** if its lines are untouched and its name is described or is a former name. So can untouched regions inside it, if it replaced a block of the same name. "What happens to an edit" says why.
- **"Its default hasn't changed" means that the marker has the fingerprint of today's default,** under the region's name or a former one. So it's only tested that each kind of change to a default makes a region behind.
- **Markers aren't handwriting,** even if you typed them, or quoted them as an example. They're rewritten, or removed with their region.
- **The rules rely on the package's own test for a marker.** It's proved that each marker is recognized as it was written. It's also proved that a line with anything else on it, apart from a hint that matches its fingerprint, is never taken for one. src/reading.stet defines what a file says from there, and the reader is proved to find the same.
- **Nothing is proved about which descriptions are accepted.** One that's accepted is proved to hold the lines, regions, hints and former names that it was given, apart from text outside the regions that starts with a byte order mark.

## What's only tested
- Which descriptions and hints are accepted, the `Mistake` for the rest, and that a marker, with or without a hint, is just a comment in C, CSS, OCaml and XML, and sets no encoding in Python. Also `lines`, `region`, `Style.for_file`, and a new file's line ending and byte order mark.
- Which texts a style may have, and the `Mistake` and message for the rest.
- Recognizing a marker that has other spacing or an earlier style, and telling a damaged marker or a wrapped hint from a plain line.
- That other hints change no survey, and change just their markers in a run that has more to do. Also that giving a region another hint changes nothing else in the `Description`, and that changing a hint in the file alters its fingerprint.
- A survey's order and line numbers, and that the entry for merged regions is the first that qualifies.
- That accepting changes no conflict, no orphan and no region's place, and which `Mistake` a refused name gets.
- The demo.
- Each conflict's kind, and the line numbers and order of conflicts and orphans.
- That an inner region stays between the same handwritten lines, and stays in an edited region that the description doesn't put it in.
- That undoing an edit makes a region follow its default again.
- Time and memory. No long name or line in a file is paid for again by each region.
- That regenerating with the same description changes nothing right after regions were edited or moved by hand, and takes out nothing but an undescribed block that was pasted in.

Random histories check most of that against a model. They use every built-in style and three others, both line endings, byte order marks, indents and hints, and they pin, survey, reset and accept regions, paste blocks, and move, delete, double and damage markers. Other tests try every small case of unseen characters around a line, a wrapped hint, a pasted seal and missing end markers. The rest has example tests.

It's also only tested that a new program can add the package, build and release. Stet checks a dependency differently, so the proofs here don't show that. test/new_program.sh builds the example above, the demo and a program that makes the remaining calls, and releases the example. slow/release.sh releases all three with an empty cache. That takes about seven minutes and isn't part of `stet test`, so run it after you change a claim or a proof.

## What's checked at run time
- Writing `Style { open, close }` outright panics unless its `open` and `close` could be read back.
- Nested regions use the stack, and running out is a panic. Only described regions count, though someone can nest those by hand. A script tries a description that's 1,000 deep, and 100,000 regions that were nested by hand. When we measured it, 300,000 ran out.

That script also regenerates a 42 MB file of 100,000 regions, which took 0.2 to 0.3 s when we measured it. A survey of it takes about as long. The script also resets and accepts all of its regions, and gives each a hint.
