# regen
This is a Stet package for generators whose files have places for people to fill in. You describe the new file, with a named *region* for each such place, and pass in the previous file. The package carries the handwritten text over, follows renames, and tells you if anything outside the regions was edited. It works on text, and reads and writes no files itself.

## A first generator
Add the package with `stet add DIR tools/regen`, where DIR is this folder. That takes a minute or two, because Stet proves much of it again. Put `may edit user.py, user.py.orphans` among the limits in your package.stet, and this in src/main.stet:

```stet
import io
import tools/regen { Description, Style, lines, region }

fn main() -> u8 {
  description = Description(Style("#"), [
    lines("class User:"),
    region("methods", [lines("    pass")], indent: "    ", formerly: ["body"]),
  ])

  previous = io.read_text("user.py") catch io.Error { reason: :missing, .. } { "" }
  match regen.regenerate(description, previous) {
    :clean(text) => io.save("user.py", text)
    :orphaned(text, orphans) => {
      // This handwriting has no place in the new text, so save it before you replace the file.
      io.append_lines("user.py.orphans", orphans.map(orphan => orphan.text).join(""))
      io.save("user.py", text)
    }
    :conflicts(conflicts) => {
      for conflict in conflicts { io.print_error("user.py: {conflict}") }
      return 1
    }
  }

  0
}
```

Run `stet build` and then `tmp/main`, which writes this to user.py:

```python
class User:
    # regen:begin methods default=e917c080f51629d8 above=735961a409f7bbca
    pass
    # regen:end methods
# regen:seal above=c229e9b637fae0bf
```

Replace `pass` with your own methods and run it again, and they're kept. Change `class User:` instead, and it reports a conflict and leaves the file alone. `stet release` works as usual.

## Terms
- The `regen:` comments are *markers*. Each region stands between two, and the *seal* is the one that ends the file.
- A region's *default* is what the generator puts in it, which may include more regions. Its *own lines* leave out the regions inside it.
- `default=` is a fingerprint of the default that the region was last given. The region is *untouched* if it still matches, and otherwise *edited*. Deleting that word makes it *pinned*, so that it counts as edited whatever it holds.
- Each `above=` is a fingerprint of the generated text before it. Fingerprints catch accidents, and anyone can forge one.
- An *orphan* is text that may be handwritten, and that isn't in the new file. It's returned only once.
- A *conflict* is a reason to leave the file alone. A run that has any gives no new text and no orphans.
- A *forced* run returns conflicting text as orphans and carries on, unless a marker is broken.

## The calls
| Call | What it does |
|-|-|
| `lines(text)` | Describes generated lines. The last one is ended if it wasn't. |
| `region(name, default, indent, formerly, hint)` | Describes a region. `indent` goes before its markers, `formerly` lists its old names, and `hint` says what it's for. |
| `Style(open, close)`, `Style.for_file(path)` | Gives the file's comment syntax, or looks it up by the file's name. |
| `Description(style, parts)` | Checks the parts. It fails with a `Mistake` for a bad or repeated name, a bad indent or hint, or a line that looks like a marker or whose text ends in a CR. |
| `generate(description)` | Returns the text of a new file. |
| `regenerate(description, previous)` | Returns `:clean`, `:orphaned` or `:conflicts`. Pass `""` if there's no file yet. |
| `regenerate_forced(description, previous)` | Makes a forced run, for a `--force` option or to take over a handwritten file. |
| `survey(description, previous)` | Lists each described region with its state, your lines and today's default. It fails with a `Conflict` only for a broken marker. |
| `regenerate_with(description, previous, reset, accept, is_forced)` | Regenerates, and resets or accepts the named regions, as shown below. It fails with a `Mistake` for a name that isn't a region's today, or is in both lists. |

## What happens to an edit
| In the previous file | Result |
|-|-|
| A described region wasn't touched | It gets the new default. |
| A region was edited, or emptied | It's kept byte for byte, wherever it moves and under its new name. |
| An edited region is no longer described | It's an orphan. |
| Generated text was edited, or the seal is missing | Each such stretch of lines is a conflict. |
| Only an inner or an outer region was edited | The other still follows its default. An edited region isn't given new inner ones. |
| Two edited regions are renamed to one | That's a conflict. Move the text by hand, or force the run. |
| A region moves into an edited one that has no markers for it | If it stands in another edited region that's kept, it stays there. Otherwise it's left out, or is a conflict if it was edited. |
| A block was pasted in with its markers | That's an edit of whatever it was pasted into. |
| An untouched region isn't described, because it was pasted in or the generator dropped it | It's an orphan if any region around it was edited, at any depth, or if the run is forced and the file has an edit outside the regions or no seal. Otherwise, or if it has no own lines, it just goes. |
| A marker is damaged, unmatched or repeated | The first such marker is a conflict. A missing end marker only shows at an outer region's end, at a seal or at the file's end, so a broken marker before that is reported instead. |
| A seal stands inside a region | It's a conflict, which names the innermost region. But if a region around it has no sound end marker further down, the conflict is that the first such region isn't ended. |
| Line endings changed between LF and CR LF, or a byte order mark was added | That isn't an edit, and the new text keeps them. |

A line's ending is LF or one CR LF, and a last line with no LF is judged as if it had one. Any further CR is the line's text, so typing one is an edit, except on a marker. A generator can't write `"Icon\r\r\n"`, but in an ignore file `"Icon[\r]\n"` means the same.

## When an edit hides a newer default
An edited region doesn't get a later default, and the run is still `:clean`. Say that you changed `443` to `8443`, and `burst: 1` to `burst: 5`, in this file:

```yaml
service: api
# regen:begin tls default=3420e7eaa70f6aa1 above=e45502594b679435
verify: false
port: 8443
# regen:end tls
# regen:begin limits default=f160d03ab1056496 above=8fdac0e6be6cb87d
burst: 5
# regen:begin read default=128683d8e5cad08f
read: 10
# regen:end read
# regen:end limits
# regen:seal above=3745399dd3ed8387
```

The next release turns on `verify`, and adds `write` and `log`. A *survey* shows what you'd miss:

    description = Description(Style("#"), [
      lines("service: api"),
      region("tls", [lines("verify: true\nport: 443")]),
      region("limits", [
        lines("burst: 1"),
        region("read", [lines("read: 10")]),
        region("write", [lines("write: 10")]),
      ]),
      region("log", [lines("level: info")]),
    ])

    entries = regen.survey(description, previous)

The entries are in the description's order, outer before inner. Each has today's `name` and `default`, the region's line number and own lines as `in_file`, and the first `state` that fits. Where regions are merged, the entry is for the first edited one, or else the first.

| State | Meaning | In this file |
|-|-|-|
| `:left_out` | A forced run wouldn't write it. | `write` |
| `:new` | The file doesn't have it under any name. | `log` |
| `:untouched` | It follows its default. | `read` |
| `:pinned` | Its marker has no `default=`. | |
| `:behind` | It's edited, and today's default isn't the one that it was last given. | `tls`, `limits` |
| `:edited` | It's edited, and its default hasn't changed. | |

A default changes when its own lines change, or the names or places of the regions directly in it. Line endings, style and the markers' indent don't count, and nor does a declared rename of the region itself.

There are two ways to settle a region that's behind:
- **Resetting** gives it today's default, which it follows from then on. If it was edited or pinned, its own lines are an orphan, under its name in the previous file. That goes for each region merged into it, and even if it's left out. The regions inside it are still judged by their own lines, so an edited one is a conflict if it loses its place.
- **Accepting** keeps its lines, and makes today's default the one that it was last given. If it would then hold just today's default, line endings aside, it's written as untouched, with no orphan. Accepting changes only a region that's `:edited` or `:behind`, and resolves no conflict.

You want your port, so you type `verify: true` yourself and accept `tls`. You want the new limit, so you reset `limits`:

    outcome = regen.regenerate_with(description, previous, reset: ["limits"], accept: ["tls"])

In the new text, `tls` is edited and the other four are untouched. The one orphan is `"burst: 5\n"`, from `limits` at line 6.

demo/main.stet is a whole generator, which also warns of each region that's behind or left out. Build it with `stet build demo/main.stet -o tmp/demo`, and then try these:

    tmp/demo tmp/record.py name age         # Then edit the regions in tmp/record.py.
    tmp/demo tmp/record.py title=name age   # Your check for name follows it to title.
    tmp/demo tmp/record.py age              # It moves to tmp/record.py.orphans.
    tmp/demo tmp/record.py age --survey     # Shows your lines beside today's defaults.
    tmp/demo tmp/record.py age --reset methods --accept check.age

## Styles, names and hints
**A style** has an `open`, and a `close` if it's a block comment, as in `Style("/*", "*/")`. Nothing is trimmed. Neither may have spaces or control characters, and `open` can't be empty, contain `regen:` or start with a byte order mark. Otherwise the call fails with `:bad_open`, or `:bad_close` if only `close` is at fault, so it suits text from a user's settings.

**A name** is one word that's unique in the file, and has no control characters or backslashes. It has to leave its marker a plain comment, so these are the mistake `:bad_name` too, though any of them may be a former name:

| In this style | A name can't |
|-|-|
| Any block comment | contain the comment's `open` or `close` |
| `(*` | contain `"`, or both `{` and `\|` |
| `<!--` | contain `--` |
| `//` | end with `??/` |
| `#` | contain `coding:` or `coding=`, from which Python would take the file's encoding |

A style whose `open` and `close` contain those of a built-in block style, as `{/*` and `*/}` do, has that one's rules too.

**A hint**, such as `hint: "Set your own port here"`, ends its region's begin marker, before any `close`:

    # regen:begin tls default=3420e7eaa70f6aa1 above=e45502594b679435 hint=381e2122656a6055 Set your own port here

It's made of words that could each be a name, with one space between them, and an empty hint is the same as none. Any other is the mistake `:bad_hint`. So is a pair such as `{%sql id|` in a `(*` comment, where OCaml would start a string. Each run writes today's hint, even if the region is edited or stands in an edited one, and changing a hint leaves no region behind.

`hint=` is a fingerprint of the hint. If someone adds to a hint or rewords it in the file, the marker is damaged, so their words aren't written over. A hint that's wrapped onto a line of its own counts as a damaged marker too. That's any line that opens a comment, in a style in which markers are recognized, and whose first word is `hint=` and 16 hex digits. Delete that line, or else `hint=` and the words after it, and the next run puts the hint back.

## Limits
- **A region can be pinned without your asking, and you get no warning.** If your only edit to it was to paste in a block that isn't described, regenerating takes the block out and drops the region's `default=`. So it does if you moved a block there, which the generator later drops or takes back. The region is then never `:behind`, until you reset it.
- **The file can't show who put a region there.** A default that the generator itself dropped from the middle of your text is an orphan. A pasted, untouched block whose name is described, or is a former name, can't be told from an older default, so it follows the new one and its lines aren't returned. If it replaced a block of the same name, the file may show no edit at all, and then the undescribed regions in it go in silence too.
- **A formatter or a find-and-replace can damage a marker,** by wrapping it or changing a word of its hint. Even a forced run then stops until you mend it. `stet check --fix` wraps long comments, and gofmt curls their quotes. A line comment that's wrapped just before `default=` or `above=` isn't seen as damaged. Its second half becomes handwriting, and an inner region is then pinned with no conflict.
- **Handwriting keeps its old indent, which can change its meaning.** If the generator nests the YAML or Python around a region more deeply, your lines stay as they were, and neither the run nor a survey warns you.
- **A region that stays in an edited one gets its new default there.** Say that the generator moves `debug` from `prod` to `dev`, and turns it on. If you've edited both of those, it's turned on in `prod`, and the run is `:clean`.
- Dropping a name from `formerly` can make an edited region look behind, even after the file has the new name, because its fingerprint still covers the old one. Accepting it ends that.
- Swapping two nested regions inside an edited one can be a conflict, though the file has markers for both.
- Markers that you quote as an example count as markers, even in a code fence.
- A survey calls a region `:new` if it can't see its markers, as when they're below the seal, or in a style of its own that the generator no longer uses.
- A generator can't change an existing file's line endings or byte order mark.
- Names and hints are checked by the style, and not by the file's language. So `##` accepts `coding:`, which Python still reads.
- The first example and the demo lose an edit that's saved while they run.

## What's proved
These hold of `generate` and the three `regenerate` calls, for every description, every previous file and any names to reset and accept. Those about new text or orphans are for runs with no conflicts. src/rules.stet states them.
- **An edited region's own lines are never lost.** They're kept, in order and byte for byte, under the region's new name, where they still count as edited. Or else they're an orphan, as they always are if it's reset. Only an accepted region that holds just today's default is written anew, as untouched, which can change its line endings.
- **An undescribed region that stands among edits is returned,** byte for byte, in just the cases that "What happens to an edit" gives.
- **An edit outside the regions is a conflict,** or in a forced run an orphan. A broken marker before the seal is always a conflict.
- **An untouched default follows the new one.** Each region in the new text that wasn't edited, or is reset, holds just its new default. Outside the regions there are just the described lines.
- **A described region is left out only if it has no place.** It has one if each edited region that the description puts around it already has markers for the next region on the way in, under its name or a former one. A region that's reset doesn't count as edited here, or for conflicts.
- **An edited region remembers the default that it was last given,** and only accepting changes that to today's. It becomes pinned if it would otherwise look untouched, and a pinned region stays so until it's reset.
- **What's written reads back,** with no broken marker and no edit outside the regions. It keeps the previous file's byte order mark, and generated lines end as that file's first line does. Each begin marker is one line, and has today's hint if its region has one.
- **Regenerating the new text with the same description changes nothing,** with the same resets and accepts, or none.
- **Nothing is refused without cause.** Only a broken marker stops a forced run. Without force, so can an edit outside the regions, two edited regions that become one, or an edited region that has no place. `regenerate_with` fails for just the names that "The calls" gives, and its `Mistake` has one of them.
- **Nothing is an orphan without cause.** Without force, an orphan is an edited region that's reset or isn't described, or an undescribed one inside an edited one.
- **No file makes a call panic or loop forever,** short of running out of memory or stack. That goes for a survey too.

These are proved as well:
- **A survey agrees with a forced run.** It fails just when that run has a conflict, and with that conflict, so a file that can be surveyed may still have conflicts without force. Each described region has an entry, with the state that the table gives, today's default, and its own lines if the file has it. Where regions are merged, those are an edited one's if there is one. The run writes no region that's left out, today's default in each that's new or untouched, and the entry's lines in the rest.
- **Changing hints changes only their markers,** in a file that regenerating would otherwise leave as it is. The run is `:clean` (src/hinting.stet).
- **Only a line's ending, as defined above, is overlooked** by a fingerprint, or changed when a line is given the file's ending (src/encoding.stet).
- **No text makes `Style(open, close)` panic.** It gives a style with just those two texts, and fails only for a pair that no style can have (src/style.stet).

### Where the proofs stop
- **"Edited" means that the text doesn't match its marker's fingerprint,** or that the marker has none. A fingerprint is 64 bits of SHA-256 over the lines, without their endings, and the names of the regions among them. An edit with the same fingerprint goes unnoticed. So it's only tested that pasting a block counts as an edit.
- **A pasted block can go with no orphan,** as can the untouched regions in it, in the cases that "Limits" gives.
- **"Its default hasn't changed" means that the marker has the fingerprint of today's default,** under the region's name or a former one. So it's only tested that each kind of change to a default makes a region behind.
- **Markers aren't handwriting,** even if you typed them. They're rewritten, or removed with their region.
- **The rules rely on the package's own test for a marker.** It's proved that each marker is recognized as it was written, and that a line with anything else on it, apart from a hint that matches its fingerprint, is never taken for one. src/reading.stet defines what a file says from there, and the reader is proved to find the same.
- **Nothing is proved about which descriptions are accepted.** One that's accepted is proved to hold the lines, regions, hints and former names that it was given, apart from text outside the regions that starts with a byte order mark.

## What's only tested
Tests alone check the following:
- which styles, descriptions and hints are accepted, and the `Mistake` and message for the rest, or for a refused name to reset or accept
- that a marker is just a comment in C, CSS, OCaml and XML, and sets no encoding in Python
- that a marker with other spacing or an earlier style is recognized, and that a damaged marker or a wrapped hint is told from a plain line
- that other hints change no survey and nothing else in the `Description`, that they change just their markers in a run that has more to do, and that changing a hint in the file alters its fingerprint
- each conflict's kind, the order and line numbers of conflicts, orphans and a survey's entries, and that the entry for merged regions is the first that qualifies
- that accepting changes no conflict, no orphan and no region's place
- that an inner region stays between the same handwritten lines, and stays in an edited region that the description doesn't put it in
- that undoing an edit makes a region follow its default again
- that right after regions were edited or moved by hand, the same description changes nothing, apart from taking out an undescribed block that was pasted in
- `lines`, `region`, `Style.for_file`, a new file's line ending and byte order mark, and the demo

Random histories of edits and new descriptions (tests/histories.tests) check most of that against a model, in every built-in style and three others. The rest is tested by examples, or on every small case.

Time and memory are only tested. test/large.stet checks that no long name or line is paid for again by each region. It also regenerates and surveys a 42 MB file of 100,000 regions, which each took 0.2 to 0.3 s when we measured them.

It's also only tested that a new program can add the package, build and release, since Stet checks a dependency differently. test/new_program.sh builds the first example, the demo and a program that makes the remaining calls, and releases the example. slow/release.sh releases all three with an empty cache. That takes about seven minutes and isn't part of `stet test`, so run it after you change a claim or a proof.

## What's checked at run time
- `Style { open, close }`, with braces, panics where `Style(open, close)` would fail. Stet can't prove that the braces are safe, so use the parentheses under `must only panic explicitly`.
- Nested regions use the stack, and running out is a panic. Only described regions count, though someone can nest those by hand. test/large.stet tries a description that's 1,000 deep, and 100,000 regions that were nested by hand. When we measured it, 300,000 ran out.
