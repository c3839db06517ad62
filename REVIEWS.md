# Reviews

## 2027-01-08, at 8931f88 (after hints)
One small bug, in which marker a conflict names. I saw no panic, and no handwriting lost outside the limits that README.md gives.

### What I tried
- About 200,000 runs in random histories, from a caller that isn't committed. They had all eight styles, CR LF, renames, merges, inner regions moved or deleted by hand, resets, accepts, force, and hints that look like markers. Each handwritten line came out exactly once. Other hints changed only begin markers, and no survey, conflict or orphan. Accepting changed no conflict, orphan or place. Surveys and regions' orphans had the right line numbers.
- Hints with control characters, Unicode spaces and line breaks (refused), and with accents and emoji (kept).
- The demo, on a file that's cut short, doubled, reached through a link, not UTF-8, or has a byte order mark and CR LF.
- 200,000 regions with hints: regenerating, renaming them all to one, resetting, accepting and surveying each took under 1 s. A hint of 200,000 words took 30 ms.
- I didn't try a new program that adds the package, or a release.

*The service file* below is what this generates in the `#` style: the line `service: api`; a region `tls` with `verify: false` and `port: 443`; and a region `limits` with `burst: 1` and an inner region `read` with `read: 10`.

### Bug
1. **With two broken markers, the conflict can name the later one** (minor: the file is still refused).
   - Input: the service file, with the lines `# regen:end tls` and `# regen:end limits` deleted. Regenerate it.
   - Right answer: `line 2: region tls begins here, but isn't ended`. README.md says that a damaged, unmatched or repeated marker gives "a conflict, for the first such marker".
   - It gave only `line 5: region limits begins here, but isn't ended`.
   - Likewise, with `# regen:end tls` deleted and a word added to `# regen:end read`, it names line 9 and not line 2.

### For the owner to decide
I saw each of these. None is against the rules as they're written, apart from the open question in 7, but each could hurt a user.

1. **Moving a block can pin a region, as pasting one can.** In the service file, move the `read` block to the end of `tls`. Then reset `limits`, or drop `read` from the description. `tls` now holds just its default, but has lost its `default=`. When that default becomes `verify: true`, the run is `:clean`, the file keeps `verify: false`, and the survey says `:pinned`, of which the demo doesn't warn. Your answer, and the limit in README.md, speak only of a pasted block that isn't described. Does it cover this too?
2. **A formatter that wraps comments turns a hint into handwriting.** In the `//` style, the begin marker of `tls` fits in 80 columns, but with the hint `Set your own port here` it wraps just before `hint=`. The run is `:clean`, and `tls` becomes edited, with `// hint=… Set your own port here` as its first line, so it stops following its default. Each round of formatting and regenerating adds another copy. I wrapped the lines with a script, and ran no real formatter.
3. **A find-and-replace that reaches a hint stops even a forced run.** Replace `port` with `listen` throughout the service file, where `tls` has that hint. The marker is damaged until someone mends it by hand. The message, `this marker has something missing or added`, doesn't mention the hint.
4. **An example of markers in handwritten text is taken for markers.** In a region of a Markdown file, put an empty `# regen:begin imports …` block, copied from a Python file, in a code fence. The run is `:clean`, and leaves the fence empty, with no orphan. A whole generated file in the fence, or the heading `# regen:begin and regen:end explained`, is a conflict even with force.
5. **A pasted, untouched block with a known name goes in silence.** With `methods` formerly `body`, paste another file's untouched `body` block, holding `return True`, into an edited `methods`. The run is `:clean`, and that line is gone. The same happens to the lines of another file's `methods` block, and of an undescribed region in it, when it replaces this file's. README.md gives both limits.
6. **A hint that's accepted can still break the file.** In the JSX style, which opens with `{/*` and closes with `*/}`, the hint `not */ here` is accepted, and node refuses the line. And on line 2 of a Python file, the hint `Choose an encoding: see the docs` gives `SyntaxError: encoding problem: see`. The generator's author would see either on first running the file.
7. **A generator that matches all eight earlier cases of `Mistake` no longer builds,** for want of `:bad_hint`, though the ticket says that today's generators build unchanged. It's the open question in NOTES.md.
8. **A survey's time grows with a region's former names times the size of its default.** For an edited region with 20,000 former names and a default of 20,000 lines, it took 9 s, and regenerating took under 1 ms. With 2,000 of each it took 0.1 s, so I doubt that a real generator would notice.

## 2027-01-08, at a743579 (a second look)
Two small bugs. The first writes over a handwritten change in silence, but only one that adds CRs to the end of a line. The code is the same as in the review above, so its findings stand.

### What I tried
- New programs that add the package. slow/release.sh passes, and so does `stet prove deps`. The README's example saves its orphans, even after a last line that has no ending.
- Real formatters (gofmt, rustfmt and Stet's own) between runs, and git on a generated .gitignore.
- Descriptions that move, wrap and swap nested regions, reuse a former name, or change indents, line endings or style. Seals that are moved or pasted.
- Lopsided files, from a caller that isn't committed: a line of 30 MB, an indent of 10 MB, 5 million CRs, a million lines that mention `regen:`, and 200,000 blocks that are pasted, nested, outside the regions or after the seal. Each took under 1 s, and an edited region around 200,000 described ones took 3 s, with no panic.
- The demo, by the README's steps, with eight runs at once, with an edit during a run, and with orphans that can't be saved.
- I ran no more random histories.

### Bugs
1. **A CR that belongs to a line is dropped, and typing it back is undone in silence** (minor: few files have one). The usual .gitignore for macOS does, in the line `"Icon\r\r\n"`, which matches only Finder's icon file.
   - Input: generate `lines("# mac\nIcon\r\r\n")` in the style for `.gitignore`.
   - Right answer: the line keeps its text, or the description is a `Mistake`. README.md and NOTES.md let only a line's ending change, between LF and CR LF.
   - It wrote `"Icon\n"`. With that line, `git check-ignore` says that `Icon/a.js` is ignored, which it isn't with the line as given.
   - Input: generate `region("mac", [lines(".DS_Store\nIcon\n")])`, change `"Icon\n"` to `"Icon\r\r\n"` by hand, and regenerate.
   - Right answer: the region is edited, and kept byte for byte (NOTES.md, rules 1 and 4). The same change outside the regions is a conflict (rule 5).
   - Both runs were `:clean`, and put `"Icon\n"` back, with no orphan. The survey called the region untouched.
2. **A seal that's pasted into a region is blamed on a marker that's sound** (minor: the file is still refused).
   - Input: the service file, with a copy of its last line put after line 3. Or paste there the whole of another generated file, whose one region is `log`.
   - Right answer: a conflict at the pasted seal. README.md says that it's "for the first such marker", one that's damaged, unmatched or repeated. Unlike the bug in the review above, only one marker is at fault.
   - It gave `line 2: region tls begins here, but isn't ended`, though `# regen:end tls` is there. Nothing points to the seal.

### For the owner to decide
I saw each of these. None is against the rules as they're written, but each could hurt a user.

1. **Stet's own formatter breaks a marker that has a hint.** In a `.stet` file that starts with the empty region `imports`, even the hint `Your imports` takes the marker past 100 columns. `stet check --fix` wraps it, and joins the end marker to it, as `// imports regen:end imports`. Even a forced run then refuses the file, though nobody edited it. With no hint, the markers are left alone. gofmt likewise damages the hint `Use '' for none` above a function, by making the quotes curly.
2. **A default that's meant for one region can be written in another.** The generator moves `debug` from `prod` to `dev`, and changes its default from `debug: false` to `debug: true`. If both outer regions are edited, the run is `:clean`, and `prod` gets `debug: true`. The survey has the outer two behind, but `debug` untouched, and doesn't say that it's out of place.
3. **Handwriting keeps its old indent, and nothing warns of it.** A YAML file has `server:`, and under it an empty region where I wrote `  port: 8443`. The generator moves `server:` under a new `app:`, and indents the region by two more. `port` now belongs to `app`. The run is `:clean`, and the survey says `:edited`, not `:behind`.
4. **Swapping two nested regions can be refused, though the file has markers for both.** `P` holds `B`, which holds `A`, and I edit `P` and `B`. The generator now puts `A` in `P`, and `B` in `A`. That's the conflict that `B` has no place, and force takes both out of the file. If the generator wraps `B` in a new region instead, `B` stays where it is, as the README's table led me to expect here too.
5. **A generator can't mend a file's line endings or byte order mark.** If it once wrote a shell script with CR LF, a later description with LF still gives CR LF. A mark that it adds later is never written. No call overrides that.
6. **A survey calls edited regions `:new` if it doesn't see their markers.** That happens if the seal is moved above them, or the generator changes from a style of its own, such as `##`. Regenerating is a conflict, but the survey succeeds, and shows none of my lines.
7. **The README's example can't be released under `must only panic explicitly`.** Stet can't prove that `Style { open: "#" }` is valid. With `Style("#")` it's released, but README.md suggests that only for a user's settings.
8. **The demo loses an edit that's saved while it runs.** I made it wait by locking FILE.orphans, and edited `methods` meanwhile. That edit was in neither file afterward. The README's example reads and saves in the same way.
