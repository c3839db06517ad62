# Reviews

## 2027-01-08, at 8931f88 (after hints)
One small bug, in which marker a conflict names. I saw no panic, and no handwriting lost outside the limits that README.md gives.

### What I tried
- About 200,000 runs in random histories, from a caller that isn't committed. They had all eight styles, CR LF, renames, merges, inner regions moved or deleted by hand, resets, accepts, force, and hints that look like markers. Each handwritten line came out exactly once. Other hints changed only begin markers, and no survey, conflict or orphan. Accepting changed no conflict, orphan or place. Surveys and regions' orphans had the right line numbers.
- Hints with control characters, Unicode spaces and line breaks (refused), and with accents and emoji (kept).
- The demo, on a file that's cut short, doubled, reached through a link, not UTF-8, or has a byte order mark and CR LF.
- 200,000 regions with hints: regenerating, renaming them all to one, resetting, accepting and surveying each took under 1 s. A hint of 200,000 words took 30 ms.
- I didn't try a new program that adds the package, or a release.

*The service file* below is what this generates in the `#` style: the line `service: api`; a region `tls` with `verify: false` and `port: 443`; and a region `limits` with `burst: 1` and an inner region `read` with `read: 10`.

### Bug
1. **With two broken markers, the conflict can name the later one** (minor: the file is still refused).
   - Input: the service file, with the lines `# regen:end tls` and `# regen:end limits` deleted. Regenerate it.
   - Right answer: `line 2: region tls begins here, but isn't ended`. README.md says that a damaged, unmatched or repeated marker gives "a conflict, for the first such marker".
   - It gave only `line 5: region limits begins here, but isn't ended`.
   - Likewise, with `# regen:end tls` deleted and a word added to `# regen:end read`, it names line 9 and not line 2.

### For the owner to decide
I saw each of these. None is against the rules as they're written, apart from the open question in 7, but each could hurt a user.

1. **Moving a block can pin a region, as pasting one can.** In the service file, move the `read` block to the end of `tls`. Then reset `limits`, or drop `read` from the description. `tls` now holds just its default, but has lost its `default=`. When that default becomes `verify: true`, the run is `:clean`, the file keeps `verify: false`, and the survey says `:pinned`, of which the demo doesn't warn. Your answer, and the limit in README.md, speak only of a pasted block that isn't described. Does it cover this too?
2. **A formatter that wraps comments turns a hint into handwriting.** In the `//` style, the begin marker of `tls` fits in 80 columns, but with the hint `Set your own port here` it wraps just before `hint=`. The run is `:clean`, and `tls` becomes edited, with `// hint=… Set your own port here` as its first line, so it stops following its default. Each round of formatting and regenerating adds another copy. I wrapped the lines with a script, and ran no real formatter.
3. **A find-and-replace that reaches a hint stops even a forced run.** Replace `port` with `listen` throughout the service file, where `tls` has that hint. The marker is damaged until someone mends it by hand. The message, `this marker has something missing or added`, doesn't mention the hint.
4. **An example of markers in handwritten text is taken for markers.** In a region of a Markdown file, put an empty `# regen:begin imports …` block, copied from a Python file, in a code fence. The run is `:clean`, and leaves the fence empty, with no orphan. A whole generated file in the fence, or the heading `# regen:begin and regen:end explained`, is a conflict even with force.
5. **A pasted, untouched block with a known name goes in silence.** With `methods` formerly `body`, paste another file's untouched `body` block, holding `return True`, into an edited `methods`. The run is `:clean`, and that line is gone. The same happens to the lines of another file's `methods` block, and of an undescribed region in it, when it replaces this file's. README.md gives both limits.
6. **A hint that's accepted can still break the file.** In the JSX style, which opens with `{/*` and closes with `*/}`, the hint `not */ here` is accepted, and node refuses the line. And on line 2 of a Python file, the hint `Choose an encoding: see the docs` gives `SyntaxError: encoding problem: see`. The generator's author would see either on first running the file.
7. **A generator that matches all eight earlier cases of `Mistake` no longer builds,** for want of `:bad_hint`, though the ticket says that today's generators build unchanged. It's the open question in NOTES.md.
8. **A survey's time grows with a region's former names times the size of its default.** For an edited region with 20,000 former names and a default of 20,000 lines, it took 9 s, and regenerating took under 1 ms. With 2,000 of each it took 0.1 s, so I doubt that a real generator would notice.
