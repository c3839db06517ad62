# Notes

## Rules that must always hold
1. What I wrote by hand is never lost. It's in the new file, or it's returned as an orphan, or I get conflicts and no new file. That includes the lines of a region that I add and that isn't described, even if they're an untouched default. The limit is such a region inside a described block that replaces an untouched one of the same name. The file can then be just what an older description would have generated, so those lines go in silence.
2. Regenerating with the same description changes nothing, even after I've edited regions. The exception is a region that I add myself and that isn't described, which is taken out once and returned.
3. A default that I haven't touched follows the new default.
4. A region that I've edited is kept byte for byte, and follows its declared renames, until I reset it, or accept it when it holds just today's default.
5. If I edit anything outside the regions, I'm told, and it isn't overwritten unless the generator asks for that.
6. Whatever the package writes, it can read back.
7. If I follow the README in a new program, I can add the package, build my generator and release it.
8. No text that's offered as a comment style makes `Style(open, close)` panic.
9. The survey agrees with what regenerating does, and never calls a region just "edited" when its default has changed.
10. Resetting or accepting never loses my handwriting, in that region or any other.
11. After a run that resets or accepts, regenerating the result with the same description changes nothing, with the same choices or none.
12. Adding, rewording or dropping a hint in the description changes only that region's begin marker, and changes no survey.
13. A marker with a hint is still a single comment on a single line.
14. No change that I make to a line, other than to a marker or between LF and CR LF, is undone in silence.

## Other rules that a user would notice
- Each region is judged by its own lines. Editing an inner region leaves the outer one untouched, and an untouched inner region follows its default inside an edited outer one.
- A new inner region isn't put among handwritten lines. It's left out, or is a conflict if it holds handwriting itself.
- If regions are merged into one that's described inside an edited region, it keeps the markers that any of them had there, or failing that in another edited region. Those around the edited text come first.
- A description that uses a rename's old name again, as in a swap, is refused.
- Handwritten text is never indented anew, even if its region's `indent` changes.
- Markers belong to the package. Their spacing and comment style are rewritten, and so is their indentation unless they're inside an edited region, where an end marker takes its begin marker's. Changing those isn't an edit.
- Words that I add to a hint in the file, or change in it, damage its marker, since the next run would write over them (rule 1). Changing its spacing, or deleting all of it along with its `hint=`, isn't an edit.
- A marker is recognized in the file's own style and in each one that `Style.for_file` knows, so a generator can change a file's style, though not from one of its own. Generated text can't contain such a line, and in handwritten text it counts as a marker.
- At an outer region's end marker, the conflict names the first region that's still open inside it, even if one further out has no end either.
- Below a seal that stands in a region, any undamaged end marker with the region's name counts as its end, whatever other markers come between.
- Anything after the seal is an edit outside the regions, even a blank line.
- An edited region stays edited even if a later default happens to match it, unless I accept it. Restoring the default that it was last given makes it follow again, unless it has been renamed since, or a region in it has been renamed or taken out.
- A region whose marker has no `default=` counts as edited, so deleting that word pins its text. Resetting it returns its lines as an orphan, even if they're the default.
- Resets come before accepts. So if a reset gives a place to an edited region that the survey called left out, accepting that region in the same run takes effect. Otherwise a second run with the same choices would change the file.
- Whether an accepted region holds just today's default is judged as it would be written: after the regions in it have been renamed or taken out, and whatever their markers' indent.
- An inner region that's deleted by hand stays deleted, and one that's moved by hand into another region stays there.
- A region that the generator moves from one edited region to another stays where it is, with no conflict, because a move by hand must not be one.
- A name has no spaces, control characters or backslashes, and nothing that would end or nest a block comment. In a `//` comment it doesn't end with `??/`, and in a `(*` one it has no `"`, nor both `{` and `|`. In a `<!--` one it has no `--`.
- In a `(*` comment, a hint can't have a word that ends like `{%sql` before one that starts like `|` or `id|`, though each could be a name. OCaml would read the two as the start of a string (rule 13).
- Generated lines end as the previous file's first line does. A new file takes its line ending and byte order mark from the start of the description's text.
- A release may add a case or a field to a public type, so a generator that lists every one may need another arm.
