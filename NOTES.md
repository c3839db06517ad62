# Notes

## Rules that must always hold
1. What I wrote by hand is never lost, even in a run that resets or accepts. It's in the new file, or it's returned as an orphan, or I get conflicts and no new file. That includes the lines of a region that I add and that isn't described, even if they're an untouched default. The limit is such a region inside a described block that replaces an untouched one of the same name. The file can then be just what an older description would have generated, so those lines go in silence.
2. Regenerating with the same description changes nothing, even after I've edited regions. After a run that resets or accepts, that holds with the same choices or none. The exception is a region that I add myself and that isn't described, which is taken out once and returned.
3. A default that I haven't touched follows the new default.
4. A region that I've edited is kept byte for byte, and follows its declared renames, until I reset it, or accept it when it holds just today's default.
5. No change that I make to a line, other than to a marker or between LF and CR LF, is undone in silence. If I edit anything outside the regions, I'm told, and it isn't overwritten unless the generator asks for that.
6. Whatever the package writes, it can read back.
7. If I follow the README in a new program, I can add the package, build my generator and release it.
8. No text that's offered as a comment style makes `Style(open, close)` panic.
9. The survey agrees with what regenerating does, and never calls a region just "edited" when its default has changed.
10. Adding, rewording or dropping a hint in the description changes no survey, and changes only that region's begin marker, which is still a single comment on a single line.

## Other rules that a user would notice
- A description that uses a rename's old name again, as in a swap, is refused.
- If regions are merged into one that's described inside an edited region, it keeps the markers that any of them had there, or failing that in another edited region. Those around the edited text come first.
- An inner region that's deleted by hand stays deleted, and one that's moved by hand into another region stays there.
- Markers belong to the package. Their spacing, their hints' spacing and their comment style are rewritten. So is their indentation, unless they're inside an edited region, where an end marker takes its begin marker's. Changing those isn't an edit.
- A marker is recognized in the file's own style and in each one that `Style.for_file` knows, so a generator can change a file's style, though not from one of its own.
- At an outer region's end marker, the conflict names the first region that's still open inside it, even if one further out has no end either.
- Below a seal that stands in a region, any undamaged end marker with the region's name counts as its end, whatever other markers come between.
- Anything after the seal is an edit outside the regions, even a blank line.
- An edited region stays edited even if a later default happens to match it, unless I accept it. Restoring the default that it was last given makes it follow again, unless it has been renamed since, or a region in it has been renamed or taken out.
- Resets come before accepts. So if a reset gives a place to an edited region that the survey called left out, accepting that region in the same run takes effect. Otherwise a second run with the same choices would change the file.
- Whether an accepted region holds just today's default is judged as it would be written: after the regions in it have been renamed or taken out, and whatever their markers' indent.
- A new file takes its line ending and byte order mark from the start of the description's text.
- A release may add a case or a field to a public type, so a generator that lists every one may need another arm.
