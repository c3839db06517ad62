# Notes

## Open questions about the spec
- **Is a removed region an orphan if nobody edited it?** We say no. It holds only the generator's own default, and reporting it would bury the orphans that matter.
- **What does nesting mean for an edit?** We judge each region by its own lines. Editing an inner region leaves the outer one untouched, and an untouched inner region follows its default inside an edited outer one.
- **What if a new default puts a region inside one that was edited?** We don't guess where it goes among handwritten lines, so it's left out. If it holds handwritten text itself, that's a conflict.
- **May a rename's old name be used again at once, as in a swap?** We refuse that description, since a second run would rename the region again.

## Rules that must always hold
1. What I wrote by hand is never lost. It's in the new file, or it's returned as an orphan, or I get conflicts and no new file.
2. Regenerating with the same description changes nothing, even after I've edited regions.
3. A default that I haven't touched follows the new default.
4. A region that I've edited is kept byte for byte, and follows its declared renames.
5. If I edit anything outside the regions, I'm told, and it isn't overwritten unless the generator asks for that.
6. Whatever the package writes, it can read back.

## Other rules that a user would notice
- Handwritten text is never indented anew, even if its region's `indent` changes.
- Markers belong to the package. Their spacing and comment style are rewritten, and so is their indentation unless they're inside an edited region. Changing those isn't an edit.
- A marker is recognized in the file's own style and in each one that `Style.for_file` knows, so a generator can change a file's style. Generated text can't contain such a line, and in handwritten text it counts as a marker.
- Anything after the seal is an edit outside the regions, even a blank line.
- An edited region stays edited even if a later default happens to match it. Restoring the default that it was last given makes it follow again, unless it or a region in it has been renamed since.
- A region whose marker has no `default=` counts as edited, so deleting that word pins its text.
- An inner region that's deleted by hand stays deleted, and one that's moved by hand into another region stays there.
- A name has no spaces, control characters or backslashes, and nothing that would end or nest a block comment.
- A comment style's `open` and `close` have no spaces or control characters, and `open` isn't empty, doesn't contain `regen:` and doesn't start with a byte order mark.
- Generated lines end as the previous file's first line does. A new file takes its line ending and byte order mark from the start of the description's text.
