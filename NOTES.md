# Notes

## Open questions about the spec
- **Is a removed region an orphan if nobody edited it?** We say no. It holds only the generator's own default, and reporting it would bury the orphans that matter.
- **What does nesting mean for an edit?** We judge each region by its own lines. Editing an inner region leaves the outer one untouched, and an untouched inner region follows its default inside an edited outer one.
- **What if a new default puts a region inside one that was edited?** We don't guess where it goes among handwritten lines, so it's left out. If it holds handwritten text itself, that's a conflict.
- **May a rename's old name be used again at once, as in a swap?** We refuse that description, since a second run would rename the region again.

## Rules that must always hold
1. What I wrote by hand is never lost. It's in the new file, or it's returned as an orphan, or I get conflicts and no new file.
2. Regenerating with the same description changes nothing, even after I've edited regions.
3. A default that I haven't touched follows the new default.
4. A region that I've edited is kept byte for byte, and follows its declared renames.
5. If I edit anything outside the regions, I'm told, and it isn't overwritten unless the generator asks for that.
6. Whatever the package writes, it can read back.
