part of survey

// Whether the entry says what the draft does.
spec fn is_entry(entry: Entry, description: Description, draft: Draft) -> Bool {
  name = entry.name
  default = text_of(default_items(name, description))
  entry.default.bytes == joined(ended_lines(default, draft.encoding.ending()))
    and (entry.state is :left_out) == draft.left_out.has(name)
    and if draft.sources.get(name) is some(source) {
      draft.previous.regions.get(source.old_name) is some(found)
        and entry.in_file is some(in_file)
        and in_file.text.bytes == text_of(items_of(found.pieces))
        and (entry.state is :left_out
          or entry.state == state_in_file(
            found.is_edited,
            found.default is not none,
            is_todays(found.default, name, description),
          ))
    } else {
      entry.in_file is none and entry.state is :left_out | :new
    }
}

spec fn is_run_of(run: Run, draft: Draft) -> Bool {
  identical(run.choices, Choices {})
    and draft.is_for(run.description, run.file, run.choices)
    and run.outcome.text() == draft.text
    and run.follows_defaults()
}

proof fn surveys(run: Run, draft: Draft, all: [Entry]) {
  require is_run_of(run, draft), all.size == run.description.regions.size
  require every i, entry in all {
    entry.name == run.description.regions.key_at(i) and is_entry(entry, run.description, draft)
  }

  claim run.is_surveyed_by(all)

  after = reading_of(draft.text, run.description.style)
  prove every entry in all {
    run.is_told_by(entry, after) and run.does_as_told(entry, after)
  } by {
    tells_truly(run, draft, entry)
  }
}

proof fn tells_truly(run: Run, draft: Draft, entry: Entry) {
  spec after = reading_of(draft.text, run.description.style)

  require is_run_of(run, draft), run.description.regions.has(entry.name)
  require is_entry(entry, run.description, draft)

  claim run.is_told_by(entry, after)
  claim run.does_as_told(entry, after)

  name = entry.name
  prove (entry.state is :left_out) == not after.regions.has(name)
  finds_edits(run, draft, name)
  if after.regions.has(name) and run.was_edited(name) {
    prove draft.merged.contents.get(name) is some(content) and content.is_handwritten
    prove after.regions[name] == held_of(draft.merged.contents[name], draft.encoding.ending())
  }
}

// The source is edited if the file has an edit under any of the region's names.
proof fn finds_edits(run: Run, draft: Draft, name: Text) {
  spec sources = draft.sources

  require is_run_of(run, draft)

  claim run.was_edited(name) == keeps_edits(name, sources, draft.previous)
  claim if sources.get(name) is some(source) {
    run.description.current_names.get(source.old_name) == name
      and run.before().regions.get(source.old_name) is some(held)
      and is_edited(source.old_name, held) == source.keeps_edits
      and not source.is_accepted
  }

  prove every old_name, held in run.before().regions {
    if run.description.current_names.get(old_name) == name and is_edited(old_name, held) {
      keeps_edits(name, sources, draft.previous)
    }
  } by {
    prove draft.previous.regions.get(old_name) is some(found) and found.is_edited
  }

  if sources.get(name) is some(source) {
    prove run.before().regions.get(source.old_name) is some(held)
      and is_edited(source.old_name, held) == source.keeps_edits
  }
}
