import server/scenarios { CommandResult, read_file, run_command, write_file }

fn record() -> Text { read_file("record.py") else panic("it was generated") }

// Runs a scene after generating record.py and editing the check of its field.
fn with_edited_record(scene: fn()) {
  scenarios.run(main, autostart: false, () => {
    expect run_command("record.py name") == CommandResult {}
    write_file("record.py", record().replace("assert value is not None", "value = value.strip()"))
    scene()
  })
}

test "a check follows its field's rename, and is saved when the field goes" with scenarios {
  with_edited_record(() => {
    expect run_command("record.py age title=name") == CommandResult {}
    expect record().contains("value.strip()\n        # regen:end check.title\n")

    expect run_command("record.py age")
      == CommandResult { stdout: "moved 1 orphan to record.py.orphans\n" }
    expect not record().contains("strip")
    expect read_file("record.py.orphans")
      == "# from line 13, in check.title\n        value = value.strip()\n"
  })
}

test "the file isn't replaced if its orphans can't be saved" with scenarios {
  with_edited_record(() => {
    before = record()
    write_file("record.py.orphans/in-the-way", "")
    expect run_command("record.py age").exit_code == 1 and record() == before
  })
}

test "an edit to generated text stops the run, unless it's forced" with scenarios {
  with_edited_record(() => {
    before = record()
    write_file("record.py", before.replace("class Record", "class Mine"))
    expect run_command("record.py name") == CommandResult {
      exit_code: 1,
      stderr: "record.py: line 4: generated text was edited, between here and line 7\n",
    }

    expect run_command("record.py name --force").exit_code == 0 and record() == before
    expect read_file("record.py.orphans") is some(saved) and saved.contains("class Mine")
  })
}
