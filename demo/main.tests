import server/scenarios { CommandResult, read_file, run_command, write_file }

fn record() -> Text { read_file("record.py") else panic("it was generated") }

// Runs a scene after generating record.py and editing the check of its field.
fn with_edited_record(scene: fn()) {
  scenarios.run(main, autostart: false, () => {
    expect run_command("record.py name") == CommandResult {}
    write_file("record.py", record().replace("assert value is not None", "value = value.strip()"))
    scene()
  })
}

test "a check follows its field's rename, and is saved when the field goes" with scenarios {
  with_edited_record(() => {
    expect run_command("record.py age title=name") == CommandResult {}
    expect record().contains("value.strip()\n        # regen:end check.title\n")

    expect run_command("record.py age")
      == CommandResult { stdout: "moved 1 orphan to record.py.orphans\n" }
    expect not record().contains("strip")
    expect read_file("record.py.orphans")
      == "# from line 13, in check.title\n        value = value.strip()\n"
  })
}

test "the marker of the imports says what belongs there" with scenarios {
  with_edited_record(() => {
    marker = record().lines()[1]
    expect marker.starts_with("# regen:begin imports ")
    expect marker.ends_with(" Put your own imports here")
  })
}

test "the file isn't replaced if its orphans can't be saved" with scenarios {
  with_edited_record(() => {
    before = record()
    write_file("record.py.orphans/in-the-way", "")
    expect run_command("record.py age").exit_code == 1 and record() == before
  })
}

test "an edit to generated text stops the run, unless it's forced" with scenarios {
  with_edited_record(() => {
    before = record()
    write_file("record.py", before.replace("class Record", "class Mine"))
    expect run_command("record.py name") == CommandResult {
      exit_code: 1,
      stderr: "record.py: line 4: generated text was edited, between here and line 7\n",
    }

    expect run_command("record.py name --force").exit_code == 0 and record() == before
    expect read_file("record.py.orphans") is some(saved) and saved.contains("class Mine")
  })
}

// Runs a scene on a record.py whose edited `methods` came from a release with another default.
fn with_older_record(scene: fn()) {
  older = Description(Style { open: "#" }, [region("methods", [lines("    ...")])])
  scenarios.run(main, autostart: false, () => {
    write_file("record.py", regen.generate(older).replace("...", "size = 1"))
    scene()
  })
}

const is_behind = "record.py: region methods is behind: see --survey, then --reset or --accept it\n"

test "a survey shows my lines beside today's default, and changes nothing" with scenarios {
  with_older_record(() => {
    before = record()
    expect run_command("record.py --survey") == CommandResult {
      stdout: "imports: new\nmethods: behind, line 1\n  yours   |     size = 1\n  default |     pass\n",
    }

    expect run_command("record.py --survey --reset methods").exit_code == 2 and record() == before

    write_file("record.py", before.replace("# regen:end methods\n", ""))
    expect run_command("record.py --survey") == CommandResult {
      exit_code: 1,
      stderr: "record.py: line 1: region methods begins here, but isn't ended\n",
    }
  })
}

test "each run warns of a region that's behind, until it's accepted" with scenarios {
  with_older_record(() => {
    for _ in 0..2 {
      expect run_command("record.py") == CommandResult { stderr: is_behind }
    }

    expect run_command("record.py --accept methods") == CommandResult {}
    expect run_command("record.py") == CommandResult {} and record().contains("size = 1")
  })
}

test "a reset saves my lines, and writes today's default" with scenarios {
  with_older_record(() => {
    expect run_command("record.py --reset methods --reset imports")
      == CommandResult { stdout: "moved 1 orphan to record.py.orphans\n" }
    expect record() == regen.generate(describe([]))
    expect read_file("record.py.orphans") == "# from line 1, in methods\n    size = 1\n"
  })
}

test "a name that isn't described stops the run" with scenarios {
  with_older_record(() => {
    before = record()
    expect run_command("record.py --reset method") == CommandResult {
      exit_code: 2,
      stderr: "demo: no region is called method in today's description\n",
    }

    expect record() == before
  })
}

// The demo's own regions aren't nested, so none of them can be left out.
test "there's a warning for a region that's left out" {
  nested = Description(Style { open: "#" }, [region("outer", [region("inner")])])
  expect warnings(nested, "# regen:begin outer\n# regen:end outer\n")
    == ["region inner is left out: --reset the edited region around it"]
}
