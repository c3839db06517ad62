// Which line is blamed when a file's markers don't match.

import regen { generate, lines, region }
import ./helpers { describe, refusal }
import ./service { old_service }

fn service_file() -> Text { generate(old_service()) }

fn pasted_after(line: Int, pasted: Str) -> Text {
  file = service_file()
  all = file.split_inclusive('\n')
  all[..line].join("") + pasted + all[line..].join("")
}

fn seal() -> Text { "{service_file().lines()[11]}\n" }

fn told(file: Str) -> Text {
  "{refusal(old_service(), file) else panic("it wasn't refused")}"
}

test "a seal that's pasted into a region is reported where it is" {
  expect told(pasted_after(3, seal())) == "line 4: this seal stands inside region tls"
  expect told(pasted_after(9, seal())) == "line 10: this seal stands inside region read"

  whole = generate(describe([region("log", [lines("level: info")])]))
  expect told(pasted_after(3, whole)) == "line 7: this seal stands inside region tls"
}

test "a seal isn't blamed if a region around it has no end" {
  expect told(pasted_after(9, seal()).replace("# regen:end limits\n", ""))
    == "line 6: region limits begins here, but isn't ended"
}
