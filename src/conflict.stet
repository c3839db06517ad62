// Why a file can't be regenerated as it stands.

// `line` is in the previous file, and counts from 1.
pub data Conflict { line: Int, problem: Problem }

pub type Problem =
  // The generated text from the conflict's line to `last_line` isn't what was written there.
  | edited_outside(last_line: Int)
  // The file was cut short, or was never generated.
  | missing_seal
  | damaged_marker
  | never_begun(region: Text)
  | never_ended(region: Text)
  | repeated(region: Text)
  // Each region that's open at this seal is ended further down. `region` is the innermost.
  | seal_inside(region: Text)
  // An edited region now belongs inside another edited one, which has no markers for it.
  | no_place(region: Text)
  // A rename makes one region of two that were both edited.
  | both_edited(region: Text, other: Text)

Conflict is Shown {
  fn text(self) -> Text {
    message = match @problem {
      :edited_outside(last) => "generated text was edited, between here and line {last}"
      :missing_seal => "no regen:seal follows, so the text from here on may be handwritten"
      :damaged_marker => "this marker has something missing or added"
      :never_begun(region) => "region {region} ends here, but isn't open"
      :never_ended(region) => "region {region} begins here, but isn't ended"
      :repeated(region) => "region {region} appears a second time"
      :seal_inside(region) => "this seal stands inside region {region}"
      :no_place(region) =>
        "region {region} now belongs in an edited region that has no place for it"
      :both_edited(region, other) =>
        "regions {region} and {other} are now one, but both were edited"
    }

    "line {@line}: {message}"
  }
}
