// Parts of the scratch folder. A dataset is known by the part that it takes up.

// A folder with all that's below it, or if `is_loose`, just the files that are directly in it. The
// scratch folder itself is "".
pub data Extent { folder: Text, is_loose: Bool = false }

pub const everything = Extent { folder: "" }

// What a dataset is called in the report and on the lists.
pub fn Extent.name(self) -> Text {
  claim if not @is_loose {
    result == @folder
  } else if @folder.is_empty() {
    result == "."
  } else {
    result.bytes == @folder.bytes + "/."
  }

  if not @is_loose { return @folder }
  if @folder.is_empty() { "." } else { "{@folder}/." }
}

// The same, for claims, whose strings have no limit on their size.
pub spec data SpecExtent { folder: [u8], is_loose: Bool }

pub spec fn Extent.as_spec(self) -> SpecExtent {
  SpecExtent { folder: @folder, is_loose: @is_loose }
}
