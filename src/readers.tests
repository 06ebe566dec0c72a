// Reads the warning lists and the report as a person would, with none of the code that writes them.
import io

// All that's in the folder of lists, by file name.
pub data Lists { files: Map<Text, Text> = Map() }

pub fn read_lists() -> Lists {
  if not io.exists("state/warnings") { return Lists {} }
  Lists {
    files: Map.of(io.list_names("state/warnings"), name => {
      (copy name, io.read_text("state/warnings/{name}"))
    }),
  }
}

// Each owner's exact text. A warn that's killed may leave a draft, which is nobody's list.
pub fn Lists.by_owner(self) -> Map<Int, Text> {
  Map.of_pairs(@files.filter_map((name, list) => {
    (try (try name.strip_suffix(".txt")).to_int(), copy list)
  }))
}

// The same, for everyone but this owner.
pub fn Lists.except(self, owner: Int) -> Map<Int, Text> {
  var others = @by_owner()
  _ = others.swap_remove(owner)
  others
}

// Each owner's plain lines, without the heading.
pub fn Lists.lines(self) -> Map<Int, List<Text>> {
  Map.of_pairs(@by_owner().map((owner, list) => (owner, copy plain_lines(list)[3..])))
}

// The date that each owner is given for each dataset, to the second.
pub fn Lists.dates(self) -> Map<(Int, Text), Text> {
  var dates = Map<(Int, Text), Text>()
  for owner, list in @by_owner() {
    for line in list.lines() {
      (dataset, date) = line.cut_text(" goes on or after ")
      dates[(owner, copy dataset)] = date else continue
    }
  }

  dates
}

// What a report says of each dataset.
pub fn statuses_in(report: Str) -> List<Text> {
  rows = report.split_text("\n\n").list()[1].lines()
  rows[1..].map(row => copy row.cut_text("Z  ").1 else "{row}")
}

// The lines that aren't blank, with single spaces, and with dates in place of times.
pub fn plain_lines(text: Str) -> List<Text> {
  text.lines().filter(line => not line.is_blank()).map(line => {
    line.words().map(word => if word.ends_with("Z") { word[..10] } else { word }).join(" ")
  })
}
