// How an entry is laid out in gradebook.json. Every version has used these fields, or some of them,
// so no gradebook needs converting. No code outside this file sees them.
part of gradebook

data EntryInFile {
  submissions: Map<Int, Submission> = Map(),
  extension: WallTime? = none,   // The time in the student's own row, if that grants it.
  withdrawal: WallTime? = none,  // The time in their own row, if that doesn't.
  section_rows: Map<Text, SavedRow> = Map(),
}

pub EntryInFile is Json { omits_defaults = true }

spec fn has_own_row(saved: EntryInFile, row: SavedRow?) -> Bool {
  row?.until == (saved.extension else saved.withdrawal)
    and (row?.is_granted == true) == (saved.extension is not none)
}

// Whether the two have the same submissions, and the same row from every source.
spec fn means(saved: EntryInFile, entry: Entry) -> Bool {
  identical(saved.submissions, entry.submissions)
    and has_own_row(saved, entry.extensions.get(:own))
    and every name: Text {
      entry.extensions.get(:section(name)) == saved.section_rows.get(name)
    }
}

pub Entry is StandIn {
  fn stand_in(self) -> EntryInFile {
    claim means(result, self)

    var saved = EntryInFile { submissions: @submissions }
    for source, row in @extensions {
      invariant every name: Text {
        saved.section_rows.get(name)
          == if _rest.has(:section(name)) { none } else { @extensions.get(:section(name)) }
      }

      invariant if _rest.has(:own) {
        saved.extension is none and saved.withdrawal is none
      } else {
        has_own_row(saved, @extensions.get(:own))
      }

      match source {
        :own if row.is_granted => saved.extension = row.until
        :own => saved.withdrawal = row.until
        :section(name) => saved.section_rows[name] = row
      }
    }

    saved
  }

  fn from_stand_in(take saved: EntryInFile) -> Entry? {
    claim result is some(entry) and means(old saved, entry)

    var extensions = Map<Source, SavedRow>()
    if (saved.extension else saved.withdrawal) is some(until) {
      extensions[:own] = SavedRow { until, is_granted: saved.extension is not none }
    }

    for name, row in saved.section_rows { extensions[:section(name)] = row }
    Entry { submissions: take saved.submissions, extensions }
  }
}
