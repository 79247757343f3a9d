// A course's folder, which holds course.json, gradebook.json and notes/.
import io
import json
import ./course { Course }
import ./gradebook { Gradebook, Note }
import ./refusal { Refused, refused }

pub fn load(folder: Path) -> (Course, Gradebook) {
  book = load_gradebook(folder)
  source = io.read("{folder}/course.json")
  policy = Course.parse(source) catch e { fail refused("course.json: {e.reason}") }
  if book.lost_assignment(policy) is some(name) {
    fail refused(
      "course.json: \"{name}\" has records, so it has to stay. To cancel it, give it a weight of 0"
    )
  }

  (policy, book)
}

// It's refused if notes/ shows that the gradebook was lost, or replaced by an older one.
pub fn load_gradebook(folder: Path) -> Gradebook {
  // An update saves the gradebook before it makes a batch's folder. So with the folders listed
  // first, one that's running now can't make the gradebook look old.
  batches = batches_in_notes(folder)
  book = read_gradebook(folder)
  if batches.filter(batch => batch > book.last_batch).min() is some(batch) {
    fail newer_notes(batch)
  }

  book
}

fn read_gradebook(folder: Path) -> Gradebook {
  saved = io.read("{folder}/gradebook.json") catch io.Error { reason: :missing, .. } {
    return Gradebook {}
  }

  json.decode_saved<Gradebook>(saved) catch e { fail refused("gradebook.json is damaged: {e}") }
}

pub fn save_gradebook(folder: Path, book: Gradebook) {
  io.save_private("{folder}/gradebook.json", json.encode(book))
}

fn batch_name(batch: Int) -> Text { batch.zero_pad(3) }

// The note's file, from the course's folder.
pub fn note_name(note: Note) -> Text { "notes/{batch_name(note.batch)}/{note.student}.txt" }

// The batches that have a folder, or a link in its place.
fn batches_in_notes(folder: Path) -> List<Int> {
  entries = io.list("{folder}/notes") catch io.Error { reason: :missing | :not_folder, .. } {
    return []
  }

  entries.filter_map(entry => {
    batch = try entry.name.to_int()
    if entry.name == batch_name(batch) and entry.stat.kind is :folder | :link {
      batch
    } else {
      none
    }
  })
}

fn newer_notes(batch: Int) -> Refused {
  name = batch_name(batch)
  refused(
    "notes/{name} is newer than the gradebook. Restore gradebook.json, or move the newer notes away"
  )
}

// Loading only looks for folders, but a file with a new batch's name would be in the way too.
pub fn check_batch_is_new(folder: Path, batch: Int) {
  if io.exists("{folder}/notes/{batch_name(batch)}") { fail newer_notes(batch) }
}

// Writing a note again gives the same file, so this can be repeated after a crash.
pub fn write_notes(folder: Path, notes: [Note]) {
  for batch in notes.chunks_by(note => note.batch) {
    batch_folder: Path = "{folder}/notes/{batch_name(batch[0].batch)}"
    io.make_private_folders(batch_folder)
    for note in batch {
      io.save_private("{batch_folder}/{note.student}.txt", note.text)
    }
  }
}
