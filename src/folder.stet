// A course's folder, which holds course.json, gradebook.json and notes/.
import io
import json
import ./course { Course }
import ./gradebook { Gradebook, Note }
import ./refusal { refused }

pub fn load(folder: Path) -> (Course, Gradebook) {
  source = io.read("{folder}/course.json")
  policy = Course.parse(source) catch e { fail refused("course.json: {e.reason}") }
  book = load_gradebook(folder)
  if book.lost_assignment(policy) is some(name) {
    fail refused(
      "course.json: \"{name}\" has records, so it has to stay. To cancel it, give it a weight of 0"
    )
  }

  (policy, book)
}

fn load_gradebook(folder: Path) -> Gradebook {
  saved = io.read("{folder}/gradebook.json") catch io.Error { reason: :missing, .. } {
    return Gradebook {}
  }

  json.decode_saved<Gradebook>(saved) catch e { fail refused("gradebook.json is damaged: {e}") }
}

pub fn save_gradebook(folder: Path, book: Gradebook) {
  io.save_private("{folder}/gradebook.json", json.encode(book))
}

fn batch_name(batch: Int) -> Text { batch.zero_pad(3) }

// The note's file, from the course's folder.
pub fn note_name(note: Note) -> Text { "notes/{batch_name(note.batch)}/{note.student}.txt" }

// A new batch's folder can only exist if the gradebook was lost or replaced by an older one. Going
// on would mix new notes with some that have been sent.
pub fn check_batch_is_new(folder: Path, batch: Int) {
  name = batch_name(batch)
  if io.exists("{folder}/notes/{name}") {
    fail refused(
      "notes/{name} is newer than the gradebook. Restore gradebook.json, or move the newer notes away"
    )
  }
}

// Writing a note again gives the same file, so this can be repeated after a crash.
pub fn write_notes(folder: Path, notes: [Note]) {
  for batch in notes.chunks_by(note => note.batch) {
    batch_folder: Path = "{folder}/notes/{batch_name(batch[0].batch)}"
    io.make_private_folders(batch_folder)
    for note in batch {
      io.save_private("{batch_folder}/{note.student}.txt", note.text)
    }
  }
}
