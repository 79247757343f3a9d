// A course's folder, which holds course.json, gradebook.json and notes/.
import io
import json
import ./course { Course }
import ./gradebook { Gradebook, Note }
import ./refusal { refused }

pub fn load(folder: Path) -> (Course, Gradebook) {
  book = load_gradebook(folder)
  source = io.read("{folder}/course.json")
  course = Course.parse(source) catch e { fail refused("course.json: {e.reason}") }
  if book.lost_assignment(course) is some(name) {
    fail refused(
      "course.json: \"{name}\" has records, so it has to stay. To cancel it, give it a weight of 0"
    )
  }

  (course, book)
}

// Fails as `load` would if the gradebook is lost, older or damaged, which only reading it can show.
pub fn check_gradebook(folder: Path) { _ = load_gradebook(folder) }

fn load_gradebook(folder: Path) -> Gradebook {
  // An update saves the gradebook before it makes a batch's folder. So with the folders listed
  // first, one that's running now can't make the gradebook look old.
  found = list_numbered(folder)
  book = read_gradebook(folder)
  check_numbered(found, book, new_notes: [])
  book
}

fn read_gradebook(folder: Path) -> Gradebook {
  saved = io.read("{folder}/gradebook.json") catch io.Error { reason: :missing, .. } {
    return Gradebook {}
  }

  json.decode_saved<Gradebook>(saved) catch e { fail refused("gradebook.json is damaged: {e}") }
}

pub fn save_gradebook(folder: Path, book: Gradebook) {
  io.save_private("{folder}/gradebook.json", json.encode(book))
}

fn batch_name(batch: Int) -> Text { batch.zero_pad(3) }

// The note's file, from the course's folder.
pub fn note_name(note: Note) -> Text { "notes/{batch_name(note.batch)}/{note.student}.txt" }

// Something in notes/ that has a batch's name. A link counts as a folder.
data Numbered { batch: Int, is_folder: Bool }

fn list_numbered(folder: Path) -> List<Numbered> {
  entries = io.list("{folder}/notes") catch io.Error { reason: :missing | :not_folder, .. } {
    return []
  }

  entries.filter_map(entry => {
    batch = try entry.name.to_int()
    if entry.name != batch_name(batch) { return none }
    Numbered { batch, is_folder: entry.stat.kind is :folder | :link }
  })
}

// A folder that's later than the gradebook's last shows that the gradebook was lost, or replaced by
// an older one. A file shows nothing, so it only matters if it's where new notes have to go.
fn check_numbered(found: [Numbered], saved: Gradebook, new_notes: [Note]) {
  newer = found.filter(one => {
    if one.is_folder { one.batch > saved.last_batch } else { one.batch == new_notes.first()?.batch }
  })

  name = batch_name(newer.map(one => one.batch).min() else return)
  fail refused(
    "notes/{name} is newer than the gradebook. Restore gradebook.json, or move the newer notes away"
  )
}

// `new_notes` are the batch that follows the last of the gradebook that was loaded.
pub fn check_room_for(folder: Path, saved: Gradebook, new_notes: [Note]) {
  check_numbered(list_numbered(folder), saved, new_notes)
}

// Writing a note again gives the same file, so this can be repeated after a crash.
pub fn write_notes(folder: Path, notes: [Note]) {
  for batch in notes.chunks_by(note => note.batch) {
    batch_folder: Path = "{folder}/notes/{batch_name(batch[0].batch)}"
    io.make_private_folders(batch_folder)
    for note in batch {
      io.save_private("{batch_folder}/{note.student}.txt", note.text)
    }
  }
}
