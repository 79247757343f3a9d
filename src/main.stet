// latedays: keeps a course's free late days where they save each student the most credit.
import cli
import io
import system
import ./course { Course }
import ./folder
import ./gradebook { Gradebook }
import ./notes
import ./reallocation
import ./records { Imported, Sheets }
import ./refusal { Refused }
import ./reports
import ./sheets { Sheet }
import ./times { WallTime }

// What's saved is the reallocation of the gradebook that was loaded, once the rows have been read.
// Its notes only leave the outbox once they've been written.
claim before folder.save_gradebook(_, book) {
  last folder.load returned (course, saved)
    and last records.read_into returned imported
    and records.only_adds_records(imported.book, saved)
    and records.only_changes_class(imported.book, saved, course)
    and reallocation.are_updated(book, imported.book, saved, course)
    and (reallocation.are_all_notes(book.outbox, imported.book, saved, course)
      or (book.outbox.is_empty()
        and last folder.write_notes(_, written) returned _
        and reallocation.are_all_notes(written, imported.book, saved, course)))
}

// Notes and corrections stay saved until they've been reported, or nobody would know of them.
claim before folder.save_gradebook(_, book) {
  last folder.load returned (course, saved)
    and last records.read_into returned imported
    and (has_all_news(book, imported, saved, course)
      or (last reports.print_update(_, reported) returned _
        and has_all_news(reported.book, imported, saved, course)))
}

spec fn has_all_news(
  book: Gradebook,
  imported: Imported,
  saved: Gradebook,
  course: Course,
) -> Bool {
  reallocation.are_all_notes(book.outbox, imported.book, saved, course)
    and book.unreported == saved.unreported + imported.corrections
}

// No note is written until it has been saved, with the standing that it reports.
claim before folder.write_notes(_, written) {
  last folder.save_gradebook(_, book) returned _ and written == book.outbox
}

// The rows that are read are those of every file that the command line names, with its date.
claim before records.read_into(_, _, rows) {
  last cli.read<Options>(_, _, _, _, _) returned options
    and options.command is :update(_, inputs)
    and rows.as_of == inputs.as_of
    and (any read_sheets(files) returned found {
      files == inputs.submissions and found == rows.submissions
    })
    and (any read_sheets(files) returned found { files == inputs.marks and found == rows.marks })
    and any read_sheets(files) returned found {
      files == inputs.extensions and found == rows.extensions
    }
}

claim never uses files except [files.read, io.lock, folder.save_gradebook, folder.write_notes]

// Keeps each student's free late days where they save the most credit.
// COURSE is a folder with a course.json in it.
data Options { command: Command }

type Command =
  | update(course: cli.File, Inputs)       // read new records, move days and write notes
  | show(course: cli.File, student: Text)  // explain where one student's days sit
  | grades(course: cli.File)               // print everyone's total, days and scores as CSV

data Inputs {
  submissions: List<cli.File>,  // CSV of student, assignment, attempt, submitted
  marks: List<cli.File>,        // CSV of student, assignment, attempt, percent
  extensions: List<cli.File>,   // CSV of student, assignment, until
  as_of: WallTime?,             // when the export was taken, such as "2027-02-10 23:59"
}

Options is cli.Cli { command as "COMMAND" }

Inputs is cli.Cli {
  submissions as "-s --submissions FILE"
  marks as "-m --marks FILE"
  extensions as "-e --extensions FILE"
  as_of as "--as-of TIME"
}

// A failure that came after the gradebook was saved.
data Unfinished { cause: io.Error }

fn read_sheets(files: [cli.File]) -> List<Sheet> {
  claim if succeeds {
    result.size == files.size and every at, file in files {
      any io.read_text(path, _) returned text { path == file.path() and text == result[at].text }
    }
  }

  files.map(file => Sheet {
    name: file.text(),
    text: io.read_text(file.path()),
    file_id: io.stat(file.path()).map(stat => "{stat.device}:{stat.inode}"),
  })
}

// This comes before the lock is taken, so a file that's slow to read holds up no other run, and one
// that's missing is named even if the course's folder is missing too.
fn read_inputs(inputs: Inputs, course_folder: Path) -> Sheets {
  Sheets {
    submissions: read_sheets(inputs.submissions),
    marks: read_sheets(inputs.marks),
    extensions: read_sheets(inputs.extensions),
    as_of: inputs.as_of,
  } catch unreadable {
    folder.check_gradebook(course_folder)  // Its problems come before any other.
    fail unreadable
  }
}

fn update(course_folder: Path, inputs: Inputs) {
  // A run that succeeds has saved its work, and has nothing left to write or report.
  claim if succeeds {
    last folder.save_gradebook(_, book) returned _
      and book.outbox.is_empty()
      and book.unreported.is_empty()
  }

  // A run that's refused has saved nothing.
  claim if fails Refused(_) { folder.save_gradebook never called }

  rows = read_inputs(inputs, course_folder)
  _lock = io.lock("{course_folder}/")
  (course, saved) = folder.load(course_folder)

  var imported = records.read_into(saved, course, rows)
  new_notes = reallocation.reallocate_all(edit imported.book, saved, course)
  imported.book.unreported.extend(imported.corrections)

  folder.check_room_for(course_folder, saved, new_notes)
  folder.save_gradebook(course_folder, imported.book)
  deliver_news(course_folder, course, imported) catch cause { fail Unfinished { cause } }
}

// Writes the notes and prints the report, and only then takes them out of the saved gradebook. They
// may include notes and corrections from a run that was cut short.
fn deliver_news(course_folder: Path, course: Course, take imported: Imported) {
  folder.write_notes(course_folder, imported.book.outbox)
  reports.print_update(course, imported)
  if imported.book.outbox.is_empty() and imported.book.unreported.is_empty() { return }

  folder.save_gradebook(course_folder, Gradebook {
    ..take imported.book,
    outbox: [],
    unreported: [],
  })
}

fn run(command: Command) {
  match command {
    :update(course_folder, inputs) => update(course_folder.path(), inputs)
    :show(course_folder, id) => {
      (course, book) = folder.load(course_folder.path())
      text = reports.student(course, book, id)
      io.with_stdout(print => print(text))
    }
    :grades(course_folder) => {
      (course, book) = folder.load(course_folder.path())
      text = reports.grades(course, book)
      io.with_stdout(print => print(text))
    }
  }
}

fn report_error(exit_code: u8, message: Str) -> u8 {
  io.report(exit_code, "latedays: {system.unquoted_line(message)}")
}

fn main() -> u8 {
  // All of a refusal's problems are listed.
  claim after run(_) failed Refused(refused) {
    every problem in refused.problems {
      any report_error(_, message) returned _ { message == problem }
    }
  }

  options = cli.read<Options>("latedays") catch e { return cli.report(e) }
  run(options.command) catch e {
    return match e {
      Refused(refused) => {
        for problem in refused.problems { _ = report_error(1, problem) }
        report_error(1, "nothing was changed")
      }
      io.Error(cause) => report_error(2, "{cause}")
      Unfinished(unfinished) => {
        _ = report_error(3, "{unfinished.cause}")
        report_error(
          3,
          "the gradebook was saved. Run update again to finish its notes and its report",
        )
      }
    }
  }

  0
}
