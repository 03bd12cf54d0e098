// An experiment's folder. Only this module uses files.
import file_changes { SaveOptions }
import io

// A folder that's `held` is open and locked, so it stays the same one whatever becomes of `path`.
pub type Folder { path: Path, held: Held? }

type Held { folder: io.Folder, lock: io.Lock }

pub table File | file_name: Str {
  plan         | "plan.json"
  assignments  | "assignments.csv"
  outcomes     | "outcomes.csv"
  record       | "record.json"
}

// The path now leads to another folder, or the record is no longer as it was found.
pub type Intrusion = moved | changed

// This is for a command that saves nothing.
pub fn Folder.at(path: Path) -> Folder { Folder { path, held: none } }

// Waits for any other run that holds it.
pub fn Folder.hold(path: Path) -> Folder {
  folder = io.Folder.open_to_edit("{path}/")
  lock = folder.lock()
  Folder { path, held: Held { folder, lock } }
}

// The names are spelled out, since a path with a name from data follows fewer links.
fn Folder.path_of(self, file: File) -> Path {
  match file {
    :plan => "{@path}/plan.json"
    :assignments => "{@path}/assignments.csv"
    :outcomes => "{@path}/outcomes.csv"
    :record => "{@path}/record.json"
  }
}

pub fn Folder.read(self, file: File) -> List<u8> {
  held = @held else return io.read(@path_of(file))
  held.folder.read(file.file_name) catch e {
    @check_in_place(held)
    if e.reason is not (:link | :not_file) { fail e }

    // A link or a pipe can only be read by its path.
    contents = io.read(@path_of(file)) catch failure {
      @check_in_place(held)
      fail failure
    }

    @check_in_place(held)
    contents
  }
}

pub fn Folder.read_text(self, file: File) -> Text {
  @read(file).into_text() else fail io.error(@path_of(file), :not_utf8)
}

// Saves `contents`, if the record still has the bytes that were `found`, or is still missing.
pub fn Folder.replace_record(self, found: [u8]?, contents: [u8]) {
  held = @held else panic("a command that saves holds its folder")
  @check_in_place(held)
  {
    // An open folder follows no link, so a linked record is saved by its path.
    if held.folder.stat(File.record.file_name)?.kind is some(:link) {
      io.update(@path_of(:record), now => {
        @check_in_place(held)
        if now != found { fail Intrusion.changed }
        copy contents
      })
    } else {
      replace_in(held.folder, File.record.file_name, found, contents)
    }
  } catch io.Error(e) {
    @check_in_place(held)
    if e.reason is :exists | :missing | :link | :changed { fail Intrusion.changed }
    fail e
  }
}

// The slow part comes first, so that only the rename follows the comparison.
fn replace_in(folder: io.Folder, name: Str, found: [u8]?, contents: [u8]) {
  options = SaveOptions { mode: 0o666, overwrite: if found is none { :nothing } else { :writable } }
  file_changes.with_uncommitted_file_in(folder, name, options, pending => {
    pending.file.write_at(0, contents) catch reason { fail folder.error(name, reason) }
    pending.file.sync() catch reason { fail folder.error(name, reason) }
    if found is some(bytes) and folder.read(name) != bytes { fail Intrusion.changed }
    pending.commit_unsynced()
  })

  folder.sync()
}

fn Folder.check_in_place(self, held: Held) {
  // The path opened once, so if it can't be followed now, it has changed.
  now = io.stat(@path) catch e {
    if e.reason is :denied | :invalid | :not_folder { fail Intrusion.moved }
    fail e
  }

  is_in_place = now is some(there) and held.folder.stat() is some(own) and there.is_same_file(own)
  if not is_in_place { fail Intrusion.moved }
}
