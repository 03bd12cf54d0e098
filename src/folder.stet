// An experiment's folder. Only this module uses files.
import file_changes { SaveOptions }
import io

pub table File | file_name: Str {
  plan         | "plan.json"
  assignments  | "assignments.csv"
  outcomes     | "outcomes.csv"
  record       | "record.json"
}

// The path now leads to another folder, or the record is no longer as it was found.
pub type Intrusion = moved | changed

// Either kind of folder can be read, but only one that's held can be saved to.
pub trait Readable {
  path_of(self, file: File) -> Path
  read(self, file: File) -> List<u8> fails io.Error | Intrusion
}

pub fn read_text(folder: any Readable, file: File) -> Text {
  folder.read(file).into_text() else fail io.error(folder.path_of(file), :not_utf8)
}

// Whichever folder the path leads to at each read. That's enough for a command that saves nothing.
pub data Folder { path: Path }

pub Folder is Readable {
  // The names are spelled out, since a path with a name from data follows fewer links.
  fn path_of(self, file: File) -> Path {
    match file {
      :plan => "{@path}/plan.json"
      :assignments => "{@path}/assignments.csv"
      :outcomes => "{@path}/outcomes.csv"
      :record => "{@path}/record.json"
    }
  }

  fn read(self, file: File) -> List<u8> { io.read(@path_of(file)) }
}

// A folder that's open and locked, so it stays the same one whatever becomes of its path. But an
// open folder follows no link and reads no pipe. Those have to go `by_path`, which is only trusted
// while it still leads to the open folder.
pub type HeldFolder { by_path: Folder, open: io.Folder, lock: io.Lock }

// Waits for any other run that holds the folder.
pub fn Folder.hold(self) -> HeldFolder {
  // The slash is for the error message, where it shows that a folder was expected at this path.
  open = io.Folder.open_to_edit("{@path}/")
  lock = open.lock()
  HeldFolder { by_path: self, open, lock }
}

pub HeldFolder is Readable {
  fn path_of(self, file: File) -> Path { @by_path.path_of(file) }

  fn read(self, file: File) -> List<u8> {
    @open.read(file.file_name) catch e {
      @check_in_place()  // If the folder has moved, that's the cause to report.
      if e.reason is :link | :not_file { @read_by_path(file) } else { fail e }
    }
  }
}

// Whether the read works or fails, it may have been another folder's if the path has moved.
fn HeldFolder.read_by_path(self, file: File) -> List<u8> {
  contents = @by_path.read(file) catch io.Error(e) {
    @check_in_place()
    fail e
  }

  @check_in_place()
  contents
}

// Saves `contents`, if the record still has the bytes that were `found`, or is still missing.
pub fn HeldFolder.replace_record(self, found: [u8]?, contents: [u8]) {
  @check_in_place()
  @save(found, contents) catch io.Error(e) {
    @check_in_place()  // If the folder has moved, that's the cause to report.
    if shows_changed_record(e) { fail Intrusion.changed }
    fail e
  }
}

fn HeldFolder.save(self, found: [u8]?, contents: [u8]) {
  if @open.stat(File.record.file_name)?.kind is some(:link) {
    @save_through_link(found, contents)
  } else {
    @save_in_folder(found, contents)
  }
}

// This replaces the file that the link leads to, and keeps the link.
fn HeldFolder.save_through_link(self, found: [u8]?, contents: [u8]) {
  io.update(@path_of(:record), now => {
    @check_in_place()
    if now != found { fail Intrusion.changed }
    copy contents
  })
}

// A first record is as readable as the user's umask allows, like any file that they'd make. By
// default it would be private to them, and nobody else in the squad could run the next check.
const new_record_mode = 0o666

// The new record is written and synced under a temporary name first, so that only its rename
// follows the last look at the old one. A first record needs no look, since its rename replaces
// nothing.
fn HeldFolder.save_in_folder(self, found: [u8]?, contents: [u8]) {
  name = File.record.file_name
  options = SaveOptions {
    mode: new_record_mode,
    overwrite: if found is none { :nothing } else { :writable },
  }

  file_changes.with_uncommitted_file_in(@open, name, options, pending => {
    pending.file.write_at(0, contents) catch reason { fail @open.error(name, reason) }
    pending.file.sync() catch reason { fail @open.error(name, reason) }
    if found is some(bytes) and @open.read(name) != bytes { fail Intrusion.changed }
    pending.commit_unsynced()
  })

  @open.sync()
}

// Says whether a save failed because another program got to the record, and not because of the
// disk.
fn shows_changed_record(error: io.Error) -> Bool {
  match error.reason {
    :exists => true   // There was no record, and now there is one.
    :missing => true  // It has been removed.
    :link => true     // A link has taken its place.
    :changed => true  // It was being written during the last look.
    else => false
  }
}

// Fails with `moved` unless the path still leads to the open folder.
fn HeldFolder.check_in_place(self) {
  now = io.stat(@by_path.path) catch e {
    if shows_moved_path(e) { fail Intrusion.moved }
    fail e
  }

  is_in_place = now is some(there) and @open.stat() is some(own) and there.is_same_file(own)
  if not is_in_place { fail Intrusion.moved }
}

// The path led to a folder when it was opened, so if it can't be followed now, it has changed.
fn shows_moved_path(error: io.Error) -> Bool {
  match error.reason {
    :denied => true      // It leads somewhere that this run may not look.
    :invalid => true     // Its links form a loop.
    :not_folder => true  // A file has taken the place of a folder on the way.
    else => false
  }
}
