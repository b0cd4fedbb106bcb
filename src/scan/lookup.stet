// Looks up items by their absolute paths, for what a walk can't reach: the folders above a top, and
// where a symbolic link leads. This is the only module that makes a Path from text, and it hands
// none out.
import file_details
import io
import system
import unix { FileInfo, Metadata }
import ../gap { Reason }
import ../tree { Target, identity_of }

pub fn real_path_of(path: Path) -> Text {
  match Disk.real_path(path) {
    :ok(text) => text
    :failed(reason) => fail io.error(path, reason)
  }
}

// The folder was there a moment ago, so if it isn't now, that fails as a change.
pub fn folder_at(real_path: Str) -> Metadata {
  path = system.any_path(real_path)
  found = file_details.metadata(path, follow: false) else fail io.error(path, :changed)
  if found.kind is not :folder { fail io.error(path, :changed) }
  found
}

pub fn error_at(real_path: Str, reason: system.FsError) -> io.Error {
  io.error(system.any_path(real_path), reason)
}

// Returns the target of the symbolic link at `link_path`, or fails with the reason that it can't be
// told. `found` is what the walk met.
pub fn follow(link_path: Str, found: Metadata) -> Target? {
  path = system.any_path(link_path)
  FileInfo.forget_causes()
  target = target_of(path) catch e {
    // A loop and a long name are both `:invalid`, so only the system's own error tells them apart.
    match FileInfo.take_cause(e.reason)?.name() {
      some("ELOOP") => none
      some("ENAMETOOLONG") => fail Reason.too_long
      else => fail Reason.failed(e.reason)
    }
  }

  // If a folder above has been moved, the answer was about some other link, or about none.
  again = file_details.metadata(path, follow: false) catch e { fail Reason.failed(e.reason) }
  if not (again?.is_same_file(found) else false) { fail Reason.failed(:changed) }
  target
}

// Returns none unless the link finally leads to a regular file or a folder.
fn target_of(path: Path) -> Target? {
  found = try file_details.metadata(path, follow: true)
  if found.kind is not (:file | :folder) { return none }
  Target {
    path: real_path_of(path),
    identity: identity_of(found),
    is_folder: found.kind is :folder,
  }
}
