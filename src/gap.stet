// What a survey lists under "Not surveyed".
import system
import ./quoting { quoted }
import ./tree { Name }

// A part of the tree that couldn't be examined, or a symbolic link that leads out of it.
pub data Gap { path: Text, reason: Reason }

// A target is a real, absolute path.
pub type Reason =
  | failed(system.FsError)
  | too_long
  | link_to_folder(target: Text)
  | link_to_file(target: Text, link: Name)

pub Reason is Shown {
  fn text(self) -> Text {
    match self {
      :failed(error) => "{error}"
      :too_long => "a name or a path is too long"
      :link_to_folder(target) | :link_to_file(target, _) =>
        "leads outside the tree, to {quoted(target)}"
    }
  }
}
