// What a survey lists under "Not surveyed".
import system
import ./quoting { quoted }
import ./tree { Link }

// A part of the tree that couldn't be examined, or a symbolic link that leads out of it.
pub data Gap { path: Text, reason: Reason }

// `link` is a position in the scan's links.
pub type Reason = failed(system.FsError) | too_long | leads_out(link: Size)

pub fn Gap.explanation(self, links: [Link]) -> Text {
  match @reason {
    :failed(error) => "{error}"
    :too_long => "a name or a path is too long"
    :leads_out(link) => "leads outside the tree, to {quoted(links[link].target.path)}"
  }
}

pub spec fn is_link_to_file(gap: Gap, links: [Link]) -> Bool {
  gap.reason is :leads_out(at) and links.get(at) is some(link) and not link.target.is_folder
}
