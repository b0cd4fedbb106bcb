// Reads POSIX ACLs, which Linux keeps in extended attributes.
import file_details
import file_trees { WalkEntry }
import system
import unix { FileInfo, Metadata }
import ./permissions { AclSearch, Grant, Holder }
import ./tree { stamp_of }

const attribute_name = "system.posix_acl_access"
const default_attribute_name = "system.posix_acl_default"

// Returns the entries of the folder's own ACL. With `seeks_acls`, it also tells whether the folder
// has any ACL, which may be a default one.
pub fn of_folder(
  folder: system.OpenFile,
  found: Metadata,
  seeks_acls: Bool,
) -> (List<Grant>, AclSearch) {
  grants: List<Grant> = match FileInfo.get_attribute(folder, attribute_name) {
    :ok(stored) => parse(stored, u32(found.group)) else fail system.FsError.invalid
    :failed(:missing | :unsupported) => []
    :failed(reason) => fail reason
  }

  if not seeks_acls { return (grants, :unknown) }
  if grants.is_empty() { ([], search(folder, default_attribute_name)) } else { (grants, :present) }
}

// `found` is what the walk met. If the name now has something else, its ACL says nothing of that.
pub fn search_file(entry: WalkEntry, found: Metadata) -> AclSearch {
  // A file that others can't read is a barrier already, so no plan needs to know.
  if (found.mode & 0o004) == 0 { return :unknown }

  {
    opened = file_trees.open_entry(entry) else fail file_trees.error_at(entry, :missing)
    is_same = stamp_of(file_details.metadata_of(opened)) == stamp_of(found)
    if is_same { search(opened.handle, attribute_name) } else { :unknown }
  } catch e {
    if e.reason is :missing { fail e }
    :unknown
  }
}

fn search(item: system.OpenFile, attribute: Str) -> AclSearch {
  match FileInfo.get_attribute(item, attribute) {
    :ok(_) => :present
    :failed(:missing | :unsupported) => :absent
    :failed(_) => :unknown
  }
}

// A stored ACL is a version, and then a tag, rights and an id for each entry.
const version = 2
const header_size = 4
const entry_size = 8

// Returns the entries that the mode doesn't repeat, or none if this isn't an ACL.
fn parse(stored: [u8], owning_group: u32) -> List<Grant>? {
  if try stored.le32(0) != version { return none }

  var grants = List<Grant>()
  for entry in stored[header_size..].chunks(entry_size) {
    id = try entry.le32(4)
    holder: Holder = match try entry.le16(0) {
      0x02 => :user(id)
      0x04 => :group(owning_group)
      0x08 => :group(id)
      0x01 | 0x10 | 0x20 => continue  // These are the owner, the mask and others.
      else => return none
    }

    grants.push(Grant { holder, rights: try entry.le16(2) })
  }

  grants
}
