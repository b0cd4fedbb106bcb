// Reads a POSIX ACL in the form that Linux keeps in an extended attribute: a version, and then a
// tag, rights and an id for each entry.
import ./permissions { Grant, Holder }

pub const attribute_name = "system.posix_acl_access"
pub const default_attribute_name = "system.posix_acl_default"

const version = 2
const header_size = 4
const entry_size = 8

// Returns the entries that the mode doesn't repeat, or none if this isn't an ACL.
pub fn parse(stored: [u8], owning_group: u32) -> List<Grant>? {
  if try stored.le32(0) != version { return none }

  var grants = List<Grant>()
  for entry in stored[header_size..].chunks(entry_size) {
    id = try entry.le32(4)
    holder: Holder = match try entry.le16(0) {
      0x02 => :user(id)
      0x04 => :group(owning_group)
      0x08 => :group(id)
      0x01 | 0x10 | 0x20 => continue  // These are the owner, the mask and others.
      else => return none
    }

    grants.push(Grant { holder, rights: try entry.le16(2) })
  }

  grants
}
