export LC_ALL=C
status=0
my_user=$(id -u)
my_groups=$(id -G)

complain() {
  printf '%s: %s\n' "${path@Q}" "$1" >&2
  status=1
}

has_link() {
  local part=$1
  while [[ $part && ! -L $part ]]; do part=${part%/*}; done
  [[ $part ]]
}

# Usage: examine [-L] ITEM
# It sets the caller's mode and group, or else complains and fails if this isn't the item that the
# caller's path, owner, place and time describe.
examine() {
  local found user inode born changed
  found=$(exec stat -c '%03a %u %g %d:%i %.9W %.9Z' "$@" 2>&1) ||
    { complain "skipped, as it can't be examined: ${found##*: }"; return 1; }
  read -r mode user group inode born changed <<< "$found"

  if has_link "$path"; then
    complain "skipped, as its path has a symbolic link in it"
  # A new item may get a removed one's inode, but is born after that one's change time.
  elif [[ $inode != "$place" ]] || ! (( ${born/./} <= time || ${changed/./} == time )); then
    complain "skipped, as it has been replaced"
  elif [[ $user != "$owner" ]]; then
    complain "skipped, as its owner has changed"
  else
    return 0
  fi
  return 1
}

# Usage: checked_chmod BITS PATH MODE to MODE OWNER:GROUP DEVICE:INODE CHANGE_TIME
# It changes an item only if it's still as it was surveyed.
checked_chmod() {
  local bits=$1 path=$2 before=$3 after=$5 owner=${6%:*} old_group=${6#*:} place=$7 time=$8
  local found mode group
  examine "$path" || return 0

  if [[ $group != "$old_group" ]]; then
    complain "skipped, as its group has changed"
  elif [[ $mode == "$after" ]]; then
    return
  elif [[ $mode != "$before" ]]; then
    complain "skipped, as its mode has changed to $mode"
  # For anyone else, Linux would clear that bit too.
  elif (( 8#$mode & 8#2000 )) && [[ $my_user != 0 && " $my_groups " != *" $group "* ]]; then
    complain "skipped, as it's setgid, so only root or an owner in group $group can change it"
  # Clearing bits, unlike setting a mode, can't open something that's swapped in just now.
  elif ! found=$(exec chmod "$bits" "$path" 2>&1); then
    complain "chmod failed: ${found##*: }"
  elif ! found=$(exec stat -c '%03a %d:%i' "$path" 2>&1) || [[ ${found#* } != "$place" ]]; then
    complain "it was moved or replaced during its chmod"
  elif [[ ${found% *} != "$after" ]]; then
    complain "chmod left it with mode ${found% *}, and not $after"
  fi
}
