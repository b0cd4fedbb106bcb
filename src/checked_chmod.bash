export LC_ALL=C
status=0
my_user=$(id -u)
my_groups=$(id -G)

complain() {
  printf '%s: %s\n' "${path@Q}" "$1" >&2
  status=1
}

has_link() {
  local part=$1
  while [[ $part && ! -L $part ]]; do part=${part%/*}; done
  [[ $part ]]
}

# Usage: examine [-L] ITEM
# It sets the caller's mode and group, or else complains and fails if this isn't the item that the
# caller's path, owner, place and time describe.
examine() {
  local found user inode born changed
  found=$(exec stat -c '%03a %u %g %d:%i %.9W %.9Z' "$@" 2>&1) ||
    { complain "skipped, as it can't be examined: ${found##*: }"; return 1; }
  read -r mode user group inode born changed <<< "$found"

  if has_link "$path"; then
    complain "skipped, as its path has a symbolic link in it"
  # A new item may get a removed one's inode, but is born after that one's change time.
  elif [[ $inode != "$place" ]] || ! (( ${born/./} <= time || ${changed/./} == time )); then
    complain "skipped, as it has been replaced"
  elif [[ $user != "$owner" ]]; then
    complain "skipped, as its owner has changed"
  else
    return 0
  fi
  return 1
}

# Usage: while_held FUNCTION
# A chmod or a chgrp by name could open something that's swapped in just now. So the item is held
# open, and the function checks it again and changes it only as $held. Nothing is read from it.
while_held() {
  local held=/proc/self/fd/3
  hold_open 2> /dev/null || { complain "skipped, as it can't be opened"; return; }
  "$1"
  exec 3<&-
}

# A plain redirection would wait at a pipe, and follow a link even to a device. Only a folder can be
# opened with "/.". A file is first opened by dd, which can refuse to wait or follow, and is then
# reopened through /proc if it's a regular one. dd copies nothing. It only seeks in the pipe on 4,
# which it does by reading, so it has the item open from when head is done until we close that pipe.
hold_open() {
  [[ -f $path ]] || { command exec 3< "$path/."; return; }
  {
    local input=/proc/$!/fd/0
    head -c 2M /dev/zero >&4 && [[ -f $input ]] && command exec 3< "$input"
  } 4> >(exec dd if="$path" iflag=nofollow,nonblock,noctty count=0 bs=64K seek=1K >&0)
}

# Usage: checked_chmod BITS PATH MODE to MODE OWNER:GROUP DEVICE:INODE CHANGE_TIME
# It changes an item only if it's still as it was surveyed.
checked_chmod() {
  local bits=$1 path=$2 before=$3 after=$5 owner=${6%:*} old_group=${6#*:} place=$7 time=$8
  local mode group
  is_unclosed "$path" || return 0

  # For anyone else, Linux would clear that bit too.
  if (( 8#$mode & 8#2000 )) && [[ $my_user != 0 && " $my_groups " != *" $group "* ]]; then
    complain "skipped, as it's setgid, so only root or an owner in group $group can change it"
  else
    while_held close_held
  fi
}

# Usage: is_unclosed [-L] ITEM
# It complains unless the item is as it was surveyed, or closed.
is_unclosed() {
  examine "$@" || return 1
  case "$mode $group" in
    "$before $old_group") return 0 ;;
    "$after $old_group") ;;
    *" $old_group") complain "skipped, as its mode has changed to $mode" ;;
    *) complain "skipped, as its group has changed" ;;
  esac
  return 1
}

close_held() {
  local found
  is_unclosed -L "$held" || return 0

  if ! found=$(exec chmod "$bits" "$held" 2>&1); then
    complain "chmod failed: ${found##*: }"
  elif ! found=$(exec stat -c '%03a %d:%i' "$path" 2>&1) || [[ ${found#* } != "$place" ]]; then
    complain "it was moved or replaced during its chmod"
  elif [[ ${found% *} != "$after" ]]; then
    complain "chmod left it with mode ${found% *}, and not $after"
  fi
}
