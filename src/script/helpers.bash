export LC_ALL=C
status=0
my_user=$(id -u)
my_groups=$(id -G)
held=/proc/self/fd/3

# Each line of the plan is about one item, and sets these for the helpers:
#   path, owner, identity, time   Which item was surveyed, and when it had last changed.
#   before, halfway, after        Its mode as surveyed, during a regrouping, and as planned.
#   old_group, new_group          Its group as surveyed, and as planned.

# It always fails, so a check that complains fails too.
complain() {
  printf '%s: %s\n' "${path@Q}" "$1" >&2
  status=1
  return 1
}

# Usage: look [-L] ITEM
# It sets these six to what's there now, or else fails with the error in $output.
look() {
  output=$(exec stat -c '%03a %u %g %d:%i %.9W %.9Z' "$@" 2>&1) &&
    read -r mode user group inode born changed <<< "$output"
}

has_link() {
  local part=$1
  while [[ $part && ! -L $part ]]; do part=${part%/*}; done
  [[ $part ]]
}

# Usage: is_unfinished [-L] ITEM
# It complains unless this is the item that was surveyed, at one of its planned stages. At the last
# of those, it fails in silence.
is_unfinished() {
  if ! look "$@"; then
    complain "skipped, as it can't be examined: ${output##*: }"
  elif has_link "$path"; then
    complain "skipped, as its path has a symbolic link in it"
  # A new item may get a removed one's inode, but is born after that one's change time.
  elif [[ $inode != "$identity" ]] || ! (( ${born/./} <= time || ${changed/./} == time )); then
    complain "skipped, as it has been replaced"
  elif [[ $user != "$owner" ]]; then
    complain "skipped, as its owner has changed"
  else
    case "$mode $group" in
      "$before $old_group" | "$halfway $old_group" | "$halfway $new_group") return 0 ;;
      "$after $new_group") return 1 ;;
      *" $old_group") complain "skipped, as its mode has changed to $mode" ;;
      *) complain "skipped, as its group has changed" ;;
    esac
  fi
}

# Usage: carry_out MAY_CHANGE CHANGE
# Both are functions. A chmod or a chgrp by name could open something that's swapped in just now.
# So the item is held open, checked again, and changed only as $held. Nothing is read from it.
# This never fails, so the script goes on to the next item.
carry_out() {
  is_unfinished "$path" && "$1" || return 0
  hold_open 2> /dev/null || complain "skipped, as it can't be opened" || return 0
  is_unfinished -L "$held" && "$2" || true
  exec 3<&-
}

# Opens the item as $held. A plain redirection would wait at a pipe, and follow a link even to a
# device. That can't happen with "/.", which only opens a folder. A file is first opened by dd,
# which can refuse to wait or follow, and is then reopened through /proc if it's a regular one.
#
# dd copies nothing (count=0). It's kept waiting, with the file open, by a seek in the pipe on 4,
# which it can only do by reading from that pipe:
# - 2M is more than a pipe holds (64K, or 1M with large pages). So head can't finish until dd is
#   reading, which is after it has opened the file. If dd couldn't open it, head fails.
# - The seek is 1K blocks of 64K, a usual pipeful each. That's far more than the 2M, so dd is still
#   waiting when we reopen the file. It ends when we close the pipe.
hold_open() {
  [[ -f $path ]] || { command exec 3< "$path/."; return; }
  {
    local input=/proc/$!/fd/0
    head -c 2M /dev/zero >&4 && [[ -f $input ]] && command exec 3< "$input"
  } 4> >(exec dd if="$path" iflag=nofollow,nonblock,noctty count=0 bs=64K seek=1K >&0)
}

# Usage: change_held COMMAND ARGUMENT
change_held() {
  output=$(exec "$1" "$2" "$held" 2>&1) || complain "$1 failed: ${output##*: }"
}

# Usage: check_result COMMAND MODE [GROUP]
# A command can succeed and still miss, so this checks what the latest look found.
check_result() {
  if [[ $# == 3 && "$mode $group" != "$2 $3" ]]; then
    complain "$1 left it with mode $mode and group $group, and not mode $2 and group $3"
  elif [[ $mode != "$2" ]]; then
    complain "$1 left it with mode $mode, and not $2"
  fi
}

# Usage: check_in_place CHANGE
# It looks at the path again, which has to lead to the same item.
check_in_place() {
  look "$path" && [[ $inode == "$identity" ]] || complain "it was moved or replaced during its $1"
}
