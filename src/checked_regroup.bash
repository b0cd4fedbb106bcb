# Usage: checked_regroup PATH MODE to MODE, group GROUP to GROUP OWNER DEVICE:INODE CHANGE_TIME
# It cuts the group's bits down to those of others, changes the group, and closes the item. No stage
# gives anyone a right, and it goes on from the one at which an earlier run stopped.
checked_regroup() {
  local path=$1 before=$2 after=${4%,} old_group=$6 new_group=$8 owner=$9 place=${10} time=${11}
  local halfway=${after%?}${after: -2:1} mode group
  is_unfinished "$path" || return 0

  if [[ $my_user != 0 && ($my_user != "$owner" || " $my_groups " != *" $new_group "*) ]]; then
    complain "skipped, as only root, or its owner $owner if in group $new_group, can regroup it"
  else
    while_held regroup_held
  fi
}

# Usage: is_unfinished [-L] ITEM
# It complains unless the item is as it was surveyed, halfway or finished.
is_unfinished() {
  examine "$@" || return 1
  case "$mode $group" in
    "$before $old_group" | "$halfway $old_group" | "$halfway $new_group") return 0 ;;
    "$after $new_group") ;;
    *" $old_group") complain "skipped, as its mode has changed to $mode" ;;
    *) complain "skipped, as its group has changed" ;;
  esac
  return 1
}

regroup_held() {
  local found
  is_unfinished -L "$held" || return 0

  # With an ACL, the mode no longer says what the group may do.
  found=$(exec ls -dlnL "$held" 2>&1) ||
    { complain "skipped, as it can't be examined: ${found##*: }"; return; }
  [[ ${found:10:1} != + ]] || { complain "skipped, as it now has an ACL"; return; }

  [[ $mode == "$halfway" ]] || take_step "$halfway" "$old_group" chmod g=o || return 0
  [[ $group == "$new_group" ]] || take_step "$halfway" "$new_group" chgrp "+$new_group" || return 0
  take_step "$after" "$new_group" chmod o-rwx || return 0
  [[ $(exec stat -c %d:%i "$path" 2>&1) == "$place" ]] ||
    complain "it was moved or replaced during its regrouping"
}

# Usage: take_step MODE GROUP COMMAND ARGUMENT
# The next step is only safe once this one has really left the held item with that mode and group.
take_step() {
  local wanted="mode $1 and group $2" found
  if ! found=$(exec "$3" "$4" "$held" 2>&1); then
    complain "$3 failed: ${found##*: }"
  elif ! found=$(exec stat -c 'mode %03a and group %g' -L "$held" 2>&1); then
    complain "it can't be examined after its $3: ${found##*: }"
  elif [[ $found != "$wanted" ]]; then
    complain "$3 left it with $found, and not $wanted"
  else
    return 0
  fi
  return 1
}
