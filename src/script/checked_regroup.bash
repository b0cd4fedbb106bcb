# Usage: checked_regroup PATH MODE to MODE, group GROUP to GROUP OWNER DEVICE:INODE CHANGE_TIME
# It cuts the group's bits down to those of others, changes the group, and closes the item. No stage
# gives anyone a right, and it goes on from the one at which an earlier run stopped.
checked_regroup() {
  local path=$1 before=$2 after=${4%,} old_group=$6 new_group=$8 owner=$9 identity=${10} time=${11}
  local halfway=${after%?}${after: -2:1}  # Others still have the digit that the group ends with.
  carry_out may_regroup regroup_held
}

may_regroup() {
  if [[ $my_user != 0 && ($my_user != "$owner" || " $my_groups " != *" $new_group "*) ]]; then
    complain "skipped, as only root, or its owner $owner if in group $new_group, can regroup it"
  fi
}

regroup_held() {
  has_no_acl || return
  [[ $mode == "$halfway" ]] || take_step "$halfway" "$old_group" chmod g=o || return
  [[ $group == "$new_group" ]] || take_step "$halfway" "$new_group" chgrp "+$new_group" || return
  take_step "$after" "$new_group" chmod o-rwx && check_in_place regrouping
}

# With an ACL, the mode no longer says what the group may do. ls shows one as a "+" after the mode.
has_no_acl() {
  if ! output=$(exec ls -dlnL "$held" 2>&1); then
    complain "skipped, as it can't be examined: ${output##*: }"
  elif [[ ${output:10:1} == + ]]; then
    complain "skipped, as it now has an ACL"
  fi
}

# Usage: take_step MODE GROUP COMMAND ARGUMENT
# The next step is only safe once this one has really left the held item with that mode and group.
take_step() {
  change_held "$3" "$4" || return
  look -L "$held" || complain "it can't be examined after its $3: ${output##*: }" || return
  check_result "$3" "$1" "$2"
}
