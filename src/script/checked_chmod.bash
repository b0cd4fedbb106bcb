# Usage: checked_chmod BITS PATH MODE to MODE OWNER:GROUP DEVICE:INODE CHANGE_TIME
# It closes an item in one step, which leaves its group alone.
checked_chmod() {
  local bits=$1 path=$2 before=$3 after=$5 owner=${6%:*} old_group=${6#*:} identity=$7 time=$8
  local halfway=$before new_group=$old_group
  carry_out may_close close_held
}

# For anyone else, Linux would clear the setgid bit too.
may_close() {
  if (( 8#$mode & 8#2000 )) && [[ $my_user != 0 && " $my_groups " != *" $group "* ]]; then
    complain "skipped, as it's setgid, so only root or an owner in group $group can change it"
  fi
}

close_held() {
  change_held chmod "$bits" && check_in_place chmod && check_result chmod "$after"
}
