# An answer is about a path as it was, so a step that follows one checks both of its ends.

declare -A unchanged_at_both_ends
fits() { [[ -n ${unchanged_at_both_ends[/$1]-} ]]; }
changed_at() { local state=$(state_of "$1"); [[ ${state%% *} == "$2" ]]; }

# check_answer PATH SOURCE_TIME DESTINATION_TIME. An end that has nothing there has no time.
check_answer() {
  changed_at "$from/$1" "$2" && changed_at "$to/$1" "$3" && unchanged_at_both_ends[/$1]=1
}

answered_step() {
  fits "$2" && { step "$@"; return; }
  printf 'not done:%s (it has changed since it was answered)\n' "$(printf ' %q' "$@")" >&2
  failures=1
}

# choose_owner PATH OLD NEW
choose_owner() {
  [[ -d $to/$1 && ! -L $to/$1 ]] &&
    if [[ $2 == any ]]; then is_unchanged "$to/$1"; else has_owner "$to/$1" "$2"; fi &&
    chown -h -- "+${3/:/:+}" "$to/$1"
}

# choose_mode PATH OLD NEW
choose_mode() {
  [[ -e $to/$1 && ! -L $to/$1 ]] && (((8#$(stat -c %a -- "$to/$1") ^ 8#$2) % 8#1000 == 0)) &&
    chmod -- "0$3" "$to/$1"
}
