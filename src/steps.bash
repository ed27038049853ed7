# People may have gone on working since the survey, so each step checks again before it acts.
# Each takes a path below the two folders.

is_free() { [[ ! -e $1 && ! -L $1 ]]; }
is_file() { [[ -f $1 && ! -L $1 ]]; }
is_folder() { [[ -d $1 && ! -L $1 ]]; }
are_separate() { [[ $(stat -c %d:%i -- "$1") != "$(stat -c %d:%i -- "$2")" ]]; }

are_identical() {
  if [[ -L $1 && -L $2 ]]; then
    cmp -s <(readlink -- "$1") <(readlink -- "$2")
  else
    is_file "$1" && is_file "$2" && cmp -s -- "$1" "$2"
  fi
}

# A path's time of change, and then its date and its mode. It's empty if nothing is there.
state_of() { LC_ALL=C stat -c '%.6Z %.6Y %a' -- "$1" 2> /dev/null; }

# changed_at FULL_PATH TIME
changed_at() { local state=$(state_of "$1"); [[ ${state%% *} == "$2" ]]; }

# Any change, even of a tag or a mode, moves a path's time of change. So do the steps themselves,
# which is why all the times are checked before the first one. These two go by full paths.
declare -A date_and_mode  # of each path that was still as the survey saw it
declare -A made_here      # the folders that this script has made

# check_time FULL_PATH TIME
check_time() {
  local state=$(state_of "$1")
  if [[ ${state%% *} == "$2" ]]; then date_and_mode[$1]=${state#* }; fi
}

was_made_here() { [[ -n ${made_here[$1]-} ]]; }
is_unchanged() { [[ -n ${date_and_mode[$1]-} ]] || was_made_here "$1"; }

# Someone may also edit a file while earlier steps run. A step on another of its names moves its
# time of change, but not its date or its mode, so this goes by those.
is_still_unchanged() {
  local state=$(state_of "$1")
  [[ -n $state && ${state#* } == "${date_and_mode[$1]-}" ]]
}

# is_undoubted TOP PATH. A rename changes a folder and its parent, and nothing that it holds.
is_undoubted() {
  local folder=$2 parent
  is_unchanged "$1/$2" || return
  while [[ $folder == */* ]]; do
    folder=${folder%/*}
    if [[ $folder == */* ]]; then parent=${folder%/*}; else parent=; fi
    is_unchanged "$1/$folder" || is_unchanged "$1/$parent" || return
  done
}

# are_ends_unchanged PATH SOURCE_TIME DESTINATION_TIME. An end that has nothing there has no time.
are_ends_unchanged() { changed_at "$from/$1" "$2" && changed_at "$to/$1" "$3"; }

# The keys of these two begin with a slash, since the top's path is empty and a key can't be.
declare -A out_of_date  # the answered paths that have changed since the survey, if there are any
declare -A in_set       # each database and log, whose set is either whole or broken

has_no_stale_answer() { [[ -z ${out_of_date[/$1]-} ]]; }

# check_set PATH SOURCE_TIME DESTINATION_TIME. A database goes with its own logs, or not at all.
check_set() {
  if are_ends_unchanged "$@"; then in_set[/$1]=whole; else in_set[/$1]=broken; fi
}

# Whether each database or log that could belong with this path is as the survey saw it. One that
# the survey didn't see has to be missing still.
is_set_whole() {
  local database=$1 name
  case $1 in *-wal | *-shm | *-journal) database=${1%-*} ;; esac
  for name in "$database" {"$database","$1"}-{wal,shm,journal}; do
    case ${in_set[/$name]-} in
      broken) return 1 ;;
      '') [[ $name == "$1" || ! (-f $from/$name || -f $to/$name) ]] || return ;;
    esac
  done
}

make_folder() { mkdir -m 700 -- "$to/$1" && made_here[$to/$1]=yes; }

has_owner() { [[ $(stat -c %u:%g -- "$1") == "$2" ]]; }

# change_owner FULL_PATH USER:GROUP. With a +, chown doesn't take a number for someone's name.
change_owner() { chown -h -- "+${2%:*}:+${2#*:}" "$1"; }

# set_owner PATH OLD NEW. For a folder that this script has made, OLD is "any".
set_owner() {
  is_unchanged "$to/$1" && has_owner "$from/$1" "$3" && is_folder "$to/$1" &&
    { [[ $2 == any ]] || has_owner "$to/$1" "$2"; } &&
    { has_owner "$to/$1" "$3" || change_owner "$to/$1" "$3"; }
}

# A copy gets its name only when it's whole, or the next survey would take it for someone's work.
draft=
write_draft() {
  local target=$to/$1
  draft=$(mktemp -u -- "${target%/*}/.move-survey.XXXXXXXXXX") && cp -aT -- "$from/$1" "$draft"
}

drop_draft() { [[ -z $draft ]] || rm -rf -- "$draft"; draft=; }
trap drop_draft EXIT

# finish PATH SIZE
finish() {
  is_undoubted "$from" "$1" && is_undoubted "$to" "$1" && is_file "$from/$1" && write_draft "$1" &&
    is_file "$to/$1" && are_separate "$from/$1" "$to/$1" &&
    [[ $(stat -c %s -- "$to/$1") == "$2" ]] && cmp -s -n "$2" -- "$from/$1" "$to/$1" &&
    mv -Tf -- "$draft" "$to/$1"
}

copy() { is_free "$to/$1" && write_draft "$1" && mv -Tn -- "$draft" "$to/$1" && is_free "$draft"; }

# keep_both PATH NEW_PATH
keep_both() {
  is_free "$from/$2" && is_free "$to/$2" && mv -Tn -- "$from/$1" "$from/$2" && copy "$2"
}

# keep_short PATH NEW_PATH
keep_short() {
  is_unchanged "$to/$1" && is_file "$from/$1" && is_free "$from/$2" && is_free "$to/$2" &&
    mv -Tn -- "$to/$1" "$to/$2" && copy "$1"
}

# keep_earlier PATH NEW_PATH
keep_earlier() { is_still_unchanged "$to/$1" && keep_short "$@"; }

# has_rights FULL_PATH MODE. Only the last three digits count, since a new folder may inherit a
# set-group-id bit, and a new owner may clear one. A link has no mode of its own.
has_rights() { [[ -e $1 && ! -L $1 && $(stat -c %04a -- "$1") == ?"${2: -3}" ]]; }

# change_mode FULL_PATH MODE. With five digits, chmod also clears a folder's set-group-id bit.
change_mode() { chmod -- "0$2" "$1"; }

# adds_rights OLD NEW. Whether the group or others gain one. A number after 8# is in octal.
adds_rights() {
  local old=$((8#$1)) new=$((8#$2)) group_and_others=$((8#077))
  ((new & ~old & group_and_others))
}

# may_open PATH OLD NEW. Only a folder that this script has made gains a right unchecked. The system
# may have refused another its source's group.
may_open() {
  if ! adds_rights "$2" "$3" || was_made_here "$to/$1"; then return 0; fi
  [[ $(stat -c %g -- "$from/$1") == "$(stat -c %g -- "$to/$1")" ]] &&
    if [[ -d $to/$1 ]]; then is_undoubted "$from" "$1"; else is_unchanged "$from/$1"; fi
}

# set_mode PATH OLD NEW
set_mode() {
  is_unchanged "$to/$1" && [[ $(stat -c %04a -- "$from/$1") == "$3" ]] &&
    has_rights "$to/$1" "$2" && may_open "$@" && change_mode "$to/$1" "$3"
}

# remove PATH PATH_OF_COPY
remove() {
  is_unchanged "$from/$1" && are_identical "$from/$1" "$to/$2" &&
    are_separate "$from/$1" "$to/$2" && rm -f -- "$from/$1"
}

remove_folder() { is_unchanged "$from/$1" && rmdir -- "$from/$1"; }

# Whether no folder above this path, in either tree, has become a link.
is_direct() {
  local path
  for path in "$from/$1" "$to/$1"; do
    while [[ $path == */* ]]; do
      path=${path%/*}
      [[ ! -L $path ]] || return
    done
  done
}

# is_safe ACTION PATH [OTHER_PATH]. Some steps have a size, a mode or an owner in place of the other
# path, and that's checked as if it were one.
is_safe() {
  has_no_stale_answer "$2" && has_no_stale_answer "${3-$2}" &&
    is_direct "$2" && is_direct "${3-}" || return
  case $1 in
    *_folder | *_mode | *_owner) true ;;  # These move no file.
    *) is_set_whole "$2" && is_set_whole "${3-$2}" ;;
  esac
}

# Every step goes through this, and is reported as skipped if it's unsafe or it fails.
step() { is_safe "$@" && "$@" || skip "$@"; }

failures=0
skip() {
  drop_draft
  if [[ -n ${in_set[/$2]-} ]]; then in_set[/$2]=broken; fi
  printf 'not done:%s\n' "$(printf ' %q' "$@")" >&2
  failures=1
}

[[ -d $from && -d $to ]] || { echo 'One of the two folders is missing.' >&2; exit 2; }
