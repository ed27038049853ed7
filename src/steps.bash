# People may have gone on working since the survey, so each step checks again before it acts.
# Each takes a path below the two folders.

is_free() { [[ ! -e $1 && ! -L $1 ]]; }
is_file() { [[ -f $1 && ! -L $1 ]]; }
are_separate() { [[ $(stat -c %d:%i -- "$1") != "$(stat -c %d:%i -- "$2")" ]]; }

are_identical() {
  if [[ -L $1 && -L $2 ]]; then
    cmp -s <(readlink -- "$1") <(readlink -- "$2")
  else
    is_file "$1" && is_file "$2" && cmp -s -- "$1" "$2"
  fi
}

# Any change, even of a tag or a mode, moves a path's time of change. So do the steps themselves,
# which is why all the times are checked before the first one.
declare -A unchanged
is_unchanged() { [[ -n ${unchanged[$1]-} ]]; }

# Its time of change, and then its date and its mode, which a step on another path leaves alone.
state_of() { LC_ALL=C stat -c '%.6Z %.6Y %a' -- "$1" 2> /dev/null; }

# check_time FULL_PATH TIME
check_time() {
  local state=$(state_of "$1")
  [[ ${state%% *} != "$2" ]] || unchanged[$1]=${state#* }
}

# is_undoubted TOP PATH. A rename changes a folder and its parent, and nothing that it holds.
is_undoubted() {
  local folder=$2 parent
  is_unchanged "$1/$2" || return
  while [[ $folder == */* ]]; do
    folder=${folder%/*} parent=
    [[ $folder != */* ]] || parent=${folder%/*}
    is_unchanged "$1/$folder" || is_unchanged "$1/$parent" || return
  done
}

changed_at() { local state=$(state_of "$1"); [[ ${state%% *} == "$2" ]]; }

# A database goes with its own logs, or not at all.
declare -A in_set

# check_set PATH SOURCE_TIME DESTINATION_TIME. An end that has nothing there has no time.
check_set() {
  changed_at "$from/$1" "$2" && changed_at "$to/$1" "$3" && in_set[/$1]=whole || in_set[/$1]=broken
}

# Whether each database or log that could belong with this path is as the survey saw it.
is_set_whole() {
  local database=$1 name
  case $1 in *-wal | *-shm | *-journal) database=${1%-*} ;; esac
  for name in "$database" {"$database","$1"}-{wal,shm,journal}; do
    case ${in_set[/$name]-} in
      broken) return 1 ;;
      '') [[ $name == "$1" || ! (-f $from/$name || -f $to/$name) ]] || return ;;
    esac
  done
}

make_folder() { mkdir -m 700 -- "$to/$1" && unchanged[$to/$1]=1; }

has_owner() { [[ $(stat -c %u:%g -- "$1") == "$2" ]]; }

# set_owner PATH OLD NEW. For a folder that this script has made, OLD is "any". With a +, chown
# doesn't take a number for someone's name.
set_owner() {
  is_unchanged "$to/$1" && has_owner "$from/$1" "$3" && [[ -d $to/$1 && ! -L $to/$1 ]] &&
    { [[ $2 == any ]] || has_owner "$to/$1" "$2"; } &&
    { has_owner "$to/$1" "$3" || chown -h -- "+${3/:/:+}" "$to/$1"; }
}

# A copy gets its name only when it's whole, or the next survey would take it for someone's work.
draft=
write_draft() {
  local target=$to/$1
  draft=$(mktemp -u -- "${target%/*}/.move-survey.XXXXXXXXXX") && cp -aT -- "$from/$1" "$draft"
}

drop_draft() { [[ -z $draft ]] || rm -rf -- "$draft"; draft=; }
trap drop_draft EXIT

# finish PATH SIZE
finish() {
  is_undoubted "$from" "$1" && is_undoubted "$to" "$1" && is_file "$from/$1" && write_draft "$1" &&
    is_file "$to/$1" && are_separate "$from/$1" "$to/$1" &&
    [[ $(stat -c %s -- "$to/$1") == "$2" ]] && cmp -s -n "$2" -- "$from/$1" "$to/$1" &&
    mv -Tf -- "$draft" "$to/$1"
}

copy() { is_free "$to/$1" && write_draft "$1" && mv -Tn -- "$draft" "$to/$1" && is_free "$draft"; }

# keep_both PATH NEW_PATH
keep_both() {
  is_free "$from/$2" && is_free "$to/$2" && mv -Tn -- "$from/$1" "$from/$2" && copy "$2"
}

# keep_short PATH NEW_PATH
keep_short() {
  is_unchanged "$to/$1" && is_file "$from/$1" && is_free "$from/$2" && is_free "$to/$2" &&
    mv -Tn -- "$to/$1" "$to/$2" && copy "$1"
}

# keep_earlier PATH NEW_PATH. Someone may have edited it while the steps before this one ran.
keep_earlier() { [[ $(state_of "$to/$1") == *" ${unchanged[$to/$1]-}" ]] && keep_short "$@"; }

# may_open PATH OLD NEW. Only a folder that this script has made gains a right unchecked. The system
# may have refused another its source's group.
may_open() {
  (((8#$3 & ~8#$2 & 8#77) != 0)) && [[ ${unchanged[$to/$1]-} != 1 ]] || return 0
  [[ $(stat -c %g -- "$from/$1") == "$(stat -c %g -- "$to/$1")" ]] &&
    if [[ -d $to/$1 ]]; then is_undoubted "$from" "$1"; else is_unchanged "$from/$1"; fi
}

# set_mode PATH OLD NEW. With five digits, chmod also clears a folder's set-group-id bit.
set_mode() {
  is_unchanged "$to/$1" && [[ $(stat -c %04a -- "$from/$1") == "$3" ]] &&
    [[ -e $to/$1 && ! -L $to/$1 ]] && (((8#$(stat -c %a -- "$to/$1") ^ 8#$2) % 8#1000 == 0)) &&
    may_open "$@" && chmod -- "0$3" "$to/$1"
}

# remove PATH PATH_OF_COPY
remove() {
  is_unchanged "$from/$1" && are_identical "$from/$1" "$to/$2" &&
    are_separate "$from/$1" "$to/$2" && rm -f -- "$from/$1"
}

remove_folder() { is_unchanged "$from/$1" && rmdir -- "$from/$1"; }

# Whether no folder above this path, in either tree, has become a link.
is_direct() {
  local path
  for path in "$from/$1" "$to/$1"; do
    while [[ $path == */* ]]; do
      path=${path%/*}
      [[ ! -L $path ]] || return
    done
  done
}

is_safe() {
  is_direct "$2" && is_direct "${3-}" && case $1 in
    *_folder | *_mode | *_owner) ;;
    *) is_set_whole "$2" && is_set_whole "${3-$2}" ;;
  esac
}

step() { is_safe "$@" && "$@" || skip "$@"; }

failures=0
skip() {
  drop_draft
  [[ -z ${in_set[/$2]-} ]] || in_set[/$2]=broken
  printf 'not done:%s\n' "$(printf ' %q' "$@")" >&2
  failures=1
}

[[ -d $from && -d $to ]] || { echo 'One of the two folders is missing.' >&2; exit 2; }
