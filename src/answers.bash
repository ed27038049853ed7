# These steps are for the answers. An answer is about a path as it was, so no step is taken on an
# answered path if either of its ends has changed, or its answered folder has.

# check_answer PATH SOURCE_TIME DESTINATION_TIME [ANSWERED_FOLDER]
check_answer() {
  are_ends_unchanged "$1" "$2" "$3" && has_no_stale_answer "${4-$1}" || out_of_date[/$1]=yes
}

# choose_owner PATH OLD NEW
choose_owner() {
  is_folder "$to/$1" &&
    if [[ $2 == any ]]; then is_unchanged "$to/$1"; else has_owner "$to/$1" "$2"; fi &&
    change_owner "$to/$1" "$3"
}

# choose_mode PATH OLD NEW
choose_mode() { has_rights "$to/$1" "$2" && change_mode "$to/$1" "$3"; }

# With five digits, the folder doesn't inherit a set-group-id bit.
make_aside_folder() { mkdir -m 00700 -- "$to/$1"; }

is_owners_alone() { [[ $(stat -c %04a -- "$1") == ??00 ]]; }

# Whether a folder above this place lets in nobody else. One that the source has too may yet be
# given its source's mode.
is_shielded() {
  local folder=$1
  while [[ $folder == */* ]]; do
    folder=${folder%/*}
    is_free "$from/$folder" && is_owners_alone "$to/$folder" && [[ -O $to/$folder ]] && return
  done
  false
}

# Whether anyone who gets as far as the destination can reach this full path. Its own top counts
# too, since a later step may open that. `ls` also shows whether there's an ACL.
is_in_the_open() {
  local folder=${1%/*}
  until [[ $to == "$folder"/* ]]; do
    [[ $(ls -ld -- "$folder") == dr?[xs]r?[xs]r?[xt][\ .]* ]] || return
    folder=${folder%/*}
  done
}

# keep_private FILE FULL_PATH PLACE. The folders in Set aside may have been opened up, and then it's
# the file that has to keep out whoever couldn't read it before.
keep_private() {
  if [[ -L $1 ]] || is_shielded "$3"; then
    true
  elif is_in_the_open "$2"; then
    [[ $(ls -ld -- "$1") == -r??r??r??[\ .]* ]] || shut "$1"
  else
    { [[ -O $1 ]] || { has_one_name "$1" && chown -h -- "+$EUID" "$1"; }; } && shut "$1"
  fi
}

has_one_name() { [[ $(stat -c %h -- "$1") == 1 ]]; }

# Some disks ignore chmod. And on a file with other names, it would alter those too.
shut() {
  is_owners_alone "$1" || { has_one_name "$1" && chmod go= -- "$1" && is_owners_alone "$1"; }
}

# copy_aside PATH PLACE. The draft is in a private folder until it's whole.
copy_aside() {
  is_free "$to/$2" && draft=$(mktemp -d -- "$to/${2%/*}/.move-survey.XXXXXXXXXX") &&
    cp -aT -- "$from/$1" "$draft/copy" && keep_private "$draft/copy" "$from/$1" "$2" &&
    move_file "$draft/copy" "$to/$2" && drop_draft
}

move_file() { mv -Tn -- "$1" "$2" && is_free "$1"; }

# can_move PATH NEW_PATH
can_move() { is_still_unchanged "$to/$1" && is_free "$to/$2"; }

# move_aside PATH PLACE
move_aside() {
  can_move "$@" && [[ -d $to/${2%/*} ]] && keep_private "$to/$1" "$to/$1" "$2" &&
    move_file "$to/$1" "$to/$2"
}

# rename PATH NEW_PATH
rename() { can_move "$@" && move_file "$to/$1" "$to/$2"; }

# remake_folder PATH NEW_PATH
remake_folder() {
  make_folder "$2" && chown --reference="$to/$1" -- "$to/$2" &&
    change_mode "$to/$2" "$(stat -c %04a -- "$to/$1")"
}

remove_old_folder() { rmdir -- "$to/$1"; }
