"""Reads the printed checklist, and follows it as a person would: just as it's written."""
import codecs
import os
import re
import shutil

NAME = r"(\$?'[^']*'(?=/?$|/? [ (])|.+?)"
ITS_COPY = rf"(?:  \(its copy is {NAME}\))?"
DOUBT = r"(?: \(unless it was deleted there on purpose\))?"

# The start of each heading, the script's word for its steps, and the form of its lines.
TASKS = {
    "Make these folders at the destination, with mode 700": ("make_folder", f"{NAME}/{DOUBT}"),
    "Give these folders at the destination their source's": ("set_owner", rf"(\d+:\d+)  {NAME}/"),
    "Copy these again, over": ("finish", NAME),
    "Copy these to the destination": ("copy", NAME + DOUBT),
    "Keep both versions: rename each of these in the source": ("keep_both", f"{NAME}  ->  {NAME}"),
    "Keep these short copies: rename each at the dest": ("keep_short", f"{NAME}  ->  {NAME}"),
    "Keep these earlier copies, each of which may be": ("keep_earlier", f"{NAME}  ->  {NAME}"),
    "Set these modes at the destination": ("set_mode", f"([0-7]+)  {NAME}"),
    "Run `sync`, and remove these from the source": ("remove", NAME + ITS_COPY),
    "Remove these folders from the source": ("remove_folder", f"{NAME}/"),
    "Look at these yourself": ("look", f"{NAME}/?: .*"),
}


def unquote(word):
    if word.startswith("$'"):
        return os.fsdecode(codecs.escape_decode(word[2:-1].encode())[0])
    return word[1:-1] if re.fullmatch("'.*'", word) else word


def steps_in(report):
    steps = []
    for line in report.partition("\nCHECKLIST\n")[2].split("\n"):
        if heading := re.fullmatch(r"\d+\. (?!Survey again)(.*)", line):
            [(action, form)] = [TASKS[start] for start in TASKS if heading[1].startswith(start)]
        elif line.startswith("  [ ] "):
            words = re.fullmatch(form, line[6:]).groups()
            steps.append((action, *[unquote(word) for word in words if word]))
    return steps


def copy(source, target):
    shutil.copy2(source, target, follow_symlinks=False)


def follow(steps, old, new):
    """Unlike the script, this doesn't check before it overwrites or removes."""
    for action, *words in steps:
        if action == "make_folder":
            (new / words[0]).mkdir(0o700)
        elif action == "set_owner":
            os.chown(new / words[1], *map(int, words[0].split(":")))
        elif action in ("finish", "copy"):
            copy(old / words[0], new / words[0])
        elif action == "keep_both":
            (old / words[0]).rename(old / words[1])
            copy(old / words[1], new / words[1])
        elif action in ("keep_short", "keep_earlier"):
            (new / words[0]).rename(new / words[1])
            copy(old / words[0], new / words[0])
        elif action == "set_mode":
            (new / words[1]).chmod(int(words[0], 8))
        elif action == "remove":
            (old / words[0]).unlink()
        elif action == "remove_folder":
            (old / words[0]).rmdir()
