#!/usr/bin/env python3
"""Shelves a large, untidy heap whose true releases are known, with the built program, $PROGRAM,
and then completes them from a second batch. Then it does the same with --complete.

Usage: large.py [RELEASES]. It runs in an empty folder.
"""
import collections
import csv
import os
import random
import shutil
import subprocess
import sys
import time

RELEASES = int(sys.argv[1]) if len(sys.argv) > 1 else 500
rng = random.Random(1)


def name():
    return " ".join("".join(rng.choices("abcdefghklmnoprstu", k=6)).title() for _ in range(2))


def write(path, release):
    os.makedirs(os.path.dirname("heap/" + path), exist_ok=True)
    with open("heap/" + path, "w") as file:
        file.write(f"{release} {path}")


def files_below(top):
    return {
        os.path.join(folder, file): open(os.path.join(folder, file)).read()
        for folder, _, names in os.walk(top)
        for file in names
    }


def albums(*arguments):
    start = time.time()
    result = subprocess.run([os.environ["PROGRAM"], *arguments], stdout=subprocess.PIPE, text=True, check=True)
    print(f"{' '.join(arguments)}: {time.time() - start:.1f} s")
    return result.stdout


def export(rows):
    with open("tags.csv", "w", newline="") as file:
        csv.writer(file).writerows([["path", "artist", "album artist", "album", "title", "track", "year"], *rows])


rows = []
late_rows = {}  # The track that each incomplete release gets from the second batch.
left_out = {}  # What the preview has to call missing, for each release.
followers = {}  # The track that each lyrics file belongs to.
for release in range(RELEASES):
    is_compilation = release % 10 == 0
    artist, total, year = name(), rng.randint(8, 14), rng.randint(1960, 2020)
    title = "Greatest Hits" if release % 10 == 1 else name()
    if title == "Greatest Hits" and release % 3 == 0:
        year = 1960 + release // 30  # If two loose ones had one year and total, no tag could place their guests.
    discs = rng.choice([1, 1, 1, 2])
    is_loose = release % 3 == 0
    lost = rng.choice([None, None, None, (rng.randint(1, discs), rng.randint(1, total))])
    left_out[release] = []
    if lost:
        left_out[release].append(f"disc {lost[0]} track {lost[1]}" if discs > 1 else f"track {lost[1]}")
    if not is_loose:
        write(f"r{release}/cover.jpg", release)
        write(f"r{release}/Scans/back.png", release)
    elif not is_compilation:
        write(f"{artist} - {title} (front).jpg", release)
    for disc in range(1, discs + 1):
        for number in range(1, total + 1):
            if (disc, number) == lost:
                credit = f"Latecomer {release}" if is_compilation else artist
                album = title + (f" (Disc {disc})" if discs > 1 else "")
                late_rows[release] = [f"late/r{release}.mp3", credit, "", album, "Late", f"{number}/{total}", year]
                continue
            folder = "" if is_loose else f"r{release}/" + (f"CD{disc}/" if discs > 1 else "")
            stem = f"{folder}{rng.getrandbits(48):x}"
            credit = name() if is_compilation else artist
            if number == 2:
                credit += rng.choice([" feat. ", " & "]) + name()
            album = {4: title.upper(), 5: title[:3] + title[4:]}.get(number, title)
            if discs > 1:
                album += f" (Disc {disc})"
            song, owner, song_year = name(), "", year
            if number == 7 and not is_compilation:
                credit = name()  # A guest alone, who in the album's folder has other tags too.
                if not is_loose:
                    owner, song_year = credit, year - 9
            rows.append([stem + ".mp3", credit, owner, album, song, f"{number}/{total}", song_year])
            write(stem + ".mp3", release)
            lyrics = {6: stem + ".lrc", 7: f"{folder}{song}.lrc", 8: f"{folder}Lyrics/{credit} - {song}.lrc"}
            if number in lyrics:
                write(lyrics[number], release)
                followers[lyrics[number]] = stem + ".mp3"

rng.shuffle(rows)
export(rows)

before = files_below("heap")
preview = albums("tags.csv", "heap", "shelf")
incomplete = sum(1 for lost in left_out.values() if lost)
summary = f"{len(rows):,} tracks in {RELEASES:,} releases. {incomplete:,} releases are incomplete."
assert summary in preview, (summary, preview[-200:])

promised, called_missing = {}, {release: [] for release in left_out}
for section in preview.split("\n\n")[:-1]:
    heading, *lines = section.split("\n")
    for line in lines:
        if line.startswith("  MISSING "):
            called_missing[release].append(line.removeprefix("  MISSING "))
        else:
            file, origin = line.split("  <- ")
            contents = before["heap/" + origin]
            promised[f"shelf/{heading.split('/  (')[0]}/{file.strip()}"] = contents
            release = int(contents.split()[0])
assert called_missing == left_out

albums("tags.csv", "heap", "shelf", "--move")
after = files_below("shelf")
del after["shelf/.albums-shelved.json"]
assert os.listdir("heap") == []
assert after == promised
assert sorted(after.values()) == sorted(before.values())

releases_by_folder = collections.defaultdict(set)
for path, contents in after.items():
    release, origin = contents.split(" ", 1)
    releases_by_folder[os.path.dirname(path)].add(release)
    if path.endswith(".lrc"):
        assert after[path[:-4] + ".mp3"] == f"{release} {followers[origin]}"
assert len(releases_by_folder) == RELEASES
assert all(len(releases) == 1 for releases in releases_by_folder.values())

sections = [section.split("\n") for section in preview.split("\n\n")[:-1]]
gaps = [f"{lines[0]}\n{lines[-1]}" for lines in sections if lines[-1].startswith("  MISSING ")]
assert albums("--missing", "shelf") == "\n\n".join([*gaps, summary + "\n"])

for release, row in late_rows.items():
    write(row[0], release)
export(late_rows.values())
shown = albums("tags.csv", "heap", "shelf", "--move")
count = f"{incomplete:,}"
assert shown.endswith(f"{count} tracks in {count} releases. 0 releases are incomplete.\nShelved {count} files.\n"), shown[-200:]

completed = files_below("shelf")
del completed["shelf/.albums-shelved.json"]
assert after.items() <= completed.items() and len(completed) == len(after) + incomplete
for path, contents in completed.items():
    assert releases_by_folder[os.path.dirname(path)] == {contents.split()[0]}, path
summary = f"{len(rows) + incomplete:,} tracks in {RELEASES:,} releases. 0 releases are incomplete.\n"
assert albums("--missing", "shelf") == summary

# With --complete, the incomplete releases wait for the second batch, and the shelf ends up the same.
shutil.rmtree("shelf")
waiting = {path: contents for path, contents in before.items() if int(contents.split()[0]) in late_rows}
waiting_rows = [row for row in rows if "heap/" + row[0] in waiting]
for contents in before.values():
    release, path = contents.split(" ", 1)
    write(path, release)
export(rows)
shown = albums("tags.csv", "heap", "shelf", "--complete", "--move")
ending = f"Waiting: {len(waiting_rows):,} tracks in {count} releases.\nShelved {len(before) - len(waiting):,} files.\n"
assert shown.endswith(ending), shown[-200:]
assert files_below("heap") == waiting
summary = f"{len(rows) - len(waiting_rows):,} tracks in {RELEASES - incomplete:,} releases. 0 releases are incomplete.\n"
assert albums("--missing", "shelf") == summary

for release, row in late_rows.items():
    write(row[0], release)
export([*waiting_rows, *late_rows.values()])
assert "Waiting:" not in albums("tags.csv", "heap", "shelf", "--complete", "--move")
after_waiting = files_below("shelf")
del after_waiting["shelf/.albums-shelved.json"]
assert os.listdir("heap") == []
assert after_waiting == completed
