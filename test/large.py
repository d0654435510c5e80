#!/usr/bin/env python3
"""Shelves a large, untidy heap whose true releases are known, with the built program, $PROGRAM.

Usage: large.py [RELEASES]. It runs in an empty folder.
"""
import collections
import csv
import os
import random
import subprocess
import sys
import time

RELEASES = int(sys.argv[1]) if len(sys.argv) > 1 else 500
rng = random.Random(1)


def name():
    return " ".join("".join(rng.choices("abcdefghklmnoprstu", k=6)).title() for _ in range(2))


def write(path, release):
    os.makedirs(os.path.dirname("heap/" + path), exist_ok=True)
    with open("heap/" + path, "w") as file:
        file.write(f"{release} {path}")


def files_below(top):
    return {
        os.path.join(folder, file): open(os.path.join(folder, file)).read()
        for folder, _, names in os.walk(top)
        for file in names
    }


def albums(*arguments):
    start = time.time()
    result = subprocess.run([os.environ["PROGRAM"], *arguments], stdout=subprocess.PIPE, text=True, check=True)
    print(f"{' '.join(arguments)}: {time.time() - start:.1f} s")
    return result.stdout


rows = []
incomplete = 0
for release in range(RELEASES):
    is_compilation = release % 10 == 0
    artist, total, year = name(), rng.randint(8, 14), rng.randint(1960, 2020)
    title = "Greatest Hits" if release % 10 == 1 else name()
    discs = rng.choice([1, 1, 1, 2])
    is_loose = release % 3 == 0
    lost = rng.choice([None, None, None, (1, 3)])
    incomplete += lost is not None
    if not is_loose:
        write(f"r{release}/cover.jpg", release)
    for disc in range(1, discs + 1):
        for number in range(1, total + 1):
            if (disc, number) == lost:
                continue
            folder = "" if is_loose else f"r{release}/" + (f"CD{disc}/" if discs > 1 else "")
            stem = f"{folder}{rng.getrandbits(48):x}"
            credit = name() if is_compilation else artist
            if number == 2:
                credit += rng.choice([" feat. ", " & "]) + name()
            album = {4: title.upper(), 5: title[:3] + title[4:]}.get(number, title)
            if discs > 1:
                album += f" (Disc {disc})"
            rows.append([stem + ".mp3", credit, album, name(), f"{number}/{total}", year])
            write(stem + ".mp3", release)
            if number == 6:
                write(stem + ".lrc", release)

rng.shuffle(rows)
with open("tags.csv", "w", newline="") as file:
    csv.writer(file).writerows([["path", "artist", "album", "title", "track", "year"], *rows])

before = files_below("heap")
preview = albums("tags.csv", "heap", "shelf")
summary = f"{len(rows):,} tracks in {RELEASES:,} releases. {incomplete:,} releases are incomplete."
assert summary in preview, (summary, preview[-200:])

albums("tags.csv", "heap", "shelf", "--move")
after = files_below("shelf")
assert os.listdir("heap") == []
assert sorted(after.values()) == sorted(before.values())

releases_by_folder = collections.defaultdict(set)
for path, contents in after.items():
    releases_by_folder[os.path.dirname(path)].add(contents.split()[0])
    if path.endswith(".lrc"):
        assert after[path[:-4] + ".mp3"] == contents[:-4] + ".mp3"
assert len(releases_by_folder) == RELEASES
assert all(len(releases) == 1 for releases in releases_by_folder.values())
