#!/usr/bin/env python3
# Prints single pictures from Chromium, with its own scale and margins, and reads the PDFs back.
import os, re, shutil, subprocess, sys, zlib
from pathlib import Path

if not shutil.which("chromium"):
    Path(os.environ["SKIP_FILE"]).write_text("Chromium isn't installed")
    sys.exit()


# Returns the drawing commands of each page.
def print_on(paper, image):
    # Chromium has no option for the paper, so the choice goes in the picture.
    choice = "<style>@page { size: %s }</style></svg>" % paper
    Path("printed.svg").write_text(image.replace("</svg>", choice))
    Path("printed.pdf").unlink(missing_ok=True)
    subprocess.run(
        ["chromium", "--headless", "--no-sandbox", "--user-data-dir=profile",
         "--no-pdf-header-footer", "--print-to-pdf=printed.pdf", "printed.svg"],
        check=True, capture_output=True, timeout=60)
    pdf = Path("printed.pdf").read_bytes()
    streams = [re.search(rb"\n%s 0 obj.*?stream\n(.*)" % page, pdf, re.S)[1]
               for page in re.findall(rb"/Contents (\d+)", pdf)]
    return [zlib.decompressobj().decompress(stream).decode() for stream in streams]


# Checks that all of the picture is on one page, and returns its scale there.
def check_whole(paper, image):
    width, height = map(int, re.search(r'width="(\d+)" height="(\d+)"', image).groups())
    where = f"{width} by {height} on {paper}"
    pages = print_on(paper, image)
    assert len(pages) == 1, f"{where}: {len(pages)} pages"
    printed, drawn = pages[0].count("BT\n"), image.count("<text")
    assert printed == drawn, f"{where}: {printed} of {drawn} texts"

    # The page is clipped to its margins, and the picture is then scaled and moved into place. These
    # are in dots, at 300 to the inch.
    clip, place = re.search(r"(.*) re\nW\* n\nq\n(.*) cm\n", pages[0]).groups()
    left, top, room_across, room_down = map(float, clip.split())
    across, _, _, down, x, y = map(float, place.split())
    assert left - 1 <= x and x + across * width <= left + room_across + 1, f"{where}: a side is cut"
    assert top - 1 <= y and y + down * height <= top + room_down + 1, f"{where}: an end is cut"
    return across * 96 / 300


def check(marks):
    command = [os.environ["PROGRAM"], "--finished", "key.svg", "--practice", "work.svg"]
    subprocess.run(command, input=marks.replace(" / ", "\n").encode(), check=True)
    for paper in ["letter", "A4"]:
        key, work = (check_whole(paper, Path(name).read_text()) for name in ["key.svg", "work.svg"])
        assert key == work <= 1, f"the copies' scales on {paper} are {key} and {work}"


check("My adjective daughter / daughter subject helps / helps verb / me object helps"
      " / with preposition helps / my adjective homework / homework object with"
      " / after preposition helps / dinner object after / because subordinator wants"
      " / she subject wants / wants adverb-clause helps / to marker become"
      " / become object-infinitive wants / a article teacher / teacher. complement become")

# The first is 692 by 916, which fits both papers as it is. The others are too wide for A4 alone,
# too tall for letter alone, too tall for both, too large both ways, and far too wide.
for letters, lines in [(39, 16), (41, 1), (2, 18), (2, 30), (80, 30), (2000, 1)]:
    check("n" * letters + " interjection" + " / Oh interjection" * (lines - 1))
