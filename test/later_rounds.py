#!/usr/bin/env python3
"""Runs the built program, $PROGRAM, through several rounds of a review, carrying the table forward.

Each reviewer makes one remark on many passages, some of which the chapter repeats. A link's address
is no part of a wording, so each comment links to its own words, which says whose row is whose.
A seed, a number of copies and a number of paragraphs may be given as arguments.
"""
import itertools
import random
import re
import subprocess
import sys
import time
from collections import Counter, namedtuple
from xml.etree import ElementTree

import harness
from harness import DC, OFFICE, STYLE, TABLE, TEXT, XLINK

SEED, COPIES, PARAGRAPHS = map(int, sys.argv[1:] or (1, 48, 10))
COMMENTS_PER_COPY = 25
PROGRAM = harness.start()
rng = random.Random(SEED)

Row = namedtuple("Row", "section addresses response")
written = Counter()  # The link of each comment in the copies.
chosen = set()  # The rows that have a "Place:" line.


def random_words(count):
    return [f"w{rng.randrange(5000)}" + "." * (rng.random() < 0.1) for _ in range(count)]


def save(path, paragraphs):
    return harness.save(path, "".join(f"<text:p>{' '.join(words)}</text:p>\n" for words in paragraphs))


def review(number, draft):
    marked = [list(words) for words in draft]
    spots = [(words, at) for words in rng.sample(marked, 6) for at in range(0, len(words), 5)]
    for index, (words, at) in enumerate(rng.sample(spots, COMMENTS_PER_COPY)):
        date = ["", "2026-11-02T09:30:00", f"2026-11-02T09:30:{index:02}"][number % 3]
        last = at + rng.randrange(5)
        address = "-".join([str(number), *words[at:last + 1]])
        written[f"Link: {address}"] += 1
        words[at] = (f'<office:annotation office:name="c{index}"><dc:creator>Reviewer {number}</dc:creator><dc:date>{date}</dc:date>'
                     f'<text:p>Cite <text:a xlink:href="{address}">this</text:a>.</text:p></office:annotation>{words[at]}')
        words[last] += f'<office:annotation-end office:name="c{index}"/>'
    return save(f"copy{number}.fodt", marked)


def text_of(element):
    return "".join(element.itertext())


def collate(folder, files, *tables):
    """Returns the table's rows by their numbers."""
    started = time.monotonic()
    options = ["--out", folder] + [part for table in tables for part in ("--earlier", table)]
    result = subprocess.run([PROGRAM, *files, *options], stderr=subprocess.PIPE, text=True)
    assert result.returncode == 0, result.stderr
    print(f"{folder} took {time.monotonic() - started:.1f} s", flush=True)
    rows = {}
    for table in ElementTree.parse(f"{folder}/responses.fodt").iter(TABLE + "table"):
        for number, _, _, _, comment, response in table.findall(TABLE + "table-row"):
            assert int(text_of(number)) not in rows, "a number is used twice"
            rows[int(text_of(number))] = Row(
                table.get(TABLE + "name"), [text_of(line) for line in comment[1:]],
                (text_of(response), [link.get(XLINK + "href") for link in response.iter(TEXT + "a")]))
    margin = [int(re.match(r"\[#(\d+)]", name.text)[1]) for name in ElementTree.parse(f"{folder}/annotated.fodt").iter(DC + "creator")]
    assert sorted(margin) == sorted(number for number, row in rows.items() if row.section == "placed"), "the margin is misnumbered"
    return rows


def fill_in(folder, rows):
    """Answers some rows, places some and sorts them all, and hides each style behind an automatic one."""
    tree = ElementTree.parse(f"{folder}/responses.fodt")
    for table in tree.iter(TABLE + "table"):
        body = table.findall(TABLE + "table-row")
        table[-len(body):] = rng.sample(body, len(body))
        for numbered, location, *_, response in body:
            number = int(text_of(numbered))
            if not text_of(response) and rng.random() < 0.5:
                ElementTree.SubElement(response[0], TEXT + "a", {XLINK + "href": f"#{number}"}).text = f"<Re&{number}>"
                rows[number] = rows[number]._replace(response=(f"<Re&{number}>", [f"#{number}"]))
            if rng.random() < 0.05:
                ElementTree.SubElement(location, TEXT + "p").text = "Place: " + " ".join(rng.choice(current)[10:14])
                chosen.add(number)
    for name in ["Number", "Plain", "Wording", "Detail", "Label"]:
        ElementTree.SubElement(tree.find(OFFICE + "automatic-styles"), STYLE + "style", {
            STYLE + "name": "P" + name, STYLE + "family": "paragraph", STYLE + "parent-style-name": name})
    for paragraph in tree.iter(TEXT + "p"):
        paragraph.set(TEXT + "style-name", "P" + paragraph.get(TEXT + "style-name", "Detail"))
    tree.write(f"{folder}.fodt", encoding="utf-8")


def check_same_files(folder, files, rows):
    again = collate(f"{folder}-again", files, f"{folder}/responses.fodt")
    changed = {number: (rows.get(number), row) for number, row in again.items() if rows.get(number) != row}
    assert again == rows, f"the same files changed the table: {changed}"


def source_of(path):
    """A "Place:" line that a later table adds is in the plain style, whichever it was typed in."""
    with open(path, encoding="utf-8") as file:
        return file.read().replace('"Detail">Place: ', '"Plain">Place: ')


def check_shared_out(folder, files, filled):
    """Gives each row to one or two of three authors. The others delete it or leave it unanswered."""
    trees = [ElementTree.parse(filled) for _ in range(3)]
    for tables in zip(*(list(tree.iter(TABLE + "table")) for tree in trees)):
        for versions in zip(*(table.findall(TABLE + "table-row") for table in tables)):
            for table, row in rng.sample(list(zip(tables, versions)), rng.choice([1, 2])):
                if rng.random() < 0.5:
                    table.remove(row)
                row[1][:] = [line for line in row[1] if not text_of(line).startswith("Place: ")]
                row[-1][:] = [ElementTree.Element(TEXT + "p")]
    shares = [f"{folder}-{author}.fodt" for author in range(3)]
    for tree, path in zip(trees, shares):
        tree.write(path, encoding="utf-8")
    collate(f"{folder}-pooled", files, *shares, shares[0])
    for name in ["annotated.fodt", "responses.fodt"]:
        assert source_of(f"{folder}/{name}") == source_of(f"{folder}-pooled/{name}"), f"pooling changed {name}"


def carry(earlier, rows, folder, files):
    fill_in(earlier, rows)
    carried = collate(folder, files, f"{earlier}.fodt")
    for number, row in rows.items():
        assert carried[number][1:] == row[1:], f"row {number} was {row}, and is {carried[number]}"
    assert sorted(carried) == list(range(1, len(carried) + 1)), "new rows aren't numbered on"
    check_same_files(folder, files, carried)
    return carried


def check_each_once(rows):
    listed = Counter(address for row in rows.values() if row.section != "unmatched" for address in row.addresses)
    assert listed == written, f"lost: {written - listed}, repeated: {listed - written}"
    assert all(len(row.addresses) == 1 for row in rows.values()), "two comments share a row"


def positions(path):
    """Returns the positions of the words that each numbered comment covers."""
    with open(path, encoding="utf-8") as file:
        parts = re.split(r'name="collated-(\d+)"', file.read())
    ends = {}
    for number, count in zip(parts[1::2], itertools.accumulate(len(re.findall(r"w\d+", text)) for text in parts[::2])):
        ends.setdefault(int(number), []).append(count)
    return {number: set(range(*pair)) for number, pair in ends.items()}


def revise(folder):
    """Rewrites some paragraphs of an annotated draft around their comments, and adds others."""
    with open(f"{folder}/annotated.fodt", encoding="utf-8") as source, open("revised.fodt", "w", encoding="utf-8") as file:
        for line in source:
            if line.startswith("<text:p>") and rng.random() < 0.1:
                file.write(f"<text:p>{' '.join(random_words(30))}</text:p>\n")
            share = rng.choice([0, 0, 0.1, 0.5, 1])
            file.write(re.sub(r"(?<=[ >])w\d+", lambda word: f"new{rng.randrange(5000)}" if rng.random() < share else word[0], line))
    return "revised.fodt"


outdated = [random_words(40) for _ in range(PARAGRAPHS)]
outdated += rng.sample(outdated, PARAGRAPHS // 5)
current = [words if rng.random() < 0.8 else words[:15] + random_words(10) + words[25:] for words in outdated if rng.random() < 0.9]
draft = save("draft.fodt", current)
copies = [review(number, [outdated, current][number % 2]) for number in range(COPIES)]
early, late = copies[:COPIES * 3 // 4], copies[COPIES * 3 // 4:]

rows = collate("first", [draft, *early])
check_same_files("first", [draft, *early], rows)
rows = carry("first", rows, "late-only", [draft, *late])
rows = carry("late-only", rows, "all", [draft, *late, *early])
check_each_once(rows)
assert len(rows) == COPIES * COMMENTS_PER_COPY, "a row wasn't matched again"
mixed = collate("mixed", [draft, *late, *early], "first.fodt", "all/responses.fodt", "late-only.fodt")
assert mixed == rows, "tables that were carried already changed the rows"

revised = revise("all")
rows = carry("all", rows, "rewritten", [revised, *copies])
check_each_once(rows)
before, after = positions(revised), positions("rewritten/annotated.fodt")
moved = [number for number, words in before.items() if number not in chosen and not words & after.get(number, set())]
assert not moved, f"numbers left their words: {moved}"
rows = carry("rewritten", rows, "few", ["rewritten/annotated.fodt", *late])

# A run without the option numbers the rows afresh, so the annotated draft's numbers are out of date.
check_same_files("afresh", [revised, *copies], collate("afresh", [revised, *copies]))

check_shared_out("late-only", [draft, *late], "first.fodt")
check_shared_out("rewritten", [revised, *copies], "all.fodt")
