#!/usr/bin/env python3
"""Runs the built program, $PROGRAM, on a whole review: 200 copies of three drafts of a long chapter.

The script makes the edits itself, so it knows where each passage went. It reads the results with
code of its own.
"""
import subprocess
import time
from collections import Counter
from xml.etree import ElementTree
from xml.sax.saxutils import escape

import harness
from chapters import ENDINGS, OPENINGS, new_words, random_text, rng
from harness import OFFICE, TABLE, TEXT, save

COPIES = 200
SENTENCES = 3000
COMMENTS_PER_COPY = 25
PROGRAM = harness.start()


def new_sentence():
    """A word is an id and a spelling. It keeps its id from one draft to the next."""
    return new_words(f"{rng.choice(OPENINGS)} {random_text(8, 30)} {rng.choice(ENDINGS)}")


def text_of(sentences):
    return " ".join(spelling for sentence in sentences for _, spelling in sentence)


def revised(draft):
    """Deletes, rewords, moves and adds sentences."""
    kept, arriving = [], []
    for sentence in draft:
        fate = rng.random()
        if fate < 0.05:
            continue
        if fate < 0.20:
            at = rng.randrange(len(sentence) - 3)
            sentence = sentence[:at] + new_words(random_text(0, 3)) + sentence[at + rng.randint(0, 3):]
        (arriving if fate > 0.97 else kept).append(sentence)
    for sentence in arriving + [new_sentence() for _ in range(len(draft) // 20)]:
        kept.insert(rng.randrange(len(kept)), sentence)
    return kept


def write(path, draft, marks):
    """`marks` has the markup to put before and after some of the words, by their ids."""
    paragraphs = []
    for at in range(0, len(draft), 5):
        sentences = (" ".join(spelling.join(marks[id]) if id in marks else spelling for id, spelling in sentence)
                     for sentence in draft[at:at + 5])
        paragraphs.append("<text:p>" + " ".join(f'<text:span text:style-name="T1">{it}</text:span>' for it in sentences) + "</text:p>\n")
    save(path, "".join(paragraphs))


def review(number, draft, covered):
    """Writes one reviewer's copy, and notes the words that each comment covers."""
    marks = {}
    for index, sentence in enumerate(rng.sample(draft, COMMENTS_PER_COPY)):
        start = rng.randrange(len(sentence))
        passage = rng.choice([sentence, sentence[start:start + 1], sentence[start:start + 6]])
        wording = f"Is <{number}.{index}> “right” & fair?"
        covered[wording] = {id for id, _ in passage}
        marks.setdefault(passage[0][0], ["", ""])[0] = (
            f'<office:annotation office:name="c{index}"><dc:creator>Reviewer {number}</dc:creator>'
            f"<text:p>{escape(wording)}</text:p></office:annotation>")
        marks.setdefault(passage[-1][0], ["", ""])[1] = f'<office:annotation-end office:name="c{index}"/>'
    write(f"copy{number}.fodt", draft, marks)
    return f"copy{number}.fodt"


def read_annotated(element, words, ranges):
    """Gathers the words, and each comment's wording with its first word and the one after its last."""
    if element.tag == OFFICE + "annotation":
        ranges[element.get(OFFICE + "name")] = [element.findtext(TEXT + "p"), len(words)]
    elif element.tag == OFFICE + "annotation-end":
        ranges[element.get(OFFICE + "name")].append(len(words))
    else:
        words += (element.text or "").split()
        for child in element:
            read_annotated(child, words, ranges)
    words += (element.tail or "").split()


body = [new_sentence() for _ in range(SENTENCES)]
summary = [new_words(text_of([sentence])) for sentence in rng.sample(body, SENTENCES // 20)]
drafts = [summary + body]
drafts += [revised(drafts[0])]
drafts += [revised(drafts[1])]
write("draft.fodt", drafts[2], {})
covered = {}
copies = [review(number, drafts[number % 3], covered) for number in range(COPIES)]

started = time.monotonic()
subprocess.run([PROGRAM, "draft.fodt", *copies, copies[0], "--out", "out"], check=True)
current = [word for sentence in drafts[2] for word in sentence]
print(f"{COPIES} copies of {len(current)} words took {time.monotonic() - started:.1f} s")

rows = [["".join(cell.itertext()) for cell in row]
        for table in ElementTree.parse("out/responses.fodt").iter(TABLE + "table")
        for row in table.findall(TABLE + "table-row")]
assert [row[0] for row in rows] == [str(number + 1) for number in range(len(covered))], "the rows are misnumbered"
assert Counter(row[4] for row in rows) == Counter(covered.keys()), "a comment is lost, repeated or reworded"

words, ranges = [], {}
read_annotated(ElementTree.parse("out/annotated.fodt").getroot(), words, ranges)
assert words == [spelling for _, spelling in current], "the chapter's text changed"

placed = {wording: {id for id, _ in current[start:end]} for wording, start, end in ranges.values()}
misplaced = [wording for wording, ids in placed.items() if not ids & covered[wording]]
surviving = {id for id, _ in current}
intact = [wording for wording, ids in covered.items() if ids <= surviving]
missed = [wording for wording in intact if wording not in placed]
print(f"{len(misplaced)} of {len(placed)} misplaced, and {len(missed)} of {len(intact)} intact passages not placed")
assert not misplaced, misplaced
assert len(missed) <= len(intact) // 100, missed

# A second review, of whole paragraphs, each of which has since gained up to 40 sentences.
paragraphs = [body[at:at + rng.randint(2, 8)] for at in range(0, SENTENCES, 8)]
grown = []
for first, *rest in paragraphs:
    for _ in range(rng.choice([1, 2, 5, 40])):
        rest.insert(rng.randrange(len(rest)), new_sentence())
    grown.append([first] + rest)

save("grown.fodt", "".join(f"<text:p>{text_of(sentences)}</text:p>\n" for sentences in grown))
save("whole.fodt", "".join(
    f'<text:p><office:annotation office:name="c{at}"><text:p>{at}</text:p></office:annotation>'
    f'{text_of(sentences)}<office:annotation-end office:name="c{at}"/></text:p>'
    for at, sentences in enumerate(paragraphs)))
subprocess.run([PROGRAM, "grown.fodt", "whole.fodt", "--out", "grown"], check=True)
words, ranges = [], {}
read_annotated(ElementTree.parse("grown/annotated.fodt").getroot(), words, ranges)
covering = {wording: " ".join(words[start:end]) for wording, start, end in ranges.values()}
assert covering == {str(at): text_of(sentences) for at, sentences in enumerate(grown)}, "a paragraph isn't covered"
