#!/usr/bin/env python3
"""Runs the built program, $PROGRAM, on a review of a chapter with tables, footnotes and citations.

The comments are formatted, and some cover several sentences that have since been reworded. The
script knows where each passage went, and reads the results with code of its own.
"""
import subprocess
from collections import Counter, defaultdict
from dataclasses import dataclass
from xml.etree import ElementTree

import chapters
import harness
from chapters import rng, tokens_in, words_in
from harness import DC, OFFICE, STYLE, TABLE, TEXT

COPIES = 60
SECTIONS = 25
PROGRAM = harness.start()
PLACED = "Comments on the current draft"


@dataclass
class Comment:
    author: str
    date: str
    wording: str
    kind: str
    tokens: list
    draft: int


def passages_in(draft):
    """Returns, for each kind of passage, those that a reviewer might mark."""
    found = defaultdict(list)
    for block, following in zip(draft, draft[1:] + [None]):
        tokens = tokens_in(block)
        found["citation"] += [[token] for token in tokens if token.is_field]
        for note in (list(token.note) for token in tokens if token.note):
            is_stock = any(spelling == "glossary" for _, spelling in words_in(note))
            found["stock footnote" if is_stock else "footnote"] += [note, note[2:5]]
        if block.kind == "heading":
            found["heading"].append(tokens)
        elif block.kind == "table":
            found["cell"] += [cell for row in block.parts for cell in row]
        else:
            found["sentence"] += block.parts
            found["phrase"] += [it[rng.randrange(len(it)):][:rng.choice([1, 6])] for it in block.parts]
            found["sentences"] += [sum(block.parts[:end], []) for end in range(2, len(block.parts) + 1)]
            if following and following.kind == "paragraph":
                found["paragraphs"].append(tokens + tokens_in(following))
    return found


def new_comments(author, draft, each):
    marked = [(kind, tokens) for kind, choices in passages[draft].items() for tokens in rng.sample(choices, each)]
    return [Comment(author, rng.choice(["", f"2026-11-02T09:{at:02}:00"]),
                    f"{author}, <{at}>: {rng.choice(['10^3', 'CH_4', '~v~e~r~y'])} & more?" + rng.choice(["", "\nOr 10^4."]),
                    kind, tokens, draft)
            for at, (kind, tokens) in enumerate(marked)]


def write_copy(path, draft, comments):
    names, starts, ends = chapters.style_names(), defaultdict(str), defaultdict(str)
    for at, comment in enumerate(comments):
        date = comment.date and f"<dc:date>{comment.date}</dc:date>"
        lines = "".join(f"<text:p>{chapters.styled(line, names)}</text:p>" for line in comment.wording.split("\n"))
        starts[comment.tokens[0].words[0][0]] += (
            f'<office:annotation office:name="c{at}"><dc:creator>{comment.author}</dc:creator>{date}{lines}</office:annotation>')
        ends[comment.tokens[-1].words[0][0]] += f'<office:annotation-end office:name="c{at}"/>'
    chapters.write(path, draft, names, starts, ends)
    return path


class Output:
    """A file that the program wrote."""

    def __init__(self, path):
        self.root = ElementTree.parse(path).getroot()
        self.marks = {}
        for style in self.root.iter(STYLE + "style"):
            properties = {key: value for part in style for key, value in part.attrib.items()}
            position = properties.get(STYLE + "text-position", "").split(" ")[0]
            is_struck = properties.get(STYLE + "text-line-through-style") == "solid"
            self.marks[style.get(STYLE + "name")] = {"super": "^", "sub": "_"}.get(position, "") + "~" * is_struck

    def text(self, element, mark=""):
        """Returns the text with a mark before each character that has a look."""
        mark += self.marks.get(element.get(TEXT + "style-name"), "")
        marked = lambda text: "".join(mark + character for character in text or "")
        own = {TEXT + "s": " ", TEXT + "line-break": "\n"}.get(element.tag, element.text)
        return marked(own) + "".join(self.text(child, mark) + marked(child.tail) for child in element)

    def lines(self, element):
        return [self.text(paragraph) for paragraph in element.findall(TEXT + "p")]

    def rows(self):
        for part in self.root.find(f"{OFFICE}body/{OFFICE}text"):
            if part.tag == TEXT + "h":
                section = part.text
            for row in part.findall(TABLE + "table-row"):
                yield section, list(row)

    def margin(self):
        """Returns each comment, with the numbers of its first word and of the one after its last."""
        text, ranges = [], {}

        def visit(element):
            if element.tag == OFFICE + "annotation":
                ranges[element.get(OFFICE + "name")] = [element, len(text)]
            elif element.tag == OFFICE + "annotation-end":
                ranges[element.get(OFFICE + "name")].append(len(text))
            elif element.tag != TEXT + "note-citation":
                text.extend(" " * (element.tag == TEXT + "p") + (element.text or ""))
                for child in element:
                    visit(child)
            text.extend(element.tail or "")

        visit(self.root.find(OFFICE + "body"))
        begun = [0]
        for before, character in zip([" "] + text, text):
            begun.append(begun[-1] + (before.isspace() and not character.isspace()))
        return [(element, begun[start], begun[end]) for element, start, end in ranges.values()]


def markup_of(element):
    """Lists the tags, attributes and characters, without the comments and the list of styles."""
    if element.tag in (OFFICE + "annotation", OFFICE + "annotation-end", OFFICE + "automatic-styles"):
        return list(element.tail or "")
    inner = [item for child in element for item in markup_of(child)]
    return [(element.tag, element.attrib), *(element.text or ""), *inner, None, *(element.tail or "")]


def collate(draft, copies, folder):
    subprocess.run([PROGRAM, draft, *copies, "--out", folder], check=True)
    return Output(f"{folder}/annotated.fodt"), Output(f"{folder}/responses.fodt")


drafts = [chapters.new_chapter(SECTIONS)]
drafts += [chapters.revised(drafts[0])]
drafts += [chapters.revised(drafts[1])]
write_copy("draft.fodt", drafts[2], [])
passages = [passages_in(draft) for draft in drafts]

# The editor's comments were in the drafts that were sent out, so they come back in every copy.
circulated = [new_comments(f"Editor {number}", number, 1) for number in range(3)]
own = [new_comments(f"Reviewer {number}", number % 3, 3) for number in range(COPIES)]
copies = [write_copy(f"copy{number}.fodt", drafts[number % 3], circulated[number % 3] + own[number]) for number in range(COPIES)]
comments = {comment.wording: comment for comment in sum(circulated + own, [])}
annotated, responses = collate("draft.fodt", copies, "out")

original = Output("draft.fodt")
assert markup_of(annotated.root) == markup_of(original.root), "the chapter's text or markup changed"
styles = [[markup_of(style) for style in it.root.iter(STYLE + "style")] for it in (original, annotated)]
assert styles[1][:len(styles[0])] == styles[0] and len(annotated.marks) == len(styles[1]), "a style changed"

rows = list(responses.rows())
wordings = ["\n".join(responses.lines(cells[4])) for _, cells in rows]
assert Counter(wordings) == Counter(comments.keys()), "a comment is lost, repeated or reworded"
labeled, shown_as_changed = [], set()
for number, ((section, cells), wording) in enumerate(zip(rows, wordings), 1):
    comment = comments[wording]
    quotation = cells[2].find(f"{TEXT}p/{TEXT}span[@{TEXT}style-name='Quotation']")
    assert responses.lines(cells[0]) == [str(number)]
    assert responses.text(quotation).split() == [spelling for _, spelling in words_in(comment.tokens)], comment
    signature = [comment.author, comment.date] if comment.date else [comment.author]
    assert responses.lines(cells[3])[:len(signature)] == signature, comment
    if section == PLACED:
        labeled.append((f"[#{number}] {comment.author}", wording))
    if any(line.startswith("Now reads: ") for line in responses.lines(cells[2])):
        shown_as_changed.add(wording)

margin = annotated.margin()
in_margin = [(it.findtext(DC + "creator"), "\n".join(annotated.lines(it))) for it, _, _ in margin]
assert Counter(in_margin) == Counter(labeled), "the margin doesn't have just the placed rows"

# A comment in the body doesn't cover the footnotes that hang from its words.
bodies = [[word for block in draft for word in words_in(tokens_in(block))] for draft in drafts]
current = [word for block in drafts[2] for word in words_in(tokens_in(block), with_notes=True)]
in_body = set(bodies[2])
placed = {wording: [word for word in current[start:end] if (word in in_body) == (current[start] in in_body)]
          for (_, wording), (_, start, end) in zip(in_margin, margin)}
position = {word: at for at, word in enumerate(bodies[2] + [word for word in current if word not in in_body])}
neighbors = [set(zip(body, body[1:])) for body in bodies]


def fate_of(comment):
    words = words_in(comment.tokens)
    left = [word for word in words if word in position]
    if not left:
        return "deleted"
    stretch = position[left[-1]] - position[left[0]] + 1
    if len(left) < 0.75 * len(words) or not 0 < stretch <= 1.25 * len(words):
        return "rewritten"
    if comment.kind == "heading" and not any(
            words[0] == after or words[-1] == before for before, after in neighbors[comment.draft] & neighbors[2]):
        return "stranded"  # A few words that lost both their neighbors could be there by chance.
    return "intact" if left == words and stretch == len(words) else "reworded"


totals, found = Counter(), Counter()
for wording, comment in comments.items():
    words, covered, fate = words_in(comment.tokens), placed.get(wording), fate_of(comment)
    totals[comment.kind, fate] += 1
    if covered is None:
        continue
    found[comment.kind, fate] += 1
    assert set(covered) & set(words), f"misplaced: {comment}"
    if fate == "intact":
        assert covered == words and wording not in shown_as_changed, f"not on just its words: {comment}"
    if fate == "reworded":
        assert 2 * len(set(covered) & set(words)) > len(words), f"on too few of its words: {comment}"
        is_changed = [spelling for _, spelling in covered] != [spelling for _, spelling in words]
        assert (wording in shown_as_changed) == is_changed, f"its new wording is wrongly shown or left out: {comment}"

for kind, fate in sorted(totals):
    print(f"{kind}, {fate}: {found[kind, fate]} of {totals[kind, fate]} placed")

# A stock footnote has many twins, so only a copy of the current draft says which one was meant.
expected = [(kind, "intact") for kind in passages[0] if kind != "stock footnote"]
expected += [(kind, "reworded") for kind in ("citation", "footnote", "sentence", "sentences", "paragraphs")]
for case in expected:
    assert totals[case] >= 5 and found[case] >= 0.95 * totals[case], f"too few are placed: {case}"
assert all(wording in placed for wording, comment in comments.items() if comment.draft == 2), "a current comment lost its place"

# The annotated draft brings back all the placed comments, and some copies repeat theirs.
again, its_responses = collate("out/annotated.fodt", copies[:9], "again")
repeated = {comment.wording for comment in sum(circulated + own[:9], [])}
assert Counter("\n".join(its_responses.lines(cells[4])) for _, cells in its_responses.rows()) == Counter(repeated | placed.keys())
assert ({"\n".join(again.lines(it)): (start, end) for it, start, end in again.margin()}
        == {wording: (start, end) for (_, wording), (_, start, end) in zip(in_margin, margin)}), "a comment moved"
