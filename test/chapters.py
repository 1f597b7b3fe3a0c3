"""Makes up a chapter that has headings, tables, footnotes, citations and subscripts, and revises it.

Each word keeps its id from one draft to the next, so a test knows where every passage went.
"""
import itertools
import random
from dataclasses import dataclass, replace

import harness

rng = random.Random(1)
word_ids = itertools.count()
VOCABULARY = [f"w{rank}" for rank in range(1, 5000)]
FREQUENCIES = list(itertools.accumulate(1 / rank for rank in range(1, 5000)))
OPENINGS = ["It is very likely that the", "There is high confidence that", "", "", "", ""]
ENDINGS = ["(high confidence).", "by the end of the 21st century.", "today.", "overall."]
STOCK_NOTE = "See the glossary for a definition of this term."

# A look is written as a mark before each character that has it, as in "CO_2". Italics get no mark.
LOOKS = {"^": 'style:text-position="super 58%"', "_": 'style:text-position="sub 58%"',
         "~": 'style:text-line-through-style="solid"', "": 'fo:font-style="italic"'}


@dataclass(frozen=True)
class Token:
    """One word, or all the words of a citation, which is a field. A word is an id and a spelling."""
    words: tuple
    is_field: bool = False
    note: tuple = ()  # The tokens of the footnote that hangs from it.


@dataclass
class Block:
    """A heading has one sentence as its part, a paragraph has sentences, and a table has rows of cells."""
    kind: str
    parts: list


def new_words(text):
    return tuple((next(word_ids), spelling) for spelling in text.split())


def tokens_of(text):
    return [Token((word,)) for word in new_words(text)]


def random_text(low, high):
    return " ".join(rng.choices(VOCABULARY, cum_weights=FREQUENCIES, k=rng.randint(low, high)))


def new_sentence():
    tokens = tokens_of(f"{rng.choice(OPENINGS)} {random_text(8, 30)}")
    if rng.random() < 0.2:
        tokens.insert(rng.randrange(len(tokens)), *tokens_of(rng.choice(["CO_2", "km^2", "10^3"])))
    if rng.random() < 0.3:
        citation = f"(Author{rng.randrange(300)} et al., {rng.randrange(2000, 2026)})"
        tokens.insert(rng.randint(1, len(tokens)), Token(new_words(citation), is_field=True))
    if rng.random() < 0.1:
        at = rng.randrange(len(tokens))
        note = STOCK_NOTE if rng.random() < 0.2 else random_text(8, 25) + "."
        tokens[at] = replace(tokens[at], note=tuple(tokens_of(note)))
    return tokens + tokens_of(rng.choice(ENDINGS))


def new_cell(column):
    return tokens_of([f"Region{rng.randrange(500)} {random_text(1, 2)}", f"{rng.randrange(90) / 10} mm",
                      f"{rng.choice(['Low', 'Medium', 'High'])} confidence", random_text(4, 12)][column])


def new_row():
    return [new_cell(column) for column in range(4)]


def new_chapter(sections):
    blocks = []
    for _ in range(sections):
        blocks.append(Block("heading", [tokens_of(random_text(2, 6))]))
        blocks += [Block("paragraph", [new_sentence() for _ in range(rng.randint(2, 8))]) for _ in range(6)]
        blocks.append(Block("table", [new_row() for _ in range(rng.randint(3, 8))]))
    return blocks


def reworded(tokens):
    at = rng.randrange(len(tokens) - 3)
    return [*tokens[:at], *tokens_of(random_text(0, 3)), *tokens[at + rng.randint(0, 3):]]


def revised_token(token):
    """Deletes or rewords its footnote, or cites a later paper."""
    fate = rng.random()
    if token.note and fate < 0.3:
        return replace(token, note=() if fate < 0.1 else tuple(reworded(token.note)))
    if token.is_field and fate < 0.1:
        return replace(token, words=token.words[:-1] + new_words("2026)"))
    return token


def revised_paragraph(sentences):
    kept = []
    for sentence in sentences:
        fate = rng.random()
        if fate > 0.05:
            kept.append([revised_token(token) for token in (reworded(sentence) if fate < 0.3 else sentence)])
        if rng.random() < 0.05:
            kept.append(new_sentence())
    return kept


def revised_table(rows):
    """Deletes and adds rows, and replaces some of the figures."""
    kept = [[region, new_cell(1)[:1] + figure[1:] if rng.random() < 0.1 else figure, *rest]
            for region, figure, *rest in rows if rng.random() > 0.1]
    if rng.random() < 0.5:
        kept.insert(rng.randint(0, len(kept)), new_row())
    return kept


def revised(draft):
    edits = {"heading": list, "paragraph": revised_paragraph, "table": revised_table}
    blocks = [Block(block.kind, edits[block.kind](block.parts)) for block in draft if rng.random() > 0.02]
    for _ in range(len(blocks) // 40):
        moved = blocks.pop(rng.randrange(len(blocks)))
        blocks.insert(rng.randrange(len(blocks)), moved)
    return [block for block in blocks if block.parts]


def tokens_in(block):
    runs = [cell for row in block.parts for cell in row] if block.kind == "table" else block.parts
    return [token for run in runs for token in run]


def words_in(tokens, with_notes=False):
    return [word for token in tokens for word in [*token.words, *(words_in(token.note) if with_notes else [])]]


def styled(text, names):
    """Returns the markup for text that has looks. `names` has the name of each look's style."""
    markup, characters = "", iter(text.replace("&", "&amp;").replace("<", "&lt;"))
    for character in characters:
        if character in LOOKS:
            character = f'<text:span text:style-name="{names[character]}">{next(characters)}</text:span>'
        markup += character
    return markup


def style_names():
    """Every file uses the same names, and each has its own meanings for them."""
    return dict(zip(LOOKS, rng.sample(["T1", "T2", "collated-raised", "collated-lowered"], 4)))


def write(path, draft, names, starts, ends):
    """`starts` and `ends` have the markup to put before and after some tokens, by their first words' ids."""
    def token_markup(token):
        id = token.words[0][0]
        text = " ".join(spelling for _, spelling in token.words)
        if token.is_field:
            text = f'<text:bibliography-mark text:identifier="ref{id}">{text}</text:bibliography-mark>'
        elif id % 9 == 0:
            text = f'<text:span text:style-name="{names[""]}">{styled(text, names)}</text:span>'
        elif not text.isalnum():
            text = styled(text, names)
        note = token.note and (f'<text:note text:id="note{id}"><text:note-citation>1</text:note-citation>'
                               f'<text:note-body>{line("p", token.note)}</text:note-body></text:note>')
        return starts.get(id, "") + text + ends.get(id, "") + (note or "")

    def line(tag, tokens):
        return f"<text:{tag}>{' '.join(map(token_markup, tokens))}</text:{tag}>\n"

    def block_markup(block):
        if block.kind != "table":
            return line("h" if block.kind == "heading" else "p", tokens_in(block))
        rows = ("".join(f"<table:table-cell>{line('p', cell)}</table:table-cell>" for cell in row) for row in block.parts)
        return f"<table:table>{''.join(f'<table:table-row>{row}</table:table-row>' for row in rows)}</table:table>\n"

    styles = "".join(f'<style:style style:name="{name}" style:family="text"><style:text-properties {LOOKS[look]}/></style:style>'
                     for look, name in names.items())
    harness.save(path, "".join(map(block_markup, draft)), styles)
