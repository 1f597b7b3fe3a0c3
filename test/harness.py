"""What the scripts share: OpenDocument's namespaces, writing an input, and finding the program."""
import os
import tempfile
from pathlib import Path

OASIS = "urn:oasis:names:tc:opendocument:xmlns"
NAMESPACES = {name: f"{OASIS}:{name}:1.0" for name in ("office", "text", "table", "style")} | {
    "fo": f"{OASIS}:xsl-fo-compatible:1.0",
    "dc": "http://purl.org/dc/elements/1.1/",
    "xlink": "http://www.w3.org/1999/xlink",
}

# These begin the names that ElementTree gives to tags and attributes.
OFFICE, TEXT, TABLE, STYLE, DC, XLINK = (
    "{" + NAMESPACES[name] + "}" for name in ("office", "text", "table", "style", "dc", "xlink"))

PROJECT = Path(__file__).resolve().parent.parent


def start():
    """Returns the built program, and leaves the script in an empty folder.

    `stet test --scripts` provides both. A script that's run by hand gets tmp/main, and a new folder in tmp/.
    """
    if "PROGRAM" in os.environ:
        return os.environ["PROGRAM"]
    os.chdir(tempfile.mkdtemp(prefix="script-", dir=PROJECT / "tmp"))
    return str(PROJECT / "tmp" / "main")


def save(path, body, styles=""):
    """Writes a flat OpenDocument file that has this markup and these automatic styles, and returns its path."""
    declarations = " ".join(f'xmlns:{name}="{uri}"' for name, uri in NAMESPACES.items())
    automatic = styles and f"<office:automatic-styles>{styles}</office:automatic-styles>"
    with open(path, "w", encoding="utf-8") as file:
        file.write(f"<office:document {declarations}>{automatic}"
                   f"<office:body><office:text>{body}</office:text></office:body></office:document>")
    return path
