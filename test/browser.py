"""Opens a card in Chromium, with its settings untouched, for browser_check.py."""
import json
import re
import shutil
import subprocess
import zlib
from dataclasses import dataclass, field
from pathlib import Path

CHROMIUM = shutil.which("chromium") or shutil.which("chromium-browser")
MM_PER_POINT = 25.4 / 72


def chromium(*arguments):
    # Chromium's sandbox doesn't start as root, and it only opens what this test has made.
    return subprocess.run(
        [CHROMIUM, "--headless", "--no-sandbox", "--disable-background-networking",
         "--user-data-dir=profile", *arguments],
        check=True, capture_output=True, encoding="utf-8", timeout=120).stdout


@dataclass
class Box:
    left: float
    bottom: float
    right: float
    top: float

    @property
    def width(self):
        return self.right - self.left

    @property
    def height(self):
        return self.top - self.bottom

    def inset(self, by):
        return Box(self.left + by, self.bottom + by, self.right - by, self.top - by)

    def holds(self, other):
        return (self.left <= other.left and other.right <= self.right
                and self.bottom <= other.bottom and other.top <= self.top)


# The map's ground is left out, since it's meant to be cropped to a circle.
MEASURE = """<script>
const shapes = [...document.querySelectorAll("svg, text, rect, circle, path")];
document.body.textContent = JSON.stringify(shapes
  .filter(shape => !shape.closest("clipPath, [clip-path]"))
  .map(shape => [shape.textContent || shape.getAttribute("class"), shape.getBoundingClientRect()]));
</script>"""


def show(card):
    """Returns the words or the class of each shape, and its box in pixels. The card comes first."""
    svg = Path(card).read_text(encoding="utf-8")
    Path("card.html").write_text(f"<meta charset=utf-8>{svg}{MEASURE}", encoding="utf-8")
    shapes = json.loads(re.search("<body>(.*)", chromium("--dump-dom", "card.html"))[1]
                        .removesuffix("</body></html>"))
    return [(name, Box(at["left"], -at["bottom"], at["right"], -at["top"])) for name, at in shapes]


@dataclass
class Printout:
    """Lengths are in millimetres, from the bottom left of the first sheet."""
    sheets: list
    paper: Box = None  # The card's background, which is the first thing that's painted.
    clips: list = field(default_factory=list)  # What the background is cropped to.
    words: list = field(default_factory=list)  # Where each piece of text begins.


def print_out(card):
    chromium("--print-to-pdf=card.pdf", card)
    pdf = Path("card.pdf").read_bytes()
    printout = Printout([Box(*(float(each) * MM_PER_POINT for each in box.split()))
                         for box in re.findall(rb"/MediaBox \[(.*?)\]", pdf)])
    first = re.search(rb"/Contents (\d+) 0 R", pdf)[1]
    stream = re.search(rb"\n%s 0 obj.*?stream\n(.*)" % first, pdf, re.S)[1]
    follow(zlib.decompressobj().decompress(stream).decode("latin-1"), printout)
    return printout


def follow(steps, printout):
    """Follows a PDF page's steps. Chromium writes one to a line, and never rotates a card."""
    frames = [(MM_PER_POINT, MM_PER_POINT, 0, 0)]

    def box_at(x, y, width=0, height=0):
        across, up, x0, y0 = frames[-1]
        left, right = sorted([x0 + across * x, x0 + across * (x + width)])
        bottom, top = sorted([y0 + up * y, y0 + up * (y + height)])
        return Box(left, bottom, right, top)

    for line in steps.splitlines():
        match line.split():
            case ["q"]:
                frames.append(frames[-1])
            case ["Q"]:
                frames.pop()
            case [across, "0", "0", up, x, y, "cm"]:
                origin = box_at(float(x), float(y))
                frames[-1] = (frames[-1][0] * float(across), frames[-1][1] * float(up),
                              origin.left, origin.bottom)
            case [*_, "cm"]:
                raise AssertionError(f"the card is turned or skewed: {line}")
            case [*numbers, "re"]:
                rectangle = box_at(*map(float, numbers))
            case ["W*" | "W", "n"] if not printout.paper:
                printout.clips.append(rectangle)
            case ["f"] if not printout.paper:
                printout.paper = rectangle
            case [*_, x, y, "Tm"]:
                printout.words.append(box_at(float(x), float(y)))
